time,marker,pole,reset
2027-01-08T09:00:10Z,Gate pin,2.0,
2027-01-08T09:00:22Z,,,yes
2027-01-08T09:03:10Z,Spruce stone,,
2027-01-08T09:04:00Z,,3.6,yes
2027-01-08T09:04:20Z,Spruce stone,3.6,
