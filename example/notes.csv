time,marker,remark
2027-01-08T09:00:20Z,Gate pin,iron pin at the road
2027-01-08T09:03:40Z,Spruce stone,dense canopy
2027-01-08T09:17:40Z,Brook pipe,in a gully
2027-01-08T09:23:40Z,Old oak,nail in a root
,Ridge cairn,on the plan
