2 of 5 markers confirmed, by at least 2 fixes within 0.030 m (0.060 m in height).

ACCEPTED COORDINATES
marker              east        north  height   fixes  spread  in height
Gate pin      412299.996  6701199.999  84.196  2 of 2   0.010      0.008
Spruce stone  412360.999  6701234.001  86.303  2 of 3   0.014      0.012

REJECTED SPELLS
marker        fix  from (UTC)             for  readings        east        north  height   pole  why
Spruce stone    3  2027-01-08 09:03:20  9m50s        60  412361.516  6701233.669  87.213  2.000  outvoted: 0.614 m away, 0.910 m in height
Brook pipe      6  2027-01-08 09:17:20  0m50s         6  412372.993  6701304.998  89.697  2.000  only 1 other fix agrees
Brook pipe      7  2027-01-08 09:18:40  0m50s         6  412373.311  6701305.270  89.098  2.000  only 1 other fix agrees
Brook pipe      8  2027-01-08 09:20:00  1m00s         7  412373.302  6701305.275  89.115  2.000  only 1 other fix agrees
Brook pipe      9  2027-01-08 09:21:30  0m40s         5  412372.997  6701304.998  89.689  2.000  only 1 other fix agrees
Old oak        10  2027-01-08 09:23:20  4m50s        30  412314.802  6701324.108  88.796  2.000  no other fix agrees
Old oak        10  2027-01-08 09:28:22  1m50s        12  412314.790  6701324.096  88.793  2.000  repeats the same fix
Old oak        11  2027-01-08 09:30:42  0m50s         6  412314.998  6701324.008  88.494  2.000  weak signal

VISIT AGAIN
marker       why
Brook pipe   its 4 fixes conflict, by up to 0.418 m
Old oak      only 1 independent fix: reset the receiver, and take 1 more
Ridge cairn  no stop in the log has a note for it
