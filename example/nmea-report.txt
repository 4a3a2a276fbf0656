2 of 2 markers confirmed, by at least 2 fixes within 0.030 m (0.060 m in height).

ACCEPTED COORDINATES
marker                lat          lon  height   fixes  spread  in height
Gate pin      60.40205667  25.10946334  84.200  2 of 2   0.007      0.002
Spruce stone  60.40236334  25.11057002  86.302  2 of 3   0.004      0.001

REJECTED SPELLS
marker        fix  from (UTC)             for  readings          lat          lon  height   pole  why
Spruce stone    2  2027-01-08 09:03:00  0m20s         5  60.40236832  25.11056332  87.099  2.000  outvoted: 0.666 m away, 0.797 m in height
