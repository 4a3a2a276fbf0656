# Notes

## Open questions
- **May one cluster outvote another?** The spec only forbids averaging them. If a second cluster
  always blocked a marker, no further visit could settle it. So the larger one is accepted once it
  holds more than half of the fixes, and twice as many as the other: 4 against 2, but not 3 against 2.
- **What shows that the receiver solved afresh?** A logged reset is trusted, and so is a loss of fix
  that the log shows for 5 seconds. A shorter flicker or a silence in the log isn't, since a receiver
  can come back from those with the same wrong solution.
- **Which formats?** The spec names none, and NMEA has no pole heights. Both files are CSV.

## Rules that must always hold
1. One unbroken fix counts as one measurement, however long I stand there, and even if I walk away
   and come back with it.
2. A marker is confirmed only by at least two independent fixes, all within my tolerance of each other.
3. Two conflicting clusters are never averaged into a point between them.
4. If I have enough independent fixes and they all agree, I'm not sent back.
5. Every marker in my notes is either confirmed or listed for another visit.
6. A marker never gets the coordinates of a stop that my notes give to another marker.
7. A damaged or disordered file is refused, with its line, and never half used.
