# Notes

## Open questions
- **May one cluster outvote another?** The spec only forbids averaging them. If a second cluster
  always blocked a marker, no further visit could settle it. So the larger one is accepted once it
  holds more than half of the fixes, and twice as many as the other: 4 against 2, but not 3 against 2.
- **What shows that the receiver solved afresh?** A logged reset is trusted, and so is a loss of fix
  that the log shows for 5 seconds. A shorter flicker or a silence in the log isn't, since a receiver
  can come back from those with the same wrong solution.
- **Which formats?** The spec names none, and NMEA has no pole heights. Both files are CSV.

## Rules that must always hold
1. One unbroken fix counts as one measurement, however long I stand there, and even if I walk away
   and come back with it.
2. A marker is confirmed only by at least two independent fixes, all within my tolerance of each other.
3. Two conflicting clusters are never averaged into a point between them.
4. If I have enough independent fixes and they all agree, I'm not sent back.
5. Every marker in my notes is either confirmed or listed for another visit.
6. A marker never gets the coordinates of a stop that my notes give to another marker.
7. A damaged or disordered file is refused, with its line, and never half used.

## Other rules that a user would notice
- Positions are rounded to the millimetre as they're read, and a difference equal to the tolerance agrees.
- A spell's position is the median of its strong readings. It's weak if fewer than half are strong.
- A blank quality cell counts as strong.
- A fix's longest spell on a marker speaks for it. If another of its spells there disagrees, the fix
  is unsteady: it confirms nothing, but counts when a majority is worked out.
- Fixes that are equally at odds with the rest are dropped together, so their order never decides.
- A leap under one fix, with no fixed reading along the way, stays in the same visit.
- A visit ends after `--max-gap` without a position inside its radius.
- A false fix from beyond the radius ends the visit, and shows as a stop without a note.
- A stop without a note counts for no marker, and is listed only if it has a usable fix.
- A stop with notes for two markers counts for neither.
- A note made at no stop is listed, and isn't moved to the nearest one. It doesn't undo a confirmation.
- Marker names that differ only in case are one marker. Notes that name no marker are refused.
- Times are reported in UTC.
- A log with both grid and geographic columns is read by its grid.
- A log in degrees has to keep its fixes within 250 km of the first, since it's projected on one plane.
- `--tolerance` has to be less than `--radius`, which catches one that was typed in millimetres.
