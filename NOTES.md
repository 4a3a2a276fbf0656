# Notes

## Rules that must always hold
1. One unbroken fix counts as one measurement, however long I stand there, however it flickers, and
   even if I walk away and come back with it.
2. A marker is confirmed only by at least two independent fixes, all within my tolerance of each other.
3. A marker never gets a point between two conflicting clusters.
4. A marker gets the verdict and coordinates that its own fixes give it, so I'm not sent back if I
   have enough that count as independent, and they're steady and all agree. There are just two
   exceptions, in which it's never confirmed: the nearby fixes without a note would overturn it, by the
   rule in README.md, or its fixes put it within my tolerance of another marker horizontally.
5. Every marker in my notes is either confirmed or listed for another visit.
6. A marker never gets the coordinates of a stop that my notes give to another marker.
7. My note doesn't get a spot that the log shows I left. If I carried a fix to a new spot and measured
   there, the two spots are two visits, however soon I reset. A note on a trip only gets the spot that
   I left by the rule for waits. Within the limits that README.md gives, ignoring a carrying never
   gives my note that spot either.
8. Within the limits that README.md gives, writing my note while I wait for a fix doesn't send me back.
9. An ignored position never counts towards a marker's coordinates.
10. A file with a row that can't be read, or a log that's out of order, is refused, with its line, and
    none of it is used. A file that was cut off is only refused if what's left can't be read.
11. An NMEA log that's accepted gets the report, CSV and exit code that the same readings get from a
    CSV log with enough decimals. No value from a damaged sentence is ever used.
12. A reset in my notes counts as a logged one, in that loss, if just one loss of fix is within 10 s of
    it. Otherwise it counts for nothing and I'm warned, but its marker isn't held back. So it never
    divides a run of fixed readings, and if my reset shows in the log within 10 s of its note, that
    note never makes one unbroken fix count twice.

## Other rules that a user would notice
### Fixes and spells
- A logged reset is trusted. A silence in the log doesn't start a new fix. A silence of over
  `--max-gap` ends a spell, and a shorter one counts towards its length.
- Positions are rounded to the millimetre as they're read, and a difference equal to the tolerance
  agrees.
- A flicker that's passed over isn't one of its spell's readings, and isn't listed. Two stray fixed
  readings aren't lone if only a loss lies between them.
- If `--min-loss` is long enough for a loss to stay `--min-stay` beyond `--radius`, that's a stop
  without a fix, and it divides the spell. Any other stay in a short loss is passed over.
- Fixes that are equally at odds with the rest are dropped together, so their order never decides.

### Carryings, visits and notes
- A carrying begins and ends at the fix's first and last readings, or at the position of a spell in
  which it stood for `--min-stay`.
- A carried fix has arrived once it stays within `--steady` of its end, but for lone readings. The new
  visit takes in the whole of the spell in which that begins.
- If several fixes are carried towards the new spot, the old visit ends with the first carrying, unless
  a later one sets out from nearer the old spot than the new.
- The new visit reaches back to the end of the carrying only within its own radius and `--max-gap`.
  Beyond those, a note made there belongs to neither visit. After a walk that left the old visit's
  radius, the new one also takes in the last steps, within its own.
- A trip lasts from the last position inside the visit's radius to the next, whatever their status.
- A stop has a fix if one stood there for `--min-stay`, even with a weak signal.
- A stop without a note is timed from its first position to its last, ignored or not. Its distance from
  a marker that's held back is measured to the point that would have been accepted.
- Only a carrying that ends a visit ends the search for fixes without a note. Tipping the pole, or
  carrying a fresh fix back, doesn't.
- A fix that goes on from a marker's stop to one without a note is still one fix when it's judged
  again. If it leaps there, within the radius, it's unsteady and no longer accepted.

### Stretches
- A stretch that holds no position doesn't divide the spell that it falls in. Fixes keep their numbers,
  whatever is ignored.
- A note in an ignored lean that looks like a carrying names the spot where it was written, even if the
  pole only stood upright before it, or only after.
- Where a fix stood before it slipped is a stay of its own, a pause that isn't ignored, or the place
  where it began. If it would have had a stay there but for the slip, that's still a stop.
- A fix that ends within `--steady` of where it began wasn't carried, if any of it is ignored.
- An ignored slip that looks like a carrying is a stop of its own, inside the pin's visit. If the fix
  is lost there, the wait is part of it while it's ignored, or nearer to the slip than to the pin.
- A reading in a stretch is still checked, so one that can't be read, is too coarse or is too far off
  is refused. A log in degrees is projected around its first fix even if that's ignored.

### Reading the files
- Marker names that differ only in case are one marker. Notes that name no marker are refused.
- A quoted cell may have several lines. But if the row's first and last lines each have the commas of a
  whole row, it's refused, since two stray quotes would otherwise swallow the rows between.
- A log with both grid and geographic columns is read by its grid. A log in degrees has to keep its
  fixes within 250 km of the first, since it's projected on one plane.
- An exponent counts in a number's decimals, so `5.201E+01` has two. A row that can't be read is
  reported before a CSV log is found too coarse. Pole heights are never too coarse.

### NMEA
- CR and LF both break a sentence, but only LF counts towards a line's number. A `*` that no correct
  checksum follows doesn't end a sentence.
- Damaged sentences are reported even if the log is then refused.
- An address that begins with `P` is a maker's own, and has no talker. So `$PGRMC` isn't an RMC.
- These values are needed: a reading's time, quality and satellite count, its position and heights
  unless it's `lost`, the time and date of every RMC with status `A`, and the PDOP and the two errors
  of every GSA and GST, even one that a later one replaces. A field that's left off is blank.
- A quality is one digit, and a blank one is refused. So is a leap second, as in a CSV log. NMEA values
  and pole heights have the ranges that they have in a CSV log.
- A reading that's exactly 12 hours from its RMC has that RMC's date.
- A row of the notes with a marker and a `reset` is both a note and a reset.
- Each noted reset is judged by itself. One that fits two losses doesn't undo another that fits just
  one of them.
