# Standing Over the Boundary Marker

Under trees, a satellite receiver can settle on the wrong position and stay there. `standover` finds
your stops in its log, divides them wherever it solved afresh, and compares those independent fixes.
It lists the accepted coordinates, the rejected spells, and the markers to visit again.

    stet build -o tmp/standover
    tmp/standover example/log.csv example/notes.csv
    tmp/standover example/log.csv example/notes.csv --tolerance 0.02 --csv

The first run prints [example/report.txt](example/report.txt), and the second just the accepted
coordinates. `--help` lists every threshold. It exits with 0 if every marker is confirmed, 1 if any
needs a visit, 2 for bad input, and 3 if the output couldn't be written.

`--tolerance` has to be less than `--radius`, which catches one that was typed in millimetres.
`--height-tolerance` and `--steady` have no such check, so `--height-tolerance 60` allows 60 m.

## The two files
Both are CSV in UTF-8, with a header, unless the log is [NMEA](#the-receivers-own-nmea-log). Columns
can be in any order, and others are ignored. Lengths are in metres, and a time needs its zone, as in
`2027-01-08T09:00:00Z` or `2027-01-08T11:00:00+02:00`.

| Log column | Holds |
|-|-|
| `time` | When. It may not go backwards. |
| `status` | `fixed`, `float`, `dgps`, `single`, `lost` or `reset`. The last two need no position. |
| `east`, `north` | The position on a grid. Or give `lat` and `lon` in degrees, and get degrees back. |
| `height` | The antenna's height. Reported heights have the pole taken off. |
| `pole` | The pole's height. Leave it blank while it stays the same. |
| `sats`, `pdop`, `accuracy` | Signal quality, all optional. |

Rounding makes fixes agree, so a log that's `too coarse` is refused, with its first fixed reading's
line. That's when the last decimal is worth more than `--tolerance`, at 111,120 m a degree, or the
height's more than the height tolerance. The defaults need 7 decimals in degrees, and 2 in metres.
Spreadsheets drop final zeros, so it goes by the most decimals that any fixed reading has in either
coordinate, and separately in height. So rounding goes unnoticed if it's padded with zeros, or if it
spares one reading or one coordinate. A log without fixed readings is never too coarse.

The notes have `time` and `marker`. Write a note during each stop at a marker. A note with no time
names a marker that has to be measured, so that it isn't forgotten. An optional
`ignore_until` column [leaves out readings](#ignoring-bad-readings) that you know are bad.

A file with a row that can't be read is refused, with its line. But a file needn't end with a line
break, so one that was cut off between rows, or in a row's last cell, is accepted if what's left can
be read. Notes that are cut off can lose a marker unnoticed, or turn `P12` into `P1`.

## Ignoring bad readings
If the pole was leaning, or had slipped off the pin, say so in the notes, with either kind of log:

    time,marker,ignore_until
    2027-01-08T09:00:05Z,P1,
    2027-01-08T09:00:00Z,,2027-01-08T09:00:25Z

A row that fills `ignore_until` gives a *stretch*, from its `time` to that one, both included.
- The positions in a stretch count neither for a marker nor against it, and aren't listed as rejected
  spells. What's left of a spell on each side has to last `--min-stay` by itself to be measured.
- The row needs a time, but no marker, and its other cells count as usual. A note names the spot
  where it was written, ignored or not.
- Rows can be in any order. Stretches may overlap, or hold no positions.
- The row is refused if it has no time, or if `ignore_until` can't be read or is earlier than `time`.

The report then ends with a line for each such row, such as `Line 3 of the notes ignores 6 positions.`
That counts every position in its stretch, whatever the status. `--csv` prints no such lines.

Resets and losses of fix in a stretch still count. Ignored positions also still show where you went, so
ignoring a walk doesn't make one stop of its two ends. A slip with readings along the way can look like
a [carrying](#how-it-decides), and so end a visit:
- **The visit goes on as if there were no slip,** if the fix that slipped is last seen within `--steady`
  of where it stood, however briefly, and whether ignored there or not. So put the pole back before you
  reset, and don't tip it to lose that fix.
- **Otherwise it only goes on** if the next fix that stands for `--min-stay` is within `--steady` of the
  last one. If the ignored stay wasn't a carrying, as with a false fix from far off, within `--radius`
  of the first is enough. If not, the later fixes aren't the marker's, and **false fixes from before the
  slip can confirm it, with exit 0.** Write its note again after a slip.
- **Either way, it ends** if you're outside the radius for more than `--max-gap`.
- **A note that's written during such a slip doesn't name the pin,** since the log can't tell it from a
  walk to another pin and back. So if it's the marker's only note, you're sent back. Write it again at
  a time when the pole was upright. A note on the way out, or in a slip with no readings along either
  way, names the spot that you left, just as it does without a stretch.
- **An ignored stay has no vote.** So if you walk between it and a spot within 3 m, and the log shows no
  carrying, a note there can get that spot's coordinates, with exit 0. That includes a walk back to the
  spot that you left, if you lose the fix before it and the next one is false.

## The receiver's own NMEA log
    tmp/standover example/log.nmea example/nmea-notes.csv --nmea --pole 2

This prints [example/nmea-report.txt](example/nmea-report.txt). `--nmea` reads the log as it was
recorded, and judges it as a log in degrees. It needs `--pole`, the pole's height at the start, which
may be 0. **Reported heights are above the ellipsoid,** since each is the altitude plus the geoid
separation, which is 0 if blank.

Turn these on in the receiver. Any talker will do, and other sentences and binary data are skipped.

| Turn on | For |
|-|-|
| GGA, at least once a second, and also while there's no fix | The readings: each GGA that has a time is one. Quality 4 is `fixed`, 5 `float`, 2 and 9 `dgps`, 1 and 3 `single`, and other digits `lost`. |
| RMC | The date. A reading takes it from the RMC with status `A` before or after it, whichever is nearer in time of day, and is put within 12 hours of that. Years are 2000 to 2099. |
| GSA | PDOP. |
| GST | Accuracy: the root of the summed squares of the latitude and longitude errors. |
| High-precision output | Enough decimals. The default tolerances need 5 in the minutes and 2 in the altitude, but 7 and 3 are better. |

Have it report the antenna's position, with its own pole height at 0, or the pole is taken off twice.
A reading has the last GSA and GST before the next reading, however old. Blank or absent values count
as strong, so without those two, only the satellite count can show a weak signal. A GST with one error
blank counts as strong too, however large the other is.

A sentence that's cut off or has a wrong checksum is skipped, and standard error says `3 damaged,
first on line 7`. The log is judged as if it had never been there. A checksum has only 256 values, so
about one in 256 badly garbled sentences passes for sound.

A log with no reading, or no RMC with status `A`, is refused. These are refused with their line:
- A sound sentence in which a value that's needed can't be read.
- A reading whose time goes backwards.
- A fixed reading that's `too coarse`, since rounding makes fixes agree. That's when the last digit of
  either coordinate's minutes, at 1,852 m a minute, is worth more than `--tolerance`, or the
  altitude's more than the height tolerance.

With `--nmea`, the notes may have `pole` and `reset` columns, as in
[example/nmea-notes.csv](example/nmea-notes.csv). A row that fills either needs a time, but no marker.
Rows can be in any order.
- **A `pole` without a marker** applies to the readings from that moment on. The later row wins a tie.
- **A `pole` beside a marker** is only a check. If it isn't the height in force then, the row is
  refused: give the change its own row.
- **`reset`** is blank or `yes`, in either case. Take the readings within 10 s of it, either way, limit
  included. Among them, a *loss* is an unbroken run that isn't fixed, whatever its mix of statuses.
  - With just one loss, it counts as a logged reset just before that run's first reading.
  - With none, it counts for nothing, and standard error says `reset on line 4 not seen in the log`.
  - With more, the log can't say which was yours. So it counts for nothing, and standard error says
    `reset on line 4 fits more than one loss of fix`.

  Warnings change neither the output nor the exit code, and the row's marker and pole still count. A
  loss that lasts `--min-loss` starts a new fix by itself.

**If your real reset doesn't show within 10 s of your note, a lone flicker there is taken for it.** One
fix can then count twice, and confirm a marker. So write the note within 10 s of resetting.

**A reset with a flicker beside it isn't counted, unless its loss lasts `--min-loss`.** The fixes on
either side of it are then one, so you may be sent back. If both were true, they also have just one
vote, and two false fixes that agree can outvote them, with exit 0. So take another fix if you're told
that a reset `fits more than one loss of fix`.

## How it decides
These are the defaults.
- **A fix** lasts until a reset, or until the log shows it lost for 5 s. It's one measurement of a
  marker, provided that it stood still there for 10 s with a good signal.
- **A flicker** is a shorter loss, whatever its statuses, or a lone fixed reading more than 0.1 m off
  (0.2 m in height). If the same fix comes back to the spot, the 10 s are counted across it, and it's
  left out of the position. They start again at a reading that shows a trip or is ignored, and at a
  second fixed reading off the spot. Here a trip is measured from the spell's own position, and not
  from the visit's first fix. A spell that lasts 10 s by itself isn't joined to anything, so a
  leap between two such spells shows, but one of up to 0.1 m between shorter pieces may not. A fix
  that alternates between two places at every reading is measured at the first.
- **A visit** takes in the fixes within 3 m of its first. Carrying a fix to a new spot ends it.
- **A fix was carried** if, between two spells that each stood fixed for 10 s, it has fixed readings
  along the way, and ends more than 0.1 m from the first spell, and farther from it than it began.
  If the second spell is nearer to that end than to the first spell, it's in a new visit, which
  begins when the carrying ends. So you may reset as soon as you arrive, but write your note after
  arriving. Tipping the pole and putting it back, or carrying a fresh fix back, is usually still one
  visit, but see below.
- **A trip** shows as a `fixed` reading beyond a visit's 3 m, or a `float` one beyond 10 m. The visit
  goes on if you're back within 2 minutes, but it isn't under way while you're outside those 3 m.
  So a note made then gets no stop, even if you were only fetching a fix, or the reading was a brief
  false fix.
- **A note** belongs to the visit that was under way. If that's none, or a stop without a fix, and its
  latest reading is `single` or `dgps`, you may have been waiting. So the next `float` or `fixed`
  reading decides. If it comes within 2 minutes (`--max-gap`) and 10 m of that reading, limits
  included, and during a visit, the note belongs where one made at that moment would. If that visit
  has no fix, the marker gains none.
- **Two fixes agree** if they're within 0.03 m horizontally and 0.06 m in height.
- **A fix is unsteady** if one of its usable spells at the marker disagrees with its longest, or is
  *scattered*: fewer than a quarter of that spell's strong readings agree with its position. Such a fix
  confirms nothing, but counts when a majority is worked out. A quarter is enough, so a fix that leaps
  up to 0.1 m for part of a spell can still be steady, and a spell's position can lie between two
  groups of readings if it agrees with one of them. A tolerance that's much tighter than the
  receiver's noise makes every fix unsteady.
- **A marker is confirmed** by at least two fixes that all agree, from any of its visits. They have
  to be more than half of its fixes, and twice as many as any rival cluster. Its coordinates are
  their mean, with one vote for each.
- **Fixes without a note can hold it back.** From each of its own stops, the log is followed both
  ways until a fix is carried or another marker's stop comes. A shared stop is another marker's, and
  stops without a fix play no part. At the stops without a note on the way, the usable spells within
  3 m of its accepted point are taken, limit included. It's judged again as if they were its own too,
  and is held back unless that confirms it and accepts every fix that was accepted before. Those
  spells never confirm a marker, move it or add to its count.
- **Two markers at one place are both held back,** if their own fixes confirm them within 0.03 m of
  each other horizontally, limit included, whatever their heights. Each row names the first such
  marker in the notes. This applies even if the rule above holds one back, and is the reason shown.
- **A marker that's held back** isn't confirmed, in the report, the CSV or the exit code. The spells
  that would have been accepted are listed as `held back`.

No log can show that two independent fixes are wrong in the same way. For a doubtful marker, come
back when the satellites have moved, and ask for `--fixes 3`. Keep other stops more than 3 m from a
marker, or lower `--radius`: unless a fix is carried between the two, they look like one stop, or
after a longer gap the other's fixes can hold the marker back.
A carrying needs a fixed reading that's more than 0.1 m from both of its ends. So one of 0.2 m or less
looks like a leap, as does one that falls between two readings, and the old spot's fixes can outvote
the pin's, with exit 0.

**Tipping the pole can pass for a carrying,** if you lose the fix while it's tipped and the next one lies
that way, as when one of the two is false. The later fixes then count for nothing, so you may be sent
back, or false fixes from before may confirm the marker, with exit 0. Reset with the pole upright.

**A false or freshly fetched fix can hide a carrying.** One that you reset within 10 s of arriving is
missed if the next fix is false, and nearer the old spot than the pin. So is a fresh fix that you bring
to the pin from farther off than the pin is from the old spot. The old spot's fixes can then outvote the
pin's, with exit 0. Let a carried fix stand on the pin for 10 s before you reset.

**Read STOPS WITHOUT A NOTE before you leave, even with exit 0.** A visit can end while you stand on
the marker: after 2 minutes without a position inside its radius, at a false fix from beyond it, or
when a fix drifts or scatters as if it were carried. The later fixes can then only hold the marker
back. They count for nothing if they're beyond `--radius` of the accepted point, or come after drift
that passes for a carrying, even if they conflict with it, and `--csv` doesn't list them. A note for
each fix avoids this.

**A marker can be confirmed at the spot that you carried a fix from, with exit 0.** A carrying only
shows once a fix has stood at the new spot for 10 s. If you take two fixes in an opening, carry the
second 2 m to the pin, lose it within 10 s and get only `float` after that, it looks like tipping the
pole, and your note at the pin gets the opening's coordinates. So does a note that you write on the
way, within 3 m of the opening. So can one at a pin much farther off, if you're back in the opening
within 2 minutes and no reading shows the trip, as when all are `single`, `dgps` or `lost`, or `float`
within 10 m. Write your note only once a fix has stood on the pin for 10 s. If none does, leave its
time blank, and the marker is listed for another visit.

Nor can a log always tell a wandering position from a trip. If you write a note during `single` or
`dgps` readings, get no better one there, and walk to another stop within 10 m and `--max-gap`, the
note is taken for that stop's. Give that stop a note of its own, and it then counts for neither
marker. If the position wandered farther or for longer, the note stays where it fell.

**A wait can still send you back.** If the position stays more than 3 m off for 10 s, it makes a stop
without a fix, and a `float` reading within 3 m of it is part of that stop. A wait that ends at such a
reading gives the marker no fix, as when `single` stays 3.2 m off and the next `float` is 0.4 m off on
the same side. Write the note again once you have a fix.

## What's proved, and what's only tested
These are proved for every log and set of notes that gets a verdict. The proofs begin with the rows
as they were read, and end before the report is laid out. They show that the rules above are followed,
and not that a stop is really at its marker.

A *spell* is a run of readings at one position, and it's *usable* if it can be a measurement. A *stay*
is a spell that lasts `--min-stay`, even if it's ignored. If a stretch cuts one into pieces that are
all shorter, one of them is still a stay. A *fixed stay* is a stay with a fix, unless it's part of an
ignored slip. A *stop* is a visit, with the markers that are named for it.

**An NMEA log.** Each of these steps is proved by itself, and the rules that follow hold for it too.
- Just the whole sentences with a correct checksum are passed on to be read. Every other `$` is counted
  as damaged.
- Of two RMCs, the one that's nearer in time of day dates a reading, and the one before wins a tie.
  The reading keeps its time of day, and is within 12 hours of that RMC.
- Every position has the pole that's in force at its time taken off, whatever the order of the changes.
- A noted reset counts exactly when there's just one loss within 10 s. It goes just before the earliest
  reading within 10 s that isn't fixed, and nowhere else. No reading is lost or changed by that, and a
  run of fixed readings is never divided.
- If your real reset shows within 10 s of its note, as a reading that isn't fixed, the note can only
  put a reset in that same loss. So it never divides a fix at a flicker.

**Fixes and spells**
- A log that's accepted is in order of time.
- Every position falls within just one spell. A fixed spell begins and ends with a fixed reading, and
  any other has none. A usable spell is fixed, and lasts `--min-stay`.
- A spell's east, north and height each come from one of its readings, though maybe not the same one.
  A fixed spell's come from fixed readings.
- Two fixed spells have the same fix number exactly when no reset or long enough loss of fix lies
  between them.

**Stretches**
- No ignored position is part of a measurement, or of a spell that holds a marker back, whatever the
  order and overlap of the stretches. A spell with no position in a stretch is never ignored.
- Each stretch is counted under its own line, in order, with just the positions that it holds.
- Without a stretch, no spell is ignored or part of a slip, and no stop shares another's notes.
- A usable spell is never taken for part of a slip. A slip that's set aside as a stop of its own never
  shares that stop with a usable spell.
- A visit only counts as a return to an earlier one if a fix that isn't ignored stood in each. The two
  fixes are within `--radius`, and no fix was carried to the later visit.

**It isn't proved that ignored positions have no say in a verdict.** They can still end a visit, and so
decide which fixes are a marker's. Which spells are slips, which of those are set aside, and that a
note written then is matched to the slip's stop are only tested. A stretch can also make visits share
their notes. Beyond the rules above, which visits do so is only tested.

**Visits**
- A spell is in one visit at most, and every stay is in one. A visit's spells are within `--radius`
  of one of its stays, and it has every fixed stay between its start and its end.
- If a fix was [carried](#how-it-decides) from one fixed stay to the next, they're in two visits. If
  not, they're in the same one, provided that the second comes within `--max-gap`, and within
  `--radius` of that visit's fixed stays. So a carrying that the rule misses can make one visit of two
  spots.
- A visit counts as one that a fix was carried to exactly when that rule says so.

**Notes**
- A stop's names are those of the notes that were matched to it, or to a visit that it shares its
  notes with, and no others.
- A note is only matched to a visit that was under way, or to one in which its wait ended, within
  the limits above. One that falls at a stop with a fix stays there. Otherwise, if its wait ended
  during a visit, it names that one.
- A note written during a trip isn't matched to the visit that was left, except by a wait.
- If the last reading before a note is fixed, the note is only matched to a visit that has a spell
  within `--radius` of that reading, or a fixed spell that was under way.
- A note written between the first and last readings of a fixed stay names that stay's stop.

**Verdicts**
- A marker has one measurement for each usable fix at the stops that have only its name, and no
  others. Any two of them are two fixed stays in the log, with a reset or a long enough loss between.
- A confirmed marker rests on at least `--fixes` of them, each within the tolerance of all the others.
  They're more than half of its measurements, and at least twice as many as any group of rejected
  ones that agree.
- The accepted point is their mean, and is within the tolerance of every one of them, plus 1 mm for
  rounding. So it's never out between two clusters of fixes. Two clusters of readings within one spell
  aren't covered: the rule for scattered spells is only tested.
- If a marker has enough fixes, and the usable spells at its own stops all agree and aren't scattered,
  it's confirmed or held back. A marker that isn't held back has the verdict and coordinates of its own
  fixes alone.
- A marker is only held back by fixes without a note, or by another marker at the same place.
- The spells without a note that are weighed against a marker are just those that the rule gives.
  They don't hold it back if they and its own usable spells all agree, and none is scattered.
- If a marker is confirmed despite such spells, its accepted fixes are in a group that all agree. That
  group is more than half of its own fixes and theirs, taken together.
- No two confirmed markers are within the tolerance of each other horizontally. A marker is held back
  for being at another's place exactly when the rule says so, and for the first such marker.
- Every marker in the notes gets one verdict, and just those that aren't confirmed get a row for
  VISIT AGAIN. Once the output is written, the exit code is 0 exactly when all are confirmed.

Only tested:
- Reading the options and the files, refusing a row that can't be read or a log that's too coarse with
  its line, and converting degrees.
- That an NMEA log gets the report, CSV and exit code of the same readings in CSV. That takes in reading
  a sentence's values, which RMCs, GSA and GST go with a reading, the refusals, the warnings and their
  lines, and which rows of the notes are changes, checks and resets.
- Reading `ignore_until`, and printing the counts. That the good readings beside a stretch are kept,
  that a stop outlasts any stretch and keeps its notes, and that a visit goes on after a slip.
- That notes without a stretch get the report that they got before there were stretches.
- Where one spell ends and the next begins, which flickers are passed over, which spells are weak,
  which count as stays, that a good stay is usable, and that a spell's position is the median.
- Which spells besides fixed stays a visit takes in, and so the moment at which it begins and ends.
  That decides where a note goes if it's written on arriving or while waiting.
- Which stops have a fix, which of a fix's spells speaks for it, that one which disagrees or is
  scattered makes it unsteady, and that a large enough majority does outvote false fixes.
- Whether fixes without a note hold a marker back when some disagree, but a majority is left. That
  turns on the size of a rival cluster, and on which spell speaks for a fix.
- That markers are in the order of the notes, and that stops with a fix are in the order of the log.
- Printing the report and the CSV, and the lists of rejected spells and of stops and notes left over.

The tests include generated days of fieldwork that are compared with what really happened, and
day-long logs of 840,000 readings. Some of those days have fixes carried between close pins, or notes
written while waiting. Others run from the two files to the printed report, on a slope with pins in
any direction, at 0.2 to 10 readings a second, with scatter, weak signal and false fixes. Among close
pins, their fixes are false only in height. Round trips, short carryings and flickers before a leap
are drawn too, without scatter, and so are runs of stops with and without notes. Other days are
written both as NMEA, with damage, and as CSV, and their reports compared. Fixes with flickers and real
resets, noted up to 10 s early or late, are drawn to check that none counts twice. So are leans and
slips that are then ignored, and stretches at any place in a noisy day. Days with ignored slips are also
compared with the same days without them. Flickers of every kind, ignored round trips, leaps within a
spell and rounded logs are drawn too. No test uses a real receiver's log.
