# Standing Over the Boundary Marker

`standover` tells a surveyor, before the crew leaves, which boundary markers have been measured well
enough and which need another visit.

A satellite receiver has a *fix* when it has solved its position to within centimetres. Under trees it
can settle on a false fix and stay there, so a thousand readings that agree may only repeat one
mistake. This program therefore counts each unbroken fix as one measurement. It confirms a marker only
when independent fixes agree, and it never averages fixes that conflict.

## What to do at a marker
1. Keep the receiver logging all day, and stand the pole upright on the marker.
2. Wait for a fix, and let it stand for at least 10 seconds.
3. Write a note that gives the time and the marker's name.
4. Reset the receiver with the pole still upright, and let the new fix stand for at least 10 seconds
   too. A note for each fix is safest.
5. Run the program before you leave the site, and go back to any marker that it lists.

## Running it
Build the program, and give it the receiver's log and your notes. These commands run from this folder:

    stet build -o tmp/standover
    tmp/standover example/log.csv example/notes.csv

The second one prints this report:

    2 of 5 markers confirmed, by at least 2 fixes within 0.030 m (0.060 m in height).

    ACCEPTED COORDINATES
    marker              east        north  height   fixes  spread  in height
    Gate pin      412299.996  6701199.999  84.196  2 of 2   0.010      0.008
    Spruce stone  412360.999  6701234.001  86.303  2 of 3   0.014      0.012

    REJECTED SPELLS
    marker        fix  from (UTC)             for  readings        east        north  height   pole  why
    Spruce stone    3  2027-01-08 09:03:20  9m50s        60  412361.516  6701233.669  87.213  2.000  outvoted: 0.614 m away, 0.910 m in height
    Brook pipe      6  2027-01-08 09:17:20  0m50s         6  412372.993  6701304.998  89.697  2.000  only 1 other fix agrees
    Brook pipe      7  2027-01-08 09:18:40  0m50s         6  412373.311  6701305.270  89.098  2.000  only 1 other fix agrees
    Brook pipe      8  2027-01-08 09:20:00  1m00s         7  412373.302  6701305.275  89.115  2.000  only 1 other fix agrees
    Brook pipe      9  2027-01-08 09:21:30  0m40s         5  412372.997  6701304.998  89.689  2.000  only 1 other fix agrees
    Old oak        10  2027-01-08 09:23:20  4m50s        30  412314.802  6701324.108  88.796  2.000  no other fix agrees
    Old oak        10  2027-01-08 09:28:22  1m50s        12  412314.790  6701324.096  88.793  2.000  repeats the same fix
    Old oak        11  2027-01-08 09:30:42  0m50s         6  412314.998  6701324.008  88.494  2.000  weak signal

    VISIT AGAIN
    marker       why
    Brook pipe   its 4 fixes conflict, by up to 0.418 m
    Old oak      only 1 independent fix: reset the receiver, and take 1 more
    Ridge cairn  no stop in the log has a note for it

The exit code is 0 if every marker is confirmed, and 1 if any needs a visit, as here. It's 2 for bad
input, and 3 if the output couldn't be written. Before you rely on a 0, read
[when a confirmed marker can be wrong](#when-a-confirmed-marker-can-be-wrong).

Add `--csv` to print just the accepted coordinates, and `--tolerance 0.02` to have the fixes agree
within 2 cm. `--help` lists every threshold. Lengths are always in metres.

## Reading the report
A *spell* is a run of readings at one position. Times are in UTC, and an empty section is left out.
- **ACCEPTED COORDINATES** has the confirmed markers, with the pole's height taken off. `2 of 3` means
  that two of the marker's three fixes agree. `spread` and `in height` are the largest differences
  between those that do.
- **REJECTED SPELLS** says what wasn't used, and why. Rows with the same number under `fix` are one
  measurement. At Spruce stone, a false fix of almost ten minutes lost to two short ones that agree.
- **STOPS WITHOUT A NOTE** has the other places where a good fix stood. Read it even if every marker is
  confirmed, since one of them may be a marker's stop that needs a note.
- **NOTES MADE AT NO STOP** has the notes that name no stop, as when the time zone is wrong. They aren't
  moved to the nearest stop, and they don't undo a confirmation.
- **VISIT AGAIN** has every marker that isn't confirmed, with the reason.

## The two files
Both are CSV in UTF-8, with a header, unless the log is [NMEA](#using-the-receivers-own-nmea-log).
Columns can be in any order, and others are skipped. A time needs its zone, as in
`2027-01-08T09:00:00Z` or `2027-01-08T11:00:00+02:00`. A file with a row that can't be read is
refused, with its line.

| Log column | What it holds |
|-|-|
| `time` | This may not go backwards. |
| `status` | It's `fixed`, `float`, `dgps`, `single`, `lost` or `reset`. The last two need no position. |
| `east`, `north` | These are on a grid. Or give `lat` and `lon` in degrees, and get degrees back. |
| `height` | This is the antenna's height. |
| `pole` | This is the pole's height. Leave it blank while it stays the same. |
| `sats`, `pdop`, `accuracy` | These give the signal's quality, and are optional. |

The notes have the columns `time` and `marker`, as in [example/notes.csv](example/notes.csv). A note
with no time names a marker that has to be measured, so that it isn't forgotten.

Rounding makes fixes agree, so a log is refused as `too coarse` if its last decimal is worth more than
the tolerance, horizontally or in height. A degree counts as 111,120 m, so the defaults need 7 decimals
in degrees, and 2 in metres. Spreadsheets drop final zeros, so the program goes by the most decimals
that any fixed reading has in either coordinate, and separately in height. The refusal gives the first
fixed reading's line, and a log without one is never too coarse.

## How it decides
The numbers here are the defaults.

### Fixes
- **A fix lasts** until a reset, or until the log shows it lost for 5 s (`--min-loss`).
- **A spell ends** when the fix or the pole's height changes, or a fixed position moves over 0.1 m
  (`--steady`), or 0.2 m in height. Its position is the median of its strong readings.
- **A spell is usable** if it's fixed, lasts 10 s (`--min-stay`), and at least half of its readings are
  strong. A reading is weak if it has under 5 satellites, a PDOP over 6, or an error over 0.05 m.
- **A fix is one measurement** of a marker, at the position of its longest usable spell there.
- **A flicker** is a loss of under 5 s, of any status, or a lone fixed reading off the spot. If the
  same fix comes back, the 10 s are counted across it, and it's left out of the position. They start
  again at a second fixed reading off the spot, at an ignored one, and at one that shows a trip. That
  trip is measured from the spell's own position, and not from the visit's first fix. A spell that
  lasts 10 s by itself is never joined to another.
- **Two fixes agree** if they're within 0.03 m horizontally (`--tolerance`) and 0.06 m in height.
- **A fix is unsteady** if one of its usable spells at the marker disagrees with its longest, or is
  *scattered*, which means that under a quarter of its strong readings agree with its position. Such a
  fix confirms nothing, but counts when a majority is worked out.

### Visits and notes
- **A visit**, or stop, takes in the fixes within 3 m (`--radius`) of its first. It ends when a fix is
  carried to a new spot, when a fix stands beyond that radius, or after 2 minutes (`--max-gap`) without
  a position inside it.
- **A fix was carried** if, between two spells that each stood fixed for 10 s, it has fixed readings
  along the way, and ends more than 0.1 m from the first spell, and farther from it than it began. If
  the second spell is nearer to that end than to the first spell, it's in a new visit, which begins when
  the carrying ends. Tipping the pole and putting it back, or carrying a fresh fix back, is usually
  still one visit.
- **A trip** shows as a `fixed` reading beyond a visit's 3 m, or a `float` one beyond 10 m. The visit
  goes on if you're back within 2 minutes, but it isn't under way while you're outside those 3 m.
- **A note** names the visit that was under way. A stop with notes for two markers counts for neither.
- **A note that's written in a wait** can name a later visit. That's when it falls at no stop with a
  fix, and its latest reading is `single` or `dgps`. If the next `float` or `fixed` reading comes during
  a visit, within 2 minutes and 10 m of that one, limits included, the note counts as written then.

### Verdicts
- **A marker is confirmed** by at least two fixes (`--fixes`) that all agree, from any of its visits.
  They have to be more than half of its fixes, and twice as many as any rival cluster. Its coordinates
  are their mean, with one vote for each.
- **Fixes without a note can hold it back.** From each of its own stops, the log is followed both ways
  until a fix is carried or another marker's stop comes. A shared stop is another marker's, and stops
  without a fix play no part. At the stops without a note on the way, the usable spells within 3 m of
  its accepted point are taken, limit included. It's judged again as if they were its own too, and is
  held back unless that confirms it and accepts every fix that was accepted before. Those spells never
  confirm a marker, move it or add to its count.
- **Two markers are both held back** if their own fixes confirm them within 0.03 m of each other
  horizontally, limit included, whatever their heights. Each row names the first such marker in the
  notes. This reason is the one shown if both rules apply.
- **A marker that's held back** isn't confirmed, and the spells that would have been accepted are
  listed as `held back`.

## Ignoring bad readings
If the pole was leaning, or had slipped off the pin, say so in the notes, with either kind of log:

    time,marker,ignore_until
    2027-01-08T09:00:05Z,P1,
    2027-01-08T09:00:00Z,,2027-01-08T09:00:25Z

A row that fills `ignore_until` gives a *stretch*, from its `time` to that one, both included. It needs
both times, in order, but no marker, and its other cells count as usual. Stretches may come in any
order, overlap, or hold no positions. The report ends with a line for each, such as `Line 3 of the notes
ignores 6 positions.`, which counts every status. `--csv` prints no such lines.

The positions in a stretch count neither for a marker nor against it, and aren't listed as rejected.
What's left of a spell on each side has to last 10 s by itself. Resets and losses of fix in a stretch
still count. Its positions also still show where you went, so a note names the spot where it was
written, and a slip with readings along the way can look like a carrying:
- **The visit goes on** if the fix that slipped is last seen within 0.1 m of where it stood, however
  briefly, and whether it's ignored there or not.
- **Otherwise it only goes on** if the next fix that stands for 10 s is within 0.1 m of the last one. If
  there was no carrying, as with an ignored false fix from far off, within 3 m of the first is enough.
- **Either way, it ends** if you're outside the 3 m for more than 2 minutes.
- **A note that's written during such a slip doesn't name the pin,** since the log can't tell the slip
  from a walk to another pin and back.

## Using the receiver's own NMEA log
    tmp/standover example/log.nmea example/nmea-notes.csv --nmea --pole 2

This prints [example/nmea-report.txt](example/nmea-report.txt). `--nmea` reads the log as it was
recorded, and judges it as a log in degrees. It needs `--pole`, the pole's height at the start, which
may be 0. **Reported heights are above the ellipsoid,** since each is the altitude plus the geoid
separation, which is 0 if blank.

Turn these on in the receiver. Any talker will do, and other sentences and binary data are skipped.

| Turn on | What it's for |
|-|-|
| GGA, at least once a second, even without a fix | Each GGA that has a time is a reading. Quality 4 is `fixed`, 5 `float`, 2 and 9 `dgps`, 1 and 3 `single`, and other digits `lost`. |
| RMC | A reading takes its date from the RMC with status `A` before or after it, whichever is nearer in time of day, and is put within 12 hours of that. Years are 2000 to 2099. |
| GSA and GST | These give the PDOP and the error, which is the root of the summed squares of the latitude and longitude errors. A reading has the last of each before the next reading, however old. |
| High-precision output | The default tolerances need 5 decimals in the minutes and 2 in the altitude, but 7 and 3 are better. |

A sentence that's cut off or has a wrong checksum is skipped, as if it had never been there, and
standard error says `3 damaged, first on line 7`. A log with no reading, or no RMC with status `A`, is
refused. So is one with a needed value that can't be read, a time that goes backwards, or any fixed
reading that's `too coarse`, and the message gives the line. A fixed reading needs enough decimals in
its altitude and in both coordinates' minutes, at 1,852 m a minute.

The notes may then have `pole` and `reset` columns, as in
[example/nmea-notes.csv](example/nmea-notes.csv). A row that fills either needs a time, but no marker,
and rows can be in any order.
- **A `pole` without a marker** applies from that moment on. The later row wins a tie.
- **A `pole` beside a marker** is only a check. The row is refused if that isn't the height in force.
- **A `reset`** is blank or `yes`, in either case. Among the readings within 10 s of it, limit included,
  a *loss* is an unbroken run that isn't fixed. If there's just one, the reset counts as logged just
  before it. Otherwise it counts for nothing, and standard error says that it's `not seen in the log`,
  or that it `fits more than one loss of fix`. Those warnings change neither the output nor the exit
  code, and the row's marker and pole still count.

## When a confirmed marker can be wrong
Each of these can give a wrong answer with exit 0.

### The fixes themselves
- **Two independent fixes can be wrong in the same way,** and no log can show it. For a doubtful marker,
  come back when the satellites have moved, and ask for `--fixes 3`.
- **A small leap can go unseen.** A fix that leaps up to 0.1 m for part of a spell, or across a flicker
  between pieces of under 10 s, can still be steady. A spell's position can lie between two groups of
  readings if it agrees with one of them, and a fix that alternates between two places at every reading
  is measured at the first. If the position jumps about, reset and take another fix.
- **A true fix has no vote if most of its spell is weak,** so false ones can win. Take another fix if
  the report lists a `weak signal` spell that's off the accepted point.
- **A visit can end while you stand on the marker,** after 2 minutes without a position inside its
  radius, at a false fix from beyond it, or when a fix drifts or scatters as if it were carried. The
  later fixes can then only hold the marker back. They count for nothing if they're over 3 m from the
  accepted point, or come after such drift, and `--csv` doesn't list them. Write a note for each fix,
  and read STOPS WITHOUT A NOTE before you leave.
- **Tipping the pole can pass for a carrying,** if you lose the fix while it's tipped and the next one
  lies that way. The later fixes then count for nothing, and false ones from before may confirm the
  marker. Reset with the pole upright.

### Another spot's coordinates
- **Two stops within 3 m look like one,** unless a fix is carried between them. Keep other stops more
  than 3 m from a marker, or lower `--radius`.
- **A short or quick carrying looks like a leap,** so the old spot's fixes can outvote the pin's. A
  carrying needs a fixed reading that's more than 0.1 m from both of its ends, so it's missed if it's
  0.2 m or less, or falls between two readings. Walk slowly, and take no fixes that close to the pin.
- **A false or freshly fetched fix can hide a carrying,** with the same result. One that you reset
  within 10 s of arriving is missed if the next fix is false, and nearer the old spot than the pin. So
  is a fresh fix that you bring to the pin from farther off than the pin is from the old spot. Let a
  carried fix stand on the pin for 10 s before you reset, and fetch a fresh one from close by.
- **A note can get the spot that you came from.** If you carry a fix 2 m from an opening to the pin,
  lose it within 10 s and get only `float` after that, your note gets the opening's coordinates. So does
  one that you write on the way, within 3 m of the opening. So can one at a pin much farther off, if
  you're back within 2 minutes and no reading shows the trip, as when all are `single`, `dgps` or
  `lost`, or `float` within 10 m. Write your note only once a fix has stood on the pin for 10 s. If none
  does, leave its time blank, and the marker is listed for another visit.
- **A note can get the stop that you go to next.** That happens if you write it during `single` or
  `dgps` readings, get no better one there, and walk to another stop within 10 m and 2 minutes. Give
  that stop a note of its own, and it then counts for neither marker.

### Ignored readings
- **A slip can end the visit,** if the pole isn't seen back by the [rules above](#ignoring-bad-readings).
  False fixes from before the slip can then confirm the marker. Put the pole back before you reset,
  don't tip it to lose that fix, and write the note again after a slip.
- **A note on the way out of an ignored carrying names the spot that you left,** just as it does
  without a stretch. So does one in a slip with no readings along either way. Write the note when the
  pole is upright on the pin.
- **An ignored stay has no vote.** If you walk between it and a spot within 3 m, and the log shows no
  carrying, a note there can get that spot's coordinates. That includes a walk back to the spot that you
  left, if you lose the fix before it and the next one is false. If all of a marker's readings are
  ignored, leave its note's time blank.

### The files and options
- **A threshold in millimetres is taken as metres.** `--tolerance` is refused unless it's less than
  `--radius`, but `--height-tolerance` and `--steady` have no such check, so `--height-tolerance 60`
  allows 60 m. Check what you typed, and the report's first line.
- **Rounding goes unnoticed** in a CSV log if it's padded with zeros, or spares one reading or one
  coordinate. Export the log with all of its decimals.
- **A file that was cut off is accepted** if what's left can be read, as when it ends between rows or in
  a row's last cell. Notes can so lose a marker, or turn `P12` into `P1`. Check that the report names
  every marker.
- **A misspelt optional column is skipped,** and so are `pole` and `reset` in the notes of a CSV log.
  Check the headers, and that the report has a line for each stretch.
- **A signal that isn't reported counts as strong.** That goes for a blank cell, a missing or blank GSA
  or GST, and a GST with one error blank, however large the other is. Have the receiver log them all.

### NMEA logs
- **The pole is taken off twice** if the receiver takes it off too. Set the receiver's own pole height
  to 0, so that it reports the antenna's position.
- **Damage can mislead.** About one in 256 badly garbled sentences passes its checksum, and two
  flickers look like one long loss if the fixed readings between them are damaged. If many sentences
  are reported as damaged, mend the connection and measure again.
- **A lone flicker is taken for your reset,** if the real one doesn't show within 10 s of your note. One
  fix can then count twice. Write the note within 10 s of resetting.
- **A reset with a flicker beside it isn't counted,** unless its loss lasts 5 s. The fixes on either
  side then have just one vote, and two false ones can outvote them. Take another fix if you're told
  that a reset `fits more than one loss of fix`.

## When a good marker can be sent back
Several of the cases above can send you back instead, and so can these.
- **A wait can still send you back.** If the position stays more than 3 m off for 10 s, which can
  include the end of your walk, it makes a stop without a fix. A `float` reading within 3 m of it is
  part of that stop, and a wait that ends there gives the marker no fix. A note also stays where it fell
  if the position wanders beyond 10 m, or for over 2 minutes. Write it again once you have a fix.
- **A note that's written on a trip, or in an ignored slip, doesn't name the pin.** Fetching a fix can
  be a trip, and so can a brief false fix. Write the note again with the pole on the pin.
- **Fixes at another stop within 3 m can hold a marker back.** Give that stop a note, or lower `--radius`.
- **A tolerance that's much tighter than the receiver's noise makes every fix unsteady.** Widen it.

## What's proved, and what's only tested
The proofs cover every log and set of notes that gets a verdict, from the rows as they were read until
the report is laid out. They show that these rules are followed, and not that a stop is really at its
marker. `stet prove --list-claims` gives their exact words.
- **Fixes.** Every position is in just one spell, and a usable spell is fixed and lasts `--min-stay`. A
  marker has one measurement for each usable fix at the stops that have only its name, and no others. A
  reset or a long enough loss lies between any two of them.
- **Verdicts.** A confirmed marker rests on at least `--fixes` measurements that all agree. They're more
  than half of its measurements, and at least twice any rival cluster. Its point is their mean, and is
  within the tolerance of each, plus 1 mm. A marker with enough fixes, whose usable spells all agree
  and aren't scattered, is confirmed or held back.
- **Holding back.** A marker is only held back by the two rules above, and otherwise has the verdict of
  its own fixes. No two confirmed markers are within the tolerance of each other horizontally. Fixes
  without a note don't hold a marker back if all agree with its own and none is scattered, and it's
  only confirmed despite them if its accepted fixes are in a majority of all.
- **Visits.** A visit's spells lie within `--radius` of one of them. Outside ignored slips, a carrying
  parts two successive spells that stood fixed for `--min-stay`. Without one, they're in one visit if
  the second comes within `--max-gap`, and within `--radius` of that visit's fixes.
- **Notes.** A note is only matched to a visit that was under way, or in which its wait ended. One
  that's written between the first and last readings of a spell that stood fixed for `--min-stay` names
  that spell's stop, even in an ignored slip. Two visits only share their notes if there's a stretch.
- **Stretches.** No ignored position is measured, or weighed against a marker, and each stretch's count
  is right. A usable spell is never taken for part of a slip, and a slip's own stop has none.
- **NMEA.** Just the whole sentences with a correct checksum are read. Dating, taking the pole off and
  placing a noted reset each follow their rule. A noted reset never divides a run of fixed readings,
  and if the real reset shows within 10 s, it can only go in that same loss.
- **The outcome.** Every marker in the notes gets one verdict, and just those that aren't confirmed get
  a row for VISIT AGAIN. Once the output is written, the exit code is 0 exactly when all are confirmed.

The rest is only tested:
- Reading the options and the files, refusing them, converting degrees and printing are only tested. So
  is that an NMEA log gets the answer of the same readings in CSV.
- So are where a spell ends, which flickers are passed over, which spells are weak or scattered, which
  one speaks for a fix, and the moment at which a visit begins and ends.
- So are that a large enough majority does outvote false fixes, and whether fixes without a note hold a
  marker back when some of them disagree but a majority is left.
- So are which spells are slips, and when a visit goes on after one. Ignored positions can end a visit,
  so it isn't proved that they have no say in a verdict.

The tests include generated days of fieldwork that are compared with what really happened, and day-long
logs of 840,000 readings. No test uses a real receiver's log.

## Working on the program
Start at `run` in [src/survey.stet](src/survey.stet), which lists the steps from the readings to the
verdicts. [src/ignoring.stet](src/ignoring.stet) explains how stretches affect them. Each module's tests
are beside it, and [NOTES.md](NOTES.md) has the rules that must always hold, and the finer ones. A
change has to pass `stet prove --thorough` and `stet test --thorough --scripts`.
