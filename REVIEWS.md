# Reviews

## 2027-01-09, at 5167e8c
Tried on the built program:
- About 20,000 generated days with close pins and only true fixes, half with ignored slips and half
  with stretches at random. None crashed or gave a pin wrong coordinates.
- Ignored slips beside false fixes, each compared with the same log without the ignored positions.
- Odd names, a BOM, CR and CRLF, stray quotes, repeated columns, extreme options, a link, a folder
  and a full disk. NMEA logs that were cut off, doubled, or in the south and west.
- Day-long logs of 800,000 readings. With 4,000 fixes or 2,000 markers they took under 1 s, and with
  2,000 very noisy fixes on one pin, 11 s.

The logs below have a row each second from `2027-01-08T09:00:00Z`, and times are seconds from then.
Rows are `fixed`, with north 0, height 102 and pole 2, unless it says otherwise. Options are the defaults.

### Bugs
**1. An ignored slip still decides which fixes count, and can confirm a false position with exit 0.**
The pin is at east 0. Two false fixes agree, the pole slips and is put back, and three true fixes follow.

| Seconds | East | |
|-|-|-|
| 0–19, 21–40 | 0.600 | Two false fixes, with a `reset` at 20. |
| 41, 42 | 0.750, 0.900 | The pole slips. |
| 43–57 | 1.050 | |
| 58, 59 | 0.900, 0.750 | It's put back. |
| 60–67 | 0.600 | It's on the pin again, under the same fix. |
| 69–88, 90–109, 111–130 | 0.000 | Three true fixes, with a `reset` at 68, 89 and 110. |

    time,marker,ignore_until
    2027-01-08T09:00:05Z,P1,
    2027-01-08T09:00:41Z,,2027-01-08T09:00:59Z

- Right: P1 is sent back, with exit 1, since its fixes conflict three against two. The ticket and
  README.md say that ignored positions count neither for a marker nor against it. The stretch covers
  the whole slip, as README.md asks, and the readings that are left show no movement. That's also the
  answer if rows 41–59 are deleted, or if the pole is back for 11 readings before the reset.
- Got: P1 is confirmed at east 0.600, `2 of 2`, with exit 0. The true fixes are a stop without a note,
  and don't hold it back. `--csv` prints `P1,0.600,0.000,100.000,2`, and no warning.

It also sends a good marker back. Take east 0 at 0–19, a slip at 20–38 (0.150, 0.300, 15 readings at
0.450, 0.300, 0.150), a false fix at −0.600 at 40–59, and east 0 at 61–80 and 82–101, with a `reset` at
39, 60 and 81. Note P1 at 5, and ignore 20–38.
- Right: P1 is confirmed at east 0, by 3 of 4, as it is if rows 20–38 are deleted. README.md says
  that a lean can send you back if no good fix stood both before and after it, and here they did.
- Got: `only 1 independent fix`, with exit 1.

README.md does say that visits only share their notes if the next fix is within `--steady`. It doesn't
warn that an ignored slip can then confirm a false position.

**2. A marker can be confirmed at a point that's 6 cm from every reading.** This is minor, since it
needs an even split. One fix has 15 readings at (east, north) = (0, 0.060), and then 15 at (0.060, 0).
After a `reset`, a second fix does the same. Note P1 at 5.
- Right: P1 is sent back, or at least gets one of the two positions. They're 0.085 m apart, and SPEC.md
  says that two conflicting clusters never give a point between them.
- Got: P1 is confirmed at (0, 0), with a spread of 0.000 and exit 0.

### Gaps for the owner to decide
Each of these was seen. README.md or NOTES.md names it, or gives the rule that leads to it.

A wrong or unsupported position, with exit 0:
- Two fixes in an opening, and a walk to a pin 2 m off and back that's ignored whole. The pin's note
  gets the opening's coordinates.
- So it does if the carried fix is lost within 10 s at the pin, or if the pin is 20 m off and the log
  has only `lost` for the minute away.
- A carrying of 0.18 m looks like a leap, so the old spot's fixes outvote the pin's.
- Three fixes in an opening, and then a fresh one that's fetched 2.5 m off and carried to a pin 1 m
  from the opening. That's no carrying, since it ends nearer than it began, so the pin gets the
  opening's coordinates. README.md doesn't warn of this one.
- A note in 30 s of `single`, with the next `float` at another stop 8 m off, names that stop.
- Two false fixes confirm a pin against later true ones that are 4.4 m off, or that follow drift which
  passes for a carrying.
- A fix that leaps 0.09 m, three times the tolerance, for 29 of its 60 readings is accepted as steady.
  Nothing in the report shows the leap.
- Two readings with 100 s of silence between them are a measurement.
- With `--nmea`, a noted reset is taken for a lone flicker, and one fix confirms a marker. A reset
  beside a flicker lets two false fixes outvote two true ones, with a warning. A GST with an error of
  9 m and the other blank counts as strong.
- `--height-tolerance 60` averages two fixes that are 30 m apart in height.
- A column that's misspelt as `ignore until` is skipped without a word, if its rows also name a marker.
  So are `pole` and `reset` in the notes of a CSV log.

Sent back needlessly:
- The pole leans 0.45 m from the start and is then straightened, and the only note is in the stretch.
  The ticket says that such a note still names its stop. This is the first open question in NOTES.md.
- A note in 20 s of `single` that's 3.2 m off, when the next `float` is 0.4 m off on the same side.

Also, memory grows with each marker that's noted at one long, noisy stop. Eight hours of scattered
`single` readings took 23 MB with one marker, and 477 MB with 200. With 800,000 readings and 2,000
markers, the program was killed after 33 s. No real day looks like that, so it isn't listed as a bug.

## 2027-01-09, at 1726249
The code is the same as in the review above, whose findings aren't repeated. Tried on the built program:
- Flickers, stray readings and weak signal within a fix, and false fixes beside a carrying.
- 4,000 generated days of 20,000 pins far apart, with false fixes, tipping the pole to lose a fix,
  fetching one, pole changes and silences. None crashed or gave a pin wrong coordinates.
- Ditto marks with each kind of line end, odd times, pipes, swapped files, and latitude 90 and longitude 180.
  NMEA with several GSAs, a clock that restarts, no altitude, and damage between flickers.
- 480,000 readings with 360,000 notes, 180,000 stretches or extreme options. Each took under 1 s.

Logs are written as in the review above.

### Bugs
**1. One `float` reading in the middle of a fix can cancel it, and confirm the wrong spot with exit 0.**
Two fixes are taken in an opening, and the second is carried to the pin, at east 2. It stands there for
18 s, and P1 is noted at 60, after 16 of them.

| Seconds | East | |
|-|-|-|
| 0–19, 21–40 | 0.000 | Two fixes, with a `reset` at 20. |
| 41, 42, 43 | 0.500, 1.000, 1.500 | The carrying. |
| 44–62 | 2.000 | On the pin. Row 53 alone is `float`, at the same position. |

- Right: P1 is sent back with `only 1 independent fix`, and exit 1. README.md says that a fix lasts
  until a reset or a loss of 5 s, and is a measurement if it stood still for 10 s with a good signal.
  The note also follows its advice to wait until a fix has stood on the pin for 10 s. That's the
  answer if row 53 is `fixed`, and even if it's `lost`, which is the worse reading.
- Got: P1 is confirmed at east 0.000, `2 of 2`, with exit 0. That's 2 m from the pin, and nothing in
  the report shows the time on the pin, not even as a rejected spell.

It needs no carrying:
- Two false fixes at east 0.600 (0–19, 21–40), and three true ones at 0 (42–60, 62–80, 82–100), with a
  `reset` after each. Rows 51, 71 and 91 are `float`, and P1 is noted at 5. It should be sent back,
  since its fixes conflict three against two. It's confirmed at 0.600, with exit 0.
- Three fixes of a minute each at east 0, with resets between, and every tenth reading `float`. P1 is
  noted at 15. It should be confirmed by 3 of 3, by rule 4 in NOTES.md. It's sent back with `no stop in
  the log has a note for it`, and no spell is listed.

Both get the right answer with `lost` in place of `float`. All three go wrong in the same way if those
readings are `fixed`, but 0.110 m off. README.md's section on proofs says that a spell is all fixed or
all not, but nothing tells the surveyor that the 10 s start again at such a reading.

### Gaps for the owner to decide
Each of these was seen, and follows from a rule in README.md or NOTES.md.

A wrong or unsupported position, with exit 0:
- **Tipping the pole isn't always one visit,** though README.md says that it is. If the next fix lies
  the way that the pole was tipped, it passes for a carrying. Take two false fixes at east 0.600, tip
  through 0.400 and 0.200, lose the fix for 8 s, and take three true ones at 0. The pin is confirmed at
  0.600. In the generated days, 123 of the 7,890 pins where the pole was tipped were sent back despite
  a majority of true fixes, and none of the others was.
- **A false fix can hide a carrying.** Take three fixes at east 0, carry the last to a pin at 1.000, and
  reset after 3 s. A false fix at 0.400 follows, and then a true one, with the note. The pin is
  confirmed at 0.000, by 3 of 5, though rule 8 in NOTES.md says that the two spots are two visits.
- **Only an NMEA log is ever `too coarse`.** In a CSV log with degrees to 5 decimals, two fixes that were
  0.33 m apart are confirmed with a spread of 0.000, and printed to 8 decimals.
- Standing longer can cancel a fix. Two true fixes, each with 60 strong readings and then 61 weak ones,
  count for nothing, so two false fixes confirm the pin.
- A fix that leaps 0.19 m in height for half of its readings is accepted as steady, with no trace.
- With `--nmea`, two flickers 5 s apart make one fix count twice, if the four fixed readings between
  them are damaged. The only warning is the count of damaged sentences.
- A GSA with a PDOP of 9.9 counts as strong if a blank one for another constellation follows it.

A whole NMEA log is refused, with exit 2, for one sentence that's no part of any fix:
- A `single` GGA with a blank altitude.
- A GGA of quality 0 with the time `235947.000`, as from a clock that restarted, in a log at 09:00.
