# Standing Over the Boundary Marker

Under trees, a satellite receiver can settle on the wrong position and stay there. `standover` finds
your stops in its log, divides them wherever it solved afresh, and compares those independent fixes.
It lists the accepted coordinates, the rejected spells, and the markers to visit again.

    stet build -o tmp/standover
    tmp/standover example/log.csv example/notes.csv
    tmp/standover example/log.csv example/notes.csv --tolerance 0.02 --csv

The first run prints [example/report.txt](example/report.txt), and the second just the accepted
coordinates. `--help` lists every threshold. It exits with 0 if every marker is confirmed, 1 if any
needs a visit, 2 for bad input, and 3 if the output couldn't be written.

## The two files
Both are CSV with a header. Columns can be in any order, and others are ignored. Lengths are in
metres, and a time needs its zone, as in `2027-01-08T09:00:00Z` or `2027-01-08T11:00:00+02:00`.

| Log column | Holds |
|-|-|
| `time` | When. It may not go backwards. |
| `status` | `fixed`, `float`, `dgps`, `single`, `lost` or `reset`. The last two need no position. |
| `east`, `north` | The position on a grid. Or give `lat` and `lon` in degrees, and get degrees back. |
| `height` | The antenna's height. Reported heights have the pole taken off. |
| `pole` | The pole's height. Leave it blank while it stays the same. |
| `sats`, `pdop`, `accuracy` | Signal quality, all optional. |

The notes have `time` and `marker`. Write a note during each stop at a marker. A note with no time
names a marker that has to be measured, so that it isn't forgotten.

## How it decides
These are the defaults.
- **A fix** lasts until a reset, or until the log shows it lost for 5 s. It's one measurement of a
  marker, provided that it stood still there for 10 s with a good signal.
- **A visit** takes in the fixes within 3 m of its first. Carrying a fix to a new spot ends it.
- **A fix was carried** if, between two spells that each stood fixed for 10 s, it has fixed readings
  along the way, and ends more than 0.1 m from the first spell, and farther from it than it began.
  If the second spell is nearer to that end than to the first spell, it's in a new visit, which
  begins when the carrying ends. So you may reset as soon as you arrive, but write your note after
  arriving. Tipping the pole and putting it back, or carrying a fresh fix back, is still one visit.
- **A note** belongs to the visit that was under way. If that's none, or a stop without a fix, and its
  latest reading is `single` or `dgps`, you may have been waiting. So the next `float` or `fixed`
  reading decides. If it comes within 2 minutes (`--max-gap`) and 10 m of that reading, limits
  included, and during a visit, the note belongs where one made at that moment would. If that visit
  has no fix, the marker gains none.
- **Two fixes agree** if they're within 0.03 m horizontally and 0.06 m in height.
- **A marker is confirmed** by at least two fixes that all agree, from any of its visits. They have
  to be more than half of its fixes, and twice as many as any rival cluster. Its coordinates are
  their mean, with one vote for each.

No log can show that two independent fixes are wrong in the same way. For a doubtful marker, come
back when the satellites have moved, and ask for `--fixes 3`. Keep other stops more than 3 m from a
marker, or lower `--radius`: unless a fix is carried between the two, they look like one stop.

**A marker can be confirmed at the spot that you carried a fix from, with exit 0.** A carrying only
shows once a fix has stood at the new spot for 10 s. If you take two fixes in an opening, carry the
second 2 m to the pin, lose it within 10 s and get only `float` after that, it looks like tipping the
pole, and your note at the pin gets the opening's coordinates. So does a note that you write on the
way, within 3 m of the opening. Write your note only once a fix has stood on the pin for 10 s. If
none does, leave its time blank, and the marker is listed for another visit.

Nor can a log always tell a wandering position from a trip. If you write a note during `single` or
`dgps` readings, get no better one there, and walk to another stop within 10 m and `--max-gap`, the
note is taken for that stop's. Give that stop a note of its own, and it then counts for neither
marker. If the position wandered farther or for longer, the note stays where it fell.

## What's proved, and what's only tested
Proved, for every input that gets a verdict:
- Fixed readings keep one fix number unless a reset or a long enough loss of fix lies between them.
- A confirmed marker rests on at least `--fixes` measurements with different fix numbers. Each is
  within the tolerance of all the others, and comes from a usable spell at a stop that has no other
  marker's name.
- They're more than half of the marker's measurements, and at least twice as many as any group of
  rejected ones that agree.
- The accepted point is their mean, and is within the tolerance of every one of them, plus 1 mm for
  rounding. So it's never out between two clusters.
- If a marker has enough measurements, and they're all steady and agree, it's confirmed.
- Every marker in the notes gets a verdict.
- A note is only matched to a visit that was under way, or to one in which its wait ended, within
  the limits above. One that falls at a stop with a fix stays there. If the log is in order, and its
  wait ended at a stop with a fix, it's matched to a stop with a fix.

Only tested: reading the files, converting degrees, that a reset does start a new fix, finding spells,
carried fixes and visits and giving them their fix numbers and names, which stops have a fix, that a
large enough majority does outvote false fixes, and printing the report. The tests include generated
days of fieldwork that are compared with what really happened, among them days of carrying fixes
between close pins and of writing notes while waiting, and a day-long log of 840,000 readings.
