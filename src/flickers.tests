// A flicker neither cancels a fix nor makes two of it.
import server/scenarios
import ./command { expect_csv, rows }
import ./fieldwork { Day, Fault, Offset, between, usual }
import ./notes { Note }
import ./receiver_log { Status }
import ./survey { run }
import ./verdicts { model, note, outcomes, outcomes_ignoring }

test "fixes count across their flickers, but a leap between two stays still shows" with scenarios {
  readings = [
    rows("fixed", "100.000", [0, 4, 8]),
    rows("float", "100.200", [9]),
    rows("fixed", "100.000", [10, 14, 18]),
    rows("reset", "", [19]),
    rows("fixed", "100.006", [20, 24, 28]),
    rows("fixed", "100.116", [29]),
    rows("fixed", "100.006", [30, 34, 38]),
    rows("reset", "", [39]),
    rows("fixed", "100.003", [40, 44, 48]),
    rows("float", "100.300", [49]),
    rows("single", "101.000", [53]),
    rows("fixed", "100.003", [54, 58, 62]),
    rows("fixed", "200.000", [300, 305, 310]),
    rows("float", "200.200", [311]),
    rows("fixed", "200.060", [312, 322]),
    rows("reset", "", [323]),
    rows("fixed", "200.000", [330, 340]),
  ]
  expect_csv(readings, [(14, "A"), (305, "B")], 1, "A,100.003,500.000,50.000,3\n")
}

test "one stray reading doesn't cancel the fix that was carried to a pin" with scenarios {
  (status, east) = each(("float", "102.000"), ("fixed", "102.110"))
  readings = [
    rows("fixed", "100.000", [0, 10]),
    rows("reset", "", [11]),
    rows("fixed", "100.000", [20, 30]),
    rows("fixed", "100.500", [31]),
    rows("fixed", "101.000", [32]),
    rows("fixed", "101.500", [33]),
    rows("fixed", "102.000", [34, 38, 42]),
    rows(status, east, [43]),
    rows("fixed", "102.000", [44, 48, 52]),
  ]
  expect_csv(readings, [(50, "P1")], 1, "")
}

type Astray = Int where 100 < it <= 3000
type Rough = float | dgps | single | lost
type Loss = List<(Rough, Offset)> where 1 <= it.size <= 5

// None of these shows a trip, or starts a new fix.
type Blip = loss(Loss) | stray(Astray) | stray_up(Astray)

fn blip(edit day: Day, kind: Blip) {
  match kind {
    :loss(readings) => for (rough, error) in readings {
      day.stand(1, Status.from_name(rough.name) else panic("each is a status"), error: error)
    }
    :stray(error) => day.stand(1, error: error)
    :stray_up(error) => {
      day.height += 2 * error
      day.stand(1)
      day.height -= 2 * error
    }
  }
}

type Piece = Int where 2 <= it <= 10  // This many readings are too few for a stay.
pub data Shaky { fault: Fault, pieces: List<(Piece, Blip)>, last: Piece }

// Returns whether the fix stood for --min-stay, from its first reading to its last.
pub fn stand_shakily(edit day: Day, fix: Shaky) -> Bool {
  began = day.seconds
  for (seconds, kind) in fix.pieces {
    day.stand(seconds)
    blip(edit day, kind)
  }

  day.stand(fix.last)
  day.seconds - 1 - began >= 10
}

test "a fix that stands for --min-stay has one vote, however it flickers" (fixes: List<Shaky>) {
  var day = Day {}, notes = List<Note>(), places = List<Int>()
  note(edit notes, "A", day)
  day.stand(30, :float)
  for fix in fixes {
    day.reset()
    day.east = fix.fault.error
    if stand_shakily(edit day, fix) { places.push(day.east) }
  }

  expect outcomes(run(day.readings, notes, usual)) == [model("A", places)]
}

// Any stretch may be ignored. A long piece may come last, which the others can't be joined to.
test "a note at a pin never gets the opening, however the carried fix flickers there" (
  fix: Shaky,
  ends_steadily: Bool,
  note_delay: u8,
  stretch: (u8, u8)?,
) {
  var day = Day {}
  day.take_fixes([0, 0])
  day.walk_to(1500)
  day.east = 2000
  arrived = day.seconds
  if not stand_shakily(edit day, fix) and not ends_steadily { return }
  if ends_steadily { day.stand(11) }

  written = [(arrived + Int(note_delay) % (day.seconds - arrived), "Pin")]
  expect outcomes_ignoring([], day, written)[0] == "Pin has 1"
  if stretch is some((from, length)) {
    start = Int(from) % day.seconds
    expect outcomes_ignoring([between(start, start + length)], day, written)[0]
      .starts_with("Pin has ")
  }
}
