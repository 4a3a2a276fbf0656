// A flicker neither cancels a fix nor makes two of it.
import server/scenarios
import ./command { expect_csv, rows }
import ./cutting { summary }
import ./fieldwork { Day, Fault, Offset, between, usual }
import ./notes { Note }
import ./receiver_log { Status }
import ./survey { run }
import ./verdicts { model, note, outcomes, outcomes_ignoring }

// Two pieces of 6 readings, with one between them that's `error` off.
fn flickering(status: Status, error: Int) -> Day {
  var day = Day {}
  day.stand(6)
  day.stand(1, status, error: error)
  day.stand(6)
  day
}

test "a flicker is passed over and left out, unless it shows a trip" {
  (status, limit) = each((Status.fixed, 3000), (Status.float, 10_000))
  expect summary(flickering(status, each(101, limit))) == ["12 of fix 1 at 0 usable"]
  expect summary(flickering(status, limit + 1)).size == 3
  expect summary(flickering(:single, 50_000)) == ["12 of fix 1 at 0 usable"]
}

test "an ignored flicker still divides a spell" {
  day = flickering(each(Status.fixed, :float), 200)
  expect summary(day, [between(6, 6)]).size == 3
}

test "two stray readings divide a spell, and so does a fix that doesn't come back as it was" {
  var day = Day {}
  day.stand(6)
  day.stand(1, error: 200)
  match each(0..5) {
    0 => day.stand(1, error: -200)
    1 => day.stand(6, :float)
    2 => day.east = -101
    3 => day.pole = 2500
    else => day.seconds += 119
  }

  day.stand(6)
  expect cutting.find(day.readings, usual).all(spell => not spell.is_usable())
}

test "a stray reading is left out, though the next is within --steady of it" {
  var day = Day {}
  day.stand(6)
  day.stand(1, error: 110)
  day.stand(6, error: 20)
  expect summary(day) == ["12 of fix 1 at 0 usable"]
}

test "a spell that lasts --min-stay by itself takes in nothing across a flicker" {
  var day = flickering(:float, 0)
  for seconds in [11, 5] {
    day.stand(1, :float)
    day.stand(seconds, error: 60)
  }

  expect summary(day) == [
    "12 of fix 1 at 0 usable",
    "1 of fix 1 at 0 not_fixed",
    "11 of fix 1 at 60 usable",
    "1 of fix 1 at 0 not_fixed",
    "5 of fix 1 at 60 too_short",
  ]
}

test "a flicker may last almost --min-loss, unless it's a stop somewhere else" {
  (error, count) = each((3000, 1), (3001, 3))
  var day = Day {}
  day.stand(6)
  day.stand(20, :float, error: error)
  day.stand(6)
  expect cutting.find(day.readings, Criteria { ..usual, min_loss: 20s }).size == count
}

test "fixes count across their flickers, but a leap between two stays still shows" with scenarios {
  readings = [
    rows("fixed", "100.000", [0, 4, 8]),
    rows("float", "100.200", [9]),
    rows("fixed", "100.000", [10, 14, 18]),
    rows("reset", "", [19]),
    rows("fixed", "100.006", [20, 24, 28]),
    rows("fixed", "100.116", [29]),
    rows("fixed", "100.006", [30, 34, 38]),
    rows("reset", "", [39]),
    rows("fixed", "100.003", [40, 44, 48]),
    rows("float", "100.300", [49]),
    rows("single", "101.000", [53]),
    rows("fixed", "100.003", [54, 58, 62]),
    rows("fixed", "200.000", [300, 305, 310]),
    rows("float", "200.200", [311]),
    rows("fixed", "200.060", [312, 322]),
    rows("reset", "", [323]),
    rows("fixed", "200.000", [330, 340]),
  ]
  expect_csv(readings, [(14, "A"), (305, "B")], 1, "A,100.003,500.000,50.000,3\n")
}

test "one stray reading doesn't cancel the fix that was carried to a pin" with scenarios {
  (status, east) = each(("float", "102.000"), ("fixed", "102.110"))
  readings = [
    rows("fixed", "100.000", [0, 10]),
    rows("reset", "", [11]),
    rows("fixed", "100.000", [20, 30]),
    rows("fixed", "100.500", [31]),
    rows("fixed", "101.000", [32]),
    rows("fixed", "101.500", [33]),
    rows("fixed", "102.000", [34, 38, 42]),
    rows(status, east, [43]),
    rows("fixed", "102.000", [44, 48, 52]),
  ]
  expect_csv(readings, [(50, "P1")], 1, "")
}

type Astray = Int where 100 < it <= 3000
type Rough = float | dgps | single | lost
type Loss = List<(Rough, Offset)> where 1 <= it.size <= 5

// None of these shows a trip, or starts a new fix.
type Blip = loss(Loss) | stray(Astray) | stray_up(Astray)

fn blip(edit day: Day, kind: Blip) {
  match kind {
    :loss(readings) => for (rough, error) in readings {
      day.stand(1, Status.from_name(rough.name) else panic("each is a status"), error: error)
    }
    :stray(error) => day.stand(1, error: error)
    :stray_up(error) => {
      day.height += 2 * error
      day.stand(1)
      day.height -= 2 * error
    }
  }
}

type Piece = Int where 2 <= it <= 10  // This many readings are too few for a stay.
pub data Shaky { fault: Fault, pieces: List<(Piece, Blip)>, last: Piece }

// Returns whether the fix stood for --min-stay, from its first reading to its last.
pub fn stand_shakily(edit day: Day, fix: Shaky) -> Bool {
  began = day.seconds
  for (seconds, kind) in fix.pieces {
    day.stand(seconds)
    blip(edit day, kind)
  }

  day.stand(fix.last)
  day.seconds - 1 - began >= 10
}

test "a fix that stands for --min-stay has one vote, however it flickers" (fixes: List<Shaky>) {
  var day = Day {}, notes = List<Note>(), places = List<Int>()
  note(edit notes, "A", day)
  day.stand(30, :float)
  for fix in fixes {
    day.reset()
    day.east = fix.fault.error
    if stand_shakily(edit day, fix) { places.push(day.east) }
  }

  expect outcomes(run(day.readings, notes, usual)) == [model("A", places)]
}

// Any stretch may be ignored. A long piece may come last, which the others can't be joined to.
test "a note at a pin never gets the opening, however the carried fix flickers there" (
  fix: Shaky,
  ends_steadily: Bool,
  note_delay: u8,
  stretch: (u8, u8)?,
) {
  var day = Day {}
  day.take_fixes([0, 0])
  day.walk_to(1500)
  day.east = 2000
  arrived = day.seconds
  if not stand_shakily(edit day, fix) and not ends_steadily { return }
  if ends_steadily { day.stand(11) }

  written = [(arrived + Int(note_delay) % (day.seconds - arrived), "Pin")]
  expect outcomes_ignoring([], day, written)[0] == "Pin has 1"
  if stretch is some((from, length)) {
    start = Int(from) % day.seconds
    expect outcomes_ignoring([between(start, start + length)], day, written)[0]
      .starts_with("Pin has ")
  }
}
