// A fix that was carried to a new spot makes two visits, and nothing else that a fix does can.
import server/scenarios
import ./command { expect_csv, rows }
import ./fieldwork { Break, Day, Seconds, at_second, usual }
import ./notes { Note }
import ./survey { run }
import ./verdicts { model, note, outcomes }

fn two_fixes_in_an_opening() -> List<Text> {
  [
    rows("fixed", "100.000", [0, 10, 20]),
    rows("reset", "", [21]),
    rows("fixed", "100.004", [30, 40, 50]),
  ]
}

fn carried_and_reset() -> List<Text> {
  two_fixes_in_an_opening() + [
    rows("fixed", "100.500", [51]),
    rows("fixed", "101.000", [52]),
    rows("fixed", "101.500", [53]),
    rows("fixed", "102.000", [54, 56]),
    rows("reset", "", [57]),
  ]
}

test "fixes in an opening don't confirm the pin that one was carried to" with scenarios {
  readings = carried_and_reset() + [rows("fixed", "102.000", [70, 80, 90])]
  expect_csv(readings, [(80, "Pin")], 1, "")
}

test "a note made while waiting where a fix was carried to is for that spot" with scenarios {
  readings = carried_and_reset() + [
    rows("float", "101.800", [60]),
    rows("float", "101.900", [65]),
    rows("fixed", "102.000", [70, 80, 90]),
    rows("reset", "", [91]),
    rows("fixed", "102.006", [100, 110, 120]),
  ]
  expect_csv(readings, [(62, "Pin")], 0, "Pin,102.003,500.000,50.000,2\n")
}

test "carrying a fresh fix from one pin to the next makes two stops" with scenarios {
  readings = two_fixes_in_an_opening() + [
    rows("reset", "", [51]),
    rows("fixed", "100.002", [60, 62]),
    rows("fixed", "100.500", [63]),
    rows("fixed", "101.000", [64]),
    rows("fixed", "101.500", [65]),
    rows("fixed", "102.000", [66, 76, 86]),
    rows("reset", "", [87]),
    rows("fixed", "102.006", [100, 110, 120]),
  ]
  accepted = "Old pin,100.002,500.000,50.000,2\nNew pin,102.003,500.000,50.000,2\n"
  expect_csv(readings, [(10, "Old pin"), (75, "New pin")], 0, accepted)
}

test "tipping the pole, or carrying a fresh fix back, is still one stop" with scenarios {
  readings = [
    rows("fixed", "100.000", [0, 10, 20]),
    rows("fixed", "100.400", [21]),
    rows("fixed", "100.900", [22]),
    rows("lost", "", [23, 30]),
    rows("fixed", "100.004", [40, 50, 60]),
    rows("reset", "", [61]),
    rows("fixed", "102.000", [70]),
    rows("fixed", "101.300", [71]),
    rows("fixed", "100.600", [72]),
    rows("fixed", "100.008", [73, 83, 93]),
  ]
  expect_csv(readings, [(10, "Pin")], 0, "Pin,100.004,500.000,50.000,3\n")
}

test "fixes taken in a clearing beside the marker don't confirm it" {
  var day = Day {}, notes = List<Note>()
  day.take_fixes([0, 0])
  day.walk_to(2000)
  note(edit notes, "A", day)
  day.stand(30)
  survey = run(day.readings, notes, usual)
  expect outcomes(survey) == ["A has 1"]
  expect survey.unnamed().size == 1
}

// The second fix is carried 2 m to the pin, and stands there for `seconds`. The note comes 5 s
// after arriving, and there's only float after that.
fn carried_and_lost(seconds: Int) -> List<Text> {
  two_fixes_in_an_opening() + [
    rows("fixed", "100.500", [51]),
    rows("fixed", "101.000", [52]),
    rows("fixed", "101.500", [53]),
    rows("fixed", "102.000", [54, 54 + seconds]),
    rows("float", "102.200", [70, 80, 90]),
  ]
}

// The first case is a wrong answer that README.md warns of.
test "a carrying is missed if no fix stands at its end for --min-stay" with scenarios {
  (seconds, exit_code, accepted) = each((9, 0, "Pin,100.002,500.000,50.000,2\n"), (10, 1, ""))
  expect_csv(carried_and_lost(seconds), [(59, "Pin")], exit_code, accepted)
}

test "fixes taken 30 cm from a pin don't confirm it, if one was carried there" with scenarios {
  readings = two_fixes_in_an_opening() + [
    rows("fixed", "100.080", [51]),
    rows("fixed", "100.160", [52]),
    rows("fixed", "100.230", [53]),
    rows("fixed", "100.290", [54]),
    rows("fixed", "100.300", [55, 56]),
    rows("reset", "", [57]),
    rows("fixed", "100.300", [70, 80, 90]),
  ]
  expect_csv(readings, [(80, "Pin")], 1, "")
}

test "a note made as the pole comes down on the pin isn't for the opening" with scenarios {
  readings = two_fixes_in_an_opening() + [
    rows("fixed", "100.700", [51]),
    rows("fixed", "101.400", [52]),
    rows("fixed", "101.850", [53]),
    rows("fixed", "101.940", [54]),
    rows("fixed", "102.000", [55, 65, 75]),
  ]
  expect_csv(readings, [(54, "Pin")], 1, "")
}

test "a fix that flickers and then leaps doesn't hide the fixes that come after it" with scenarios {
  readings = two_fixes_in_an_opening() + [
    rows("float", "100.100", [51]),
    rows("fixed", "100.004", [52, 54]),
    rows("float", "100.300", [55]),
    rows("fixed", "100.500", [56, 66, 76]),
    rows("reset", "", [77]),
    rows("fixed", "100.502", [80, 90, 100]),
    rows("reset", "", [101]),
    rows("fixed", "100.498", [110, 120, 130]),
  ]
  expect_csv(readings, [(10, "Pin")], 1, "")
}

type Reach = Int where 200 < it <= 1000
type Pace = Int where 25 <= it <= 500  // Any slower, and the pole would count as standing.
type Rest = none_at_all | a_second | long_enough

data Shift { reach: Reach, pace: Pace, is_fix_fresh: Bool, rest: Rest }

// Two fixes are taken beside the pin, and then one is carried onto it.
test "a pin gets just its own fixes, however short and slow the carrying" (shift: Shift) {
  way = List.filled_by((shift.reach - 1) / shift.pace, step => (step + 1) * shift.pace)
  if not way.any(east => 100 < east < shift.reach - 100) { return }

  var day = Day {}, notes = List<Note>()
  day.take_fixes([0, 0])
  if shift.is_fix_fresh {
    day.reset()
    day.stand(1)
  }

  for east in way + [shift.reach] {
    day.east = east
    day.stand(1)
  }

  match shift.rest {
    :none_at_all => {}
    :a_second => day.stand(1)
    :long_enough => day.stand(30)
  }

  note(edit notes, "Pin", day)
  day.take_fixes([0])
  expect outcomes(run(day.readings, notes, usual))
    == [if shift.rest is :long_enough { "Pin at {shift.reach}" } else { "Pin has 1" }]
}

type Scatter = Int where -100 <= it <= 100
type Steps = Int where 1 <= it <= 20

data Landing { pace: Pace, steps: Steps, scatter: Scatter, flickers: Bool }

// The first reading on the pin may be anywhere within --steady of those that follow.
test "a note made at the first reading on a pin is for the pin" (landing: Landing) {
  var day = Day {}
  day.take_fixes([0, 0])
  day.walk_to(1000)
  for _ in 0..landing.steps {
    day.east += landing.pace
    day.stand(1)
  }

  written = Note { line: 2, marker: "Pin", time: at_second(day.seconds - 1) }
  if landing.flickers { day.stand(2, :float) }
  day.east += landing.scatter
  day.stand(30)
  day.take_fixes([0])
  expect outcomes(run(day.readings, [written], usual)) == ["Pin at {day.east}"]
}

type Belief = truth | east_of_it | west_of_it

data Glitch { after: Break, belief: Belief, seconds: Seconds }

// The receiver changes its mind at most once in a fix, so no reading is clear of both ends. It may
// be interrupted in any way, at any time.
test "a pole that never moves makes one stop, whatever the receiver does" (glitches: List<Glitch>) {
  var day = Day {}, error = 0, has_leapt = false
  day.stand(30)
  for glitch in glitches {
    match glitch.after {
      :flicker => day.stand(2, :float)
      :blink => day.stand(2, :lost)
      :raise_pole => day.pole += 100
      :silence => day.seconds += 5
      :reset => day.reset()
    }

    believed = match glitch.belief {
      :truth => 0
      :east_of_it => 500
      :west_of_it => -1200
    }

    if glitch.after is :reset {
      (error, has_leapt) = (believed, false)
    } else if not has_leapt {
      (error, has_leapt) = (believed, believed != error)
    }

    day.stand(glitch.seconds, error: error)
  }

  expect run(day.readings, [], usual).stops.size == 1
}

// Most of these are within the radius of each other, so only the carrying tells them apart.
table Pin | east: Int {
  p       | 0
  q       | 1500
  r       | 2500
  s       | 6000
}

type Pause = Int where 0 <= it <= 25
type Glimpse = Int where 1 <= it <= 10  // This many readings are too few for a stay.
type Refix = reset_in_place | tip_the_pole(is_eastward: Bool) | fetch_from_nearby(is_eastward: Bool)

data Leg {
  pin: Pin,
  fresh_fix_to_leave_with: Glimpse?,
  pause_on_arrival: Pause,
  wait_after_reset: Pause,
  is_wait_behind: Bool,
  more_fixes: List<Refix>,
  note_delay: u8,  // This picks any second from the arrival on.
}

fn refix(edit day: Day, how: Refix) {
  here = day.east
  match how {
    :reset_in_place => day.reset()
    :tip_the_pole(is_eastward) => {
      day.walk_to(here + if is_eastward { 1000 } else { -1000 })
      day.stand(8, :lost)
      day.east = here
    }
    :fetch_from_nearby(is_eastward) => {
      day.reset()
      day.east += if is_eastward { 2000 } else { -2000 }
      day.stand(3)
      day.walk_to(here)
    }
  }
}

// The model counts the fixes that stood on each pin, and never looks at the log.
test "each pin gets just the fixes that stood on it, however they came" (legs: List<Leg>) {
  var day = Day { east: -2000 }, notes = List<Note>(), fix = 0, held = Map<Pin, Set<Int>>()
  day.take_fixes([0, 0])
  for leg in legs {
    if leg.pin.east == day.east { continue }
    if leg.fresh_fix_to_leave_with is some(seconds) {
      day.reset()
      day.stand(seconds)
      fix += 1
    }

    day.walk_to(leg.pin.east)
    arrived = day.seconds - 1
    edit fixes = held.get_or_insert(leg.pin, Set())
    day.stand(leg.pause_on_arrival)
    if leg.pause_on_arrival >= 10 { fixes.add(fix) }

    day.reset()
    day.stand(leg.wait_after_reset, :float, error: if leg.is_wait_behind { -900 } else { 900 })
    day.stand(15)
    fix += 1
    fixes.add(fix)
    for how in leg.more_fixes {
      refix(edit day, how)
      day.stand(15)
      fix += 1
      fixes.add(fix)
    }

    written = at_second(arrived + Int(leg.note_delay) % (day.seconds - arrived))
    notes.push(Note { line: notes.size + 2, marker: leg.pin.name, time: written })
  }

  expect outcomes(run(day.readings, notes, usual))
    == held.map((pin, fixes) => model(pin.name, List.filled(fixes.size, pin.east)))
}
