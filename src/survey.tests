import ./fieldwork { Corner, Day, Fault, Lean, Offset, Seconds, at_second, between, usual }
import ./receiver_log { Status }
import ./verdicts { model, note, outcomes, outcomes_ignoring }

test "an hour of a false fix loses to two short true ones" {
  var day = Day {}, notes = List<Note>()
  note(edit notes, "A", day)
  day.stand(3600, error: 800)
  expect outcomes(run(day.readings, notes, usual)) == ["A has 1"]
  day.take_fixes([0])
  expect outcomes(run(day.readings, notes, usual)) == ["A is disputed"]
  day.take_fixes([10])
  expect outcomes(run(day.readings, notes, usual)) == ["A at 5"]
}

test "a second visit confirms a marker only with a new fix" {
  var day = Day {}, notes = List<Note>()
  for (marker, east) in [("A", 0), ("B", 50_000), ("A", 0)] {
    day.walk_to(east)
    note(edit notes, marker, day)
    day.stand(30)
  }

  expect outcomes(run(day.readings, notes, usual)) == ["A has 1", "B has 1"]
  day.walk_to(50_000, :float)
  note(edit notes, "B", day)
  day.stand(30)
  expect outcomes(run(day.readings, notes, usual)) == ["A has 1", "B at 50000"]
}

test "a stop with two names counts for neither" {
  var day = Day {}, notes = List<Note>()
  day.take_fixes([0])
  note(edit notes, "A", day)
  note(edit notes, "A", day)
  day.take_fixes([0])
  note(edit notes, "B", day)
  day.take_fixes([0])
  expect outcomes(run(day.readings, notes[..2], usual)) == ["A at 0"]
  expect outcomes(run(day.readings, notes, usual)) == ["A has 0", "B has 0"]
}

test "a marker that was never reached is still listed" {
  notes = [
    Note { line: 2, marker: "A", time: none },
    Note { line: 3, marker: "B", time: at_second(5) },
  ]
  survey = run([], notes, usual)
  expect outcomes(survey) == ["A has 0", "B has 0"]
  expect survey.stray_notes == [notes[1]]
}

type Act = go_to(Corner) | solve(Fault) | linger | flicker | raise_pole

// The model knows which fix the receiver held at each marker, and never looks at the log.
test "the verdicts match what really happened" (acts: List<Act>) {
  var day = Day {}, notes = List<Note>(), here = Corner.a, fix = 0, error = 0
  var held = Map<Text, Map<Int, Int>>()
  for act in [Act.go_to(:a)] + acts {
    match act {
      :go_to(corner) => {
        day.walk_to(corner.east + error)
        here = corner
        note(edit notes, corner.name, day)
      }
      :solve(fault) => {
        day.reset()
        (fix, error) = (fix + 1, fault.error)
        day.east = here.east + error
        day.stand(8, :float, error: 900)
      }
      :linger => day.stand(100)
      :flicker => day.stand(2, :float)
      :raise_pole => day.pole += 100
    }

    day.stand(15)
    held.get_or_insert(here.name, Map()).put(fix, day.east)
  }

  expect outcomes(run(day.readings, notes, usual))
    == held.map((name, fixes) => model(name, fixes.values()))
}

test "an ignored slip that looks like a carrying doesn't part the fixes on the pin" {
  var day = Day {}
  day.take_fixes([0])
  spoilt = day.slip(600, each(20, 300))
  if each(true, false) { day.stand(1, error: 300) }
  day.stand(each(0, 15))
  day.take_fixes([10])
  written = [(each(5, day.seconds - 5), "A")]
  expect outcomes_ignoring([], day, [(5, "A")]) == ["A has 1"]
  expect outcomes_ignoring([spoilt], day, written) == ["A at 5"]
  expect outcomes_ignoring([spoilt], day, written + [(40, "A")]) == ["A at 5"]
}

test "a note that's written in a slip that looks like a carrying doesn't name the pin" {
  var day = Day {}
  day.take_fixes([0])
  way_out = day.slip(600, 20)
  way_back = day.slip(300, 1)
  day.stand(each(0, 15))
  day.take_fixes([10])

  // The first reading is on the way out, which is part of the pin's visit even without a stretch.
  second = each(31..=53)
  expect outcomes_ignoring([way_out, way_back], day, [(second, "A")])
    == [if second == 31 { "A at 5" } else { "A has 0" }]
}

test "a note at an ignored pin doesn't get the opening if only the way back is a carrying" {
  var day = Day {}
  day.take_fixes([0])
  day.walk_to(2000, :float)
  day.stand(20)
  day.walk_to(0)
  day.take_fixes([0])
  expect outcomes_ignoring([between(31, 57)], day, [(each(35, 45, 56), "Pin")]) == ["Pin has 0"]
}

test "a note that's written in an ignored leap still names the pin" {
  var day = Day {}
  day.take_fixes([0])
  day.stand(20, error: 600)
  day.stand(each(0, 15))
  day.take_fixes([10])
  expect outcomes_ignoring([between(31, 50)], day, [(each(31..=50), "A")]) == ["A at 5"]
}

test "a note in the wait after an ignored carrying goes by the position, unless that's ignored" {
  (status, error, until, expected) = each(
    (Status.float, 900, 51, "A at 5"),
    (Status.float, 1100, 51, "A has 0"),
    (Status.single, 1100, 51, "A has 0"),
    (Status.float, 900, 60, "A has 0"),
  )
  var day = Day {}
  day.take_fixes([0])
  _ = day.slip(2000, 20)
  day.stand(8, status, error: error)
  day.take_fixes([10])
  expect outcomes_ignoring([between(31, until)], day, [(55, "A")]) == [expected]
}

test "after an ignored carrying, a fix is back only within --steady of the last" {
  (error, expected) = each((100, "A is disputed"), (101, "A has 1"))
  var day = Day {}
  day.take_fixes([0])
  spoilt = day.slip(600, 20)
  day.take_fixes([error])
  expect outcomes_ignoring([spoilt], day, [(5, "A")]) == [expected]
}

test "an ignored fix from beyond the radius parts nothing, unless it outlasts --max-gap" {
  (seconds, error, expected) =
    each((117, 3000, "A at 0"), (118, 3000, "A has 1"), (117, 3001, "A has 1"))
  var day = Day {}
  day.take_fixes([0])
  day.reset()
  day.stand(seconds, error: -9000)
  day.take_fixes([error, 0])
  expect outcomes_ignoring([between(32, 31 + seconds)], day, [(5, "A")]) == [expected]
}

test "a note at an ignored spot doesn't get the one that a fix was carried from and back to" {
  var day = Day {}
  day.take_fixes([0, 0])
  day.walk_to(2000)
  day.stand(30)
  day.walk_to(0)
  day.take_fixes([0])
  expect outcomes_ignoring([between(each(63, 65), 99)], day, [(80, "Pin")]) == ["Pin has 0"]
  expect outcomes_ignoring([between(62, each(95, 97))], day, [(80, "Pin")]) == ["Pin has 0"]
  expect outcomes_ignoring([between(62, 99)], day, [(5, "A"), (80, "Pin")])
    == ["A at 0", "Pin has 0"]
}

test "a round trip that's ignored whole keeps its note, inside the radius or beyond" {
  east = each(3000, 3001)
  var day = Day {}
  day.take_fixes([0])
  day.walk_to(east)
  day.stand(30)
  day.walk_to(0)
  ignored = [between(31, day.seconds - 1)]
  day.take_fixes([0])
  expect outcomes_ignoring(ignored, day, [(50, "Pin")]) == ["Pin has 0"]
}

test "two markers' notes on either side of an ignored slip count for neither" {
  var day = Day {}
  day.take_fixes([0, 0])
  spoilt = day.slip(600, 20)
  day.take_fixes([50, 50])
  expect outcomes_ignoring([spoilt], day, [(5, "A"), (100, "B")]) == ["A has 0", "B has 0"]
}

test "the radius is still measured from the first fix that's kept" {
  var day = Day {}
  day.take_fixes([2000, 0, -2000, 0])
  expect outcomes_ignoring([between(0, 30)], day, [(5, "A")]) == ["A at 0"]

  day = Day {}
  day.take_fixes([0, 700])
  day.east = 700
  spoilt = day.slip(-202, 121)
  day.stand(1, error: -101)
  day.stand(15)
  day.east = 0
  day.take_fixes([-1100])
  day.stand(121, error: -2301)
  off = between(day.seconds - 121, day.seconds - 1)
  day.take_fixes([0, 0])
  expect outcomes_ignoring([spoilt, off], day, [(5, "A")]) == ["A at 0"]
}

type Astray = Int where 100 < it <= 3000
type Rough = float | dgps | single | lost
type Loss = List<(Rough, Offset)> where 1 <= it.size <= 5

// None of these shows a trip, or starts a new fix.
type Blip = loss(Loss) | stray(Astray) | stray_up(Astray)

fn blip(edit day: Day, kind: Blip) {
  match kind {
    :loss(readings) => for (rough, error) in readings {
      day.stand(1, Status.from_name(rough.name) else panic("each is a status"), error: error)
    }
    :stray(error) => day.stand(1, error: error)
    :stray_up(error) => {
      day.height += 2 * error
      day.stand(1)
      day.height -= 2 * error
    }
  }
}

type Piece = Int where 2 <= it <= 10  // This many readings are too few for a stay.
data Shaky { fault: Fault, pieces: List<(Piece, Blip)>, last: Piece }

// Returns whether the fix stood for --min-stay, from its first reading to its last.
fn stand_shakily(edit day: Day, fix: Shaky) -> Bool {
  began = day.seconds
  for (seconds, kind) in fix.pieces {
    day.stand(seconds)
    blip(edit day, kind)
  }

  day.stand(fix.last)
  day.seconds - 1 - began >= 10
}

test "a fix that stands for --min-stay has one vote, however it flickers" (fixes: List<Shaky>) {
  var day = Day {}, notes = List<Note>(), places = List<Int>()
  note(edit notes, "A", day)
  day.stand(30, :float)
  for fix in fixes {
    day.reset()
    day.east = fix.fault.error
    if stand_shakily(edit day, fix) { places.push(day.east) }
  }

  expect outcomes(run(day.readings, notes, usual)) == [model("A", places)]
}

// Any stretch may be ignored. A long piece may come last, which the others can't be joined to.
test "a note at a pin never gets the opening, however the carried fix flickers there" (
  fix: Shaky,
  ends_steadily: Bool,
  note_delay: u8,
  stretch: (u8, u8)?,
) {
  var day = Day {}
  day.take_fixes([0, 0])
  day.walk_to(1500)
  day.east = 2000
  arrived = day.seconds
  if not stand_shakily(edit day, fix) and not ends_steadily { return }
  if ends_steadily { day.stand(11) }

  written = [(arrived + Int(note_delay) % (day.seconds - arrived), "Pin")]
  expect outcomes_ignoring([], day, written)[0] == "Pin has 1"
  if stretch is some((from, length)) {
    start = Int(from) % day.seconds
    expect outcomes_ignoring([between(start, start + length)], day, written)[0]
      .starts_with("Pin has ")
  }
}

// Any two of these are within --steady, so a fix can leap between them within one spell.
type Notch = Int where 0 <= it <= 3
type Huddle = (Notch, Notch, Notch)
type Huddles = List<Huddle> where 2 <= it.size <= 5

test "a marker is only confirmed where a good part of its readings lie" (huddles: Huddles) {
  places = huddles.map(((east, north, height)) => geometry.Point {
    east: 23 * east,
    north: 23 * north,
    height: 65 * height,
  })

  var day = Day {}
  for _ in 0..2 {
    day.reset()
    for place in places {
      (day.east, day.north, day.height) = (place.east, place.north, place.height)
      day.stand(6)
    }
  }

  verdict =
    run(day.readings, [Note { line: 2, marker: "A", time: at_second(5) }], usual).markers[0].verdict
  if verdict is :confirmed(point, _) {
    expect 4 * places.count(place => geometry.agree(place, point, usual.tolerance)) >= places.size
  } else {
    expect places.any(a => places.any(b => not geometry.agree(a, b, usual.tolerance)))
  }
}

type Span = Int where 1000 < it <= 5000

// The fix is carried back, or is lost at the pin, or the receiver leaps back.
type Homecoming = carrying_it | after_a_reset | after_float | by_a_leap
type Glance = Int where 0 <= it <= 15

data Errand {
  span: Span,
  at_pin: Shaky,
  homecoming: Homecoming,
  seconds_back: Glance,
  note_delay: u8,  // This picks any second at the pin.
  early: Glance,   // The stretch begins this long before the walk, and ends this long after it.
  late: Glance,
}

test "ignoring a round trip never gives its note the spot that was left" (errand: Errand) {
  var day = Day {}
  day.take_fixes([0, 0])
  began = day.seconds
  day.walk_to(errand.span - 500)
  day.east = errand.span
  arrived = day.seconds
  if not stand_shakily(edit day, errand.at_pin) { day.stand(11) }
  written = (arrived + Int(errand.note_delay) % (day.seconds - arrived), "Pin")
  match errand.homecoming {
    :carrying_it => day.walk_to(0)
    :after_a_reset => day.reset()
    :after_float => {
      day.stand(6, :float)
      day.walk_to(0, :float)
    }
    :by_a_leap => {}
  }

  ignored = [between(began - errand.early, day.seconds - 1 + errand.late)]
  day.east = 0
  day.stand(errand.seconds_back)
  day.take_fixes([0, 0])
  expect outcomes_ignoring(ignored, day, [written]) == ["Pin has 0"]
  expect outcomes_ignoring(ignored, day, [(5, "Opening"), written]) == ["Opening at 0", "Pin has 0"]
}

// The pole leaves the spot and comes back, while all that's logged is ignored.
data Wobble {
  lean: Lean,
  seconds: Seconds,
  is_out_gradual: Bool,
  is_back_gradual: Bool,
  seconds_back: Seconds,
  is_back_ignored: Bool,
}

type Prelude = a_long_loss | a_carrying | a_far_false_fix

data Attempt {
  prelude: Prelude?,
  fault: Fault,
  seconds: Seconds,
  wobbles: List<Wobble>,
  is_noted: Bool,  // The note is written at the fix's last reading.
}

// Without `does_lean`, the pole stays upright, and the same stretches are ignored.
fn outcomes_of(attempts: [Attempt], does_lean: Bool) -> List<Text> {
  var day = Day {}, ignored = List<Stretch>(), written: List<(Int, Text)> = [(5, "A")], name = "A"
  day.take_fixes([700])
  for attempt in attempts {
    match attempt.prelude {
      some(:a_long_loss) => day.stand(180, :lost)
      some(:a_carrying) => {
        day.take_fixes([0])
        day.walk_to(day.east + 2000)
        day.stand(15)
        name = "B"
      }
      some(:a_far_false_fix) => day.take_fixes([-2500])
      none => {}
    }

    day.reset()
    error = attempt.fault.error
    day.stand(attempt.seconds + 1, error: error)
    for wobble in attempt.wobbles.first_items(2) {
      (began, lean) = (day.seconds, if does_lean { wobble.lean } else { 0 })
      if wobble.is_out_gradual { day.stand(1, error: error + lean / 2) }
      day.stand(wobble.seconds, error: error + lean)
      if wobble.is_back_gradual { day.stand(1, error: error + lean / 2) }
      back = day.seconds
      day.stand(wobble.seconds_back, error: error + 2)
      end = if wobble.is_back_ignored { day.seconds } else { back }
      ignored.push(between(began, end - 1))
    }

    if attempt.is_noted { written.push((day.seconds - 1, name)) }
  }

  notes = written.map(((second, marker)) => Note { line: 2, marker, time: at_second(second) })
  survey = run(day.readings, notes, usual, ignored)
  outcomes(survey)
    + survey.markers.map(marker => marker.measurements.map(each => "{each.fix}").join(" "))
}

type Attempts = List<Attempt> where it.size <= 6

test "an ignored slip changes nothing, if its fix is last seen back" (attempts: Attempts) {
  expect outcomes_of(attempts, does_lean: true) == outcomes_of(attempts, does_lean: false)
}

test "after an ignored slip, its fix is back only if it's last seen within --steady" {
  (last_seen, expected) = each((100, "A at 0"), (101, "A has 1"))
  var day = Day {}
  day.take_fixes([0])
  spoilt = day.slip(600, 20)
  day.stand(1, error: 300)
  day.stand(1, error: last_seen)
  day.take_fixes([-600, 0, 0])
  expect outcomes_ignoring([between(31, each(52, 53))], day, [(5, "A")]) == [expected]
  expect outcomes_ignoring([spoilt], day, [(40, "A")]) == ["A has 0"]
}

test "an ignored wobble doesn't make a carrying of a fresh fix" {
  var day = Day {}
  day.take_fixes([0, 0])
  day.reset()
  for error in [700, 700, 803, 751, 702] { day.stand(1, error: error) }
  day.take_fixes([700, 700, 700])
  expect outcomes_ignoring([between(65, 66)], day, [(5, "A")]) == ["A is disputed"]
}

test "a pin that a fix only stood on around an ignored slip doesn't get the opening" {
  var day = Day {}
  day.take_fixes([0, 0])
  day.walk_to(2000)
  day.stand(3)
  spoilt = day.slip(600, 20)
  day.stand(3)
  expect outcomes_ignoring([spoilt], day, [(each(66, 80, 91), "Pin")]) == ["Pin has 0"]
}

test "an ignored trip that outlasts --max-gap still ends a visit, though its fix comes back" {
  (seconds, expected) = each((117, "A at 0"), (119, "A has 1"))
  var day = Day {}
  day.take_fixes([0])
  spoilt = day.slip(8000, seconds)
  day.stand(1, error: 2000)
  day.stand(2)
  day.take_fixes([0])
  expect outcomes_ignoring([spoilt], day, [(5, "A")]) == [expected]
}

test "another marker's note in an ignored slip doesn't stop later fixes holding a pin back" {
  var day = Day {}
  day.take_fixes([700, 700])
  day.east = 700
  spoilt = day.slip(600, 20)
  day.stand(2)
  day.stand(180, :lost)
  day.take_fixes([-700, -700, -700])
  expect outcomes_ignoring([spoilt], day, [(5, "A"), (70, "B")]) == ["A is held back", "B has 0"]
}

test "a note names the pin once the pole is back, even within the spell of a small slip" {
  var day = Day {}
  day.take_fixes([0])
  day.reset()
  for error in [0, 0, 101, 2, -50, -101, -101, -101, -101, -101, 2] { day.stand(1, error: error) }
  day.take_fixes([0])
  expect outcomes_ignoring([between(34, 34), between(36, 42)], day, [(42, "A")]) == ["A at 0"]
}

test "a long slip over the edge of the radius neither ends a visit nor keeps one going" {
  (error, reach, expected) = each((2900, 600, "A at 0"), (3100, -600, "A has 1"))
  var day = Day {}
  day.take_fixes([0, error])
  day.east = error
  spoilt = day.slip(reach, 130)
  day.stand(2)
  day.east = 0
  day.take_fixes([0])
  expect outcomes_ignoring([Stretch { ..spoilt, from: at_second(32) }], day, [(5, "A")])
    == [expected]
}

test "a fix whose stay is broken by a small ignored slip still ends the visit of a far one" {
  var day = Day {}
  day.take_fixes([0, -4000])
  day.reset()
  for error in [0, 0, 101, 101, 50, 2, 0, 0, 0, 2, 2] { day.stand(1, error: error) }
  expect outcomes_ignoring([between(65, 67)], day, [(73, "A")]) == ["A has 0"]
}

test "a slip into the radius of an earlier stop doesn't cost the next stop its note" {
  var day = Day {}
  day.take_fixes([-3200])
  day.reset()
  for error in [0, 0, -200, 0] { day.stand(1, error: error) }
  day.take_fixes([0, 0])
  expect outcomes_ignoring([between(34, 34)], day, [(32, "A")]) == ["A at 0"]
}

test "no fix is carried from an ignored lean that's just within --steady" {
  var day = Day {}
  day.take_fixes([0])
  day.reset()
  for (seconds, error) in [(2, 0), (5, -99), (4, 2), (1, 103), (11, 2)] {
    day.stand(seconds, error: error)
  }

  expect outcomes_ignoring([between(34, 38), between(43, 43)], day, [(5, "A")]) == ["A at 1"]
}
