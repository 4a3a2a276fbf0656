import ./fieldwork { Day, at_second, usual }

// Writes a note now, on the line after the others.
fn note(edit notes: List<Note>, marker: Str, day: Day) {
  notes.push(Note { line: notes.size + 2, marker, time: at_second(day.seconds) })
}

// Takes a fresh fix for each error.
fn measure(edit day: Day, errors: [Int]) {
  for error in errors {
    day.reset()
    day.stand(30, error: error)
  }
}

fn outcomes(survey: Survey) -> List<Text> {
  survey.markers.map(marker => match marker.verdict {
    :confirmed(point, _) => "{marker.name} at {point.east}"
    :too_few => "{marker.name} has {marker.measurements.size}"
    :disputed => "{marker.name} is disputed"
  })
}

test "an hour of a false fix loses to two short true ones" {
  var day = Day {}, notes = List<Note>()
  note(edit notes, "A", day)
  day.stand(3600, error: 800)
  expect outcomes(run(day.readings, notes, usual)) == ["A has 1"]
  measure(edit day, [0])
  expect outcomes(run(day.readings, notes, usual)) == ["A is disputed"]
  measure(edit day, [10])
  expect outcomes(run(day.readings, notes, usual)) == ["A at 5"]
}

test "a second visit confirms a marker only with a new fix" {
  var day = Day {}, notes = List<Note>()
  for (marker, east) in [("A", 0), ("B", 50_000), ("A", 0)] {
    day.walk_to(east)
    note(edit notes, marker, day)
    day.stand(30)
  }

  expect outcomes(run(day.readings, notes, usual)) == ["A has 1", "B has 1"]
  day.walk_to(50_000, :float)
  note(edit notes, "B", day)
  day.stand(30)
  expect outcomes(run(day.readings, notes, usual)) == ["A has 1", "B at 50000"]
}

test "fixes taken in a clearing beside the marker don't confirm it" {
  var day = Day {}, notes = List<Note>()
  measure(edit day, [0, 0])
  day.walk_to(2000)
  note(edit notes, "A", day)
  day.stand(30)
  survey = run(day.readings, notes, usual)
  expect outcomes(survey) == ["A has 1"]
  expect survey.unnamed.size == 1
}

test "a stop with two names counts for neither" {
  var day = Day {}, notes = List<Note>()
  measure(edit day, [0])
  note(edit notes, "A", day)
  note(edit notes, "A", day)
  measure(edit day, [0])
  note(edit notes, "B", day)
  measure(edit day, [0])
  expect outcomes(run(day.readings, notes[..2], usual)) == ["A at 0"]
  expect outcomes(run(day.readings, notes, usual)) == ["A has 0", "B has 0"]
}

test "a marker that was never reached is still listed" {
  notes = [
    Note { line: 2, marker: "A", time: none },
    Note { line: 3, marker: "B", time: at_second(5) },
  ]
  survey = run([], notes, usual)
  expect outcomes(survey) == ["A has 0", "B has 0"]
  expect survey.stray_notes == [notes[1]]
}

table Corner | east: Int {
  a          | 0
  b          | 20_000
  c          | 40_000
}

table Fault | error: Int {
  true_fix  | 0
  eastward  | 700
  westward  | -1100
}

type Act = go_to(Corner) | solve(Fault) | linger | flicker | raise_pole

// The model knows which fix the receiver held at each marker, and never looks at the log.
test "the verdicts match what really happened" (acts: List<Act>) {
  var day = Day {}, notes = List<Note>(), here = Corner.a, fix = 0, error = 0
  var held = Map<Text, Map<Int, Int>>()
  for act in [Act.go_to(:a)] + acts {
    match act {
      :go_to(corner) => {
        day.walk_to(corner.east + error)
        here = corner
        note(edit notes, corner.name, day)
      }
      :solve(fault) => {
        day.reset()
        (fix, error) = (fix + 1, fault.error)
        day.east = here.east + error
        day.stand(8, :float, error: 900)
      }
      :linger => day.stand(100)
      :flicker => day.stand(2, :float)
      :raise_pole => day.pole += 100
    }

    day.stand(15)
    held.get_or_insert(here.name, Map()).put(fix, day.east)
  }

  expect outcomes(run(day.readings, notes, usual))
    == held.map((name, fixes) => model(name, fixes.values()))
}

fn model(name: Str, places: [Int]) -> Text {
  if places.size < 2 { return "{name} has {places.size}" }
  for place in places {
    votes = places.count(each => each == place)
    is_unrivalled =
      places.all(other => other == place or 2 * places.count(each => each == other) <= votes)
    if 2 * votes > places.size and is_unrivalled { return "{name} at {place}" }
  }

  "{name} is disputed"
}
