import ./fieldwork { Corner, Day, Fault, at_second, usual }
import ./verdicts { model, note, outcomes }

test "an hour of a false fix loses to two short true ones" {
  var day = Day {}, notes = List<Note>()
  note(edit notes, "A", day)
  day.stand(3600, error: 800)
  expect outcomes(run(day.readings, notes, usual)) == ["A has 1"]
  day.take_fixes([0])
  expect outcomes(run(day.readings, notes, usual)) == ["A is disputed"]
  day.take_fixes([10])
  expect outcomes(run(day.readings, notes, usual)) == ["A at 5"]
}

test "a second visit confirms a marker only with a new fix" {
  var day = Day {}, notes = List<Note>()
  for (marker, east) in [("A", 0), ("B", 50_000), ("A", 0)] {
    day.walk_to(east)
    note(edit notes, marker, day)
    day.stand(30)
  }

  expect outcomes(run(day.readings, notes, usual)) == ["A has 1", "B has 1"]
  day.walk_to(50_000, :float)
  note(edit notes, "B", day)
  day.stand(30)
  expect outcomes(run(day.readings, notes, usual)) == ["A has 1", "B at 50000"]
}

test "a stop with two names counts for neither" {
  var day = Day {}, notes = List<Note>()
  day.take_fixes([0])
  note(edit notes, "A", day)
  note(edit notes, "A", day)
  day.take_fixes([0])
  note(edit notes, "B", day)
  day.take_fixes([0])
  expect outcomes(run(day.readings, notes[..2], usual)) == ["A at 0"]
  expect outcomes(run(day.readings, notes, usual)) == ["A has 0", "B has 0"]
}

test "a marker that was never reached is still listed" {
  notes = [
    Note { line: 2, marker: "A", time: none },
    Note { line: 3, marker: "B", time: at_second(5) },
  ]
  survey = run([], notes, usual)
  expect outcomes(survey) == ["A has 0", "B has 0"]
  expect survey.stray_notes == [notes[1]]
}

type Act = go_to(Corner) | solve(Fault) | linger | flicker | raise_pole

// The model knows which fix the receiver held at each marker, and never looks at the log.
test "the verdicts match what really happened" (acts: List<Act>) {
  var day = Day {}, notes = List<Note>(), here = Corner.a, fix = 0, error = 0
  var held = Map<Text, Map<Int, Int>>()
  for act in [Act.go_to(:a)] + acts {
    match act {
      :go_to(corner) => {
        day.walk_to(corner.east + error)
        here = corner
        note(edit notes, corner.name, day)
      }
      :solve(fault) => {
        day.reset()
        (fix, error) = (fix + 1, fault.error)
        day.east = here.east + error
        day.stand(8, :float, error: 900)
      }
      :linger => day.stand(100)
      :flicker => day.stand(2, :float)
      :raise_pole => day.pole += 100
    }

    day.stand(15)
    held.get_or_insert(here.name, Map()).put(fix, day.east)
  }

  expect outcomes(run(day.readings, notes, usual))
    == held.map((name, fixes) => model(name, fixes.values()))
}
