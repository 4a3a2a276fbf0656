import ./fieldwork { Day, at_second, between, usual }
import ./notes { Note }
import ./survey

fn reasons(day: Day, names: [Str] = ["A"]) -> List<Reason> {
  written = names.map(marker => Note { line: 2, marker, time: at_second(5) })
  list(survey.run(day.readings, written, usual).markers[0], usual).map(each => each.reason)
}

test "a false fix is listed with its offset, and the accepted ones aren't" {
  var day = Day {}
  day.take_fixes([0, 705, 10])
  expect reasons(day) == [:outvoted(700, 0)]
}

test "each side of a conflict shows its support" {
  var day = Day {}
  day.take_fixes([0, 700, 0, 700, -900])
  expect reasons(day)
    == [:unconfirmed(1), :unconfirmed(1), :unconfirmed(1), :unconfirmed(1), :unconfirmed(0)]
}

test "a fix that comes back after a flicker is a repeat, or else unsteady" {
  (error, expected) =
    each((0, [Reason.unconfirmed(0), :repeated]), (500, [Reason.unsteady, :unsteady]))
  var day = Day {}
  day.take_fixes([0])
  day.stand(2, :float)
  day.stand(30, error: error)
  expect reasons(day) == expected
}

test "a wait and a brief fix are listed, but the steps of leaving aren't" {
  var day = Day {}
  day.take_fixes([0, 0])
  day.stand(40, :float)
  day.stand(4)
  day.walk_to(10_000)
  expect reasons(day) == [:defective(:not_fixed), :defective(:too_short)]
}

test "a fix that never settled is listed by its longest spell" {
  var day = Day {}
  day.take_fixes([0, 0])
  day.reset()
  for (seconds, error) in [(2, 300), (6, 600), (3, 900)] { day.stand(seconds, error: error) }
  notes = [Note { line: 2, marker: "A", time: at_second(5) }]
  listed = list(survey.run(day.readings, notes, usual).markers[0], usual)
  expect listed.map(each => (each.spell.readings, each.reason)) == [(6, :defective(:too_short))]
}

test "a shared stop's fixes are all rejected" {
  var day = Day {}
  day.take_fixes([0, 0])
  expect reasons(day, ["A", "B"]) == [:shared_stop, :shared_stop]
}

test "an ignored spell isn't listed, but what's left of its fix is" {
  var day = Day {}
  day.take_fixes([0, 0])
  day.stand(30, :float, error: 400)
  day.stand(35, error: 700)
  written = [Note { line: 2, marker: "A", time: at_second(5) }]
  marker = survey.run(day.readings, written, usual, [between(62, 121)]).markers[0]
  expect list(marker, usual).map(each => (each.spell.start, each.reason))
    == [(at_second(122), :defective(:too_short))]
}
