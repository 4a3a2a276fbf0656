import ./fieldwork { Day, at_second, usual }

fn visits_of(day: Day) -> List<Visit> { find(spells.find(day.readings, usual), usual) }

// The eastings of each visit's usable spells.
fn places(day: Day) -> List<List<Int>> {
  visits_of(day).map(
    visit => visit.spells.filter(spell => spell.is_usable()).map(spell => Int(spell.point.east))
  )
}

test "a walk separates two visits, and isn't one itself" {
  var day = Day {}
  day.stand(30)
  day.walk_to(40_000)
  day.stand(30)
  day.walk_to(80_000)
  expect places(day) == [[0], [40_000]]
}

test "a false fix and a wandering position don't end a visit" {
  var day = Day {}
  day.stand(30)
  day.reset()
  day.stand(3, :single, error: 25_000)
  day.stand(600, :float, error: -2000)
  day.stand(30, error: 1400)
  expect places(day) == [[0, 1400]]
}

test "a visit includes the wait for its first fix" {
  var day = Day {}
  day.stand(300, :float, error: 900)
  day.stand(30)
  expect visits_of(day).map(visit => (visit.start(), visit.end()))
    == [(at_second(0), at_second(329))]
}

test "carrying a fix a short way starts another visit, but a leap doesn't" {
  var day = Day {}
  day.stand(30)
  day.walk_to(1500)
  day.stand(30)
  day.stand(30, error: 400)
  expect places(day) == [[0], [1500, 1900]]
}

test "lifting the pole and putting it back doesn't end a visit" {
  var day = Day {}
  day.stand(30)
  day.walk_to(1500)
  day.walk_to(0)
  day.stand(30)
  expect places(day) == [[0, 0]]
}

test "coming back later is another visit" {
  var day = Day {}
  day.stand(30)
  day.seconds += 120
  day.stand(30)
  expect places(day) == [[0], [0]]
}

test "a stop without a fix is a visit of its own, even between two fixes nearby" {
  var day = Day {}
  day.stand(30)
  day.walk_to(8000, :float)
  day.stand(40, :float)
  day.walk_to(0, :float)
  day.stand(30)
  expect places(day) == [[0, 0], []]
}
