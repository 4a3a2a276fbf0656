import ./cutting
import ./fieldwork { Day, at_second, usual }
import ./receiver_log { Signal, Status }

fn visits_of(day: Day) -> List<Visit> {
  find(cutting.find(day.readings, usual), day.readings, usual)
}

// The eastings of each visit's usable spells.
fn places(day: Day) -> List<List<Int>> {
  visits_of(day).map(
    visit => visit.spells.filter(spell => spell.is_usable()).map(spell => Int(spell.point.east))
  )
}

test "a walk separates two visits, and isn't one itself" {
  var day = Day {}
  day.stand(30)
  day.walk_to(40_000)
  day.stand(30)
  day.walk_to(80_000)
  expect places(day) == [[0], [40_000]]
}

test "a false fix and a wandering position don't end a visit" {
  var day = Day {}
  day.stand(30)
  day.reset()
  day.stand(3, :single, error: 25_000)
  day.stand(600, :float, error: -2000)
  day.stand(30, error: 1400)
  expect places(day) == [[0, 1400]]
}

test "a visit includes the wait for its first fix" {
  var day = Day {}
  day.stand(300, :float, error: 900)
  day.stand(30)
  expect visits_of(day).map(visit => (visit.start(), visit.end()))
    == [(at_second(0), at_second(329))]
}

test "carrying a fix a short way starts another visit, but a leap doesn't" {
  var day = Day {}
  day.stand(30)
  day.walk_to(1500)
  day.stand(30)
  day.stand(30, error: 400)
  expect places(day) == [[0], [1500, 1900]]
}

test "lifting the pole and putting it back doesn't end a visit" {
  var day = Day {}
  day.stand(30)
  day.walk_to(1500)
  day.walk_to(0)
  day.stand(30)
  expect places(day) == [[0, 0]]
}

test "coming back later is another visit" {
  var day = Day {}
  day.stand(30)
  day.seconds += 120
  day.stand(30)
  expect places(day) == [[0], [0]]
}

test "a stop without a fix is a visit of its own, even between two fixes nearby" {
  var day = Day {}
  day.stand(30)
  day.walk_to(8000, :float)
  day.stand(40, :float)
  day.walk_to(0, :float)
  day.stand(30)
  expect places(day) == [[0, 0], []]
}

// Stands at 0, carries that fix to `east`, and resets at once.
fn carried_to(east: Int) -> Day {
  var day = Day {}
  day.stand(30)
  day.walk_to(east)
  day.reset()
  day
}

test "the next fix starts a visit only if it's nearer to where the carrying ended" {
  (east, count) = each((999, 1), (1000, 1), (1001, 2))
  var day = carried_to(2000)
  day.east = east
  day.height = each(0, 5000)
  day.stand(30)
  expect visits_of(day).size == count
}

test "a carrying has to end beyond --steady" {
  (east, count) = each((100, 1), (101, 2))
  var day = Day {}
  day.stand(30)
  day.walk_to(1000)
  day.walk_to(east)
  day.reset()
  day.stand(30)
  expect visits_of(day).size == count
}

test "a fresh fix that ends no farther away than it began wasn't carried away" {
  var day = carried_to(0)
  day.east = each(-2000, 2900)
  day.stand(1)
  day.walk_to(2000)
  day.stand(30)
  expect places(day) == [[0, 2000]]
}

test "a brief leap isn't a carrying, and nor is a false fix that flickers" {
  var day = Day {}
  day.stand(30)
  day.stand(3, error: 1000)
  day.reset()
  for error in [1000, 1002] {
    day.stand(3, error: error)
    day.stand(2, :float)
  }

  day.stand(30, error: 1004)
  expect places(day) == [[0, 1004]]
}

test "the new visit begins on arrival, though the fix flickers there" {
  var day = Day {}
  day.stand(30)
  day.walk_to(2000)
  day.stand(2, :float)
  day.stand(3)
  if each(true, false) { day.reset() }
  day.stand(30)
  expect visits_of(day).map(visit => visit.start()) == [at_second(0), at_second(33)]
}

test "a carrying in two stages ends the visit with the first, unless the pole went back" {
  (resumed_at, began) = each((1500, 32), (0, 39))
  var day = carried_to(1500)
  day.east = resumed_at
  day.stand(1)
  day.walk_to(2500)
  day.stand(30)
  expect visits_of(day).map(visit => visit.start()) == [at_second(0), at_second(began)]
}

test "the old visit doesn't keep the wait, though the next fix is far off or long after" {
  var day = carried_to(2000)
  day.stand(30, :float)
  if each(true, false) { day.seconds += 300 } else { day.walk_to(50_000, :float) }
  day.stand(30)
  visits = visits_of(day)
  expect visits[0].end() == at_second(32)
  expect visits[visits.size - 1].start() > at_second(65)
}

test "a visit reaches back over a long wait, one spell after another" {
  var day = Day {}
  for _ in 0..4 {
    day.stand(60, :float, error: 2000)
    day.stand(60, :float, error: -2000)
  }

  day.stand(30)
  expect visits_of(day).map(visit => visit.start()) == [at_second(0)]
}

test "a stop has a fix if one stood there for --min-stay, however weak" {
  (readings, expected) = each((10, false), (11, true))
  var day = Day { signal: Signal { satellites: each(4.0, 9.0) } }
  day.stand(30, :float)
  day.stand(readings)
  expect visits_of(day).map(visit => visit.has_fix(usual)) == [expected]
}

test "the new visit begins on arrival, though a flicker there is far off" {
  var day = Day {}
  day.stand(30)
  day.walk_to(2000)
  day.stand(2, :float, error: 900)
  day.stand(30)
  expect visits_of(day).map(visit => visit.start()) == [at_second(0), at_second(33)]
}

test "a visit knows whether a fix was carried to it, however long it then waited" {
  (status, expected) = each((Status.fixed, true), (Status.float, false))
  var day = Day {}
  day.stand(30)
  day.walk_to(20_000, status)
  day.reset()
  day.stand(30, :float, error: 5000)
  day.seconds += each(0, 300)
  day.stand(30)
  day.seconds += 300
  day.stand(30)
  with_a_fix = visits_of(day).filter(visit => visit.has_fix(usual))
  expect with_a_fix.map(visit => visit.was_carried_to) == [false, expected, false]
}
