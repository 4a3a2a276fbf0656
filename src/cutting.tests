import ./fieldwork { Day, between, usual }
import ./receiver_log { Signal }

pub fn summary(day: Day, ignored: [Stretch] = []) -> List<Text> {
  find(day.readings, usual, ignored).map(spell => {
    verdict = if spell.is_ignored { "ignored" } else { spell.defect?.name else "usable" }
    "{spell.readings} of fix {spell.fix} at {spell.point.east} {verdict}"
  })
}

test "an hour of one fix is one spell" {
  var day = Day {}
  for _ in 0..1200 {
    for error in [0, 25, -20] { day.stand(1, error: error) }
  }

  expect summary(day) == ["3600 of fix 1 at 0 usable"]
}

test "a reset divides a stop, though the position stays the same" {
  var day = Day {}
  day.stand(11)
  day.reset()
  day.stand(20, :float, error: 700)
  day.stand(10)
  expect summary(day)
    == ["11 of fix 1 at 0 usable", "20 of fix 1 at 700 not_fixed", "10 of fix 2 at 0 too_short"]
}

test "a jump, a new pole height or a silence divides a fix's readings" {
  var day = Day {}
  day.stand(20)
  match each(0..4) {
    0 => day.east = 101
    1 => day.height = 201
    2 => day.pole = 2500
    else => day.seconds += 120
  }

  day.stand(30)
  expect summary(day) == ["20 of fix 1 at 0 usable", "30 of fix 1 at {day.east} usable"]
}

test "a jump or a silence that's just at its limit doesn't" {
  var day = Day {}
  day.stand(30)
  match each(0..3) {
    0 => day.east = 100
    1 => day.height = 200
    else => day.seconds += 119
  }

  day.stand(20)
  expect summary(day) == ["50 of fix 1 at 0 usable"]
}

test "a walk has nothing usable in it" {
  var day = Day {}
  day.walk_to(50_000)
  expect find(day.readings, usual).all(spell => spell.defect == :too_short)
}

test "weak readings are left out, and spoil a spell if they're most of it" {
  var day = Day { signal: Signal { satellites: 5.0, pdop: 6.0, accuracy: 50 } }
  day.stand(10, error: 10)
  day.signal = each(Signal { satellites: 4.0 }, Signal { pdop: 6.1 }, Signal { accuracy: 51 })
  day.stand(10, error: -40)
  expect summary(day) == ["20 of fix 1 at 10 usable"]
  day.stand(1, error: -40)
  expect summary(day) == ["21 of fix 1 at -40 weak_signal"]
}

test "an empty log has no spells" { expect summary(Day {}).is_empty() }

test "what's left on each side of a stretch has to last --min-stay by itself" {
  var day = Day {}
  day.stand(22)
  expect summary(day, [between(11, 11)])
    == ["11 of fix 1 at 0 usable", "1 of fix 1 at 0 ignored", "10 of fix 1 at 0 too_short"]
}

test "ignored positions have no say in where the next spell lies, or where it ends" {
  var day = Day {}
  day.stand(60, error: 100)
  for _ in 0..6 {
    for error in [5, -5] { day.stand(1, error: error) }
  }

  expect summary(day, [between(0, 59)])
    == ["60 of fix 1 at 100 ignored", "12 of fix 1 at -5 usable"]
}

test "a stretch that holds no position divides nothing" {
  var day = Day {}
  day.stand(6)
  if each(true, false) { day.stand(2, :lost) } else { day.seconds += 2 }
  day.stand(6)
  expect summary(day, [between(6, 7)]) == ["12 of fix 1 at 0 usable"]
}
