import ./fieldwork { Day, at_second }

fn noted_at(time: Moment) -> Reset { Reset { line: 2, time } }

// Fixed for a minute, except at seconds 20 and 23.
fn flickering() -> List<Reading> {
  var day = Day {}
  day.stand(20)
  day.stand(1, :float)
  day.stand(2)
  day.stand(1, :lost)
  day.stand(36)
  day.readings
}

test "a reset goes before the earliest reading within 10 s that isn't fixed" {
  times = [10s - 1us, 10s, 23s, 30s, 30s + 1us, 33s, 33s + 1us]
  expect times.map(time => noted_at(at_second(0) + time).find(flickering()))
    == [none, 20, 20, 20, 23, 23, none]
  expect noted_at(at_second(0)).find([]) is none
}

test "a reset has its reading's time, and two for one reading are one" {
  readings = flickering()
  reset = Reading { time: at_second(20), status: :reset, position: none }
  expect insert(readings, [50, 25, 15].map(second => noted_at(at_second(second))))
    == readings[..20] + [reset] + readings[20..]
}
