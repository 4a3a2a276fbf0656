import ./fieldwork { Day, at_second }
import ./receiver_log { Status }

fn noted_at(time: Moment) -> Reset { Reset { line: 2, time } }

// Fixed for a minute, except at seconds 20 and 23.
fn flickering() -> List<Reading> {
  var day = Day {}
  day.stand(20)
  day.stand(1, :float)
  day.stand(2)
  day.stand(1, :lost)
  day.stand(36)
  day.readings
}

test "a reset goes before the only loss within 10 s" {
  times = [10s - 1us, 10s, 13s - 1us, 13s, 23s, 30s, 30s + 1us, 33s, 33s + 1us]
  expect times.map(time => noted_at(at_second(0) + time).find(flickering())) == [
    :unseen,
    :before(20),
    :before(20),
    :ambiguous,
    :ambiguous,
    :ambiguous,
    :before(23),
    :before(23),
    :unseen,
  ]
  expect noted_at(at_second(0)).find([]) is :unseen
}

test "a loss counts once whatever its statuses, and only as far as it's within 10 s" {
  var day = Day {}
  day.stand(5, :lost)
  day.stand(5, :single)
  day.stand(5, :float)
  day.stand(10)
  day.stand(30, :dgps)
  expect [0, 14, 15, 24, 25, 45].map(second => noted_at(at_second(second)).find(day.readings))
    == [:before(0), :before(4), :ambiguous, :ambiguous, :before(25), :before(35)]
}

test "a fixed reading parts two losses, even if all three have one time" {
  readings = [Status.float, :fixed, :lost].map(status => Reading {
    time: at_second(0),
    status,
    position: none,
  })

  expect noted_at(at_second(0)).find(readings) is :ambiguous
}

test "a reset has its reading's time, and two for one reading are one" {
  readings = flickering()
  reset = Reading { time: at_second(20), status: :reset, position: none }
  expect insert(readings, [50, 12, 10].map(second => noted_at(at_second(second))))
    == readings[..20] + [reset] + readings[20..]
}

test "a reset that fits two losses adds nothing, and doesn't undo one that fits either alone" {
  readings = flickering()
  expect insert(readings, [25, 15].map(second => noted_at(at_second(second)))) == readings

  reset = Reading { time: at_second(23), status: :reset, position: none }
  expect insert(readings, [25, 31, 15].map(second => noted_at(at_second(second))))
    == readings[..23] + [reset] + readings[23..]
}
