fn on(day: Int, time: TimeOfDay) -> Stamp { Stamp { midnight: at(day, 0s), time } }
fn at(day: Int, time: TimeOfDay) -> Moment { Moment.epoch() + 24h * day + time }

test "the stamp that's nearer in time of day gives the date, and the one before wins a tie" {
  expect date(9h, on(1, 8h), on(5, 10h)) == at(1, 9h)
  expect date(9h + 1us, on(1, 8h), on(5, 10h)) == at(5, 9h + 1us)
  expect date(9h, on(1, 16h), on(2, 9h)) == at(2, 9h)
}

test "nearness is counted across midnight" {
  expect date(24h - 1s, on(1, 23h), on(5, 0s)) == at(4, 24h - 1s)
  expect date(1s, on(1, 24h - 1s), on(5, 1h)) == at(2, 1s)
}

test "a reading is put within 12 hours of a lone stamp, and on its date if both would do" {
  (time, stamp, day) = each((13h, 1h, 1), (13h + 1us, 1h, 0), (1h, 13h, 1), (1h - 1us, 13h, 2))
  expect date(time, on(1, stamp), none) == at(day, time)
  expect date(time, none, on(1, stamp)) == at(day, time)
}

expect date(9h, none, none) is none
