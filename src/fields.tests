fn fields(body: Str) -> Fields { Fields(Sentence { start: 0, line: 7, body: body.bytes }) }

fn height(text: Str) -> Number? { fields("X,{text}").number(1, "height", -100.0, 100.0) }
fn latitude(text: Str) -> F64 { fields("X,{text}").angle(1, "latitude", 90, "NS").degrees }

test "a number keeps its value, and how many decimals it had" {
  expect height("52.010") == Number { units: 520_100_000_000, places: 3 }
  expect height("-.5") == Number { units: -5_000_000_000, places: 1 }
  expect height("+100") == Number { units: 100 * one, places: 0 }
  expect height("0.00000000019") == Number { units: 1, places: 11 }
}

test "a field that's blank or left off has no number" {
  expect height("") is none
  expect fields("X").number(1, "height", 0.0, 1.0) is none
}

test "anything else is refused, with its line" {
  text = each("x", "-", ".", "1.2.3", "1e1", "nan", " 1", "--1", "1.-2", "100.1", "9999999999999")
  expect height(text) fails sheet.Invalid { line: 7, .. }
}

test "degrees and minutes give just the number that decimal degrees do" {
  expect latitude("6024.0000003,N") == 60.400000005
  expect latitude("0030,S") == -0.5
  expect latitude("9000.0,S") == -90.0
}

test "an angle needs its degrees, its minutes and its hemisphere" {
  text =
    each(",N", "6060.0,N", "9000.1,N", "25.1,N", "-6024.0,N", "6024.0,", "6024.0,E", "6024.0,NS")
  expect latitude(text) fails sheet.Invalid { line: 7, .. }
}

test "a time of day is read to the microsecond" {
  expect fields("235959.9999999").time_of_day(0) == 24h - 1us
  expect fields("090105").time_of_day(0) == 9h + 1m + 5s
  text = each("", "240000", "096000", "235960", "90000.00", "0900000", "+90000", "090000.x")
  expect fields(text).time_of_day(0) fails sheet.Invalid { line: 7, .. }
}

test "years are 2000 to 2099" {
  expect "{fields("290200").date(0)} {fields("311299").date(0)}" == "2000-02-29 2099-12-31"
  expect fields(each("", "290227", "011327", "08012027")).date(0) fails sheet.Invalid {
    line: 7,
    ..,
  }
}
