import ./fieldwork { at_second }

test "notes name markers, with or without a time" {
  expect parse(
    "marker,time,remark\nNE pin,1970-01-01T01:01:00+01:00,\"bent, rusty\"\nne PIN ,,\nOak,,\n"
  ).notes
    == [
      Note { line: 2, marker: "NE pin", time: at_second(60) },
      Note { line: 3, marker: "NE pin", time: none },
      Note { line: 4, marker: "Oak", time: none },
    ]
}

test "a damaged note is refused, with its line" {
  expect parse(
    "time,marker\n,Oak\n{each("1970-01-01T00:00:00Z,", "10:30,Oak", "Oak")}\n"
  ) fails sheet.Invalid { line: 3, .. }
}
