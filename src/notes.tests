import ./cutting
import ./fieldwork { Day, at_second, usual }

test "notes name markers, with or without a time" {
  expect parse(
    "marker,time,remark\nNE pin,1970-01-01T01:01:00+01:00,\"bent, rusty\"\nne PIN ,,\nOak,,\n"
  ).notes
    == [
      Note { line: 2, marker: "NE pin", time: at_second(60) },
      Note { line: 3, marker: "NE pin", time: none },
      Note { line: 4, marker: "Oak", time: none },
    ]
}

test "a damaged note is refused, with its line" {
  expect parse(
    "time,marker\n,Oak\n{each("1970-01-01T00:00:00Z,", "10:30,Oak", "Oak")}\n"
  ) fails sheet.Invalid { line: 3, .. }
}

test "a note belongs to the visit that was under way, and to no other" {
  var day = Day {}
  day.stand(30)
  day.stand(30, :float, error: 8000)
  day.stand(30)
  day.seconds = 1000
  day.stand(30)
  found = visits.find(cutting.find(day.readings, usual), day.readings, usual)
  times = [-1, 0, 45, 89, 90, 999, 1000]
  expect times.map(
    second => Note { line: 2, marker: "Oak", time: at_second(second) }.visit(
      found, day.readings, usual,
    )
  ) == [none, 0, 1, 0, none, none, 2]
}
