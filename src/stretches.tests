import ./fieldwork { at_second, between }

// `@` stands for the start of a time in the first minute.
fn read(cells: Str) -> Stretch? {
  text = "time,ignore_until\n" + cells.replace("@", "1970-01-01T00:00:")
  var row = sheet.open(text, [])
  _ = sheet.next(edit row)
  read_row(row)
}

fn problem(cells: Str) -> Text {
  _ = read(cells) catch e { return "{e.line}: {e.message}" }
  "none"
}

test "a stretch runs from the row's time to its ignore_until, in any zone" {
  expect read("@05Z,1970-01-01T02:00:20+02:00") == between(5, 20)
  expect read("@05Z,@05Z") == between(5, 5)
  expect read("@05Z, ") is none
}

test "a stretch needs both of its times, in order" {
  expect problem(",@05Z") == "2: a row with an ignore_until needs a time"
  expect problem("@05Z,@04.999Z") == "2: ignore_until is earlier than time"
  expect problem("@05Z,{each("@20", "00:00:20", "yes")}")
    .starts_with("2: ignore_until must be like")
}

type Second = Int where 0 <= it <= 20

test "stretches cover their readings, in any order and however they overlap" (
  seconds: List<Second>,
  ends: List<(Second, Second)>,
) {
  readings = seconds.sorted()
    .map(second => Reading { time: at_second(second), status: :lost, position: none })
  expect cover(ends.map(((a, b)) => between(min(a, b), max(a, b))), readings)
    == seconds.sorted().map(second => ends.any(((a, b)) => a <= second <= b or b <= second <= a))
}
