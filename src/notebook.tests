import ./fieldwork { at_second }

// `@` stands for the start of a time in the first minute.
fn book(text: Str) -> Notebook { parse(text.replace("@", "1970-01-01T00:00:"), 2000) }

fn problem(text: Str) -> Text {
  _ = book(text) catch e { return "{e.line}: {e.message}" }
  "none"
}

test "notes without the new columns are read as they always were" {
  text = "time,marker\n1970-01-01T00:00:05Z,Oak\n,oak\n"
  expect book(text).written == notes.parse(text)
}

test "a pole without a marker applies from that moment on, and the later row wins a tie" {
  heights = book("time,marker,pole\n@30Z,,0\n@10Z,,3.5\n@20Z,,4\n@10Z,,3\n").poles
  expect [9, 10, 19, 20, 30, 999].map(second => heights.at(at_second(second)))
    == [2000, 3000, 3000, 4000, 0, 0]
}

test "a pole beside a marker has to be the one in force, wherever its change is written" {
  (time, pole, is_right) =
    each(("09", "2", true), ("09", "3", false), ("10", "3.000", true), ("10", "3.001", false))
  found = problem("time,marker,pole\n@{time}Z,Oak,{pole}\n@10Z,,3\n")
  expect (found == "none") == is_right
  expect is_right or (found.starts_with("2: ") and found.ends_with("give the change its own row"))
}

test "a bad row is refused, with its line" {
  start = "time,marker,pole\n,Oak,\n"
  expect problem(start + "@10Z,,") == "3: marker is blank"
  expect problem(start + ",{each("", "Oak")},2") == "3: a row with a pole needs a time"
  expect problem(start + "@10Z,,{each("-1", "2m", "nan", "1e9")}").starts_with("3: pole must be")
}

test "a reset is yes in either case, alone or beside a marker or a pole" {
  read = book("time,marker,pole,reset\n@30Z,,,YES\n@10Z,Oak,,yes\n@15Z,Oak,,\n@20Z,,3, Yes\n")
  expect read.resets.map(reset => (reset.line, reset.time))
    == [(2, at_second(30)), (3, at_second(10)), (5, at_second(20))]
  expect read.written.notes.size == 2 and read.poles.at(at_second(20)) == 3000
}

test "any other reset is refused, and so is one without a time" {
  start = "time,marker,reset\n,Oak,\n"
  expect problem(start + "@10Z,Oak,{each("no", "y", "1")}").starts_with("3: reset must be blank or")
  expect problem(start + ",{each("", "Oak")},yes") == "3: a row with a reset needs a time"
}

test "notes for a CSV log take no notice of a pole or a reset" {
  expect notes.parse("time,marker,pole,reset\n,Oak,tall,maybe\n").notes.size == 1
  expect notes.parse("time,marker,pole\n1970-01-01T00:00:05Z,,2\n") fails sheet.Invalid {
    line: 2,
    ..,
  }
}

test "the other cells of a row with a stretch count as usual" {
  read = book("time,marker,pole,reset,ignore_until\n@10Z,,3,yes,@20Z\n@30Z,Oak,3,,@40Z\n")
  expect read.written.ignored.map(stretch => stretch.line) == [2, 3]
  expect read.written.notes.map(note => note.line) == [3]
  expect read.resets.size == 1 and read.poles.at(at_second(10)) == 3000
  expect problem("time,marker,pole,ignore_until\n@30Z,Oak,3,@40Z").starts_with("2: pole is 3.000")
  expect problem("time,marker,ignore_until\n@30Z,,") == "2: marker is blank"
}
