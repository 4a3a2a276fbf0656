// Makes up the command's CSV files, and checks its answers. Times are in seconds after 09:00.
import server/scenarios { CommandResult }
import ./main { run_on }

pub fn refusal(message: Str) -> CommandResult {
  CommandResult { exit_code: 2, stderr: "standover: {message}\n" }
}

pub fn clock(second: Int) -> Text {
  "2027-01-08T09:{(second / 60).zero_pad(2)}:{(second % 60).zero_pad(2)}Z"
}

// One row of a log for each of these seconds after 09:00. An empty `east` gives no position.
pub fn rows(status: Str, east: Str, seconds: [Int], height: Str = "52.000") -> Text {
  position = if east.is_empty() { ",,," } else { "{east},500.000,{height},2.000" }
  seconds.map(second => "{clock(second)},{status},{position}\n").join("")
}

pub fn grid_log(readings: [Text]) -> Text {
  "time,status,east,north,height,pole\n" + readings.join("")
}

// Each note has a time and a marker.
pub fn notes_at(written: [(Int, Str)]) -> Text {
  "time,marker\n" + written.map(note => "{clock(note.0)},{note.1}\n").join("")
}

// Each row has a time, a marker and an `ignore_until`.
pub fn notes_ignoring(written: [Str]) -> Text { "time,marker,ignore_until\n" + written.join("\n") }

// Checks the exit code, and the rows that --csv prints under its header.
pub fn expect_csv(readings: [Text], written: [(Int, Str)], exit_code: Int, accepted: Str) {
  result = run_on(grid_log(readings), notes_at(written), "--csv")
  expect result.stdout == "marker,east,north,height,fixes\n{accepted}"
  expect result.exit_code == exit_code
}

// A fix of 10 s at each easting, one every 30 s from `start`, with a reset between them.
pub fn fixes_from(start: Int, eastings: [Str], height: Str = "52.000") -> Text {
  var text = ""
  for index, east in eastings {
    second = start + 30 * index
    if index > 0 { text.add(rows("reset", "", [second - 10])) }
    text.add(rows("fixed", east, [second, second + 10], height))
  }

  text
}

// The signal goes for three minutes, and the next fix can stand 190 s after `start`.
pub fn outage(start: Int) -> Text { rows("lost", "", [start]) + rows("reset", "", [start + 180]) }

pub const note_at_five = "time,marker\n2027-01-08T09:00:05Z,A\n"

pub const p1_is_sent_back = CommandResult {
  exit_code: 1,
  stdout: "marker,east,north,height,fixes\n",
  stderr: "standover: visit again: P1\n",
}

// The words of the report's row for this marker, in the section with this title.
pub fn row_of(report: Str, title: Str, marker: Str) -> List<Text>? {
  section = try report.split_text("\n\n").first_where(each => each.starts_with(title))
  row = try section.lines().first_where(line => line.starts_with("{marker} "))
  row.words().map(word => copy word)
}

pub fn is_about(metres: Str, millimetres: Int, limit: F64) -> Bool {
  metres.to_float() is some(value) and (value * 1000.0 - F64(millimetres)).abs() < limit + 0.5
}
