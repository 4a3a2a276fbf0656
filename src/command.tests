// Makes up the command's CSV files, and checks its answers. Times are in seconds after 09:00.
import server/scenarios { CommandResult }
import ./main { run_on }

pub fn refusal(message: Str) -> CommandResult {
  CommandResult { exit_code: 2, stderr: "standover: {message}\n" }
}

pub fn clock(second: Int) -> Text {
  "2027-01-08T09:{(second / 60).zero_pad(2)}:{(second % 60).zero_pad(2)}Z"
}

// One row of a log for each of these seconds after 09:00. An empty `east` gives no position.
pub fn rows(status: Str, east: Str, seconds: [Int], height: Str = "52.000") -> Text {
  position = if east.is_empty() { ",,," } else { "{east},500.000,{height},2.000" }
  seconds.map(second => "{clock(second)},{status},{position}\n").join("")
}

pub fn grid_log(readings: [Text]) -> Text {
  "time,status,east,north,height,pole\n" + readings.join("")
}

// Each note has a time and a marker.
pub fn notes_at(written: [(Int, Str)]) -> Text {
  "time,marker\n" + written.map(note => "{clock(note.0)},{note.1}\n").join("")
}

// Each row has a time, a marker and an `ignore_until`.
pub fn notes_ignoring(written: [Str]) -> Text { "time,marker,ignore_until\n" + written.join("\n") }

// Checks the exit code, and the rows that --csv prints under its header.
pub fn expect_csv(readings: [Text], written: [(Int, Str)], exit_code: Int, accepted: Str) {
  result = run_on(grid_log(readings), notes_at(written), "--csv")
  expect result.stdout == "marker,east,north,height,fixes\n{accepted}"
  expect result.exit_code == exit_code
}
