// Reads the notes that go with an NMEA log, which also give what the receiver doesn't record.
import csv
import ./geometry { Length, metres }
import ./notes { Written }
import ./poles { Poles }
import ./receiver_log { max_height, millimetres }
import ./resets { Reset }
import ./sheet

pub data Notebook { written: Written, poles: Poles, resets: List<Reset> }

pub fn parse(text: Str, first_pole: Length) -> Notebook {
  var changes = List<poles.Row>(), checks = List<poles.Row>(), noted = List<Reset>()
  written = notes.parse_with(text, (row, note) => {
    (pole, reset) = (read_pole(row), read_reset(row))
    if pole is some(given) {
      if note is none { changes.push(given) } else { checks.push(given) }
    }

    if reset is some(given) { noted.push(given) }
    pole is not none or reset is not none
  })

  heights = Poles(first_pole, changes)
  for check in checks { check_pole(check, heights) }
  Notebook { written, poles: heights, resets: noted }
}

// A marker's note is written some time after the pole is raised, so it can't say when that was.
fn check_pole(check: poles.Row, heights: Poles) {
  in_force = heights.at(check.time)
  if check.height != in_force {
    fail sheet.Invalid {
      line: check.line,
      message: "pole is {metres(check.height)}, but {metres(in_force)} is in force then: "
        + "give the change its own row",
    }
  }
}

fn read_pole(row: csv.Reader) -> poles.Row? {
  height = millimetres(try sheet.number(row, "pole", 0.0, max_height))
  poles.Row { line: row.line, time: required_time(row, "pole"), height }
}

fn read_reset(row: csv.Reader) -> Reset? {
  word = try sheet.cell(row, "reset")
  if not word.equals_no_case_ascii("yes") {
    fail sheet.invalid(row, "reset must be blank or yes, but is \"{word}\"")
  }

  Reset { line: row.line, time: required_time(row, "reset") }
}

fn required_time(row: csv.Reader, column: Str) -> Moment {
  sheet.moment(row) else fail sheet.invalid(row, "a row with a {column} needs a time")
}
