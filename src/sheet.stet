// What the log and the notes share: CSV with a header, and errors that name a line.
import csv
import time

pub data Invalid { line: Int, message: Text }

pub fn decode(bytes: [u8]) -> Str {
  if bytes.utf8() is some(text) { return text }

  at = bytes.split('\n').list().find_where(line => line.utf8() is none)
    else panic("lines of UTF-8 join up as UTF-8")
  fail Invalid { line: at + 1, message: "this isn't UTF-8 text" }
}

// Reads the header, which needs every column in `required`.
pub fn open(text: Str, required: [Text]) -> csv.Reader {
  var rows = csv.named_reader(text, ',') catch e { fail malformed(e) }
  check_quotes(rows, rows.names)
  rows.rename_columns(name => name.trim().lower_ascii()) catch e { fail malformed(e) }
  for column in required {
    if not rows.names.has(column) {
      fail invalid(rows, "the header has no column named {column}")
    }
  }

  rows
}

// Moves on to the next row that isn't blank, and returns false if there's none.
pub fn next(edit rows: csv.Reader) -> Bool {
  while (rows.next() catch e { fail malformed(e) }) {
    check_quotes(rows, rows.row)
    if not rows.row.all(each => each.is_blank()) { return true }
  }

  false
}

// Two stray quotes, such as ditto marks, make one cell of all the rows between them. A cell that's
// meant to have several lines seldom has enough commas to pass for that.
fn check_quotes(row: csv.Reader, cells: [Text]) {
  if not cells.any(each => each.has('\n')) { return }

  text = cells.join(",")
  (first, _) = text.cut('\n')
  last = text.cut_last('\n').1 else panic("one of the cells has a line break")
  if [first, last].all(line => line.count(",") >= cells.size - 1) {
    fail invalid(row, "a quote isn't closed on this line, and takes in what looks like another row")
  }
}

fn malformed(error: csv.ParseError) -> Invalid {
  Invalid { line: error.line, message: "{error.kind.message()}" }
}

pub fn invalid(row: csv.Reader, message: Str) -> Invalid { Invalid { line: row.line, message } }

// Returns none if the cell is blank, or there's no such column.
pub fn cell(row: csv.Reader, column: Str) -> Str? {
  text = (try row.get(column)).trim()
  if text.is_empty() { none } else { text }
}

pub fn number(row: csv.Reader, column: Str, low: F64, high: F64) -> F64? {
  text = try cell(row, column)
  if text.to_float() is some(value) and low <= value <= high { return value }
  fail invalid(row, "{column} must be a number from {low} to {high}, but is \"{text}\"")
}

// A time has to give its zone, since logs are often in UTC while notes are in local time.
pub fn moment(row: csv.Reader, column: Str = "time") -> Moment? {
  text = try cell(row, column)
  time.parse(text) else fail invalid(
    row,
    "{column} must be like 2027-01-09T10:30:00Z or 2027-01-09T11:30:00+01:00, but is \"{text}\"",
  )
}
