// Reads the surveyor's notes.
import csv
import unicode
import ./sheet
import ./stretches { Stretch }

// A note without a time names a marker that has to be measured, whether or not it was visited.
pub data Note { line: Int, marker: Text, time: Moment? }

// What the notes say with either kind of log, in the order of their rows.
pub data Written { notes: List<Note> = [], ignored: List<Stretch> = [] }

pub fn parse(text: Str) -> Written { parse_with(text, (_, _) => false) }

// `read_more` reads any other columns of a row, given its note, and returns whether it found
// something there. A row that says nothing at all is refused.
pub fn parse_with(
  text: Str,
  read_more: fn(csv.Reader, Note?) -> Bool fails sheet.Invalid,
) -> Written {
  var written = Written {}, spellings = Map<Text, Text>()
  var row = sheet.open(text, ["time", "marker"])
  while sheet.next(edit row) {
    note = read_note(row, edit spellings)
    has_more = read_more(row, note)
    stretch = stretches.read_row(row)
    if note is none and stretch is none and not has_more {
      fail sheet.invalid(row, "marker is blank")
    }

    if note is some(named) { written.notes.push(named) }
    if stretch is some(given) { written.ignored.push(given) }
  }

  written
}

// Returns none if the row has no marker. Names that differ only in case are one marker, which keeps
// its first spelling.
fn read_note(row: csv.Reader, edit spellings: Map<Text, Text>) -> Note? {
  name = unicode.trim(sheet.cell(row, "marker") else "")
  if name.is_empty() { return none }

  marker = copy spellings.get_or_insert(unicode.name_key(name), name)
  Note { line: row.line, marker, time: sheet.moment(row) }
}
