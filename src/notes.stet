// Reads the surveyor's notes, and finds the visit that each was made at.
import unicode
import ./sheet
import ./visits { Visit }

// A note without a time names a marker that has to be measured, whether or not it was visited.
pub data Note { line: Int, marker: Text, time: Moment? }

// Names that differ only in case are one marker, which keeps its first spelling.
pub fn parse(text: Str) -> List<Note> {
  var notes = List<Note>(), spellings = Map<Text, Text>()
  var row = sheet.open(text, ["time", "marker"])
  while sheet.next(edit row) {
    name = unicode.trim(sheet.cell(row, "marker") else "")
    if name.is_empty() { fail sheet.invalid(row, "marker is blank") }
    marker = copy spellings.get_or_insert(unicode.name_key(name), name)
    notes.push(Note { line: row.line, marker, time: sheet.moment(row) })
  }

  notes
}

// Returns the index of the visit that was under way. If one lies inside another, it's the inner
// one. The nearest visit won't do, since that could give a marker the coordinates of some other
// stop.
pub fn Note.visit(self, visits: [Visit]) -> Int? {
  claim if result is some(at) {
    0 <= at < visits.size and @time is some(time) and visits[at].start() <= time <= visits[at].end()
  }

  time = try @time
  visits.find_last_where(visit => visit.start() <= time <= visit.end())
}
