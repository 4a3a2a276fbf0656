// The stretches of the log whose positions the notes say to ignore.
import csv
import ./receiver_log { Reading, is_in_order }
import ./sheet

// Both ends are included.
pub data Stretch { line: Int, from: Moment, until: Moment } where from <= until

// Returns none if the row gives no stretch.
pub fn read_row(row: csv.Reader) -> Stretch? {
  until = try sheet.moment(row, "ignore_until")
  from = sheet.moment(row) else fail sheet.invalid(row, "a row with an ignore_until needs a time")
  if until < from { fail sheet.invalid(row, "ignore_until is earlier than time") }
  Stretch { line: row.line, from, until }
}

// Says of each reading whether it's in any of the stretches.
pub fn cover(stretches: [Stretch], readings: [Reading]) -> List<Bool> {
  proved require is_in_order(readings)

  // Of the stretches that aren't over yet, `next` is the first to begin.
  sorted = stretches.sorted_by(stretch => stretch.from)
  var is_covered = List<Bool>(), next = 0
  for reading in readings {
    while next < sorted.size and sorted[next].until < reading.time { next += 1 }
    is_covered.push(next < sorted.size and sorted[next].from <= reading.time)
  }

  is_covered
}

// How many positions the stretch on this line of the notes holds.
pub data Omission { line: Int, positions: Int }

// A position counts for each stretch that it's in.
pub fn tally(stretches: [Stretch], readings: [Reading]) -> List<Omission> {
  proved require is_in_order(readings)

  times = readings.filter_map(reading => reading.position.map(_ => reading.time))
  stretches.map(stretch => {
    first = times.partition_point(time => time < stretch.from)
    end = times.partition_point(time => time <= stretch.until)
    Omission { line: stretch.line, positions: end - first }
  })
}
