// The stretches of the log whose positions the notes say to ignore.
import csv
import ./receiver_log { Reading, is_in_order }
import ./sheet

// Both ends are included.
pub data Stretch { line: Int, from: Moment, until: Moment } where from <= until

spec fn holds(stretch: Stretch, reading: Reading) -> Bool {
  stretch.from <= reading.time <= stretch.until
}

pub spec fn is_in_any(reading: Reading, stretches: [Stretch]) -> Bool {
  any stretch in stretches { holds(stretch, reading) }
}

// Returns none if the row gives no stretch.
pub fn read_row(row: csv.Reader) -> Stretch? {
  until = try sheet.moment(row, "ignore_until")
  from = sheet.moment(row) else fail sheet.invalid(row, "a row with an ignore_until needs a time")
  if until < from { fail sheet.invalid(row, "ignore_until is earlier than time") }
  Stretch { line: row.line, from, until }
}

// Says of each reading whether it's in any of the stretches.
pub fn cover(stretches: [Stretch], readings: [Reading]) -> List<Bool> {
  proved require is_in_order(readings)
  claim result.size == readings.size
  claim every at, reading in readings { result[at] == is_in_any(reading, stretches) }

  // Of the stretches that aren't over yet, `next` is the first to begin.
  sorted = stretches.sorted_by(stretch => stretch.from)
  var is_covered = List<Bool>(), next = 0
  for at, reading in readings {
    invariant every over in 0..next { at > 0 and sorted[over].until < readings[at - 1].time }

    while next < sorted.size and sorted[next].until < reading.time { next += 1 }

    is_covered.push(next < sorted.size and sorted[next].from <= reading.time)
  }

  is_covered
}

// How many positions the stretch on this line of the notes holds.
pub data Omission { line: Int, positions: Int }

// A position counts for each stretch that it's in.
pub fn tally(stretches: [Stretch], readings: [Reading]) -> List<Omission> {
  proved require is_in_order(readings)
  claim result.size == stretches.size and every at, stretch in stretches {
    result[at].line == stretch.line
      and result[at].positions
        == readings.count(reading => reading.position is not none and holds(stretch, reading))
  }

  // `before[at]` is how many positions come before the reading at `at`.
  var before: List<Int> = [0]
  for at, reading in readings {
    before.push(before[at] + if reading.position is none { 0 } else { 1 })
  }

  stretches.map(stretch => Omission {
    line: stretch.line,
    positions: stretch.count(readings, before),
  })
}

fn Stretch.count(self, readings: [Reading], before: [Int]) -> Int {
  proved require is_in_order(readings) and before.size == readings.size + 1
  proved require every at in 0..=readings.size {
    before[at] == readings[..at].count(each => each.position is not none)
  }

  claim result == readings.count(reading => reading.position is not none and holds(self, reading))

  first = readings.partition_point(reading => reading.time < @from)
  end = readings.partition_point(reading => reading.time <= @until)
  proof counts_between(self, readings, first, end, readings.size)
  before[end] - before[first]
}

proof fn counts_between(stretch: Stretch, readings: [Reading], first: Int, end: Int, done: Int) {
  require 0 <= first <= end <= readings.size and 0 <= done <= readings.size
  require every at, reading in readings { holds(stretch, reading) == (first <= at < end) }
  claim readings[..done].count(reading => reading.position is not none and holds(stretch, reading))
    == readings[..min(done, end)].count(each => each.position is not none)
      - readings[..min(done, first)].count(each => each.position is not none)

  if done > 0 { counts_between(stretch, readings, first, end, done - 1) }
}
