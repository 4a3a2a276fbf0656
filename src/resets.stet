// Puts the resets that the notes give into an NMEA log, which doesn't record them.
import ./receiver_log { Reading, is_in_order }

pub data Reset { line: Int, time: Moment }

const reach = 10s

// Returns the index of the reading that the reset goes before, or none if the log doesn't show it.
pub fn Reset.find(self, readings: [Reading]) -> Size? {
  proved require is_in_order(readings)
  claim if result is some(at) { at < readings.size and @is_shown_by(readings[at]) }
  claim every at, reading in readings {
    if @is_shown_by(reading) { result is some(found) and found <= at }
  }

  first = readings.partition_point(reading => @time - reading.time > reach)
  for at in first..readings.size {
    if readings[at].time - @time > reach { break }
    if readings[at].status is not :fixed { return at }
  }

  none
}

spec fn Reset.is_shown_by(self, reading: Reading) -> Bool {
  reading.status is not :fixed and -10s <= reading.time - @time <= 10s
}

pub spec fn has_none(readings: [Reading]) -> Bool {
  every reading in readings { reading.status is not :reset }
}

pub fn insert(readings: [Reading], noted: [Reset]) -> List<Reading> {
  proved require is_in_order(readings) and has_none(readings)
  claim is_in_order(result)
  claim identical(result.filter(reading => reading.status is not :reset), readings)

  // A run of readings that are all fixed never gets a reset.
  claim every last in 0..result.size {
    every first in 0..last {
      if result[last].status is :fixed
          and every at in first..last { result[at].status is :fixed | :reset } {
        every at in first..last { result[at].status is :fixed }
      }
    }
  }

  places = Set.of(noted.filter_map(reset => reset.find(readings)))
  var merged = List<Reading>()
  for at, reading in readings {
    if places.has(at) {
      merged.push(Reading { time: reading.time, status: :reset, position: none })
    }

    merged.push(reading)
  }

  merged
}
