// Puts the resets that the notes give into an NMEA log, which doesn't record them.
import ./receiver_log { Reading, is_in_order }

pub data Reset { line: Int, time: Moment }

const reach = 10s

// Where the log shows a noted reset.
pub type Sighting =
  | before(Size)  // It goes before the reading with this index.
  | unseen
  | ambiguous  // It fits more than one loss of fix, and the log can't say which was the reset.

pub fn Reset.find(self, readings: [Reading]) -> Sighting {
  proved require is_in_order(readings)
  claim (result is :unseen) == every reading in readings { not @is_shown_by(reading) }
  claim (result is :ambiguous) == @fits_two_losses(readings)
  claim if result is :before(found) {
    found < readings.size
      and @is_shown_by(readings[found])
      and every at in 0..found { not @is_shown_by(readings[at]) }
  }

  first = readings.partition_point(reading => @time - reading.time > reach)
  var sighting = Sighting.unseen
  for at in first..readings.size {
    if readings[at].time - @time > reach { break }
    if readings[at].status is :fixed { continue }

    if sighting is :unseen {
      sighting = :before(at)
    } else if readings[at - 1].status is :fixed {
      return :ambiguous
    }
  }

  sighting
}

spec fn Reset.is_shown_by(self, reading: Reading) -> Bool {
  reading.status is not :fixed and -10s <= reading.time - @time <= 10s
}

spec fn Reset.fits_two_losses(self, readings: [Reading]) -> Bool {
  any a in 0..readings.size {
    any b in 0..readings.size {
      @is_shown_by(readings[a]) and @is_shown_by(readings[b]) and not is_same_loss(readings, a, b)
    }
  }
}

pub spec fn has_none(readings: [Reading]) -> Bool {
  every reading in readings { reading.status is not :reset }
}

spec fn is_reset_before(reading: Reading, at: Int, log: [Reading]) -> Bool {
  0 <= at < log.size - 1
    and log[at].status is :reset
    and log[at].time == reading.time
    and identical(log[at + 1], reading)
}

// Whether no fixed reading lies between these two, in either order.
spec fn is_same_loss(log: [Reading], a: Int, b: Int) -> Bool {
  every at, reading in log {
    if a < at < b or b < at < a { reading.status is not :fixed }
  }
}

pub fn insert(readings: [Reading], noted: [Reset]) -> List<Reading> {
  proved require is_in_order(readings) and has_none(readings)
  claim is_in_order(result)
  claim identical(result.filter(reading => reading.status is not :reset), readings)

  // A reset goes before the reading that was found for each, and before no other.
  claim every reset in noted {
    if reset.find(readings) is :before(found) {
      any at in 0..result.size { is_reset_before(readings[found], at, result) }
    }
  }

  claim every at in 0..result.size {
    result[at].status is not :reset or any reset in noted {
      reset.find(readings) is :before(found) and is_reset_before(readings[found], at, result)
    }
  }

  // A run of readings that are all fixed never gets a reset.
  claim every last in 0..result.size {
    every first in 0..last {
      if result[last].status is :fixed
          and every at in first..last { result[at].status is :fixed | :reset } {
        every at in first..last { result[at].status is :fixed }
      }
    }
  }

  // Any reading that shows a noted reset may be the real one. Whichever it is, the note divides the
  // fixed readings just where the real reset did, so it never makes one fix count twice.
  claim every at in 0..result.size {
    result[at].status is not :reset or any reset in noted {
      reset.is_shown_by(result[at]) and every real in 0..result.size {
        if reset.is_shown_by(result[real]) { is_same_loss(result, at, real) }
      }
    }
  }

  places = find_all(noted, readings)
  var merged = List<Reading>()
  for at, reading in readings {
    invariant every done in 0..at {
      not places.has(done)
        or any before in 0..merged.size { is_reset_before(readings[done], before, merged) }
    }

    if places.has(at) {
      merged.push(Reading { time: reading.time, status: :reset, position: none })
    }

    merged.push(reading)
  }

  merged
}

fn find_all(noted: [Reset], readings: [Reading]) -> Set<Int> {
  proved require is_in_order(readings)
  claim every at: Int {
    result.has(at) == any reset in noted { reset.find(readings) is :before(found) and found == at }
  }

  var places = Set<Int>()
  for reset in noted {
    if reset.find(readings) is :before(at) { places.add(at) }
  }

  places
}
