// Divides the log wherever the receiver solved its position afresh.
import ./receiver_log { Reading, is_in_order }

// Whether the reading at `at` is a reset, or ends a run without a fix that lasted `min_loss`.
pub spec fn is_fresh_start(readings: [Reading], at: Int, min_loss: Duration) -> Bool {
  0 <= at < readings.size
    and (readings[at].status is :reset or any from in 0..=at {
      readings[at].time - readings[from].time >= min_loss
        and every between in from..=at { readings[between].status is not :fixed }
    })
}

// Whether the log shows a fresh start between these two readings.
pub spec fn is_broken(readings: [Reading], from: Int, to: Int, min_loss: Duration) -> Bool {
  any at in from..to { is_fresh_start(readings, at, min_loss) }
}

// Gives each reading the number of the latest fix, counting from 1. Readings before the first
// fix get 0.
pub fn number(readings: [Reading], min_loss: Duration) -> List<Int> {
  claim result.size == readings.size and result.is_sorted()

  // A fixed reading keeps its number until the log shows a fresh start.
  claim every later in 0..readings.size {
    every earlier in 0..later {
      if readings[earlier].status is :fixed and result[earlier] != result[later] {
        is_broken(readings, earlier, later, min_loss)
      }
    }
  }

  // After a fresh start, the next fixed reading has a new number.
  claim every later in 0..readings.size {
    every earlier in 0..later {
      if is_in_order(readings)
          and readings[later].status is :fixed
          and is_broken(readings, earlier, later, min_loss)
          and readings[earlier].status is :fixed {
        result[earlier] < result[later]
      }
    }
  }

  var numbers = List<Int>(), current = 0, is_fresh = true, lost_from = 0
  for at, reading in readings {
    invariant numbers.size == at and 0 <= lost_from <= at
    invariant every between in lost_from..at { readings[between].status is not :fixed }
    invariant lost_from == 0 or readings[lost_from - 1].status is :fixed
    invariant every start in 0..at {
      every earlier in 0..=start {
        if is_in_order(readings) and is_fresh_start(readings, start, min_loss) {
          is_fresh or numbers[earlier] < current
        }
      }
    }

    invariant every earlier in 0..at {
      if readings[earlier].status is :fixed and (is_fresh or numbers[earlier] != current) {
        any start in earlier..at { is_fresh_start(readings, start, min_loss) }
      }
    }

    if reading.status is :fixed {
      if is_fresh { current += 1 }
      is_fresh = false
      lost_from = at + 1
    } else if reading.status is :reset or reading.time - readings[lost_from].time >= min_loss {
      is_fresh = true
    }

    numbers.push(current)
  }

  numbers
}
