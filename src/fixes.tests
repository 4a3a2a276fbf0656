import ./receiver_log { Status }

// Each letter is a second of log: F is fixed, f is float, - is lost, R is a reset, and a space is
// silence. Returns the numbers of the fixed readings.
fn numbered(letters: Str, min_loss: Duration = 5s) -> Text {
  var readings = List<Reading>()
  for second, letter in letters.bytes {
    status: Status = match letter {
      'F' => :fixed
      'f' => :float
      '-' => :lost
      'R' => :reset
      else => continue
    }

    readings.push(Reading { time: Moment.epoch() + 1s * second, status, position: none })
  }

  var digits = ""
  for at, fix in number(readings, min_loss) {
    if readings[at].status is :fixed { digits.add_int(fix) }
  }

  digits
}

test "a reset starts a new fix" {
  expect numbered("FFFFFFFF") == "11111111"
  expect numbered("FFRFFRffF") == "11223"
  expect numbered("RffFRRffffffffF") == "12"
}

test "so does a loss of fix that's long enough" {
  expect numbered("Ff--fffF") == "12"
  expect numbered("FfffffF") == "11"
  expect numbered("FfF", min_loss: 0s) == "12"
}

test "flickers don't add up to a loss" { expect numbered("FfffFfffFfffF") == "1111" }

test "silence is no sign of a new fix" {
  expect numbered("F            F") == "11"
  expect numbered("F      f     F") == "11"
}
