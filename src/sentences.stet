// Picks the sound sentences out of an NMEA 0183 recording, which may hold anything else besides.

// `body` lies between the `$`, which is at `start` in the recording, and the `*`.
pub data Sentence { start: Size, line: Int, body: [u8] }

// Each `$` that begins no sound sentence counts as damaged.
pub data Damage { count: Int, first_line: Int }

pub data Scan { sound: List<Sentence>, damage: Damage? }

spec fn checksum(body: [u8]) -> u8 {
  last = body.last() else return 0
  checksum(body[..body.size - 1]) ^ last
}

// Whether a sound sentence has its `$` at `start`, and its `*` at `star`.
spec fn is_sound(bytes: [u8], start: Int, star: Int) -> Bool {
  0 <= start < star
    and star + 2 < bytes.size
    and bytes[start] == '$'
    and bytes[star] == '*'
    and every at in start + 1..star { not (bytes[at] is '$' | '\r' | '\n') }
    and bytes[star + 1..star + 3].parse_digits(16) == Int(checksum(bytes[start + 1..star]))
}

spec fn is_taken_from(sentence: Sentence, bytes: [u8]) -> Bool {
  star = sentence.start + 1 + sentence.body.size
  is_sound(bytes, sentence.start, star) and sentence.body == bytes[sentence.start + 1..star]
}

pub fn scan(bytes: [u8]) -> Scan {
  // Nothing is passed on but sound sentences, and none of those is missed.
  claim every sentence in result.sound { is_taken_from(sentence, bytes) }
  claim every start in 0..bytes.size {
    every star in 0..bytes.size {
      if is_sound(bytes, start, star) {
        any sentence in result.sound { sentence.start == start }
      }
    }
  }

  claim result.sound.size + (result.damage?.count else 0) == bytes.count(byte => byte == '$')

  var sound = List<Sentence>(), damage: Damage? = none, line = 1
  for start, byte in bytes {
    if byte == '\n' { line += 1 }
    if byte != '$' { continue }

    if find_star(bytes, start) is some(star) {
      sound.push(Sentence { start, line, body: bytes[start + 1..star] })
    } else {
      damage = Damage {
        count: (damage?.count else 0) + 1,
        first_line: damage?.first_line else line,
      }
    }
  }

  Scan { sound, damage }
}

// Returns none if the `$` at `start` begins no sound sentence.
fn find_star(bytes: [u8], start: Size) -> Size? {
  require start < bytes.size and bytes[start] == '$'
  claim if result is some(star) { is_sound(bytes, start, star) }
  claim if result is none {
    every star in 0..bytes.size { not is_sound(bytes, start, star) }
  }

  var sum: u8 = 0
  for at in start + 1..bytes.size - 2 {
    byte = bytes[at]
    if byte is '$' | '\r' | '\n' { break }
    if byte == '*' and bytes[at + 1..at + 3].parse_digits(16) == Int(sum) { return at }
    sum ^= byte
  }

  none
}
