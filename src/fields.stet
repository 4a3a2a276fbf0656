// Reads the values in a sound NMEA sentence, with errors that name its line.
import time
import ./dating { TimeOfDay }
import ./sentences { Sentence }
import ./sheet

// Field 0 is the address, such as GNGGA.
pub type Fields { pub readonly line: Int, values: List<[u8]> }

pub fn Fields.new(sentence: Sentence) -> Fields {
  Fields { line: sentence.line, values: sentence.body.split(',').list() }
}

// A field that's left off is blank.
pub fn Fields.text(self, at: Size) -> [u8] { @values.get(at) else [] }

pub fn Fields.invalid(self, message: Str) -> sheet.Invalid {
  sheet.Invalid { line: @line, message }
}

pub fn Fields.unreadable(self, at: Size, name: Str) -> sheet.Invalid {
  @invalid("can't read the {name} in {@text(0).utf8_lossy()}: \"{@text(at).utf8_lossy()}\"")
}

// Numbers are held exactly, to ten places, and only rounded once they've been combined. Otherwise a
// sum could fall on the other side of a half millimetre from the same value in a CSV log.
const held_places = 10
pub const one = 10_000_000_000

// `units` is the number times `one`, and `places` is how many decimals were written.
pub data Number { units: Int, places: Size }

pub fn to_float(units: Int) -> F64 { F64(units) / F64(one) }

fn parse_unsigned(text: [u8]) -> Number? {
  (whole, rest) = text.cut('.')
  decimals = rest else []
  if whole.size + decimals.size == 0 or not decimals.all(byte => byte.is_digit()) { return none }

  var units = if whole.is_empty() { 0 } else { try whole.parse_digits(10) }
  for at in 0..held_places {
    digit = if at < decimals.size { Int(decimals[at] - '0') } else { 0 }
    units = try (try units.checked_mul(10)).checked_add(digit)
  }

  Number { units, places: decimals.size }
}

fn parse_signed(text: [u8]) -> Number? {
  digits = text.strip_prefix("-") else return parse_unsigned(text.strip_prefix("+") else text)
  parse_unsigned(digits).map(number => Number { ..number, units: -number.units })
}

// Returns none if the field is blank.
pub fn Fields.number(self, at: Size, name: Str, low: F64, high: F64) -> Number? {
  if @text(at).is_empty() { return none }
  if parse_signed(@text(at)) is some(number) and low <= to_float(number.units) <= high {
    return number
  }

  fail @unreadable(at, name)
}

pub data Angle { degrees: F64, minutes: Number }

// Reads a field such as 6024.5, for 60° 24.5', and then its hemisphere, which is one of the two
// letters in `sides`. The second is the negative one.
pub fn Fields.angle(self, at: Size, name: Str, limit: Int, sides: Str) -> Angle {
  written = parse_unsigned(@text(at)) else fail @unreadable(at, name)
  minutes = Number { ..written, units: written.units % (100 * one) }
  total = written.units / (100 * one) * 60 * one + minutes.units

  // With only two digits before the point, it's likely to be in decimal degrees.
  if @text(at).cut('.').0.size < 3 or minutes.units >= 60 * one or total > limit * 60 * one {
    fail @unreadable(at, name)
  }

  side = if @text(at + 1) is [letter] { sides.bytes.find(letter) } else { none }
  if side is none { fail @unreadable(at + 1, "{name}'s hemisphere") }
  Angle { degrees: F64(if side == 0 { total } else { -total }) / F64(60 * one), minutes }
}

// Reads hhmmss, with any decimals. As in a CSV log, those beyond a microsecond are dropped.
pub fn Fields.time_of_day(self, at: Size) -> TimeOfDay {
  if parse_unsigned(@text(at)) is some(number)
      and pairs(@text(at).cut('.').0) is some((hour, minute, second))
      and hour < 24
      and minute < 60
      and second < 60 {
    return 1h * hour + 1m * minute + 1s * second + 1us * (number.units % one / (one / 1_000_000))
  }

  fail @unreadable(at, "time")
}

// Reads ddmmyy.
pub fn Fields.date(self, at: Size) -> time.Date {
  (day, month, year) = pairs(@text(at)) else fail @unreadable(at, "date")
  time.Date.of(2000 + year, month, day) else fail @unreadable(at, "date")
}

// Splits six digits into three numbers.
fn pairs(text: [u8]) -> (Int, Int, Int)? {
  if text.size != 6 { return none }

  digits = try text.parse_digits(10)
  (digits / 10_000, digits / 100 % 100, digits % 100)
}
