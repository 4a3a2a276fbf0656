// Whether a number was written with enough decimals. Rounding makes fixes agree.
import ./geometry { Length }

pub const position_is_too_coarse = "the position is too coarse for --tolerance: log more decimals"

// Whether the digit at this decimal place is worth more than `limit`, if a 1 before the point is
// worth `whole`. A place of -1 is that of the tens.
pub fn is_coarser(place: Int, limit: Length, whole: Length) -> Bool {
  if place >= 0 {
    return Int(10).checked_pow(place) is some(steps) and whole.ceil_div(steps) > limit
  }

  steps = Int(10).checked_pow(-place) else return true
  whole > limit / steps
}

// The decimal place of the last digit in a number such as 60.4 or 6.04E+01.
pub fn last_place(number: Str) -> Int {
  mark = number.find('e') else number.find('E') else number.size
  decimals = (number[..mark].cut('.').1 else "").size
  if mark == number.size { return decimals }

  // An exponent that's too large to hold is beyond any tolerance, one way or the other.
  exponent = number[mark + 1..]
  if exponent.to_int() is some(power) and decimals.checked_sub(power) is some(place) {
    return place
  }

  if exponent.starts_with("-") { Int.max_value() } else { -Int.max_value() }
}
