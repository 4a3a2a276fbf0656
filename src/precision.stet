// Refuses a log that's too coarse, since rounding makes fixes agree.
import csv
import ./frame { Frame }
import ./geometry { Length, Tolerance }
import ./sheet

// What a 1 before the point is worth. Longitude is taken to be as long as latitude, anywhere.
table Unit | millimetres: Length {
  metre    | 1000
  minute   | 1_852_000
  degree   | 111_120_000
}

// In an NMEA log, every fixed reading needs enough decimals: in the minutes of both coordinates,
// and in its altitude. These are how many it has in each.
pub fn check_gga(line: Int, latitude: Size, longitude: Size, altitude: Size, tolerance: Tolerance) {
  if is_coarser(min(latitude, longitude), :minute, tolerance.horizontal) {
    fail coarse_position(line)
  }

  if is_coarser(altitude, :metre, tolerance.vertical) { fail coarse_height(line, "altitude") }
}

// In a CSV log, one fixed reading with enough decimals will do, since a spreadsheet drops final
// zeros. This says whether there's been one so far.
pub type Digits {
  first_line: Int? = none,
  is_position_fine: Bool = false,
  is_height_fine: Bool = false,
}

pub fn Digits.new() -> Digits { Digits {} }

// `row` is a fixed reading's.
pub fn Digits.add(edit self, row: csv.Reader, log_frame: Frame, tolerance: Tolerance) {
  if @first_line is none { @first_line = row.line }
  if not @is_position_fine {
    unit: Unit = if log_frame is :grid { :metre } else { :degree }
    @is_position_fine =
      log_frame.columns()[..2].any(column => is_fine(row, column, unit, tolerance.horizontal))
  }

  if not @is_height_fine {
    @is_height_fine = is_fine(row, "height", :metre, tolerance.vertical)
  }
}

pub fn Digits.check(self) {
  line = @first_line else return
  if not @is_position_fine { fail coarse_position(line) }
  if not @is_height_fine { fail coarse_height(line, "height") }
}

fn is_fine(row: csv.Reader, column: Str, unit: Unit, limit: Length) -> Bool {
  number = sheet.cell(row, column) else panic("a fixed reading's position has been read")
  not is_coarser(last_place(number), unit, limit)
}

fn coarse_position(line: Int) -> sheet.Invalid {
  sheet.Invalid { line, message: "the position is too coarse for --tolerance: log more decimals" }
}

fn coarse_height(line: Int, name: Str) -> sheet.Invalid {
  sheet.Invalid {
    line,
    message: "the {name} is too coarse for the height tolerance: log more decimals",
  }
}

// Whether the digit at this decimal place is worth more than `limit`. A place of -1 is that of the
// tens.
fn is_coarser(place: Int, unit: Unit, limit: Length) -> Bool {
  if place >= 0 {
    return Int(10).checked_pow(place) is some(steps) and unit.millimetres.ceil_div(steps) > limit
  }

  steps = Int(10).checked_pow(-place) else return true
  unit.millimetres > limit / steps
}

// The decimal place of the last digit in a number such as 60.4 or 6.04E+01.
fn last_place(number: Str) -> Int {
  mark = number.find('e') else number.find('E') else number.size
  decimals = (number[..mark].cut('.').1 else "").size
  if mark == number.size { return decimals }

  // An exponent that's too large to hold is beyond any tolerance, one way or the other.
  exponent = number[mark + 1..]
  if exponent.to_int() is some(power) and decimals.checked_sub(power) is some(place) {
    return place
  }

  if exponent.starts_with("-") { Int.max_value() } else { -Int.max_value() }
}
