import server/scenarios { CommandResult }
import ./command { clock, grid_log, note_at_five, notes_at, refusal, rows }
import ./main { run_on }
import ./recording { record, two_fixes }

test "a number's last place counts the zeros that were written, and any exponent" {
  expect ["52", "52.", "-.5", "52.010", "5.201e1", "5.2E+03", "52010E-3"].map(last_place)
    == [0, 0, 1, 3, 2, -2, 3]
}

test "a last digit that's worth just the limit isn't too coarse" {
  (places, unit, worth) =
    each((0, Unit.metre, 1000), (2, Unit.metre, 10), (3, Unit.minute, 1852), (5, Unit.minute, 19))
  expect not is_coarser(places, unit, worth)
  expect is_coarser(places, unit, worth - 1)
  expect not is_coarser(40, unit, 1)
}

test "a last digit before the point is worth more than a whole" {
  expect is_coarser(-2, :metre, 99_999) and not is_coarser(-2, :metre, 100_000)
}

test "no exponent is too large to judge" {
  power = each("30", "9223372036854775807", "9223372036854775808", "99999999999999999999")
  expect is_coarser(last_place("0.0e{power}"), :metre, 2_000_000)
  expect not is_coarser(last_place("0.0e-{power}"), :metre, 1)
}

test "fixes that only agree by rounding are refused" with scenarios {
  recorded = record(two_fixes().map(body => body.replace(".0000000", ".0000")))
  expected = refusal("log:2: the position is too coarse for --tolerance: log more decimals")
  expect run_on(recorded, note_at_five, "--nmea --pole 2") == expected
}

// Two fixes in degrees. Each place is a latitude, a longitude and a height.
fn log_in_degrees(first: Str, second: Str) -> Text {
  """
    time,status,lat,lon,height,pole
    {clock(0)},fixed,{first},2
    {clock(10)},fixed,{first},2
    {clock(11)},reset,,,,
    {clock(20)},fixed,{second},2
    {clock(30)},fixed,{second},2
    """
}

test "a CSV log whose fixes may only agree by rounding is refused" with scenarios {
  logged = log_in_degrees("60.400001,25.100002,52.004", "60.400001,25.100002,52.004")
  expect run_on(logged, notes_at([(5, "P1")]), "--csv")
    == refusal("log:2: the position is too coarse for --tolerance: log more decimals")
}

test "a CSV log isn't too coarse because a spreadsheet dropped its final zeros" with scenarios {
  logged = log_in_degrees("60.4,25.1,52", "60.4000002,25.1,52.01")
  expect run_on(logged, notes_at([(5, "P1")]), "--csv") == CommandResult {
    stdout: "marker,lat,lon,height,fixes\nP1,60.40000010,25.10000000,50.005,2\n",
  }
}

type Places = Int where 0 <= it <= 9
type Apart = Int where 0 <= it <= 1000
data Rounding { is_in_degrees: Bool, horizontal: Places, vertical: Places, drops_zeros: Bool }

fn Rounding.write(self, value: F64, places: Int) -> Text {
  text = value.to_fixed(places)
  if not @drops_zeros or places == 0 { return text }

  var end = text.size
  while text[end - 1] == '0' { end -= 1 }
  text[..end].trim_suffix(".")
}

// The second fix is really `apart` millimetres north of the first, or above it. Rounding each by
// half of the tolerance can hide as much again, but no more.
test "however a log is rounded, fixes that are twice the tolerance apart never confirm a marker" (
  rounding: Rounding,
  apart: Apart,
  is_above: Bool,
) with scenarios {
  (columns, unit) = if rounding.is_in_degrees {
    ("lat,lon", 111_412.0)
  } else {
    ("north,east", 1.0)
  }

  var text = "time,status,{columns},height,pole\n"
  for (start, offset) in [(0, 0.0), (20, F64(apart) / 1000.0)] {
    (north, up) = if is_above { (0.0, offset) } else { (offset, 0.0) }
    place = rounding.write(60.0 + north / unit, rounding.horizontal)
      + ",{rounding.write(25.111111111, rounding.horizontal)}"
      + ",{rounding.write(52.111111111 + up, rounding.vertical)}"
    for second in [start, start + 10] { text.add("{clock(second)},fixed,{place},2\n") }
    text.add("{clock(start + 11)},reset,,,,\n")
  }

  result = run_on(text, note_at_five, "--csv")
  if apart > (if is_above { 120 } else { 60 }) { expect result.exit_code != 0 }

  is_fine =
    rounding.horizontal >= (if rounding.is_in_degrees { 7 } else { 2 }) and rounding.vertical >= 2
  expect (result.exit_code == 2) == not is_fine
}

test "a float reading's decimals don't make up for the fixed readings' heights" with scenarios {
  readings = [
    rows("float", "100.300", [0], "52.123"),
    rows("fixed", "100.000", [10, 20], "52.1"),
    rows("reset", "", [21]),
    rows("fixed", "100.004", [30, 40], "52"),
  ]
  expect run_on(grid_log(readings), notes_at([(15, "P1")]))
    == refusal("log:3: the height is too coarse for the height tolerance: log more decimals")
}
