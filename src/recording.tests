// Writes NMEA for tests to read. It uses none of the program's code.

pub fn sentence(body: Str) -> Text {
  var sum: u8 = 0
  for byte in body.bytes { sum ^= byte }
  "${body}*{Int(sum).hex(2)}\r\n"
}

pub fn record(bodies: [Text]) -> Text { bodies.map(body => sentence(body)).join("") }

// The time of day, this many seconds after 09:00.
fn clock(second: Int) -> Text {
  "09{(second / 60).zero_pad(2)}{(second % 60).zero_pad(2)}.00"
}

pub fn gga(
  second: Int,
  quality: Int = 4,
  altitude: Str = "52.000",
  minutes: Str = "24.0000000",
  satellites: Str = "12",
) -> Text {
  "GNGGA,{clock(second)},60{minutes},N,02506.0000000,E,{quality},{satellites},0.8,{altitude},M,"
    + "18.000,M,1.0,0000"
}

pub fn lost(second: Int) -> Text { "GNGGA,{clock(second)},,,,,0,00,99.99,,,,,," }

pub fn rmc(second: Int = 0, date: Str = "080127") -> Text {
  "GNRMC,{clock(second)},A,6024.0000000,N,02506.0000000,E,0.0,,{date},,,R"
}

pub fn gsa(pdop: Str) -> Text { "GNGSA,A,3,02,05,07,09,13,15,18,20,,,,,{pdop},0.8,1.5,1" }
pub fn gst(north: Str, east: Str) -> Text { "GNGST,090000.00,0.5,,,,{north},{east},0.090" }

// Two fixes of 10 s on one spot, with a loss of 5 s between them.
pub fn two_fixes(second_altitude: Str = "52.000") -> List<Text> {
  [
    rmc(),
    gga(0),
    gga(10),
    lost(15),
    lost(20),
    gga(30, 4, second_altitude),
    gga(40, 4, second_altitude),
  ]
}
