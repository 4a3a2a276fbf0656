// The command line.
import cli
import ./consensus { Quorum }
import ./criteria { Criteria }
import ./geometry { Tolerance }
import ./receiver_log { max_height }

type Millimetric = Decimal(3)
type Metres = Millimetric where 0 < it <= 1000, "must be above 0 and at most 1000 metres"
type Wait = Duration where it >= 0s, "can't be negative"
type Satellites = Int where it >= 0, "can't be negative"
type Pdop = F64 where it > 0.0, "must be above 0"
type Pole = F64 where 0.0 <= it <= max_height, "must be from 0 to 100000 metres"

// Confirms boundary markers from a receiver's LOG and a surveyor's NOTES, which are CSV files.
// Lengths are in metres. Exits with 0 if every marker is confirmed, and 1 if any needs a visit.
pub data Options {
  log: cli.File,
  notes: cli.File,
  csv: Bool,                    // print only the accepted coordinates, as CSV
  nmea: Bool,                   // read LOG as NMEA 0183 instead, and poles and resets from NOTES
  pole: Pole?,                  // with --nmea, the pole's height at the start
  tolerance: Metres = 0.03,     // how far apart two fixes may be horizontally, and still agree
  height_tolerance: Metres?,    // the same for heights (twice the tolerance by default)
  fixes: Quorum = 2,            // how many independent fixes have to agree
  min_loss: Wait = 5s,          // how long a fix has to be lost before the next is independent
  min_stay: Wait = 10s,         // how long a fix has to stand still to be a measurement
  max_gap: Wait = 2m,           // how long a silence or an absence may be within one visit
  steady: Metres = 0.1,         // how far fixed readings may scatter while the pole stands still
  radius: Metres = 3,           // how far apart the fixes of one visit may be, false ones included
  min_sats: Satellites = 5,     // a reading with fewer satellites is weak
  max_pdop: Pdop = 6.0,         // a reading with a higher PDOP is weak
  max_accuracy: Metres = 0.05,  // a reading that reports a larger error is weak
}
  // This catches `--tolerance 30`, which was meant as millimetres and would confirm any false fix.
  where tolerance < radius, "--tolerance is in metres, and must be less than --radius",
    not nmea or pole is not none, "--nmea needs --pole, the pole's height at the start",
    nmea or pole is none, "--pole is only for --nmea: a CSV log has its own pole column"

pub Options is cli.Cli {
  log as "LOG", notes as "NOTES", tolerance as "-t --tolerance"
}

pub fn Options.criteria(self) -> Criteria {
  Criteria {
    tolerance: Tolerance {
      horizontal: @tolerance.units,
      vertical: @height_tolerance?.units else (2 * @tolerance.units),
    },
    quorum: @fixes,
    min_loss: @min_loss,
    min_stay: @min_stay,
    max_gap: @max_gap,
    steady: @steady.units,
    radius: @radius.units,
    min_satellites: @min_sats,
    max_pdop: @max_pdop,
    max_accuracy: @max_accuracy.units,
  }
}
