// The thresholds that a survey is judged by. Lengths are in millimetres.
import ./consensus { Quorum }
import ./geometry { Length, Tolerance }

pub data Criteria {
  tolerance: Tolerance,
  quorum: Quorum,
  min_loss: Duration,  // A shorter loss of fix doesn't start a new one.
  min_stay: Duration,  // A shorter spell isn't a measurement.
  max_gap: Duration,   // A longer silence ends a spell, and a longer absence ends a visit.
  steady: Length,      // How far fixed readings may scatter while the pole stands still.
  radius: Length,      // How far apart the fixes of one visit may be, false ones included.
  min_satellites: Int,
  max_pdop: F64,
  max_accuracy: Length,
}
