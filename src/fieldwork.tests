// Acts out a day in the field, and gives the log that it would leave, at one reading a second.
import ./geometry { Coordinate, Length, Point, Tolerance }
import ./receiver_log { Position, Reading, Signal, Status }
import ./criteria { Criteria }
import ./stretches { Stretch }

pub const usual = Criteria {
  tolerance: Tolerance { horizontal: 30, vertical: 60 },
  quorum: 2,
  min_loss: 5s,
  min_stay: 10s,
  max_gap: 2m,
  steady: 100,
  radius: 3000,
  min_satellites: 5,
  max_pdop: 6.0,
  max_accuracy: 50,
}

// Walks and errors are along a line that runs east.
pub data Day {
  readings: List<Reading> = [],
  seconds: Int = 0,
  east: Coordinate = 0,
  north: Coordinate = 0,
  height: Coordinate = 0,
  pole: Length = 2000,
  signal: Signal = Signal {},
}

pub fn at_second(seconds: Int) -> Moment { Moment.epoch() + 1s * seconds }

// A stretch from one second to another, as the first row of the notes would give it.
pub fn between(from: Int, until: Int) -> Stretch {
  Stretch { line: 2, from: at_second(from), until: at_second(until) }
}

// `error` is how far east of the truth the receiver believes itself to be.
pub fn Day.stand(edit self, seconds: Int, status: Status = :fixed, error: Int = 0) {
  ground = Point { east: @east + error, north: @north, height: @height }
  position: Position? = if status is :lost | :reset {
    none
  } else {
    Position { ground, pole: @pole }
  }

  for _ in 0..seconds {
    @readings.push(Reading { time: at_second(@seconds), status, position, signal: @signal })
    @seconds += 1
  }
}

// Walks at half a metre a second.
pub fn Day.walk_to(edit self, east: Coordinate, status: Status = :fixed) {
  while @east != east {
    @east += (east - @east).clamp(-500, 500)
    @stand(1, status)
  }
}

pub fn Day.reset(edit self) { @stand(1, :reset) }

// Takes a fresh fix of 30 s for each error.
pub fn Day.take_fixes(edit self, errors: [Int]) {
  for error in errors {
    @reset()
    @stand(30, error: error)
  }
}

// The pole slips `reach` from the pin, with readings along the way, and stays there for `seconds`.
// Returns the stretch that was spoilt.
pub fn Day.slip(edit self, reach: Int, seconds: Int) -> Stretch {
  began = @seconds
  @stand(1, error: reach / 2)
  @stand(seconds, error: reach)
  between(began, @seconds - 1)
}

// Several tests draw their days from these.
pub table Corner | east: Int {
  a              | 0
  b              | 20_000
  c              | 40_000
}

pub table Fault | error: Int {
  true_fix      | 0
  eastward      | 700
  westward      | -1100
}

pub type Offset = Int where -9000 <= it <= 9000
pub type Lean = Int where -1500 <= it <= 1500
pub type Seconds = Int where 1 <= it <= 30
pub type Break = flicker | blink | raise_pole | silence | reset
