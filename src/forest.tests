// Acts out a noisy day on a slope, and writes the two files that it would leave. It keeps what
// really happened, for tests to compare with, and uses none of the program's code.
import random
import time

// In millimetres.
pub data Place { east: Int = 0, north: Int = 0, height: Int = 0 }

pub fn Place.plus(self, other: Place) -> Place {
  Place { east: @east + other.east, north: @north + other.north, height: @height + other.height }
}

// Close together, they're 1.5 m to 4 m apart. Two differ only in their northing.
pub table Pin | east: Int | north: Int | height: Int {
  oak         | 0         | 0          | 0
  stone       | 1200      | 900        | 400
  pipe        | 0         | -2500      | -250
  cairn       | -1600     | 1100       | 0
}

// Each is within 3 m of the others, and far outside the tolerance.
table Fault | east: Int | north: Int | height: Int {
  true_fix  | 0         | 0          | 0
  northward | 0         | 700        | 0
  askew     | -900      | -950       | 1300
  slight    | 55        | -55        | 0
  too_high  | 0         | 0          | 150
}

table Rate     | milliseconds: Int {
  ten_a_second | 100
  two_a_second | 500
  one_a_second | 1000
  every_five   | 5000
}

// Under a patchy canopy one reading in four is weak, and under a dense one three are.
type Canopy = open | patchy | dense
type Wait = at_once | on_float | on_single | on_both
type Upset = flicker | raise_pole | silence

data Fix {
  fault: Fault,
  canopy: Canopy,
  is_by_reset: Bool,  // Otherwise the fix before it is lost for 5 s.
  wait: Wait,
  follows_a_glimpse: Bool,  // A fix comes first that's too brief to count.
  upset: Upset?,
}

type Fixes = List<Fix> where it.size <= 4

data Leg {
  pin: Pin,
  carried_fix_stands: Canopy?,  // Otherwise the next fix is begun on arrival.
  fixes: Fixes,
  note_delay: u16,  // This picks any tenth of a second at the pin.
}

type Legs = List<Leg> where it.size <= 5

pub data Plan { rate: Rate, are_pins_close: Bool, is_far_from_origin: Bool, legs: Legs, seed: u64 }

pub type Forest {
  plan: Plan,
  rng: random.Rng,
  pub readonly log: Text = "time,status,east,north,height,pole,sats,pdop,accuracy\n",
  pub readonly notes: Text = "time,marker\n",

  // For each pin, where each fix that stood on it with a good signal believed it to be.
  pub readonly measured: Map<Pin, Map<Int, Place>> = Map(),

  // The same, whatever the signal. A part of a weak fix can be mostly strong.
  pub readonly stood: Map<Pin, Map<Int, Place>> = Map(),
  now: Int = 0,
  rows: Int = 0,
  place: Place,
  pole: Int = 2000,
  logged_pole: Int = 0,
  fix: Int = 0,
  error: Place = Place {},
}

pub fn Forest.new(plan: Plan) -> Forest {
  var forest = Forest { plan, rng: random.new(plan.seed), place: Place {} }
  forest.place = forest.place_of(:oak).plus(Place { east: 2000, north: -1500 })
  forest.stand(:open)
  for leg in plan.legs { forest.work(leg) }

  // The notes name every pin, including any that wasn't reached.
  for pin in Pin.all { forest.notes.add(",{pin.name}\n") }
  forest
}

fn Forest.place_of(self, pin: Pin) -> Place {
  scale = if @plan.are_pins_close { 1 } else { 12 }
  Place { east: pin.east * scale, north: pin.north * scale, height: pin.height * scale }.plus(
    if @plan.is_far_from_origin {
      Place { east: 32_412_300_000, north: -6_701_200_000, height: 84_000 }
    } else {
      Place {}
    }
  )
}

fn Forest.work(edit self, leg: Leg) {
  target = @place_of(leg.pin)
  if target == @place or (leg.carried_fix_stands is none and leg.fixes.is_empty()) { return }

  @walk_to(target)
  arrived = @now
  if leg.carried_fix_stands is some(canopy) { @measure(leg.pin, canopy) }
  for fix in leg.fixes {
    if fix.follows_a_glimpse {
      @solve(fix, :askew)
      for _ in 0..@readings_in(9) { @row("fixed", @error) }
    }

    @solve(fix, fix.fault)
    @measure(leg.pin, fix.canopy)
    if fix.upset is some(upset) {
      match upset {
        :flicker => for _ in 0..@readings_in(4) { @row("float", @error) }
        :raise_pole => @pole += 250
        :silence => @now += 60_000
      }

      @measure(leg.pin, fix.canopy)
    }
  }

  written = arrived + 100 * Int(leg.note_delay) % (@now - arrived)
  @notes.add("{clock(written)},{leg.pin.name}\n")
}

// Carries the fix at a metre a second, or more slowly if that would leave few readings on the way.
fn Forest.walk_to(edit self, target: Place) {
  from = @place
  (east, north) = (target.east - from.east, target.north - from.north)
  steps = max((east * east + north * north).isqrt() / @plan.rate.milliseconds, 3)
  for step in 1..=steps {
    @place = from.plus(Place {
      east: east * step / steps,
      north: north * step / steps,
      height: (target.height - from.height) * step / steps,
    })

    @row("fixed", @error)
  }
}

fn Forest.solve(edit self, fix: Fix, fault: Fault) {
  if fix.is_by_reset {
    @row("reset", none)
  } else {
    for _ in 0..@readings_in(5) { @row("lost", none) }
  }

  if fix.wait is :on_single | :on_both {
    for _ in 0..@readings_in(15) {
      @row("single", Place { east: -3600, north: 4800, height: 9000 })
    }
  }

  if fix.wait is :on_float | :on_both {
    for _ in 0..@readings_in(15) {
      @row("float", Place { east: 300, north: -400, height: -800 })
    }
  }

  // Among close pins, a fix that's wrong horizontally can't be told from one on another pin.
  @fix += 1
  @error = if @plan.are_pins_close {
    Place { height: fault.height }
  } else {
    Place { east: fault.east, north: fault.north, height: fault.height }
  }
}

fn Forest.measure(edit self, pin: Pin, canopy: Canopy) {
  @stand(canopy)
  @stood.get_or_insert(pin, Map()).put(@fix, @place.plus(@error))
  if canopy is not :dense {
    @measured.get_or_insert(pin, Map()).put(@fix, @place.plus(@error))
  }
}

// A weak reading is 45 mm off, which would spoil the answer if it counted as much as the others.
fn Forest.stand(edit self, canopy: Canopy) {
  for at in 0..max(@readings_in(15), 16) {
    is_weak = match canopy {
      :open => false
      :patchy => at % 4 == 1
      :dense => at % 4 != 1
    }

    if is_weak {
      @row(
        "fixed",
        @error.plus(Place { north: 45 }),
        ["4,2,0.02", "9,6.5,", ",,0.051"][@rng.below(3)],
      )
    } else {
      @row("fixed", @error)
    }
  }
}

// How many readings it takes for the last to be `seconds` after the first, or just under.
fn Forest.readings_in(self, seconds: Int) -> Int { 1000 * seconds / @plan.rate.milliseconds + 1 }

// Most positions scatter by up to 10 mm each way, but every seventh by up to 30 mm. Heights scatter
// twice as far.
fn Forest.row(edit self, status: Str, error: Place?, signal: Str = "9,2,0.02") {
  @now += @plan.rate.milliseconds
  @rows += 1
  scatter = if @rows % 7 == 0 { 30 } else { 10 }
  noise = Place { east: @jitter(scatter), north: @jitter(scatter), height: @jitter(2 * scatter) }
  antenna = @place.plus(error else Place {}).plus(noise).plus(Place { height: @pole })
  position = if error is none {
    ",,"
  } else {
    "{metres(antenna.east)},{metres(antenna.north)},{metres(antenna.height)}"
  }

  pole = if @pole == @logged_pole { "" } else { metres(@pole) }
  @logged_pole = @pole
  @log.add("{clock(@now)},{status},{position},{pole},{signal}\n")
}

fn Forest.jitter(edit self, limit: Int) -> Int { @rng.below(2 * limit + 1) - limit }

fn metres(millimetres: Int) -> Text { (F64(millimetres) / 1000.0).to_fixed(3) }

// The day begins two minutes before midnight.
fn clock(milliseconds: Int) -> Text {
  time.format(Moment.from_ms(1_799_452_680_000 + milliseconds))
}
