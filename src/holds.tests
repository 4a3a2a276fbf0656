import server/scenarios { CommandResult }
import ./command { expect_csv, fixes_from, grid_log, notes_at, outage, rows }
import ./consensus { Hold }
import ./fieldwork { Day, at_second, usual }
import ./main { run_on }
import ./notes { Note }
import ./survey { run }
import ./verdicts { model, note }

// After these fixes, the log is silent for long enough to end the visit.
fn stop_for(edit day: Day, eastings: [Int]) {
  day.take_fixes(eastings)
  day.seconds += 180
}

// The verdict on A, which has a note at each of these seconds.
fn verdict(day: Day, seconds: [Int]) -> Verdict {
  written = seconds.map(second => Note { line: 2, marker: "A", time: at_second(second) })
  run(day.readings, written, usual).markers[0].verdict
}

fn is_held_back(day: Day, second: Int = 5) -> Bool {
  verdict(day, [second]) is :held_back(_, _, :unnoted_conflict)
}

test "a marker is held back if it would be confirmed again without one of its fixes" {
  (east, expected) = each((30, false), (31, true))
  var day = Day {}
  stop_for(edit day, [0, 20])
  stop_for(edit day, [east, east, east])
  expect verdict(day, [5, 250]) is :confirmed(_, _)
  expect is_held_back(day) == expected
}

test "fixes without a note conflict in height too" {
  (height, expected) = each((60, false), (61, true))
  var day = Day {}
  stop_for(edit day, [0, 0])
  day.height = height
  stop_for(edit day, [0, 0])
  expect is_held_back(day) == expected
}

test "an outvoted fix that goes on at a stop without a note still counts once" {
  var day = Day {}
  stop_for(edit day, [0, 0, 700])
  day.stand(30, error: 700)
  expect verdict(day, [5]) is :confirmed(_, _)
}

test "an accepted fix that leaps at a stop without a note holds its marker back" {
  var day = Day {}
  stop_for(edit day, [0, 0, 0])
  day.stand(30, error: 700)
  expect is_held_back(day)
}

test "the same spell speaks for a fix as if its earlier stop had a note" {
  (readings, expected) = each((29, false), (30, true), (31, true))
  var day = Day {}
  day.stand(readings, error: -25)
  day.seconds = 200
  day.stand(30)
  stop_for(edit day, [25])
  expect (verdict(day, [5, 205]) is :disputed) == expected
  expect is_held_back(day, 205) == expected
}

// Each marker gets a stop with two fixes at its easting, and a note.
fn note_stops(edit day: Day, stops: [(Str, Int)]) -> List<Note> {
  var written = List<Note>()
  for (marker, east) in stops {
    written.push(Note { line: written.size + 2, marker, time: at_second(day.seconds + 5) })
    stop_for(edit day, [east, east])
  }

  written
}

fn holds_of(day: Day, written: [Note]) -> List<Hold?> {
  run(day.readings, written, usual).markers
    .map(marker => if marker.verdict is :held_back(_, _, hold) { some(hold) } else { none })
}

test "the marker that's named is the first in the notes, and not the nearest or earliest" {
  var day = Day {}
  written = note_stops(edit day, [("A", 0), ("B", 5), ("C", 30), ("D", 60), ("E", 91)])
  expect holds_of(day, [Note { line: 1, marker: "C", time: none }] + written)
    == [:same_place("A"), :same_place("C"), :same_place("C"), :same_place("C"), none]
}

test "a marker that's overturned still holds back another at its place, and gives that reason" {
  var day = Day {}
  stop_for(edit day, [500, 500, 500])
  written = note_stops(edit day, [("A", 0), ("B", 0)])
  expect holds_of(day, [written[0], Note { ..written[1], marker: "A" }]) == [:unnoted_conflict]
  expect holds_of(day, written) == [:same_place("B"), :same_place("A")]
}

test "true fixes after a long loss hold back a pin that false ones confirm" with scenarios {
  readings = [
    fixes_from(0, ["100.500"]),
    rows("reset", "", [20]),
    fixes_from(30, ["100.500"], height: "52.004"),
    outage(50),
    fixes_from(240, ["100.000", "100.002", "100.004"]),
  ]
  expect run_on(grid_log(readings), notes_at([(5, "A")])) == CommandResult {
    exit_code: 1,
    stdout: """
      0 of 1 marker confirmed, by at least 2 fixes within 0.030 m (0.060 m in height).

      REJECTED SPELLS
      marker  fix  from (UTC)             for  readings     east    north  height   pole  why
      A         1  2027-01-08 09:00:00  0m10s         2  100.500  500.000  50.000  2.000  held back
      A         2  2027-01-08 09:00:30  0m10s         2  100.500  500.000  50.004  2.000  held back

      STOPS WITHOUT A NOTE (each at its first fix, unchecked)
      from (UTC)             for  fixes     east    north  height  nearest marker
      2027-01-08 09:04:00  1m10s      3  100.000  500.000  50.000  0.500 m from A

      VISIT AGAIN
      marker  why
      A       fixes without a note conflict with it: give their stop a note

      """,
  }
}

test "true fixes after a far false one hold a pin back, and don't move it" with scenarios {
  eastings = ["100.500", "100.504", "104.000", "100.000", "100.002", "100.004", "100.006"]
  expect run_on(grid_log([fixes_from(0, eastings)]), notes_at([(5, "A")]), "--csv")
    == CommandResult {
      exit_code: 1,
      stdout: "marker,east,north,height,fixes\n",
      stderr: "standover: visit again: A\n",
    }
}

test "fixes without a note count as far as --radius, even before the note" with scenarios {
  readings = [
    fixes_from(0, ["103.000", "103.000"]),
    outage(50),
    fixes_from(240, ["100.000", "100.000"]),
    outage(290),
    fixes_from(480, ["200.000", "200.000"]),
    outage(530),
    fixes_from(720, ["203.001", "203.001"]),
  ]
  expect_csv(readings, [(245, "A"), (485, "B")], 1, "B,200.000,500.000,50.000,2\n")
}

test "fixes without a note never confirm a marker, move it or add to its count" with scenarios {
  readings = [
    fixes_from(0, ["100.000", "100.004"]),
    outage(50),
    fixes_from(240, ["100.500", "100.020"]),
    outage(290),
    fixes_from(480, ["200.000"]),
    outage(500),
    fixes_from(690, ["200.002", "200.004"]),
  ]
  expect_csv(readings, [(5, "A"), (485, "B")], 1, "A,100.002,500.000,50.000,2\n")
}

test "fixes in an opening don't hold back the pin that one was carried to" with scenarios {
  readings = [
    fixes_from(0, ["102.000", "102.004"]),
    outage(50),
    fixes_from(240, ["102.002"]),
    rows("fixed", "101.500", [260]),
    rows("fixed", "101.000", [261]),
    rows("fixed", "100.500", [262]),
    rows("fixed", "100.000", [263, 273]),
    rows("reset", "", [283]),
    fixes_from(293, ["100.004"]),
  ]
  expect_csv(readings, [(268, "A")], 0, "A,100.002,500.000,50.000,2\n")
}

test "fixes beyond another marker's stop don't hold a pin back" with scenarios {
  readings = [
    fixes_from(0, ["100.000", "100.004"]),
    outage(50),
    fixes_from(240, ["200.000", "200.004"]),
    outage(290),
    fixes_from(480, ["101.000", "101.004"]),
  ]
  accepted = "A,100.002,500.000,50.000,2\nB,200.002,500.000,50.000,2\n"
  expect_csv(readings, [(5, "A"), (245, "B")], 0, accepted)
}

test "two markers at one place are both held back, whatever their heights" with scenarios {
  readings = [
    fixes_from(0, ["100.000", "100.000", "100.600"]),
    outage(80),
    fixes_from(270, ["100.030", "100.030"], height: "52.200"),
  ]
  expect run_on(grid_log(readings), notes_at([(5, "A"), (275, "B")])) == CommandResult {
    exit_code: 1,
    stdout: """
      0 of 2 markers confirmed, by at least 2 fixes within 0.030 m (0.060 m in height).

      REJECTED SPELLS
      marker  fix  from (UTC)             for  readings     east    north  height   pole  why
      A         1  2027-01-08 09:00:00  0m10s         2  100.000  500.000  50.000  2.000  held back
      A         2  2027-01-08 09:00:30  0m10s         2  100.000  500.000  50.000  2.000  held back
      A         3  2027-01-08 09:01:00  0m10s         2  100.600  500.000  50.000  2.000  outvoted: 0.600 m away, 0.000 m in height
      B         4  2027-01-08 09:04:30  0m10s         2  100.030  500.000  50.200  2.000  held back
      B         5  2027-01-08 09:05:00  0m10s         2  100.030  500.000  50.200  2.000  held back

      VISIT AGAIN
      marker  why
      A       same place as B: mend the notes
      B       same place as A: mend the notes

      """,
  }
}

test "a marker isn't held back by one beyond the tolerance, or one that's unconfirmed"
    with scenarios {
  readings = [
    fixes_from(0, ["100.000", "100.000"]),
    outage(50),
    fixes_from(240, ["100.031", "100.031"]),
    outage(290),
    fixes_from(480, ["100.000"]),
  ]
  accepted = "A,100.000,500.000,50.000,2\nB,100.031,500.000,50.000,2\n"
  expect_csv(readings, [(5, "A"), (245, "B"), (485, "C")], 1, accepted)
}

// With the errors below, a fix beside the pin is just within --radius of it, or just beyond.
table Site   | east: Int {
  on_the_pin | 0
  beside_it  | 2500
  far_off    | 20_000
}

table Bias | error: Int {
  exact    | 0
  short    | 500
  long     | 540
}

type Naming = unnoted | as_a | as_b | as_both

fn Naming.names(self) -> List<Text> {
  match self {
    :unnoted => []
    :as_a => ["A"]
    :as_b => ["B"]
    :as_both => ["A", "B"]
  }
}

type Repeats = Int where 1 <= it <= 3
type Clusters = List<(Bias, Repeats)> where 1 <= it.size <= 2
type Approach = after_a_loss | after_a_far_false_fix | carrying_a_fix

data Halt {
  approach: Approach,
  stop_without_a_fix: Naming?,  // This comes on the way.
  site: Site,
  naming: Naming?,  // This is optional so that more stops are drawn without a note.
  clusters: Clusters,
  is_weak: Bool,
}

// What really happened at a stop with a fix. `places` has one easting for each good fix.
data Happening { names: List<Text>, places: List<Int>, was_carried_to: Bool }

type Outing { day: Day = Day {}, notes: List<Note> = [], happenings: List<Happening> = [] }

fn Outing.halt(edit self, halt: Halt) {
  places =
    halt.clusters.flat_map(((bias, repeats)) => List.filled(repeats, halt.site.east + bias.error))
  was_carried_to = halt.approach is :carrying_a_fix
    and not @happenings.is_empty()
    and (places[0] - @day.east).abs() > 1000
  if was_carried_to {
    @day.walk_to(places[0])
  } else if halt.approach is :after_a_far_false_fix {
    @day.take_fixes([-9000])
  } else {
    @day.seconds += 180
  }

  @day.reset()
  if halt.stop_without_a_fix is some(naming) {
    for name in naming.names() { note(edit @notes, name, @day) }
    @day.stand(11, :float, error: 50_000)
  }

  names = (halt.naming else :unnoted).names()
  @day.signal.satellites = if halt.is_weak { 4.0 } else { 9.0 }
  for place in places {
    @day.reset()
    @day.east = place
    for name in names { note(edit @notes, name, @day) }
    @day.stand(11)
  }

  @happenings.push(Happening {
    names,
    places: if halt.is_weak { [] } else { places },
    was_carried_to,
  })
}

// The fixes without a note that are met by following the log both ways from each of the marker's
// own stops, until a fix is carried or another marker's stop comes.
fn places_on_the_way(name: Text, happenings: [Happening]) -> List<Int> {
  var reached = Set<Int>()
  for start, own in happenings {
    if own.names != [name] { continue }
    for step in [1, -1] {
      var at = start
      while happenings.get(at + step) is some(next) {
        if happenings[max(at, at + step)].was_carried_to { break }
        if next.names.any(other => other != name) { break }
        at += step
        if next.names.is_empty() { reached.add(at) }
      }
    }
  }

  reached.keys().flat_map(at => happenings[at].places)
}

fn own_places(name: Text, happenings: [Happening]) -> List<Int> {
  happenings.filter(each => each.names == [name]).flat_map(each => each.places)
}

fn own_place(name: Text, happenings: [Happening]) -> Int? {
  own = own_places(name, happenings)
  own.first_where(each => model(name, own) == "{name} at {each}")
}

// The marker's easting and its count of fixes, if it's to be confirmed.
fn confirmation(name: Text, happenings: [Happening]) -> (Int, Int)? {
  own = own_places(name, happenings)
  place = try own_place(name, happenings)
  if ["A", "B"].all(each => own_place(each, happenings) == place) { return none }

  nearby = places_on_the_way(name, happenings).filter(each => (each - place).abs() <= 3000)
  if model(name, own + nearby) != model(name, own) { return none }
  (place, own.count(each => each == place))
}

type Halts = List<Halt> where it.size <= 7

// The model knows where each fix stood and when one was carried, and never looks at the log.
test "a marker is confirmed just when nothing around it contradicts its fixes" (halts: Halts) {
  var outing = Outing {}
  for halt in halts { outing.halt(halt) }

  for marker in run(outing.day.readings, outing.notes, usual).markers {
    found: (Int, Int)? = match marker.verdict {
      :confirmed(point, accepted) => (point.east, accepted.size)
      else => none
    }

    expect found == confirmation(marker.name, outing.happenings)
  }
}
