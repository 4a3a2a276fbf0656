import ./consensus { Hold }
import ./fieldwork { Day, at_second, usual }
import ./notes { Note }
import ./survey

// After these fixes, the log is silent for long enough to end the visit.
fn stop_for(edit day: Day, eastings: [Int]) {
  day.take_fixes(eastings)
  day.seconds += 180
}

// The verdict on A, which has a note at each of these seconds.
fn verdict(day: Day, seconds: [Int]) -> Verdict {
  written = seconds.map(second => Note { line: 2, marker: "A", time: at_second(second) })
  survey.run(day.readings, written, usual).markers[0].verdict
}

fn is_held_back(day: Day, second: Int = 5) -> Bool {
  verdict(day, [second]) is :held_back(_, _, :unnoted_conflict)
}

test "a marker is held back if it would be confirmed again without one of its fixes" {
  (east, expected) = each((30, false), (31, true))
  var day = Day {}
  stop_for(edit day, [0, 20])
  stop_for(edit day, [east, east, east])
  expect verdict(day, [5, 250]) is :confirmed(_, _)
  expect is_held_back(day) == expected
}

test "fixes without a note conflict in height too" {
  (height, expected) = each((60, false), (61, true))
  var day = Day {}
  stop_for(edit day, [0, 0])
  day.height = height
  stop_for(edit day, [0, 0])
  expect is_held_back(day) == expected
}

test "an outvoted fix that goes on at a stop without a note still counts once" {
  var day = Day {}
  stop_for(edit day, [0, 0, 700])
  day.stand(30, error: 700)
  expect verdict(day, [5]) is :confirmed(_, _)
}

test "an accepted fix that leaps at a stop without a note holds its marker back" {
  var day = Day {}
  stop_for(edit day, [0, 0, 0])
  day.stand(30, error: 700)
  expect is_held_back(day)
}

test "the same spell speaks for a fix as if its earlier stop had a note" {
  (readings, expected) = each((29, false), (30, true), (31, true))
  var day = Day {}
  day.stand(readings, error: -25)
  day.seconds = 200
  day.stand(30)
  stop_for(edit day, [25])
  expect (verdict(day, [5, 205]) is :disputed) == expected
  expect is_held_back(day, 205) == expected
}

// Each marker gets a stop with two fixes at its easting, and a note.
fn note_stops(edit day: Day, stops: [(Str, Int)]) -> List<Note> {
  var written = List<Note>()
  for (marker, east) in stops {
    written.push(Note { line: written.size + 2, marker, time: at_second(day.seconds + 5) })
    stop_for(edit day, [east, east])
  }

  written
}

fn holds_of(day: Day, written: [Note]) -> List<Hold?> {
  survey.run(day.readings, written, usual).markers
    .map(marker => if marker.verdict is :held_back(_, _, hold) { some(hold) } else { none })
}

test "the marker that's named is the first in the notes, and not the nearest or earliest" {
  var day = Day {}
  written = note_stops(edit day, [("A", 0), ("B", 5), ("C", 30), ("D", 60), ("E", 91)])
  expect holds_of(day, [Note { line: 1, marker: "C", time: none }] + written)
    == [:same_place("A"), :same_place("C"), :same_place("C"), :same_place("C"), none]
}

test "a marker that's overturned still holds back another at its place, and gives that reason" {
  var day = Day {}
  stop_for(edit day, [500, 500, 500])
  written = note_stops(edit day, [("A", 0), ("B", 0)])
  expect holds_of(day, [written[0], Note { ..written[1], marker: "A" }]) == [:unnoted_conflict]
  expect holds_of(day, written) == [:same_place("B"), :same_place("A")]
}
