// Ignored positions are never measured, but still show where the pole went.
import server/scenarios { CommandResult }
import ./command { clock, grid_log, is_about, notes_ignoring, row_of, rows }
import ./fieldwork { Break, Corner, Day, Fault, Lean, Seconds, between, usual }
import ./forest { Forest, Pin, Plan }
import ./main { run_on }
import ./notes { Note }
import ./stretches { Stretch }
import ./survey { run }
import ./verdicts { model, note, outcomes, outcomes_ignoring }

test "a stretch that's longer than --max-gap ends no visit, and a note in it names the stop" {
  var day = Day {}
  day.take_fixes([0])
  day.stand(600, error: 500)
  day.take_fixes([10])
  expect outcomes_ignoring([between(31, 630)], day, [(each(5, 300, 640), "A")]) == ["A at 5"]
}

test "ignoring the way to a pin doesn't give it the opening's fixes" {
  var day = Day {}
  day.take_fixes([0, 0])
  day.walk_to(2000)
  day.stand(30)
  (until, expected) = each((70, "Pin has 1"), (200, "Pin has 0"))
  expect outcomes_ignoring([between(60, until)], day, [(80, "Pin")]) == [expected]
}

test "a pin whose fixes are all ignored doesn't get those of the next, or spoil them" {
  var day = Day {}
  day.take_fixes([0])
  day.walk_to(2000)
  day.take_fixes([0, 0])
  ignored = [between(0, each(30, 35))]
  expect outcomes_ignoring(ignored, day, [(5, "A")]) == ["A has 0"]
  expect outcomes_ignoring(ignored, day, [(5, "A"), (50, "B")]) == ["A has 0", "B at 2000"]
}

test "a note on an ignored trip doesn't get the spot that was left" {
  var day = Day {}
  day.take_fixes([0])
  day.walk_to(8000)
  day.walk_to(0)
  day.take_fixes([0])
  expect outcomes_ignoring([between(31, 62)], day, [(46, "Pin")])
    == ["Pin has 0", "Pin is at no stop"]
}

test "a stay that a stretch leaves in short pieces is still a stop, which its note names" {
  var day = Day {}
  day.take_fixes([0, 0])
  day.walk_to(each(2000, 20_000))
  arrived = day.seconds
  day.stand(15)
  ignored = [between(arrived + 5, arrived + 9)]
  written = (arrived + each(0, 7, 14), "Pin")
  expect outcomes_ignoring(ignored, day, [written]) == ["Pin has 0"]
  expect outcomes_ignoring(ignored, day, [(5, "A"), written]) == ["A at 0", "Pin has 0"]
}

test "a stretch in a pin's only stay sends it back, and leaves the opening alone" with scenarios {
  readings = [
    rows("fixed", "100.000", [0, 10]),
    rows("reset", "", [11]),
    rows("fixed", "100.004", [20, 30]),
    rows("fixed", "100.500", [31]),
    rows("fixed", "101.000", [32]),
    rows("fixed", "101.500", [33]),
    rows("fixed", "102.000", [34, 38, 40, 42, 44, 48]),
  ]
  written = notes_ignoring(["{clock(5)},Opening,", "{clock(41)},Pin,", "{clock(40)},,{clock(42)}"])
  expect run_on(grid_log(readings), written, "--csv") == CommandResult {
    exit_code: 1,
    stdout: "marker,east,north,height,fixes\nOpening,100.002,500.000,50.000,2\n",
    stderr: "standover: visit again: Pin\n",
  }
}

// The pole leaves the pin, and comes back. All that's logged meanwhile is ignored.
data Mishap {
  lean: Lean,
  seconds: Seconds,
  is_long: Bool,     // It lasts for --max-gap more.
  is_gradual: Bool,  // There's a reading on the way out, and one on the way back.
  upset: Break?,
}

type Deed = go_to(Corner) | solve(Fault) | spoil(Mishap) | spoil_a_whole_fix(Fault)

// The model knows which fixes stood upright on each marker, and never looks at the log.
test "once every mishap is ignored, the verdicts match what really happened" (deeds: List<Deed>) {
  var day = Day {}, notes = List<Note>(), ignored = List<Stretch>()
  var here = Corner.a, fix = 0, error = 0, held = Map<Text, Map<Int, Int>>()
  for deed in [Deed.go_to(:a)] + deeds {
    began = day.seconds
    match deed {
      :go_to(corner) => {
        day.walk_to(corner.east + error)
        here = corner
        note(edit notes, corner.name, day)
      }
      :solve(fault) => {
        day.reset()
        (fix, error) = (fix + 1, fault.error)
        day.east = here.east + error
      }
      :spoil(mishap) => {
        // On top of a fault, a larger lean can leave the radius. After --max-gap, that ends a
        // visit.
        is_long = mishap.is_long and mishap.lean.abs() <= 1200
        if mishap.is_gradual { day.stand(1, error: mishap.lean / 2) }
        day.stand(mishap.seconds + if is_long { 120 } else { 0 }, error: mishap.lean)
        match mishap.upset {
          some(:flicker) => day.stand(2, :float)
          some(:blink) => day.stand(2, :lost)
          some(:raise_pole) => day.pole += 100
          some(:silence) => day.seconds += 5
          some(:reset) => {
            day.reset()
            fix += 1
          }
          none => {}
        }

        if mishap.is_gradual { day.stand(1, error: mishap.lean / 2) }
        ignored.push(between(began, day.seconds - 1))
      }
      :spoil_a_whole_fix(fault) => {
        day.take_fixes([fault.error])
        day.reset()
        fix += 2
        ignored.push(between(began, day.seconds - 1))
      }
    }

    day.stand(15)
    held.get_or_insert(here.name, Map()).put(fix, day.east)
  }

  expect outcomes(run(day.readings, notes, usual, ignored.reversed()))
    == held.map((name, fixes) => model(name, fixes.values()))
}

type Cuts = List<(u16, u8)> where 1 <= it.size <= 8

// Each cut picks a row of the log to begin at, and how many more to take in.
test "no stretch gives a pin another's place, or a fix too many" (plan: Plan, cuts: Cuts)
    with scenarios {
  day = Forest(plan)
  logged = day.log.lines()[1..].map(line => line.split(',').list())
  var written = day.notes.replace("\n", ",\n").replace("marker,", "marker,ignore_until")
  var ending = "\n\n"
  for (start, length) in cuts {
    first = Int(start) % logged.size
    rows_cut = logged[first..].first_items(Int(length) + 1)
    written.add("{rows_cut[0][0]},,{rows_cut[rows_cut.size - 1][0]}\n")
    count = rows_cut.count(cells => not cells[2].is_empty())
    noun = if count == 1 { "position" } else { "positions" }
    ending.add("Line {written.count("\n")} of the notes ignores {count} {noun}.\n")
  }

  report = run_on(day.log, written).stdout
  expect report.ends_with(ending) and not report.contains("NOTES MADE AT NO STOP")
  for pin in Pin.all {
    some([_, east, north, height, votes, "of", total, _, _]) =
      row_of(report, "ACCEPTED COORDINATES", pin.name) else continue

    // What's left of a fix may be as few as three readings, so it scatters as much as they do.
    stood = day.stood.get(pin)?.values() else []
    there = stood.count(
      place => is_about(east, place.east, 30.0)
        and is_about(north, place.north, 30.0)
        and is_about(height, place.height, 60.0)
    )
    expect votes.to_int() is some(count) and count <= there
    expect total.to_int() is some(all) and all <= stood.size
  }
}
