// The report that the crew reads before it leaves.
import csv
import time
import unicode { Align }
import ./consensus { Hold, Measurement }
import ./criteria { Criteria }
import ./frame { Frame }
import ./geometry { Point, Tolerance, metres }
import ./markers { Marker }
import ./rejections { Reason }
import ./survey { Survey }

pub fn text(survey: Survey, frame: Frame, criteria: Criteria) -> Text {
  headline(survey, criteria)
    + accepted_section(survey, frame)
    + rejected_section(survey, frame, criteria)
    + unnamed_section(survey, frame)
    + stray_section(survey)
    + section("VISIT AGAIN", ["marker", "why"], [], revisit_rows(survey, criteria))
    + omission_lines(survey)
}

// Names are written unchanged, for a mapping program to match.
pub fn accepted_csv(survey: Survey, frame: Frame) -> Text {
  var writer = csv.Writer.for_programs(',', line_ending: :lf)
  writer.write_row(["marker"] + frame.columns() + ["fixes"])
  for marker in survey.markers {
    :confirmed(point, accepted) = marker.verdict else continue
    writer.write_row([marker.name] + frame.cells(point) + ["{accepted.size}"])
  }

  writer.take_text()
}

fn headline(survey: Survey, criteria: Criteria) -> Text {
  confirmed = survey.markers.count(marker => marker.is_confirmed())
  "{confirmed} of {survey.markers.size.with_noun("marker", "markers")} confirmed, "
    + "by at least {criteria.quorum} fixes within {metres(criteria.tolerance.horizontal)} m "
    + "({metres(criteria.tolerance.vertical)} m in height).\n"
}

// An empty section is left out.
fn section(title: Str, header: List<Text>, alignments: [Align], rows: List<List<Text>>) -> Text {
  if rows.is_empty() { return "" }
  "\n{title}\n{unicode.format_table([header] + rows, alignments)}"
}

// The greatest differences between any two measurements.
data Spread { horizontal: Int = 0, vertical: Int = 0 }

fn spread(measurements: [Measurement]) -> Spread {
  var widest = Spread {}
  for at, a in measurements {
    for b in measurements[..at] {
      widest.horizontal = max(widest.horizontal, geometry.distance(a.point, b.point))
      widest.vertical = max(widest.vertical, (a.point.height - b.point.height).abs())
    }
  }

  widest
}

fn accepted_section(survey: Survey, frame: Frame) -> Text {
  var rows = List<List<Text>>()
  for marker in survey.markers {
    :confirmed(point, accepted) = marker.verdict else continue
    widest = spread(accepted)
    rows.push(
      [marker.name] + frame.cells(point) + [
        "{accepted.size} of {marker.measurements.size}",
        metres(widest.horizontal),
        metres(widest.vertical),
      ]
    )
  }

  section(
    "ACCEPTED COORDINATES",
    ["marker"] + frame.columns() + ["fixes", "spread", "in height"],
    [:left, :right, :right, :right, :right, :right, :right],
    rows,
  )
}

fn rejected_section(survey: Survey, frame: Frame, criteria: Criteria) -> Text {
  var rows = List<List<Text>>()
  for marker in survey.markers {
    for rejection in rejections.list(marker, criteria) {
      spell = rejection.spell
      fix = if spell.is_fixed() { "{spell.fix}" } else { "-" }
      rows.push(
        [marker.name, fix, clock(spell.start), length(spell.duration()), "{spell.readings}"]
          + frame.cells(spell.point)
          + [metres(spell.pole), explain(rejection.reason)]
      )
    }
  }

  section(
    "REJECTED SPELLS",
    ["marker", "fix", "from (UTC)", "for", "readings"] + frame.columns() + ["pole", "why"],
    [:left, :right, :left, :right, :right, :right, :right, :right, :right],
    rows,
  )
}

fn explain(reason: Reason) -> Text {
  match reason {
    :defective(:not_fixed) => "not fixed"
    :defective(:too_short) => "too short"
    :defective(:weak_signal) => "weak signal"
    :shared_stop => "the stop has two markers' notes"
    :repeated => "repeats the same fix"
    :unsteady => "this fix gave more than one position"
    :held_back => "held back"
    :outvoted(horizontal, vertical) =>
      "outvoted: {metres(horizontal)} m away, {metres(vertical)} m in height"
    :unconfirmed(0) => "no other fix agrees"
    :unconfirmed(supporters) =>
      "only {supporters.with_noun("other fix agrees", "other fixes agree")}"
  }
}

fn clock(moment: Moment) -> Text { time.format(moment).first_bytes(19).replace("T", " ") }

fn length(duration: Duration) -> Text {
  "{duration.seconds() / 60}m{(duration.seconds() % 60).zero_pad(2)}s"
}

// One of these may be a marker whose note was forgotten, or a false fix from beyond the radius.
fn unnamed_section(survey: Survey, frame: Frame) -> Text {
  var rows = List<List<Text>>()
  for visit in survey.unnamed() {
    usable = visit.spells.filter(spell => spell.is_usable())
    point = usable[0].point
    fixes = Set.of(usable.map(spell => spell.fix)).size
    rows.push(
      [clock(visit.start()), length(visit.end() - visit.start()), "{fixes}"]
        + frame.cells(point)
        + [nearest_marker(survey, point)]
    )
  }

  section(
    "STOPS WITHOUT A NOTE (each at its first fix, unchecked)",
    ["from (UTC)", "for", "fixes"] + frame.columns() + ["nearest marker"],
    [:left, :right, :right, :right, :right, :right],
    rows,
  )
}

fn nearest_marker(survey: Survey, point: Point) -> Text {
  var nearest = "-", shortest = Int.max_value()
  for marker in survey.markers {
    places: List<Point> = if marker.verdict.without_hold() is :confirmed(accepted, _) {
      [accepted]
    } else {
      marker.measurements.map(each => each.point)
    }

    distance = places.map(place => geometry.distance(place, point)).min() else continue
    if distance < shortest {
      (nearest, shortest) = ("{metres(distance)} m from {marker.name}", distance)
    }
  }

  nearest
}

fn stray_section(survey: Survey) -> Text {
  var rows = List<List<Text>>()
  for note in survey.stray_notes {
    written = note.time else panic("a stray note has a time")
    rows.push(["{note.line}", note.marker, clock(written)])
  }

  section("NOTES MADE AT NO STOP", ["line", "marker", "time (UTC)"], [:right], rows)
}

fn revisit_rows(survey: Survey, criteria: Criteria) -> List<List<Text>> {
  // Just the markers that aren't confirmed get a row.
  claim result.map(row => row.first() else "")
    == survey.markers
      .filter(marker => marker.verdict is not :confirmed(_, _))
      .map(marker => marker.name)

  var rows = List<List<Text>>()
  for marker in survey.markers {
    match marker.verdict {
      :confirmed(_, _) => {}
      :too_few => rows.push([marker.name, shortfall(marker, criteria)])
      :disputed => rows.push([marker.name, dispute(marker.measurements, criteria.tolerance)])
      :held_back(_, _, hold) => rows.push([marker.name, contradiction(hold)])
    }
  }

  rows
}

fn contradiction(hold: Hold) -> Text {
  match hold {
    :unnoted_conflict => "fixes without a note conflict with it: give their stop a note"
    :same_place(other) => "same place as {other}: mend the notes"
  }
}

fn shortfall(marker: Marker, criteria: Criteria) -> Text {
  if marker.stops.is_empty() { return "no stop in the log has a note for it" }
  if marker.stops.any(stop => stop.is_shared()) {
    return "its stop also has a note for another marker: mend the notes, or lower --radius"
  }

  count = marker.measurements.size
  if count == 0 { return "no usable fix" }
  "only {count.with_noun("independent fix", "independent fixes")}: "
    + "reset the receiver, and take {criteria.quorum - count} more"
}

fn dispute(measurements: [Measurement], tolerance: Tolerance) -> Text {
  widest = spread(measurements)
  if not measurements.all(
    a => measurements.all(b => geometry.is_near(a.point, b.point, tolerance.horizontal))
  ) {
    "its {measurements.size} fixes conflict, by up to {metres(widest.horizontal)} m"
  } else if widest.vertical > tolerance.vertical {
    "its {measurements.size} fixes conflict only in height, by up to {metres(widest.vertical)} m: check the pole heights"
  } else {
    "too few steady fixes: {measurements.count(each => not each.is_steady)} of {measurements.size} gave more than one position"
  }
}

fn omission_lines(survey: Survey) -> Text {
  if survey.omissions.is_empty() { return "" }

  var lines = "\n"
  for omission in survey.omissions {
    noun = if omission.positions == 1 { "position" } else { "positions" }
    lines.add("Line {omission.line} of the notes ignores {omission.positions} {noun}.\n")
  }

  lines
}
