// Judges a day of fieldwork, and puts the verdicts in words. `model` gives the same words for what
// really happened, and uses none of the program's code.
import ./fieldwork { Day, at_second, usual }
import ./notes { Note }
import ./stretches { Stretch }
import ./survey { Survey, run }

// Writes a note now, on the line after the others.
pub fn note(edit notes: List<Note>, marker: Str, day: Day) {
  notes.push(Note { line: notes.size + 2, marker, time: at_second(day.seconds) })
}

pub fn outcomes(survey: Survey) -> List<Text> {
  survey.markers.map(marker => match marker.verdict {
    :confirmed(point, _) => "{marker.name} at {point.east}"
    :too_few => "{marker.name} has {marker.measurements.size}"
    :disputed => "{marker.name} is disputed"
    :held_back(_, _, _) => "{marker.name} is held back"
  })
}

// The outcomes for notes that are written at these seconds.
pub fn outcomes_ignoring(ignored: [Stretch], day: Day, written: [(Int, Str)]) -> List<Text> {
  notes = written.map(((second, marker)) => Note { line: 2, marker, time: at_second(second) })
  survey = run(day.readings, notes, usual, ignored)
  outcomes(survey) + survey.stray_notes.map(note => "{note.marker} is at no stop")
}

pub fn model(name: Str, places: [Int]) -> Text {
  if places.size < 2 { return "{name} has {places.size}" }
  for place in places {
    votes = places.count(each => each == place)
    is_unrivalled =
      places.all(other => other == place or 2 * places.count(each => each == other) <= votes)
    if 2 * votes > places.size and is_unrivalled { return "{name} at {place}" }
  }

  "{name} is disputed"
}
