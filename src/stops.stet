// Gives each visit the names of the markers that were noted there.
import ./notes { Note }
import ./visits { Visit }

// A visit, and the markers that the notes name during it, or one that only an ignored stay parts it
// from.
pub data Stop { visit: Visit, names: List<Text> }

pub fn Stop.is_shared(self) -> Bool { @names.size > 1 }
pub fn Stop.is_only_for(self, name: Str) -> Bool { @names.size == 1 and @names[0] == name }

// `matches` has the index of each note's visit.
pub fn name_stops(found: [Visit], notes: [Note], matches: [Int?], origins: [Int]) -> List<Stop> {
  require matches.size == notes.size and origins.size == found.size
  claim are_named(result, found, notes, matches, origins)
  claim every index, note in notes {
    every at, stop in result {
      if matches[index] == at { stop.names.has(note.marker) }
    }
  }

  var names = List.filled(found.size, List<Text>())
  for index, note in notes {
    invariant names.size == found.size and every origin, named in names {
      named.all_distinct(name => name)
        and every done in 0..index {
          if matches[done] is some(at) and origins.get(at) == origin {
            named.has(notes[done].marker)
          }
        }
        and every name in named {
          any done in 0..index {
            matches[done] is some(at) and origins.get(at) == origin and notes[done].marker == name
          }
        }
    }

    if matches[index] is some(at) { names[origins[at]].push_unique(note.marker) }
  }

  List.filled_by(found.size, at => Stop { visit: found[at], names: names[origins[at]] })
}

// Whether there's a stop for each visit, which has the names of just the notes that were matched to
// it or to another with its origin, once each.
pub spec fn are_named(
  stops: [Stop],
  found: [Visit],
  notes: [Note],
  matches: [Int?],
  origins: [Int],
) -> Bool {
  stops.size == found.size and matches.size == notes.size and every at, stop in stops {
    stop.visit == found[at]
      and stop.names.all_distinct(name => name)
      and every index, note in notes {
        if shares_origin(matches[index], at, origins) { stop.names.has(note.marker) }
      }
      and every name in stop.names {
        any index, note in notes {
          shares_origin(matches[index], at, origins) and note.marker == name
        }
      }
  }
}

spec fn shares_origin(matched: Int?, at: Int, origins: [Int]) -> Bool {
  matched is some(other) and origins.get(other) == origins.get(at)
}
