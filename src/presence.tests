import ./cutting
import ./fieldwork { Day, at_second, usual }

// The pole was last seen at 0, just before the day begins.
fn lasts(spells: [Spell], slips: SlipView = :as_logged) -> Bool {
  Presence(Point { east: 0, north: 0, height: 0 }, at_second(-1), slips)
    .lasts_through(spells, usual)
}

// It stands `east` off for `seconds`, and then is back for one reading.
fn away(east: Int, seconds: Int) -> List<Spell> {
  var day = Day {}
  day.stand(seconds, error: east)
  day.stand(1)
  cutting.find(day.readings, usual)
}

test "the pole may be outside the radius for --max-gap, and inside it for any time" {
  expect lasts(away(3001, 119)) and not lasts(away(3001, 120))
  expect lasts(away(3000, 600))
}

test "a slip counts where it was logged, or where the pole stood" {
  var spells = away(3001, 600)
  spells[0].slip = :within_visit
  expect not lasts(spells, :as_logged) and lasts(spells, :where_the_pole_stood)
}
