// What carrying.stet and visits.stet do differently for an ignored spell, or one in a slip.
import ../geometry { Length, Point, is_near }
import ../presence { SlipView }
import ../spells { Spell }

// An ignored slip has readings along its way, as a carrying does, but takes the pole nowhere. One
// sign is that the fix's last spell is in a slip, with the anchors on either side at one spot.
pub fn ends_in_a_slip(last: Spell, old_spot: Point, new_spot: Point, steady: Length) -> Bool {
  last.slip is not none and is_near(old_spot, new_spot, steady)
}

// The other is that it ends where it began, with some of its spells ignored.
pub fn is_ignored_round_trip(track: [Spell], began: Point, ended: Point, steady: Length) -> Bool {
  is_near(began, ended, steady) and track.any(spell => spell.is_ignored)
}

// A spell that's set aside keeps a visit going, but is left for its slip's own stop. `seed` is
// the stay that the visit is gathered around.
pub fn can_join(spell: Spell, seed: Spell) -> Bool { seed.is_aside() or not spell.is_aside() }

// Except at its own stop, a slip counts as being where the pole stood before it.
pub fn slip_view(seed: Spell) -> SlipView {
  if seed.slip is none { :where_the_pole_stood } else { :as_logged }
}
