// What the notes' stretches do to spells and visits. To follow that feature, start here.
//
// An ignored position is never measured, but it still shows where the pole went, and the log can't
// tell a slip from a walk to another pin. So a note that's made there mustn't get the fixes of the
// spot that was left, and yet that spot mustn't lose its later fixes once the pole is back.
//
// 1. cutting.stet gives the positions in a stretch (stretches.stet) spells of their own, which have
//    `is_ignored`. If there are any, it calls `mark`.
// 2. `mark` leaves two more marks on the spells. ignoring/stays.stet sets `stands_for_a_stay`, so
//    that no stop is lost. ignoring/returns.stet decides whether the pole is back, and if it is,
//    ignoring/slips.stet sets `slip` on the spells in between, which then aren't anchors.
// 3. Carryings and visits are found as usual, from anchor to anchor. All that they do differently
//    for a marked spell is in ignoring/exceptions.stet.
// 4. An ignored stay that's no slip can still end a visit. So survey.stet asks `returns.origins`
//    which visits go on from an earlier one, and those share their notes.
import ./carrying
import ./criteria { Criteria }
import ./ignoring/returns
import ./ignoring/slips { are_only_marked }
import ./ignoring/stays
import ./receiver_log { Reading }
import ./spells { Spell, are_in_order }

// `undivided` has the spells that the log would have without any stretch.
pub fn mark(
  take pieces: List<Spell>,
  undivided: [Spell],
  readings: [Reading],
  criteria: Criteria,
) -> List<Spell> {
  proved require are_in_order(pieces)
  claim are_only_marked(result, old pieces, criteria)

  divided = stays.under_stretches(pieces, undivided, criteria)
  kept = stays.keep(pieces, divided, criteria)

  seen_back = returns.by_same_fix(kept, criteria)
  interrupted = stays.before_slips(kept, seen_back, criteria)
  stood = stays.keep(kept, interrupted, criteria)
  marked = slips.mark(stood, seen_back, carrying.ends(stood, readings, criteria), criteria)

  // Any carrying that's left may be a slip whose own fix doesn't show that the pole came back.
  carried_to = carrying.ends(marked, readings, criteria)
  slips.mark(marked, returns.by_next_stay(marked, carried_to, criteria), carried_to, criteria)
}
