// The first round of choosing. The cheapest reading is taken, unless another fits at least as well,
// and spreads fewer played chords or has a likelier start after a break. Costs can't say that,
// since they weigh each fault and each start by how likely it is.

import ../moves { Cost }
import ../tally { Tally }

// All that a reading is chosen by.
pub data Standing { cost: Cost, tally: Tally }

// Returns the position of the cheapest, or else of the best that it gives way to.
pub fn likeliest(all: [Standing]) -> Size {
  require not all.is_empty()
  claim result < all.size
  claim if all.any(each => each.cost.penalty == 0) { all[result].cost.penalty == 0 }

  // Each pass moves to fewer faults, or to as many and a lower rank, so this ends.
  var best = all.find_min_by(each => each.cost.rank()) else never
  loop {
    held = all[best]
    next = all.find_min_by(
      each => (not held.gives_way_to(each.tally), usual_rank(each.tally), each.cost.rank())
    ) else never
    if not held.gives_way_to(all[next].tally) { return best }
    best = next
  }
}

// Correct playing from the beginning never does, whatever its timing.
fn Standing.gives_way_to(self, other: Tally) -> Bool {
  @cost.penalty > 0 and is_usually_preferred(other, @tally)
}

// Whether the other reading is taken in place of the held one, even if it's dearer.
pub fn is_usually_preferred(other: Tally, held: Tally) -> Bool {
  if not other.has_no_more_faults_or_changes_than(held) { return false }
  if usual_rank(other) < usual_rank(held) { return true }

  // The beginning is cheap enough to hide a slip, but it only comes first if it fits as well.
  held.start.place is :beginning
    and other.start.place == :behind(0)
    and other.timing.straddles == held.timing.straddles
    and not held.has_no_more_faults_or_changes_than(other)
}

// Of readings that fit equally well, the one with the lowest rank is taken.
pub fn usual_rank(tally: Tally) -> (Int, Int) {
  order = match tally.start.place {
    :beginning => -1
    :behind(chords) => Int(chords)
    :elsewhere => Int.max_value()
  }

  (tally.timing.straddles, order)
}
