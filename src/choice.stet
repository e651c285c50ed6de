// Chooses among readings of the playing, in the three rounds that NOTES.md gives. The usual choice
// is made first, and then each later round may take another reading in its place.

import ./choice/favor { blames_no_more_than, is_favored_over }
import ./choice/overruling { overrules }
import ./choice/usual { Standing, is_usually_preferred, likeliest }
import ./set_bars { SetBars }
import ./tally { Tally }

// The rounds that follow the usual choice.
pub type Round = favor | overruling

// This is the only place that gives their order.
const all_rounds: List<Round> = [:favor, :overruling]

// With no bars set, their round could take nothing, so it's left out to save time.
pub fn rounds_for(set_bars: SetBars?) -> [Round] {
  if set_bars is none { all_rounds[1..] } else { all_rounds[..] }
}

// A drill comes before the rules that overrule, so they have no say in where it's put.
pub fn rounds_for_a_drill() -> [Round] { all_rounds[..1] }

fn Round.prefers(self, other: Tally, held: Tally) -> Bool {
  match self {
    :favor => is_favored_over(other, held)
    :overruling => overrules(other, held)
  }
}

// Returns the position of the reading that's taken, by the usual choice and then these rounds.
pub fn choose(all: [Standing], rounds: [Round]) -> Size {
  require not all.is_empty()
  claim result < all.size

  usual = likeliest(all)
  in_place_of(all[usual].tally, all, rounds) else usual
}

// Returns the position of the reading that these rounds take in place of `usual`, if any.
pub fn in_place_of(usual: Tally, all: [Standing], rounds: [Round]) -> Size? {
  claim if result is some(best) { best < all.size }

  var best: Size? = none
  for index, round in rounds {
    held = if best is some(at) { all[at].tally } else { usual }
    best = round.winner_over(held, all, earlier: rounds[..index]) else best
  }

  best
}

// Returns the position of the reading that this round takes in place of `chosen`, if any. Where it
// prefers several, the `earlier` rounds choose among those.
fn Round.winner_over(self, chosen: Tally, all: [Standing], earlier: [Round]) -> Size? {
  claim if result is some(best) { best < all.size }
  claim if self is :favor and result is some(best) { blames_no_more_than(all[best].tally, chosen) }

  // This ends, since the set bars only move to fewer faults, or to as many and a more favored
  // passage. Overruling only moves to longer stops, or to no jump and then to no wait.
  var best: Size? = none, held = chosen
  loop {
    invariant if self is :favor { blames_no_more_than(held, chosen) }

    better = List.filled_by(all.size, at => at).filter(at => @prefers(all[at].tally, held))
    if better.is_empty() { return best }
    next = better[choose(better.map(at => all[at]), earlier)]
    best = next
    held = all[next].tally
  }
}

// Whether any of these rounds would take the other reading in place of the held one.
pub fn is_challenged_by(held: Tally, other: Tally, rounds: [Round]) -> Bool {
  rounds.any(round => round.prefers(other, held))
}

// Chooses between just two readings. Returns true if the other is taken in place of the held one,
// which is no dearer and has some penalty.
pub fn is_replaced_by(held: Tally, other: Tally, rounds: [Round]) -> Bool {
  var is_replaced = is_usually_preferred(other, held)
  for round in rounds {
    is_replaced = if is_replaced {
      not round.prefers(held, other)
    } else {
      round.prefers(other, held)
    }
  }

  is_replaced
}
