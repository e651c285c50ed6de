// Chooses among readings of the playing, in the three rounds that NOTES.md gives.

import ./choice/favor { blames_no_more_than, is_favored_over }
import ./choice/overruling { overrules }
import ./choice/usual { Standing, likeliest }
import ./tally { Tally }

// Returns the position of the reading that the set bars would take in place of `usual`, if any.
pub fn favored_over(usual: Standing, all: [Standing]) -> Size? {
  claim if result is some(best) {
    best < all.size and blames_no_more_than(all[best].tally, usual.tally)
  }

  // Each pass moves to fewer faults, or to as many and a more favored passage, so this ends.
  var best: Size? = none, held = usual.tally
  loop {
    better = List.filled_by(all.size, at => at).filter(at => is_favored_over(all[at].tally, held))
    if better.is_empty() { return best }
    next = better[likeliest(better.map(at => all[at]))]
    best = next
    held = all[next].tally
  }
}

// The same as `likeliest`, except that the set bars have their say.
pub fn most_favored(all: [Standing]) -> Size {
  require not all.is_empty()
  claim result < all.size

  usual = likeliest(all)
  favored_over(all[usual], all) else usual
}

// Returns the position of the reading that's taken because `chosen` is overruled, if it is.
pub fn overruler_of(chosen: Tally, all: [Standing]) -> Size? {
  claim if result is some(best) { best < all.size }

  // Each pass moves to longer stops, or to no jump and then to no wait, so this ends.
  var best: Size? = none, held = chosen
  loop {
    better = List.filled_by(all.size, at => at).filter(at => overrules(all[at].tally, held))
    if better.is_empty() { return best }
    next = better[most_favored(better.map(at => all[at]))]
    best = next
    held = all[next].tally
  }
}

// Of two ways to one place, whether the other is kept in place of this one.
pub fn is_replaced_by(held: Standing, other: Tally) -> Bool {
  claim if result { held.cost.penalty > 0 }

  if held.cost.penalty == 0 or overrules(held.tally, other) { return false }
  if overrules(other, held.tally) { return true }
  if held.gives_way_to(other) {
    not is_favored_over(held.tally, other)
  } else {
    is_favored_over(other, held.tally)
  }
}
