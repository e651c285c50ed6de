// The second round of choosing, in which the set bars may take an `other` reading in place of the
// one that's `held`. They make no start or jump cheaper. NOTES.md has a rule for each kind of fit.

import ../tally { Tally }
import ./usual { usual_rank }

// How the other reading fits, beside the one that's held.
type Comparison = equal_fit | better_fit | more_jumps | worse_fit

fn compare(other: Tally, held: Tally) -> Comparison {
  if other.faults.jumps > held.faults.jumps { return :more_jumps }
  if not other.has_no_more_faults_or_onward_changes_than(held) { return :worse_fit }
  if held.has_no_more_faults_or_onward_changes_than(other) { :equal_fit } else { :better_fit }
}

pub fn is_favored_over(other: Tally, held: Tally) -> Bool {
  claim if result { blames_no_more_than(other, held) }

  if keeps_its_whole_part(held, other) { return false }
  match compare(other, held) {
    :equal_fit => wins_with_an_equal_fit(other, held)
    :better_fit => wins_with_a_better_fit(other, held)
    :more_jumps => wins_with_more_jumps(other, held)
    :worse_fit => false
  }
}

// Whether it has no more wrong notes, no more omissions, and no more of those and jumps in all.
pub spec fn blames_no_more_than(tally: Tally, other: Tally) -> Bool {
  (ours, theirs) = (tally.faults, other.faults)
  ours.extras <= theirs.extras
    and ours.omissions <= theirs.omissions
    and ours.extras + ours.omissions + ours.jumps <= theirs.extras + theirs.omissions + theirs.jumps
}

// Rule 11: a whole part stays where it is, unless set bars carry on beyond it with the right notes.
fn keeps_its_whole_part(held: Tally, other: Tally) -> Bool {
  held.start.has_whole_part
    and not other.start.has_whole_part
    and (held.has_no_more_faults_or_changes_than(other) or not other.is_right_from_set())
}

fn wins_with_an_equal_fit(other: Tally, held: Tally) -> Bool {
  // Rule 8: a steady broken chord mustn't become a stop in a set chord that has the same keys.
  if other.has_wait() and not held.has_wait() { return false }

  // Rule 11 holds at any speed, so it comes before spreading.
  if other.is_set_work() != held.is_set_work() { return other.is_set_work() }
  if spreads_more(other, held) { return false }

  // A start in the set bars comes first, then the usual order among starts, and then the jumps.
  starts_in_set = other.landings.starts_in_set()
  if starts_in_set != held.landings.starts_in_set() { return starts_in_set }
  usual_rank(other) <= usual_rank(held)
    and (spares_a_skip(other, held) or other.landings.jump_better_than(held.landings))
}

// The set bars don't take playing from a passage that fits better, and nor does the beginning from
// them. Where they have no part in the difference, the usual choice stands.
fn wins_with_a_better_fit(other: Tally, held: Tally) -> Bool {
  if other.is_set_work() != held.is_set_work() { return other.is_set_work() }
  if spreads_more(other, held) { return false }

  other.is_right_from_set()
    or spares_a_skip(other, held)
    or goes_back_with_no_slip(other, held)
    or held.landings.differ_from(other.landings)
}

// Its further jumps all have to go back to the set bars after a pause, and save more wrong notes
// and omissions than they number. The held reading has to be in a passage that isn't set, or at the
// beginning, which is cheap enough to hide those. Or else it takes a whole pass by other hands for
// slips.
fn wins_with_more_jumps(other: Tally, held: Tally) -> Bool {
  finds_a_pass = other.faults.slips() == 0 and i128(other.hands.changes) - held.hands.changes >= 2
  (other.landings.is_more_in_set_than(held.landings) or finds_a_pass)
    and other.landings.hasty_jumps <= held.landings.hasty_jumps
    and jumps_not_back_to_set(other) <= jumps_not_back_to_set(held)
    and other.faults.has_no_more_slips_than(held.faults)
    and other.hands.changes_onward <= held.hands.changes_onward
    and not spreads_more(other, held)
    and other.faults.total() < held.faults.total()
}

fn spreads_more(other: Tally, held: Tally) -> Bool {
  other.timing.straddles > held.timing.straddles
}

// A jump back that replaces a skip has to follow as long a pause.
fn spares_a_skip(other: Tally, held: Tally) -> Bool {
  other.landings.return_in_place_of_skip(held.landings)
    and other.timing.jump_gaps >= held.timing.jump_gaps
}

fn goes_back_with_no_slip(other: Tally, held: Tally) -> Bool {
  other.faults.slips() == 0
    and other.faults.jumps == held.faults.jumps
    and other.landings.return_bar is not none
}

fn jumps_not_back_to_set(tally: Tally) -> i128 {
  i128(tally.faults.jumps) - tally.landings.jumps_back_to_set
}
