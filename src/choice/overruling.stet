// The last round of choosing. Three kinds of `other` reading overrule the one that's `held`,
// whatever their costs and the orders among passages. No two readings overrule each other.

import ../tally { Tally }

pub fn overrules(other: Tally, held: Tally) -> Bool {
  has_a_longer_stop(other, held) or has_one_wrong_note(other, held) or spares_a_wait(other, held)
}

// Whether it could overrule a reading that's far cheaper, if it goes on with the right notes.
pub fn may_overrule(tally: Tally) -> Bool { tally.is_clean() or tally.is_nearly_set_work() }

// Rule 13: it has as many slips or none, and no more jumps, but jumps after gaps that are a second
// longer. That mustn't hide a hand's omissions, spread a played chord or give right notes a wait.
fn has_a_longer_stop(other: Tally, held: Tally) -> Bool {
  other.timing.jump_gaps - held.timing.jump_gaps >= 1s
    and other.faults.jumps <= held.faults.jumps
    and (other.faults.slips() == held.faults.slips() or other.faults.slips() == 0)
    and other.hands.changes_onward <= held.hands.changes_onward
    and other.timing.straddles <= held.timing.straddles
    and (held.has_wait() or not other.has_wait() or held.faults.slips() > 0)
}

// It's the set bars with one wrong note, and the held reading has three omissions or more. Among
// slips, that may only have fewer for taking a hand to rest that its reports won't.
fn has_one_wrong_note(other: Tally, held: Tally) -> Bool {
  if not other.is_nearly_set_work() or held.is_nearly_set_work() { return false }
  held.faults.omissions >= 3
    or held.hands.has_resting_key
    or (held.hands.changes_onward > 0 and held.faults.slips() > 0)
}

// Rule 8: right notes aren't put where they have a wait, if they fit somewhere with none.
fn spares_a_wait(other: Tally, held: Tally) -> Bool { other.is_clean() and held.has_wait() }
