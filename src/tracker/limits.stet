// The four limits on the search, and the readings that are exempt from each. The limits go by cost,
// but a later round of choosing may take a reading however dear it is, so long as it's still there.
// If src/choice.stet learns to take a new kind of reading, look at all four.

part of tracker

// ---- Cost: a candidate that's `margin` dearer than the best is given up ----

// A guess that may overrule can make any move that's this cheap, which lets it go on with the right
// notes, or leave a chord whose wrong note it has paid for.
const exempt_budget = stand_in_cost

fn Candidate.is_within_reach(self, best: Cost, parent: Guess) -> Bool {
  @cost.penalty - best.penalty <= margin
    or (@move.cost.penalty <= exempt_budget and may_overrule(parent.tally))
}

// Returns the dearest move that could be within reach, if the best candidate's penalty is at most
// `to_beat`. There's no need to look for dearer ones.
fn Guess.budget(self, to_beat: Size) -> Int {
  usual = margin - max(@cost.penalty - to_beat, 0)
  if may_overrule(@tally) { max(usual, exempt_budget) } else { usual }
}

// ---- Place: only one way to each place is kept ----

// The ways that have lost their places to others, but may yet overrule a reading somewhere else.
// There's at most one of each kind for a place.
type Spares { ways: List<Contender> = [], kinds: Set<((Hand?, Place), Bool)> = Set() }

fn Spares.offer(edit self, loser: Contender, winner: Tally) {
  claim @ways == old @ways or (@ways == old @ways + [loser] and loser.candidate.cost.penalty > 0)

  if not may_overrule(loser.tally) or loser.candidate.cost.penalty == 0 { return }

  is_clean = loser.tally.is_clean()
  if may_overrule(winner) and winner.is_clean() == is_clean { return }
  if @kinds.add((loser.candidate.goal(), is_clean)) { @ways.push(loser) }
}

// ---- Room: only so many rivals are kept ----

// After a jump, every chord with the key that was pressed is about as likely as any other. So
// there's room for a guess at each chord of each part, and for several in a short piece. There's
// less while presses are overdue, since each guess has a step for every one of them.
fn Tracker.max_rivals(self, parts: Parts) -> Int {
  if @is_overdue() { few_rivals } else { max(parts.chord_count(), few_rivals) }
}

const few_rivals = 200

fn Tracker.is_exempt_from_room(self, tally: Tally) -> Bool {
  tally.is_set_work() or (not @is_overdue() and may_overrule(tally))
}

// ---- Waiting: the leader decides any press that's too old ----

// Two passages can be alike for so long that waiting for them to differ would hold up every report.
const max_pending = 128

fn Tracker.is_overdue(self) -> Bool { @pending.size > max_pending }

// Whether presses stay pending for as long as this rival disagrees with the leader about them.
// `has_ended` says that the leader has played all of its part.
fn Guess.is_worth_waiting_for(self, leader: Guess, has_ended: Bool) -> Bool {
  // Dropping a clean rival would leave the playing with the leader's wait. Or if the rival carries
  // on beyond the leader's part, it would be sent elsewhere, to a wait perhaps.
  needs_a_clean_one = has_ended or leader.tally.has_wait()
  @cost.penalty == 0
    or @tally.is_right_from_set()
    or @tally.is_nearly_set_work()
    or (needs_a_clean_one and @tally.is_clean())
}
