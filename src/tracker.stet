// Keeps several guesses about the pupil's place, and gives up each press once its chord is firm.
// This is a beam search: every press extends every guess, and only the cheapest survive.

import ./correct { Progress, after_key, beginning }
import ./keys { Key }
import ./midi { Press }
import ./moves { Cost, JumpBack, Move, Place, Spacing, margin }
import ./score { Score }
import ./tally { Standing, Tally, likeliest, start_at }

// The chord at which a guess puts one press. A jump back may be to the same chord.
pub data Step { chord: Size, is_jump_back: Bool }

// A press whose place won't change any more.
pub data Placed { press: Press, step: Step }

// One account of the playing so far.
type Guess {
  place: Place = Place {},
  cost: Cost = Cost {},
  tally: Tally = Tally {},
  // A step for each press that isn't firm yet.
  trail: List<Step> = [],
  // Whether it has come from the piece's first chord with no slip.
  is_correct: Bool = true,
  latest_jump_back: JumpBack? = none,
}

// A guess that may be made. `parent` is a position in `rivals`, or none for the leader.
type Candidate { parent: Size?, move: Move, cost: Cost }

// A candidate that's cheap enough to be kept.
type Contender { candidate: Candidate, tally: Tally }

// After a jump, every chord with the key that was pressed is about as likely as any other. So
// there's room for a guess at each chord, and for several in a short piece.
fn max_rivals(score: Score) -> Size { max(score.chords.size, 200) }

// Two passages can be alike for so long that waiting for them to differ would hold up every report.
// So the leader decides any press that's this many presses old.
const max_pending = 128

pub spec fn presses_of(firm: [Placed]) -> [Press] { firm.map(each => each.press) }

pub type Tracker {
  pub readonly pending: List<Press> = [],
  leader: Guess = Guess {},
  rivals: List<Guess> = [],
  // If this playing follows a break, the chord after the last one that was played before it.
  left_off_at: Size? = none,
}
  claim @leader.trail.size == @pending.size
  claim every rival in @rivals { rival.trail.size == @pending.size }

// Whether every guess is somewhere in this score.
pub spec fn Tracker.fits(self, score: Score) -> Bool {
  @leader.fits(score) and every rival in @rivals { rival.fits(score) }
}

spec fn Guess.fits(self, score: Score) -> Bool {
  @place.next <= score.chords.size and every step in @trail { step.chord < score.chords.size }
}

pub spec fn are_inside(firm: [Placed], score: Score) -> Bool {
  every each in firm { each.step.chord < score.chords.size }
}

// The pending presses, each with the place that the leader gives it.
pub spec fn Tracker.guessed(self) -> [Placed] {
  range_list(0, min(@pending.size, @leader.trail.size))
    .map(index => Placed { press: @pending[index], step: @leader.trail[index] })
}

// Whether the leader, and no other guess, explains everything so far without a slip.
pub spec fn Tracker.is_flawless(self) -> Bool {
  @leader.cost.slips == 0
    and @leader.is_correct
    and @leader.place.stand_ins == 0
    and (@leader.place.next > 0 or @leader.place.due.is_empty())
    and every rival in @rivals { rival.cost.slips > 0 }
}

pub spec fn Tracker.progress(self) -> Progress { @leader.place.progress() }

// Whether a step is the one that a correct performance takes, when it gets as far as `to`.
pub spec fn Step.reaches(self, to: Progress) -> Bool { @chord == to.next - 1 and not @is_jump_back }

// Returns how far these get, or none unless each is a right key in its right place.
pub spec fn after_placed(score: Score, from: Progress, all: [Placed]) -> Progress? {
  last = all.last() else return from
  to = try after_key(score, try after_placed(score, from, all[..all.size - 1]), last.press.key)
  if last.step.reaches(to) { to } else { none }
}

pub proof fn placed_in_two_parts(score: Score, from: Progress, first: [Placed], rest: [Placed]) {
  claim after_placed(score, from, first + rest) == match after_placed(score, from, first) {
    some(middle) => after_placed(score, middle, rest)
    none => none
  }

  if rest.size > 0 {
    placed_in_two_parts(score, from, first, rest[..rest.size - 1])
  }
}

pub fn Tracker.new() -> Tracker {
  claim result.is_flawless() and result.progress() == beginning() and result.pending.is_empty()

  Tracker {}
}

// Returns a tracker for the playing that follows a break in this one.
pub fn Tracker.after_break(self) -> Tracker {
  claim result.is_flawless() and result.progress() == beginning() and result.pending.is_empty()

  Tracker { left_off_at: @guess(@likeliest_to_stop()).place.next }
}

// Returns the chord that the pupil is most likely on, or none before the first press.
pub fn Tracker.likely_chord(self) -> Size? { Size.of(@leader.place.next - 1) }

// Takes in a press, and returns those that are now firm, oldest first.
pub fn Tracker.hear(edit self, score: Score, press: Press, spacing: Spacing) -> List<Placed> {
  proved require @fits(score)
  claim @fits(score) and are_inside(result, score)
  claim presses_of(result) + @pending == old @pending + [press]

  // While the playing is correct, no rival takes the lead, and the leader's account only grows.
  claim if (old self).is_flawless()
      and after_key(score, (old self).progress(), press.key) is some(to) {
    all = result + @guessed()
    @is_flawless()
      and @progress() == to
      and all == (old self).guessed() + [Placed { press, step: all[all.size - 1].step }]
      and all[all.size - 1].step.reaches(to)
      and if to.is_at_end(score) { @pending.is_empty() }
  }

  var rivals = @contenders(score, press, spacing).map(each => @extended(score, press, each))
  leader = rivals.remove(likeliest(rivals.map(each => each.standing())))
  self = Tracker { pending: @pending + [press], leader, rivals, left_off_at: @left_off_at }

  // A rival could otherwise save a jump later on, by putting it inside a correct performance.
  if @leader.has_played_it_all(score) { return @release(@pending.size) }
  @release(max(@agreed_count(), @pending.size - max_pending))
}

fn Guess.has_played_it_all(self, score: Score) -> Bool {
  @is_correct and @place.next == score.chords.size and @place.due.is_empty()
}

// Decides every press that's still in doubt, given that the playing has ended.
pub fn Tracker.settle(take self) -> List<Placed> {
  claim presses_of(result) == old @pending
  claim if old (@is_flawless() and @progress().due.is_empty()) { result == (old self).guessed() }

  placed(@pending, @guess(@likeliest_to_stop()).trail)
}

// The leader may only be ahead because it hasn't yet paid for the rest of its chord.
fn Tracker.likeliest_to_stop(self) -> Size? {
  claim @has_guess(result)
  claim if @is_flawless() and @leader.place.due.is_empty() { result is none }

  standings = [@leader.standing_if_stopped()] + @rivals.map(rival => rival.standing_if_stopped())
  Size.of(likeliest(standings) - 1)
}

fn Guess.standing(self) -> Standing { Standing { cost: @cost, tally: @tally } }

fn Guess.standing_if_stopped(self) -> Standing {
  slips = moves.total(@cost.slips, moves.stopping_cost(@place))
  var stopped = Standing { cost: Cost { ..@cost, slips }, tally: @tally }
  stopped.tally.leave(@place)
  stopped
}

spec fn Tracker.has_guess(self, rival: Size?) -> Bool {
  if rival is some(index) { index < @rivals.size } else { true }
}

spec fn Tracker.can_make(self, score: Score, candidate: Candidate) -> Bool {
  @has_guess(candidate.parent) and candidate.move.is_inside(score)
}

// Whether the candidate is the leader, carrying on with a right key and no slip.
spec fn Tracker.goes_on_correctly(self, score: Score, key: Key, candidate: Candidate) -> Bool {
  Candidate { parent, move, cost } = candidate
  parent is none
    and cost.slips == 0
    and move.cost.slips == 0
    and move.is_right(score, @leader.place, key)
}

fn Tracker.guess(self, rival: Size?) -> read Guess {
  proved require @has_guess(rival)

  if rival is some(index) { @rivals[index] } else { @leader }
}

fn Tracker.candidates(self, score: Score, press: Press, spacing: Spacing) -> List<Candidate> {
  proved require @fits(score)
  claim not result.is_empty()
  claim every each in result { @can_make(score, each) }
  claim if @is_flawless() {
    every each in result {
      if each.cost.slips == 0 { @goes_on_correctly(score, press.key, each) }
    }
  }

  claim if @is_flawless() and after_key(score, @progress(), press.key) is not none {
    any each in result { each.cost.slips == 0 }
  }

  var all = moves.onward(score, @leader.place, press.key, spacing)
    .map(move => candidate(none, @leader, move))
  if @leader.drill(score, press, spacing) is some(move) { all.push(candidate(none, @leader, move)) }

  // A rival's moves would only be given up if they came to `margin` more than the leader's best.
  to_beat = all.map(each => each.cost.slips).min() else panic("a guess can always stay or begin")
  for index, rival in @rivals {
    budget = margin - max(rival.cost.slips - to_beat, 0)
    for move in moves.onward(score, rival.place, press.key, spacing, budget) {
      all.push(candidate(index, rival, move))
    }

    if rival.drill(score, press, spacing) is some(move) { all.push(candidate(index, rival, move)) }
  }

  // A new jump's cost hardly depends on where it's from, so it's enough to try them from one guess.
  parent = @likeliest_to_stop()
  jumper = @guess(parent)
  for move in moves.jumps(score, jumper.place, press.key, spacing) {
    all.push(candidate(parent, jumper, move))
  }

  all
}

fn Guess.drill(self, score: Score, press: Press, spacing: Spacing) -> Move? {
  proved require @fits(score)

  moves.drill(score, @place, @latest_jump_back, press.key, spacing)
}

fn candidate(parent: Size?, guess: Guess, move: Move) -> Candidate {
  Candidate { parent, move, cost: guess.cost.after(move) }
}

// Returns the best way to each place that's still within reach, from the cheapest to the dearest.
fn Tracker.contenders(self, score: Score, press: Press, spacing: Spacing) -> List<Contender> {
  proved require @fits(score)
  claim not result.is_empty()
  claim every each in result { @can_make(score, each.candidate) }
  claim if @is_flawless() and after_key(score, @progress(), press.key) is not none {
    @goes_on_correctly(score, press.key, result[0].candidate)
      and every index in 1..result.size { result[index].candidate.cost.slips > 0 }
  }

  candidates = @candidates(score, press, spacing)
  best = candidates.min_by(each => each.cost.rank()) else never
  close = candidates.filter(each => each.cost.slips - best.cost.slips <= margin)
  var kept = List<Contender>(), positions = Map<Place, Size>()
  sorted = close.sorted_by(each => each.cost.rank())
  for index, each in sorted {
    invariant if index > 0 { kept.size > 0 and kept[0].candidate.cost == sorted[0].cost }
    invariant every place, at in positions {
      at < kept.size and kept[at].candidate.move.to == place
    }

    invariant every at, held in kept {
      positions.get(held.candidate.move.to) == at
        and @can_make(score, held.candidate)
        and if held.candidate.cost.slips == 0 { candidates.has(held.candidate) }
    }

    tally = @tally_of(score, press, spacing, each)
    if positions.get(each.move.to) is some(at) {
      // The cheapest way's cost stays, so that the place is as likely as it was.
      cost = kept[at].candidate.cost
      if Standing { cost, tally: kept[at].tally }.gives_way_to(tally) {
        kept[at] = Contender { candidate: Candidate { ..each, cost }, tally }
      }
    } else if kept.size <= max_rivals(score) {
      positions[each.move.to] = kept.size
      kept.push(Contender { candidate: each, tally })
    }
  }

  kept
}

fn Tracker.tally_of(self, score: Score, press: Press, spacing: Spacing, of: Candidate) -> Tally {
  proved require @fits(score) and @can_make(score, of)

  before = @guess(of.parent)
  var counts = before.tally
  counts.add(score, before.place, of.move, press.key, spacing)
  if before.place.next == 0 and @left_off_at is some(next) {
    counts.start = start_at(of.move.to.next - 1, next)
  }

  counts
}

fn Tracker.extended(self, score: Score, press: Press, chosen: Contender) -> Guess {
  proved require @fits(score) and @can_make(score, chosen.candidate)
  claim result.fits(score) and result.trail.size == @pending.size + 1

  Candidate { parent, move, cost } = chosen.candidate
  step = Step { chord: move.to.next - 1, is_jump_back: move.jump_back is not none }
  before = @guess(parent)
  begins_again = step.is_jump_back and step.chord == 0 and score.chords[0].keys.has(press.key)
  is_correct = begins_again or (before.is_correct and move.cost.slips == 0)
  latest_jump_back = move.jump_back else before.latest_jump_back
  Guess {
    place: move.to,
    cost,
    tally: chosen.tally,
    trail: before.trail + [step],
    is_correct,
    latest_jump_back,
  }
}

// Returns how many of the oldest pending presses every guess puts in the same place.
fn Tracker.agreed_count(self) -> Size {
  for index, step in @leader.trail {
    if @rivals.any(rival => rival.trail[index] != step) { return index }
  }

  @pending.size
}

// Makes the oldest presses firm, as the leader has them, and drops the rivals that disagree.
fn Tracker.release(edit self, count: Size) -> List<Placed> {
  require count <= @pending.size
  claim presses_of(result) + @pending == old @pending and result.size == count
  claim result + @guessed() == (old self).guessed() and @progress() == (old self).progress()
  claim if (old self).is_flawless() { @is_flawless() }

  firm = placed(@pending[..count], @leader.trail[..count])
  agreeing = @rivals.filter(rival => rival.trail[..count] == @leader.trail[..count])
  self = Tracker {
    pending: copy @pending[count..],
    leader: @leader.without_oldest(count),
    rivals: agreeing.map(rival => rival.without_oldest(count)),
    left_off_at: @left_off_at,
  }

  firm
}

fn Guess.without_oldest(self, count: Size) -> Guess {
  require count <= @trail.size

  Guess { ..self, trail: @trail[count..] }
}

fn placed(presses: [Press], steps: [Step]) -> List<Placed> {
  require presses.size == steps.size

  List.filled_by(presses.size, index => Placed { press: presses[index], step: steps[index] })
}
