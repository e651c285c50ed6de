// Keeps several guesses about the pupil's place, and gives up each press once its chord is firm.
// This is a beam search: every press extends every guess, and only the cheapest survive.

part passes, favor

import ./changes
import ./correct { Progress, after_key, beginning }
import ./drills { Drill, Fit }
import ./keys { Key }
import ./midi { Press }
import ./moves { Cost, JumpBack, Move, Place, Spacing, margin, spacing_of, stand_in_cost }
import ./parts { Parts }
import ./score { Chord, Hand, Score }
import ./set_bars { Landings, Reach, SetBars }
import ./silence { Silence }
import ./tally { Standing, Tally, favored_over, likeliest, most_favored, overruling, start_at }

// The chord of the whole score at which a guess puts one press, and any hand that it takes to be
// resting. A jump back may be to the same chord, or for other hands, to a later one in its bar.
pub data Step { chord: Size, is_jump_back: Bool, resting: Hand? = none }

// The hands are left out, since reports go by the notes. Otherwise a passage that's written for one
// hand would stay in doubt.
fn Step.agrees_with(self, other: Step) -> Bool {
  @chord == other.chord and @is_jump_back == other.is_jump_back
}

// A press whose place won't change any more.
pub data Placed { press: Press, step: Step }

// One account of the playing so far.
type Guess {
  // If a hand rests, the place and the jump back are in the other's part.
  resting: Hand? = none,
  place: Place = Place {},
  cost: Cost = Cost {},
  tally: Tally = Tally {},
  // A step for each press that isn't firm yet.
  trail: List<Step> = [],
  // Whether it has come from its part's first chord with no slip.
  is_correct: Bool = true,
  latest_jump_back: JumpBack? = none,
  solo: Solo? = none,
  // Whether it's in a drill's last pass, which has carried on with no slip or long pause.
  is_drilling: Bool = false,
}

// A guess that may be made. `parent` is a position in `rivals`, or none for the leader.
type Candidate { parent: Size?, resting: Hand?, move: Move, cost: Cost }

// A candidate that's cheap enough to be kept.
type Contender { candidate: Candidate, tally: Tally }

// After a jump, every chord with the key that was pressed is about as likely as any other. So
// there's room for a guess at each chord of each part, and for several in a short piece. There's
// less while presses are overdue, since each guess has a step for every one of them.
fn Tracker.max_rivals(self, parts: Parts) -> Int {
  if @pending.size > max_pending { few_rivals } else { max(parts.chord_count(), few_rivals) }
}

const few_rivals = 200

// Two passages can be alike for so long that waiting for them to differ would hold up every report.
// So the leader decides any press that's this many presses old, unless that would spoil a correct
// performance by other hands, or one that began in the set bars.
const max_pending = 128

pub spec fn presses_of(firm: [Placed]) -> [Press] { firm.map(each => each.press) }

pub type Tracker {
  pub readonly pending: List<Press> = [],
  leader: Guess = Guess {},
  rivals: List<Guess> = [],
  // If this playing follows a break, the onset from which the pupil would carry straight on.
  left_off_at: Int? = none,
  set_bars: SetBars?,
}
  claim @leader.trail.size == @pending.size
  claim every rival in @rivals { rival.trail.size == @pending.size }

// Whether every guess is somewhere in this score.
pub spec fn Tracker.fits(self, parts: Parts) -> Bool {
  @leader.fits(parts) and every rival in @rivals { rival.fits(parts) and rival.place.next > 0 }
}

spec fn Guess.fits(self, parts: Parts) -> Bool {
  @place.next <= parts.without(@resting).chords.size
    and moves.ends_inside(@latest_jump_back, parts.without(@resting))
    and every step in @trail { step.chord < parts.whole.chords.size }
}

pub spec fn are_inside(firm: [Placed], score: Score) -> Bool {
  every each in firm { each.step.chord < score.chords.size }
}

// The pending presses, each with the place that the leader gives it.
pub spec fn Tracker.guessed(self) -> [Placed] {
  range_list(0, min(@pending.size, @leader.trail.size))
    .map(index => Placed { press: @pending[index], step: @leader.trail[index] })
}

// Whether the leader, and no other guess, explains everything so far as both hands with no slip.
pub spec fn Tracker.is_flawless(self) -> Bool {
  @leader.is_flawless_with_both()
    and @leader.is_correct
    and @leader.place.stand_ins == 0
    and (@leader.place.next > 0 or @leader.place.due.is_empty())
    and every rival in @rivals { not rival.is_flawless_with_both() }
}

fn Guess.is_flawless_with_both(self) -> Bool { @cost.penalty == 0 and @resting is none }

pub spec fn Tracker.progress(self) -> Progress { @leader.place.progress() }

// Whether a step is the one that a correct performance takes, when it gets as far as `to`.
pub spec fn Step.reaches(self, to: Progress) -> Bool { @chord == to.next - 1 and not @is_jump_back }

// Returns how far these get, or none unless each is a right key in its right place.
pub spec fn after_placed(score: Score, from: Progress, all: [Placed]) -> Progress? {
  last = all.last() else return from
  to = try after_key(score, try after_placed(score, from, all[..all.size - 1]), last.press.key)
  if last.step.reaches(to) { to } else { none }
}

pub proof fn placed_in_two_parts(score: Score, from: Progress, first: [Placed], rest: [Placed]) {
  claim after_placed(score, from, first + rest) == match after_placed(score, from, first) {
    some(middle) => after_placed(score, middle, rest)
    none => none
  }

  if rest.size > 0 {
    placed_in_two_parts(score, from, first, rest[..rest.size - 1])
  }
}

pub fn Tracker.new(set_bars: SetBars? = none) -> Tracker {
  claim result.is_flawless() and result.progress() == beginning() and result.pending.is_empty()

  Tracker { set_bars }
}

// Returns a tracker for the playing that follows a break in this one.
pub fn Tracker.after_break(self, parts: Parts) -> Tracker {
  proved require @fits(parts)
  claim result.is_flawless() and result.progress() == beginning() and result.pending.is_empty()

  last = @guess(@likeliest_to_stop(parts))
  Tracker { left_off_at: parts.next_onset(last.resting, last.place.next), set_bars: @set_bars }
}

// Returns the chord that the pupil is most likely on, or none before the first press.
pub fn Tracker.likely_chord(self, parts: Parts) -> Size? {
  proved require @fits(parts)
  claim if result is some(chord) { chord < parts.whole.chords.size }

  guess = @guess(@favored_now())
  parts.in_whole(guess.resting, try Size.of(guess.place.next - 1))
}

// Takes in a press, and returns those that are now firm, oldest first.
pub fn Tracker.hear(edit self, parts: Parts, press: Press, spacing: Spacing) -> List<Placed> {
  proved require @fits(parts)
  claim @fits(parts) and are_inside(result, parts.whole)
  claim presses_of(result) + @pending == old @pending + [press]

  // While the playing is correct, no rival takes the lead, and the leader's account only grows.
  claim if (old self).is_flawless()
      and after_key(parts.whole, (old self).progress(), press.key) is some(to) {
    all = result + @guessed()
    @is_flawless()
      and @progress() == to
      and all == (old self).guessed() + [Placed { press, step: all[all.size - 1].step }]
      and all[all.size - 1].step.reaches(to)
      and if to.is_at_end(parts.whole) { @pending.is_empty() }
  }

  var rivals = @contenders(parts, press, spacing)
    .map(each => @guess(each.candidate.parent).extended(parts, press, spacing, each))

  // Playing that's correct for both hands is taken as that, even if it fits one hand's part too.
  best = if rivals[0].is_flawless_with_both() {
    0
  } else {
    @next_leader(rivals.map(each => each.standing()))
  }

  leader = rivals.remove(best)
  self = Tracker {
    pending: @pending + [press],
    leader,
    rivals,
    left_off_at: @left_off_at,
    set_bars: @set_bars,
  }

  @release_firm(parts)
}

// Gives up the presses that are no longer in doubt, or can't wait any longer.
pub fn Tracker.release_firm(edit self, parts: Parts) -> List<Placed> {
  proved require @fits(parts)
  claim @fits(parts) and are_inside(result, parts.whole)
  claim presses_of(result) + @pending == old @pending
  claim result + @guessed() == (old self).guessed() and @progress() == (old self).progress()
  claim if (old self).is_flawless() {
    @is_flawless() and if @progress().is_at_end(parts.whole) { @pending.is_empty() }
  }

  // A rival could otherwise save a jump later on, by putting it inside a correct performance.
  has_ended = @leader.has_played_it_all(parts)
  if has_ended and @leader.resting is none { return @release(@pending.size) }

  overdue = if has_ended { @pending.size } else { @pending.size - max_pending }
  @release(max(@agreed_count(), min(overdue, @harmless_count(has_ended))))
}

fn Guess.has_played_it_all(self, parts: Parts) -> Bool {
  @is_correct and @place.next == parts.without(@resting).chords.size and @place.due.is_empty()
}

// Decides every press that's still in doubt, given that the playing has ended.
pub fn Tracker.settle(take self, parts: Parts) -> List<Placed> {
  claim presses_of(result) == old @pending
  claim if old (@is_flawless() and @progress().is_at_end(parts.whole)) {
    result == (old self).guessed()
  }

  placed(@pending, @guess(@likeliest_to_stop(parts)).trail)
}

fn Tracker.likeliest_to_stop(self, parts: Parts) -> Size? {
  claim @has_guess(result)
  claim if @is_flawless() and @progress().is_at_end(parts.whole) { result is none }

  @favored_to_stop(parts, @usual_to_stop(parts))
}

fn Tracker.has_played_the_piece(self, parts: Parts) -> Bool {
  @leader.is_perfect(parts) and @leader.resting is none
}

// The leader may only be ahead because it hasn't yet paid for the rest of its chord. And keys
// that spell all of one part are taken as that, even if they also begin a longer one.
fn Tracker.usual_to_stop(self, parts: Parts) -> Size? {
  claim @has_guess(result)
  claim if @is_flawless() and @progress().is_at_end(parts.whole) { result is none }

  if @has_played_the_piece(parts) { return none }

  var perfect = List<Size?>()
  if @leader.is_perfect(parts) { perfect.push(none) }
  for index, rival in @rivals {
    if rival.is_perfect(parts) { perfect.push(index) }
  }

  // If they spell both hands' parts, the played chords may show which was meant.
  if perfect.find_min_by(each => @guess(each).misfit()) is some(at) { return perfect[at] }

  // Keys that fit a drill to the end of its last pass are taken as that.
  enders = @drill_enders()
  if not enders.is_empty() {
    return enders[likeliest(enders.map(each => @guess(each).standing_if_stopped()))]
  }

  all = @all_guesses()
  all[likeliest(all.map(each => @guess(each).standing_if_stopped()))]
}

fn Guess.is_perfect(self, parts: Parts) -> Bool { @cost.penalty == 0 and @has_played_it_all(parts) }

fn Guess.misfit(self) -> (Bool, Int, Size) {
  (@tally.waits.has_wait, @tally.straddles, @cost.tie_break)
}

fn Guess.standing(self) -> Standing { Standing { cost: @cost, tally: @tally } }

fn Guess.standing_if_stopped(self) -> Standing {
  penalty = moves.total(@cost.penalty, moves.stopping_cost(@place))
  var stopped = Standing { cost: Cost { ..@cost, penalty }, tally: @tally }
  stopped.tally.leave(@place)
  stopped.tally.end_run()
  stopped
}

spec fn Tracker.has_guess(self, rival: Size?) -> Bool {
  if rival is some(index) { index < @rivals.size } else { true }
}

spec fn Tracker.can_make(self, parts: Parts, candidate: Candidate) -> Bool {
  @has_guess(candidate.parent) and candidate.is_inside(parts)
}

spec fn Candidate.is_inside(self, parts: Parts) -> Bool { @move.is_inside(parts.without(@resting)) }

fn Candidate.is_flawless_with_both(self) -> Bool { @cost.penalty == 0 and @resting is none }

// Whether the candidate is the leader, carrying on with a right key and no slip.
spec fn Tracker.goes_on_correctly(self, score: Score, key: Key, candidate: Candidate) -> Bool {
  Candidate { parent, move, .. } = candidate
  parent is none
    and candidate.is_flawless_with_both()
    and move.cost.penalty == 0
    and move.is_right(score, @leader.place, key)
}

// Whether each can be made, and only the leader's right move keeps a flawless playing so.
spec fn Tracker.are_sound(self, parts: Parts, key: Key, candidates: [Candidate]) -> Bool {
  every each in candidates {
    @can_make(parts, each)
      and if @is_flawless() and each.is_flawless_with_both() {
        @goes_on_correctly(parts.whole, key, each)
      }
  }
}

fn Tracker.guess(self, rival: Size?) -> read Guess {
  proved require @has_guess(rival)

  if rival is some(index) { @rivals[index] } else { @leader }
}

fn Tracker.candidates(self, parts: Parts, press: Press, spacing: Spacing) -> List<Candidate> {
  proved require @fits(parts)
  claim not result.is_empty()
  claim @are_sound(parts, press.key, result)
  claim if @is_flawless() and after_key(parts.whole, @progress(), press.key) is not none {
    any each in result { each.is_flawless_with_both() }
  }

  var all = moves.onward(parts.without(@leader.resting), @leader.place, press.key, spacing)
    .map(move => candidate(none, @leader, move))
  if @leader.repeat_jump(parts, press, spacing) is some(move) {
    all.push(candidate(none, @leader, move))
  }

  all.append(@changes_from(parts, press, spacing, none, margin))

  // A rival's moves would only be given up if they came to `margin` more than the leader's best.
  to_beat = all.map(each => each.cost.penalty).min() else panic("a guess can always stay or begin")
  for index, rival in @rivals {
    invariant @are_sound(parts, press.key, all)

    var budget = margin - max(rival.cost.penalty - to_beat, 0)
    if rival.tally.may_overrule() { budget = max(budget, stand_in_cost) }
    part = parts.without(rival.resting)
    for move in moves.onward(part, rival.place, press.key, spacing, budget) {
      all.push(candidate(index, rival, move))
    }

    if rival.repeat_jump(parts, press, spacing) is some(move) {
      all.push(candidate(index, rival, move))
    }

    all.append(@changes_from(parts, press, spacing, index, budget))
  }

  // A new jump's cost hardly depends on where it's from, so it's enough to try them from one guess.
  usual = @usual_to_stop(parts)
  parent = @favored_to_stop(parts, usual)
  jumper = @guess(parent)
  paid = jumper.cost_in_place_of(@guess(usual))
  for move in moves.jumps(parts.without(jumper.resting), jumper.place, press.key, spacing) {
    invariant @are_sound(parts, press.key, all)

    all.push(Candidate { parent, resting: jumper.resting, move, cost: paid.after(move) })
  }

  all.append(@changed_jumps_from(parts, press, spacing, parent, paid))
  if spacing is :after_long_pause and jumper.can_end_drill() and not @is_correct_so_far() {
    @after_a_drill(parts, press.key, all)
  } else {
    all
  }
}

// Returns the candidates in which other hands start again somewhere else.
fn Tracker.changed_jumps_from(
  self,
  parts: Parts,
  press: Press,
  spacing: Spacing,
  parent: Size?,
  paid: Cost,
) -> List<Candidate> {
  proved require @fits(parts) and @has_guess(parent)
  claim every each in result { @can_make(parts, each) and each.cost.penalty > 0 }

  guess = @guess(parent)
  var all = List<Candidate>()
  for resting in parts.others(guess.resting) {
    (before, after) = (parts.without(guess.resting), parts.without(resting))
    for move in changes.jumps(before, guess.place, after, press.key, spacing) {
      all.push(Candidate { parent, resting, move, cost: paid.after(move) })
    }
  }

  all
}

// Returns the candidates in which other hands carry on from a guess, or go on with its drill.
fn Tracker.changes_from(
  self,
  parts: Parts,
  press: Press,
  spacing: Spacing,
  parent: Size?,
  budget: Int,
) -> List<Candidate> {
  proved require @fits(parts) and @has_guess(parent)
  claim every each in result { @can_make(parts, each) }
  claim if @is_flawless() {
    every each in result { not each.is_flawless_with_both() }
  }

  guess = @guess(parent)
  var all = List<Candidate>()
  for resting in parts.others(guess.resting) {
    (before, after) = (parts.without(guess.resting), parts.without(resting))
    for move in changes.onward(before, guess.place, after, press.key, spacing, budget) {
      all.push(Candidate { ..candidate(parent, guess, move), resting })
    }
  }

  if spacing is :after_long_pause { all.append(guess.next_passes(parts, press, parent, budget)) }
  all
}

fn Guess.repeat_jump(self, parts: Parts, press: Press, spacing: Spacing) -> Move? {
  proved require @fits(parts)

  moves.repeat_jump(parts.without(@resting), @place, @latest_jump_back, press.key, spacing)
}

fn candidate(parent: Size?, guess: Guess, move: Move) -> Candidate {
  Candidate { parent, resting: guess.resting, move, cost: guess.cost_after(move) }
}

// The cheapest come first, but none comes before playing that's correct for both hands.
fn Candidate.rank(self) -> (Int, Size) {
  (if @is_flawless_with_both() { -1 } else { @cost.penalty }, @cost.tie_break)
}

fn Candidate.goal(self) -> (Hand?, Place) { (@resting, @move.to) }

fn Tracker.is_kept_at_any_cost(self, way: Candidate) -> Bool {
  proved require @has_guess(way.parent)

  way.move.cost.penalty <= stand_in_cost and @guess(way.parent).tally.may_overrule()
}

// Returns the candidates that aren't given up for their cost, from the cheapest to the dearest.
fn Tracker.within_reach(self, parts: Parts, press: Press, spacing: Spacing) -> List<Candidate> {
  proved require @fits(parts)
  claim not result.is_empty() and @are_sound(parts, press.key, result)
  claim if @is_flawless() and after_key(parts.whole, @progress(), press.key) is not none {
    result[0].is_flawless_with_both()
  }

  candidates = @candidates(parts, press, spacing)
  best = candidates.min_by(each => each.cost.rank()) else never
  close = candidates.filter(
    each => each.cost.penalty - best.cost.penalty <= margin or @is_kept_at_any_cost(each)
  )
  prove close.has(best) and every each in candidates {
    if each.is_flawless_with_both() { close.has(each) }
  }

  sorted = close.sorted_by(each => each.rank())
  prove every each in candidates {
    if each.is_flawless_with_both() { sorted.has(each) and sorted[0].rank() <= each.rank() }
  }

  sorted
}

// Returns the best way to each place that's still within reach, cheapest first, and then any
// spares.
fn Tracker.contenders(self, parts: Parts, press: Press, spacing: Spacing) -> List<Contender> {
  proved require @fits(parts)
  claim not result.is_empty()
  claim every each in result { @can_make(parts, each.candidate) }
  claim if @is_flawless() and after_key(parts.whole, @progress(), press.key) is not none {
    @goes_on_correctly(parts.whole, press.key, result[0].candidate)
      and every index in 1..result.size { not result[index].candidate.is_flawless_with_both() }
  }

  sorted = @within_reach(parts, press, spacing)
  var kept = List<Contender>(), positions = Map<(Hand?, Place), Size>(), room = @max_rivals(parts)
  var spares = Spares {}
  kept.reserve(min(sorted.size, room))
  for index, each in sorted {
    invariant if index > 0 {
      kept.size > 0 and kept[0].candidate.rank() == sorted[0].rank()
    }

    invariant every at, held in kept {
      positions.get(held.candidate.goal()) == at
        and @can_make(parts, held.candidate)
        and if held.candidate.cost.penalty == 0 { sorted.has(held.candidate) }
    }

    invariant every goal: (Hand?, Place) {
      if positions.get(goal) is some(at) { at < kept.size and kept[at].candidate.goal() == goal }
    }

    invariant every spare in spares.ways {
      @can_make(parts, spare.candidate) and spare.candidate.cost.penalty > 0
    }

    way = Contender { candidate: each, tally: @tally_of(parts, press, spacing, each) }
    if positions.get(each.goal()) is some(at) {
      // The cheapest way's cost stays, so that the place is as likely as it was.
      cost = kept[at].candidate.cost
      if Standing { cost, tally: kept[at].tally }.is_replaced_by(way.tally) {
        spares.offer(kept[at], way.tally)
        kept[at] = Contender { ..way, candidate: Candidate { ..each, cost } }
      } else {
        spares.offer(way, kept[at].tally)
      }
    } else if kept.size <= room
        or way.tally.is_set_work()
        or (@pending.size <= max_pending and way.tally.may_overrule()) {
      positions[each.goal()] = kept.size
      kept.push(way)
    }
  }

  kept.append(take spares.ways)
  kept
}

// The ways that have lost their places to others, but may yet overrule a reading somewhere else.
// There's at most one of each kind for a place.
type Spares { ways: List<Contender> = [], kinds: Set<((Hand?, Place), Bool)> = Set() }

fn Spares.offer(edit self, loser: Contender, winner: Tally) {
  claim @ways == old @ways or (@ways == old @ways + [loser] and loser.candidate.cost.penalty > 0)

  if not loser.tally.may_overrule() or loser.candidate.cost.penalty == 0 { return }

  is_clean = loser.tally.is_clean()
  if winner.may_overrule() and winner.is_clean() == is_clean { return }
  if @kinds.add((loser.candidate.goal(), is_clean)) { @ways.push(loser) }
}

fn Tracker.tally_of(self, parts: Parts, press: Press, spacing: Spacing, of: Candidate) -> Tally {
  proved require @fits(parts) and @can_make(parts, of)

  before = @guess(of.parent)
  var counts = before.tally_of(parts, press, spacing, of)
  if before.place.next == 0 and @left_off_at is some(onset) {
    counts.start = start_at(of.move.to.next - 1, parts.without(of.resting).first_from(onset))
  }

  if @set_bars is some(bars) {
    counts.landings = @landings_of(bars, parts, spacing, of, counts)
    counts.silence = silence_after(counts.silence, parts, press.key, of)
  }

  counts
}

fn Guess.tally_of(self, parts: Parts, press: Press, spacing: Spacing, of: Candidate) -> Tally {
  proved require @fits(parts) and of.is_inside(parts)

  var counts = @tally
  part = parts.without(of.resting)
  if of.resting == @resting or @place.next == 0 {
    counts.add(part, @place, of.move, press, spacing)
  } else {
    counts.add_change(parts.without(@resting), @place, part, of.move, press, spacing)
  }

  chord = part.chords[of.move.to.next - 1]
  if of.resting is not none
      and not chord.keys.has(press.key)
      and parts.whole.has_key(chord.onset, press.key) {
    counts.mark_resting_key()
  }

  if @place.next == 0 {
    counts.may_start_late = may_start_late(parts, of.resting, chord)
  }

  if of.cost.penalty == 0 and of.move.to.next == part.chords.size and of.move.to.due.is_empty() {
    counts.has_whole_part = true
  }

  counts
}

fn Guess.extended(self, parts: Parts, press: Press, spacing: Spacing, chosen: Contender) -> Guess {
  proved require @fits(parts) and chosen.candidate.is_inside(parts)
  claim result.fits(parts) and result.place.next > 0 and result.trail.size == @trail.size + 1

  Candidate { resting, move, cost, .. } = chosen.candidate
  chord = parts.in_whole(resting, move.to.next - 1)
  step = Step { chord, is_jump_back: move.jump_back is not none, resting }
  begins_again =
    step.is_jump_back and move.to.next == 1 and parts.without(resting).chords[0].keys.has(press.key)
  is_correct = begins_again or (@is_correct and move.cost.penalty == 0)
  latest_jump_back = move.jump_back else if resting == @resting { @latest_jump_back } else { none }
  Guess {
    resting,
    place: move.to,
    cost,
    tally: chosen.tally,
    trail: copy @trail + [step],
    is_correct,
    latest_jump_back,
    solo: @solo_after(parts, step),
    is_drilling: @is_drilling and move.cost.penalty == 0 and spacing is not :after_long_pause,
  }
}

// Returns how many of the oldest pending presses every guess puts in the same place. A spare at the
// leader's own place is left out, since no later press could tell the two apart.
fn Tracker.agreed_count(self) -> Size {
  claim result <= @pending.size

  for index, step in @leader.trail {
    if @rivals.any(
      rival => not rival.trail[index].agrees_with(step) and not rival.is_beside(@leader)
    ) {
      return index
    }
  }

  @pending.size
}

fn Guess.is_beside(self, other: Guess) -> Bool {
  @resting == other.resting and @place == other.place
}

// Returns how many of them can be made firm without dropping a rival that has no slip, either from
// the beginning or from the set bars, or one that may overrule the leader.
fn Tracker.harmless_count(self, has_ended: Bool) -> Size {
  claim result <= @pending.size

  // A clean rival that carries on beyond the leader's part would be sent elsewhere, to a wait
  // perhaps.
  keeps_clean = has_ended or @leader.tally.waits.has_wait
  var count = @pending.size
  for rival in @rivals {
    if rival.cost.penalty == 0
        or rival.tally.is_right_from_set()
        or rival.tally.is_nearly_set_work()
        or (keeps_clean and rival.tally.is_clean()) {
      count = rival.agreed_count(@leader, count)
    }
  }

  count
}

// Returns how many of the oldest presses, up to `limit`, the two guesses put in the same place.
fn Guess.agreed_count(self, other: Guess, limit: Size) -> Size {
  require limit <= @trail.size, limit <= other.trail.size
  claim result <= limit

  for index in 0..limit {
    if not @trail[index].agrees_with(other.trail[index]) { return index }
  }

  limit
}

// Makes the oldest presses firm, as the leader has them, and drops the rivals that disagree.
fn Tracker.release(edit self, count: Size) -> List<Placed> {
  require count <= @pending.size
  claim presses_of(result) + @pending == old @pending and result.size == count
  claim result + @guessed() == (old self).guessed() and @progress() == (old self).progress()
  claim if (old self).is_flawless() { @is_flawless() }
  claim every parts: Parts {
    if (old self).fits(parts) { @fits(parts) }
  }

  if count == 0 { return [] }
  firm = placed(@pending[..count], @leader.trail[..count])
  rivals = @rivals.filter_map(rival => {
    if rival.agreed_count(@leader, count) == count { rival.without_oldest(count) } else { none }
  })

  self = Tracker {
    pending: copy @pending[count..],
    leader: @leader.without_oldest(count),
    rivals,
    left_off_at: @left_off_at,
    set_bars: @set_bars,
  }

  firm
}

fn Guess.without_oldest(self, count: Size) -> Guess {
  require count <= @trail.size

  Guess { ..self, trail: @trail[count..] }
}

fn placed(presses: [Press], steps: [Step]) -> List<Placed> {
  require presses.size == steps.size

  List.filled_by(presses.size, index => Placed { press: presses[index], step: steps[index] })
}
