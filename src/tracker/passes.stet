// Reads presses again as the passes of a drill, once they've turned out to be one.

part of tracker

// Whether all of the playing so far is correct from the beginning, for both hands or for one.
pub fn Tracker.is_correct_so_far(self) -> Bool {
  claim if @is_flawless() { result }

  @leader.cost.penalty == 0
}

// Whether it has come to the end of those hands' part. One hand's may still be how the other's
// begins.
pub fn Tracker.is_settled(self, parts: Parts) -> Bool {
  claim if @is_flawless() and @progress().is_at_end(parts.whole) { result }

  @leader.is_perfect(parts)
    and (@leader.resting is none
      or @rivals.all(rival => rival.cost.penalty > 0 or rival.is_perfect(parts)))
}

// Whether the drill is in its first pass, with the leader's hand and at the leader's place.
pub fn Tracker.agrees_with(self, fit: Fit) -> Bool {
  claim if @is_flawless() { not result }

  fit.is_first_pass() and fit.resting() == @leader.resting and fit.move.to == @leader.place
}

// Returns a copy with just the likeliest guesses, which is small enough to keep.
pub fn Tracker.shortlisted(self) -> Tracker {
  claim every parts: Parts {
    if @fits(parts) { result.fits(parts) }
  }

  Tracker { ..self, rivals: copy @rivals.first_items(few_rivals) }
}

// Returns a tracker with a guess for each of these drills, and no others. `all` is the pending
// presses and then those that each of the drills fits.
pub fn Tracker.drilled(self, parts: Parts, take all: List<Press>, drills: [Drill]) -> Tracker {
  proved require @fits(parts)
  claim result.fits(parts) and result.pending == all

  if all.size <= @pending.size or drills.is_empty() { panic("there's no drill") }
  presses = all[@pending.size..]
  ways = @candidates(parts, presses[0], :after_long_pause).group_by(each => each.goal())
  var rivals = List<Guess>()
  for drill in drills {
    first = drill.begin(parts, presses[0].key) else panic("a drill doesn't fit")
    ways_in = ways.get((first.resting(), first.move.to)) else panic("a jump reaches every bar")
    rivals.push(@begin_drill(parts, presses[0], ways_in).drilled(parts, first, presses))
  }

  leader = rivals.remove(choose(rivals.map(each => each.standing()), rounds_for_a_drill()))
  Tracker { ..self, pending: all, leader, rivals }
}

// Takes the likeliest of these ways to a drill's first press, as for any other press.
fn Tracker.begin_drill(self, parts: Parts, press: Press, ways: [Candidate]) -> Guess {
  require not ways.is_empty()
  proved require @fits(parts) and every way in ways { @can_make(parts, way) }
  claim result.fits(parts) and result.place.next > 0 and result.trail.size == @pending.size + 1

  contenders = ways.map(way => {
    each = @as_new_attempt(parts, way)
    Contender { candidate: each, tally: @tally_of(parts, press, :after_long_pause, each) }
  })

  best = contenders[choose(contenders.map(each => @standing_of(each)), rounds_for_a_drill())]
  @guess(best.candidate.parent).extended(parts, press, :after_long_pause, best)
}

// In a tie, playing that was correct from the beginning stays where it is.
fn Tracker.standing_of(self, way: Contender) -> Standing {
  proved require @has_guess(way.candidate.parent)

  var cost = way.candidate.cost
  if @guess(way.candidate.parent).cost.penalty == 0 { cost.tie_break = 0 }
  Standing { cost, tally: way.tally }
}

// A pass can't be the rest of an attempt that's under way, so it's a jump back from inside its bar.
fn Tracker.as_new_attempt(self, parts: Parts, way: Candidate) -> Candidate {
  proved require @can_make(parts, way)
  claim @can_make(parts, result)

  before = @guess(way.parent)
  left = parts.without(before.resting).chords.get(before.place.next - 1)
  reached = parts.without(way.resting).chords[way.move.to.next - 1]
  if way.move.jump_back is not none or left?.bar != reached.bar { return way }
  move = way.move.again(way.move.to.next)
  Candidate { ..way, move, cost: before.cost.after(move) }
}

// Follows the rest of a drill's presses. This guess and `first` have had the first of them.
fn Guess.drilled(take self, parts: Parts, first: Fit, presses: [Press]) -> Guess {
  proved require @fits(parts) and @place.next > 0 and first.is_inside(parts) and presses.size > 0
  claim result.fits(parts) and result.place.next > 0
  claim result.trail.size == old @trail.size + presses.size - 1

  var guess = self, fit = first
  for index in 1..presses.size {
    press = presses[index]
    spacing = spacing_of(press.time - presses[index - 1].time)
    fit = fit.after(parts, press.key, spacing) else panic("a drill doesn't fit")

    // This guess isn't in a tracker yet, so nothing looks its name up.
    next = Candidate { ..candidate(:leader, guess, fit.move), resting: fit.resting() }
    var tally = guess.tally
    guess.count_move(edit tally, parts, press, spacing, next)
    guess = guess.extended(parts, press, spacing, Contender { candidate: next, tally })
  }

  Guess { ..guess, is_drilling: true }
}

// Whether a drill's last pass would have no fault if it stopped here.
fn Guess.can_end_drill(self) -> Bool { @is_drilling and @place.due.is_empty() }

fn Tracker.drill_enders(self) -> List<GuessId> {
  claim every each in result { @has_guess(each) }

  @guesses_where(guess => guess.can_end_drill())
}

// Returns the candidates that leave a drill's last pass with no fault, after a long pause. So a
// wrong note isn't added to it, and a chord that it has begun isn't given up.
fn Tracker.after_a_drill(self, parts: Parts, key: Key, candidates: [Candidate]) -> List<Candidate> {
  proved require @are_sound(parts, key, candidates)
  claim @are_sound(parts, key, result) and not result.is_empty()

  kept = candidates.filter(each => {
    before = @guess(each.parent)
    if before.can_end_drill() { return not each.stays_with(before) }
    before.is_drilling and each.move.cost.penalty == 0
  })

  if kept.is_empty() { panic("a guess can always jump") }
  kept
}

fn Candidate.stays_with(self, before: Guess) -> Bool {
  @goal() == (before.resting, before.place) and @move.jump_back is none
}

// One hand's playing since it began or last went back. If that was to the bar where the other hand
// had just begun, it may be a drill's second pass, and `last_bar` is where the first one ended.
// That isn't forgotten if the hand goes back there again, or both hands' pass would seem to have
// come too soon, with this hand's notes as wrong ones in its first chord.
type Solo { first_bar: Int, last_bar: Int? = none }

fn Guess.solo_after(self, parts: Parts, step: Step) -> Solo? {
  require step.chord < parts.whole.chords.size

  if step.resting is none { return none }
  if step.resting == @resting and not step.is_jump_back { return @solo }

  first_bar = parts.whole.chords[step.chord].bar
  if @solo?.first_bar != first_bar { return Solo { first_bar } }
  if step.resting == @resting { return @solo }
  Solo { first_bar, last_bar: parts.without(@resting).chords.get(@place.next - 1)?.bar }
}

// Returns the candidates in which a drill's next pass begins. A drill with a slip in it has to win
// by its cost, so these are tried from every guess, unlike other jumps.
fn Guess.next_passes(
  self,
  parts: Parts,
  press: Press,
  parent: GuessId,
  budget: Int,
) -> List<Candidate> {
  proved require @fits(parts)
  claim every each in result {
    each.parent == parent and each.is_inside(parts) and each.cost.penalty > 0
  }

  Solo { first_bar, last_bar } = @solo else return []
  hand = @resting else return []
  before = parts.without(hand)
  latest = before.chords.get(@place.next - 1) else return []
  first = before.find_bar(first_bar) else return []
  if latest.bar_index - before.chords[first].bar_index >= drills.max_bars { return [] }

  is_last = last_bar == latest.bar
  resting: Hand? = if is_last { none } else { hand.other() }
  cost = if is_last { changes.last_pass_cost } else { changes.second_pass_cost }
  changes.next_pass(before, @place, parts.without(resting), first_bar, press.key, cost, budget)
    .map(move => Candidate { ..candidate(parent, self, move), resting })
}
