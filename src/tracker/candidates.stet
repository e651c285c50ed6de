// Lists the ways in which each guess could explain the next press.

part of tracker

spec fn Tracker.can_make(self, parts: Parts, candidate: Candidate) -> Bool {
  @has_guess(candidate.parent) and candidate.is_inside(parts)
}

// Whether the candidate is the leader, carrying on with a right key and no slip.
spec fn Tracker.goes_on_correctly(self, score: Score, key: Key, candidate: Candidate) -> Bool {
  Candidate { parent, move, .. } = candidate
  parent is :leader
    and candidate.is_flawless_with_both()
    and move.cost.penalty == 0
    and move.is_right(score, @leader.place, key)
}

// Whether each can be made, and only the leader's right move keeps a flawless playing so.
spec fn Tracker.are_sound(self, parts: Parts, key: Key, candidates: [Candidate]) -> Bool {
  every each in candidates {
    @can_make(parts, each)
      and if @is_flawless() and each.is_flawless_with_both() {
        @goes_on_correctly(parts.whole, key, each)
      }
  }
}

fn Tracker.candidates(self, parts: Parts, press: Press, spacing: Spacing) -> List<Candidate> {
  proved require @fits(parts)
  claim not result.is_empty()
  claim @are_sound(parts, press.key, result)
  claim if @is_flawless() and after_key(parts.whole, @progress(), press.key) is not none {
    any each in result { each.is_flawless_with_both() }
  }

  var all = moves.onward(parts.without(@leader.resting), @leader.place, press.key, spacing)
    .map(move => candidate(:leader, @leader, move))
  if @leader.repeat_jump(parts, press, spacing) is some(move) {
    all.push(candidate(:leader, @leader, move))
  }

  all.append(@changes_from(parts, press, spacing, :leader, margin))

  to_beat = all.map(each => each.cost.penalty).min() else panic("a guess can always stay or begin")
  for index, rival in @rivals {
    invariant @are_sound(parts, press.key, all)

    budget = rival.budget(to_beat)
    part = parts.without(rival.resting)
    for move in moves.onward(part, rival.place, press.key, spacing, budget) {
      all.push(candidate(:rival(index), rival, move))
    }

    if rival.repeat_jump(parts, press, spacing) is some(move) {
      all.push(candidate(:rival(index), rival, move))
    }

    all.append(@changes_from(parts, press, spacing, :rival(index), budget))
  }

  // A new jump's cost hardly depends on where it's from, so it's enough to try them from one guess.
  usual = @usual_to_stop(parts)
  parent = @favored_to_stop(parts, usual)
  jumper = @guess(parent)
  paid = jumper.cost_in_place_of(@guess(usual))
  for move in moves.jumps(parts.without(jumper.resting), jumper.place, press.key, spacing) {
    invariant @are_sound(parts, press.key, all)

    all.push(Candidate { parent, resting: jumper.resting, move, cost: paid.after(move) })
  }

  all.append(@changed_jumps_from(parts, press, spacing, parent, paid))
  if spacing is :after_long_pause and jumper.can_end_drill() and not @is_correct_so_far() {
    @after_a_drill(parts, press.key, all)
  } else {
    all
  }
}

// What this guess counts as having paid, if it jumps in place of the usual one. The set bars may
// choose a dearer guess to jump from, but that mustn't make the jump any less likely.
fn Guess.cost_in_place_of(self, usual: Guess) -> Cost {
  dearer = @standing_if_stopped().cost.penalty - usual.standing_if_stopped().cost.penalty
  if dearer <= 0 { @cost } else { Cost { ..@cost, penalty: max(@cost.penalty - dearer, 0) } }
}

// Returns the candidates in which other hands start again somewhere else.
fn Tracker.changed_jumps_from(
  self,
  parts: Parts,
  press: Press,
  spacing: Spacing,
  parent: GuessId,
  paid: Cost,
) -> List<Candidate> {
  proved require @fits(parts) and @has_guess(parent)
  claim every each in result { @can_make(parts, each) and each.cost.penalty > 0 }

  guess = @guess(parent)
  var all = List<Candidate>()
  for resting in parts.others(guess.resting) {
    (before, after) = (parts.without(guess.resting), parts.without(resting))
    for move in changes.jumps(before, guess.place, after, press.key, spacing) {
      all.push(Candidate { parent, resting, move, cost: paid.after(move) })
    }
  }

  all
}

// Returns the candidates in which other hands carry on from a guess, or go on with its drill.
fn Tracker.changes_from(
  self,
  parts: Parts,
  press: Press,
  spacing: Spacing,
  parent: GuessId,
  budget: Int,
) -> List<Candidate> {
  proved require @fits(parts) and @has_guess(parent)
  claim every each in result { @can_make(parts, each) }
  claim if @is_flawless() {
    every each in result { not each.is_flawless_with_both() }
  }

  guess = @guess(parent)
  var all = List<Candidate>()
  for resting in parts.others(guess.resting) {
    (before, after) = (parts.without(guess.resting), parts.without(resting))
    for move in changes.onward(before, guess.place, after, press.key, spacing, budget) {
      all.push(Candidate { ..candidate(parent, guess, move), resting })
    }
  }

  if spacing is :after_long_pause { all.append(guess.next_passes(parts, press, parent, budget)) }
  all
}

fn Guess.repeat_jump(self, parts: Parts, press: Press, spacing: Spacing) -> Move? {
  proved require @fits(parts)

  moves.repeat_jump(parts.without(@resting), @place, @latest_jump_back, press.key, spacing)
}
