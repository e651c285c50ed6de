// A guess is one reading of the playing so far. A candidate is a way to extend one by a press.

part of tracker

// One account of the playing so far.
type Guess {
  // If a hand rests, the place and the jump back are in the other's part.
  resting: Hand? = none,
  place: Place = Place {},
  cost: Cost = Cost {},
  tally: Tally = Tally {},
  // A step for each press that isn't firm yet.
  trail: List<Step> = [],
  // Whether it has come from its part's first chord with no slip.
  is_correct: Bool = true,
  latest_jump_back: JumpBack? = none,
  solo: Solo? = none,
  // Whether it's in a drill's last pass, which has carried on with no slip or long pause.
  is_drilling: Bool = false,
}

spec fn Guess.fits(self, parts: Parts) -> Bool {
  @place.next <= parts.without(@resting).chords.size
    and moves.ends_inside(@latest_jump_back, parts.without(@resting))
    and every step in @trail { step.chord < parts.whole.chords.size }
}

fn Guess.is_flawless_with_both(self) -> Bool { @cost.penalty == 0 and @resting is none }

fn Guess.has_played_it_all(self, parts: Parts) -> Bool {
  @is_correct and @place.next == parts.without(@resting).chords.size and @place.due.is_empty()
}

fn Guess.is_perfect(self, parts: Parts) -> Bool { @cost.penalty == 0 and @has_played_it_all(parts) }

fn Guess.standing(self) -> Standing { Standing { cost: @cost, tally: @tally } }

fn Guess.standing_if_stopped(self) -> Standing {
  penalty = moves.total(@cost.penalty, moves.stopping_cost(@place))
  var stopped = Standing { cost: Cost { ..@cost, penalty }, tally: @tally }
  stopped.tally.leave(@place)
  stopped.tally.end_run()
  stopped
}

// A guess that may be made, by extending `parent`.
type Candidate { parent: GuessId, resting: Hand?, move: Move, cost: Cost }

spec fn Candidate.is_inside(self, parts: Parts) -> Bool { @move.is_inside(parts.without(@resting)) }

fn Candidate.is_flawless_with_both(self) -> Bool { @cost.penalty == 0 and @resting is none }

fn Candidate.goal(self) -> (Hand?, Place) { (@resting, @move.to) }

fn candidate(parent: GuessId, guess: Guess, move: Move) -> Candidate {
  Candidate { parent, resting: guess.resting, move, cost: guess.cost_after(move) }
}

// Like playing that's correct from the beginning, right notes from the set bars pay nothing for
// their timing.
fn Guess.cost_after(self, move: Move) -> Cost {
  is_spared = move.cost.penalty == 0 and @tally.is_right_from_set()
  @cost.after(if is_spared { Move { ..move, straddles: false } } else { move })
}

// A candidate that's cheap enough to be kept.
type Contender { candidate: Candidate, tally: Tally }

fn Guess.extended(self, parts: Parts, press: Press, spacing: Spacing, chosen: Contender) -> Guess {
  proved require @fits(parts) and chosen.candidate.is_inside(parts)
  claim result.fits(parts) and result.place.next > 0 and result.trail.size == @trail.size + 1

  Candidate { resting, move, cost, .. } = chosen.candidate
  chord = parts.in_whole(resting, move.to.next - 1)
  step = Step { chord, is_jump_back: move.jump_back is not none, resting }
  begins_again =
    step.is_jump_back and move.to.next == 1 and parts.without(resting).chords[0].keys.has(press.key)
  is_correct = begins_again or (@is_correct and move.cost.penalty == 0)
  latest_jump_back = move.jump_back else if resting == @resting { @latest_jump_back } else { none }
  Guess {
    resting,
    place: move.to,
    cost,
    tally: chosen.tally,
    trail: followed_by(@trail, step),
    is_correct,
    latest_jump_back,
    solo: @solo_after(parts, step),
    is_drilling: @is_drilling and move.cost.penalty == 0 and spacing is not :after_long_pause,
  }
}

// Every guess copies a trail at every press, and `+` would allocate twice for that.
fn followed_by(trail: [Step], step: Step) -> List<Step> {
  claim result == trail + [step]

  var longer = List<Step>()
  longer.reserve(trail.size + 1)
  longer.extend(trail)
  longer.push(step)
  longer
}
