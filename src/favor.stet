// Lets the set bars choose among the guesses. They make no start or jump cheaper, so a guess is
// first chosen as usual, and only gives way to one that fits at least as well. Last, the choice may
// be overruled, whether or not any bars are set.

part of tracker

// Returns the position of the reading that's taken in place of the usual one, if any.
fn Tracker.in_place_of(self, usual: Standing, all: [Standing]) -> Size? {
  claim if result is some(best) { best < all.size }

  if @set_bars is not none and favored_over(usual, all) is some(favored) {
    return overruling(all[favored].tally, all) else favored
  }

  overruling(usual.tally, all)
}

// Returns the guess that's taken in place of this one, or else this one.
fn Tracker.favored(self, usual: Size?, pool: [Size?], standing: fn(Guess) -> Standing) -> Size? {
  proved require @has_guess(usual) and every each in pool { @has_guess(each) }
  claim @has_guess(result)

  // Usually there's no other, and it's much quicker to find that out than to list them all.
  held = standing(@guess(usual))
  if not pool.any(each => @is_challenged(held.tally, standing(@guess(each)).tally)) { return usual }

  all = pool.map(each => standing(@guess(each)))
  pool[@in_place_of(held, all) else return usual]
}

fn Tracker.is_challenged(self, held: Tally, other: Tally) -> Bool {
  other.overrules(held) or (@set_bars is not none and held.yields_to(other))
}

fn Tracker.all_guesses(self) -> List<Size?> {
  claim every each in result { @has_guess(each) }

  List.filled_by(@rivals.size + 1, index => Size.of(index - 1))
}

// A guess with no slip keeps the lead, since the pupil may go on to play the whole piece.
fn Tracker.next_leader(self, all: [Standing]) -> Size {
  require not all.is_empty()
  claim result < all.size

  usual = likeliest(all)
  if all[usual].cost.penalty == 0 { return usual }
  @in_place_of(all[usual], all) else usual
}

// This is a rival if the leader only has its place for having no slip.
fn Tracker.favored_now(self) -> Size? {
  claim @has_guess(result)

  if @set_bars is none { return none }
  @favored(none, @all_guesses(), guess => guess.standing())
}

fn Tracker.favored_to_stop(self, parts: Parts, usual: Size?) -> Size? {
  proved require @has_guess(usual)
  claim @has_guess(result)
  claim if @is_flawless() and @progress().is_at_end(parts.whole) { result == usual }

  if @has_played_the_piece(parts) { return usual }
  pool = if @guess(usual).can_end_drill() { @drill_enders() } else { @all_guesses() }
  @favored(usual, pool, guess => guess.standing_if_stopped())
}

// `counts` is the rest of the candidate's tally, with this move.
fn Tracker.landings_of(
  self,
  bars: SetBars,
  parts: Parts,
  spacing: Spacing,
  of: Candidate,
  counts: Tally,
) -> Landings {
  proved require @fits(parts) and @can_make(parts, of)

  before = @guess(of.parent)
  chord = parts.without(of.resting).chords[of.move.to.next - 1]
  if before.place.next == 0 {
    if counts.may_start_late { return Landings {} }
    return Landings.at_start(bars, chord, @left_off_at is not none)
  }

  var landings = before.tally.landings
  if not bars.has(chord.bar) { landings.keeps_to_set = false }
  if of.move.jump_back is some(jump) {
    landings.add_jump(before.reach_of(parts, of.resting, jump), spacing)
    landings.go_back_to(bars, chord)
  } else if counts.jumps > before.tally.jumps {
    left = parts.without(before.resting).chords[before.place.next - 1]
    landings.add_skip(bars.has(left.bar) and not bars.has(chord.bar), spacing)
  }

  landings
}

fn silence_after(before: Silence?, parts: Parts, key: Key, of: Candidate) -> Silence? {
  proved require of.is_inside(parts)

  if of.resting is not none { return none }
  chord = parts.whole.chords[of.move.to.next - 1]
  if of.move.jump_back is not none { return Silence.begun_by(parts, chord, key) }
  (try before).after(parts, chord, key)
}

// Whether a start at this chord is inside the bar where some other hands' part begins. A report may
// find that those hands were playing, and then it has omissions that this reading hasn't counted.
fn may_start_late(parts: Parts, resting: Hand?, chord: Chord) -> Bool {
  not chord.starts_bar
    and chord.bar_index > 0
    and parts.others(resting).any(other => parts.without(other).chords[0].bar == chord.bar)
}

// The jump is in the part that's played while `resting` rests. It goes by bars whether that repeats
// the latest one, since other hands may have made that.
fn Guess.reach_of(self, parts: Parts, resting: Hand?, jump: JumpBack) -> Reach {
  proved require @fits(parts) and jump.end <= parts.without(resting).chords.size

  (from, to) = ends_of(jump, parts.without(resting))
  if @latest_jump_back is some(latest) {
    (left, reached) = ends_of(latest, parts.without(@resting))
    if (left.bar, reached.bar) == (from.bar, to.bar) { return :repeat }
  }

  if from.bar_index - to.bar_index <= 1 { :near } else { :far }
}

fn ends_of(jump: JumpBack, part: Score) -> (Chord, Chord) {
  proved require jump.end <= part.chords.size

  (part.chords[jump.end - 1], part.chords[jump.start])
}

// Like playing that's correct from the beginning, right notes from the set bars pay nothing for
// their timing.
fn Guess.cost_after(self, move: Move) -> Cost {
  is_spared = move.cost.penalty == 0 and @tally.is_right_from_set()
  @cost.after(if is_spared { Move { ..move, straddles: false } } else { move })
}

// What this guess counts as having paid, if it jumps in place of the usual one. The set bars may
// choose a dearer guess to jump from, but that mustn't make the jump any less likely.
fn Guess.cost_in_place_of(self, usual: Guess) -> Cost {
  dearer = @standing_if_stopped().cost.penalty - usual.standing_if_stopped().cost.penalty
  if dearer <= 0 { @cost } else { Cost { ..@cost, penalty: max(@cost.penalty - dearer, 0) } }
}
