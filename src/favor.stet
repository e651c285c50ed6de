// Lets the set bars choose among the guesses. They make no start or jump cheaper, so a guess is
// first chosen as usual, and only gives way to one that fits at least as well.

part of tracker

// Returns the guess that the set bars would take in place of this one, or else this one.
fn Tracker.favored(self, usual: Size?, pool: [Size?], standing: fn(Guess) -> Standing) -> Size? {
  proved require @has_guess(usual) and every each in pool { @has_guess(each) }
  claim @has_guess(result)

  all = pool.map(each => standing(@guess(each)))
  pool[favored_over(standing(@guess(usual)), all) else return usual]
}

fn Tracker.all_guesses(self) -> List<Size?> {
  claim every each in result { @has_guess(each) }

  List.filled_by(@rivals.size + 1, index => Size.of(index - 1))
}

// A guess with no slip keeps the lead, since the pupil may go on to play the whole piece.
fn Tracker.next_leader(self, all: [Standing]) -> Size {
  require not all.is_empty()
  claim result < all.size

  usual = likeliest(all)
  if @set_bars is none or all[usual].cost.slips == 0 { return usual }
  favored_over(all[usual], all) else usual
}

// This is a rival if the leader only has its place for having no slip.
fn Tracker.favored_now(self) -> Size? {
  claim @has_guess(result)

  if @set_bars is none { return none }
  @favored(none, @all_guesses(), guess => guess.standing())
}

fn Tracker.favored_to_stop(self, parts: Parts, usual: Size?) -> Size? {
  proved require @has_guess(usual)
  claim @has_guess(result)
  claim if @is_flawless() and @progress().is_at_end(parts.whole) { result == usual }

  if @set_bars is none or @has_played_the_piece(parts) { return usual }
  pool = if @guess(usual).can_end_drill() { @drill_enders() } else { @all_guesses() }
  @favored(usual, pool, guess => guess.standing_if_stopped())
}

fn Tracker.landings_of(self, bars: SetBars, parts: Parts, of: Candidate) -> Landings {
  proved require @fits(parts) and @can_make(parts, of)

  before = @guess(of.parent)
  chord = parts.without(of.resting).chords[of.move.to.next - 1]
  if before.place.next == 0 {
    return Landings.at_start(bars, chord, @left_off_at is not none)
  }

  var landings = before.tally.landings
  if not bars.has(chord.bar) { landings.keeps_to_set = false }
  landings
}

// Like playing that's correct from the beginning, right notes from the set bars pay nothing for
// their timing.
fn Guess.cost_after(self, move: Move) -> Cost {
  is_spared = move.cost.slips == 0 and @tally.is_right_from_set()
  @cost.after(if is_spared { Move { ..move, straddles: false } } else { move })
}
