// Says which guess is taken: to lead, to name the likely bar, or if the playing stops here.

part of tracker

// A guess with no penalty keeps the lead, since the pupil may go on to play the whole piece.
fn Tracker.next_leader(self, all: [Standing]) -> Size {
  require not all.is_empty()
  claim result < all.size

  usual = likeliest(all)
  if all[usual].cost.penalty == 0 { return usual }
  in_place_of(all[usual].tally, all, rounds_for(@set_bars)) else usual
}

// Returns the guess for `likely_bar`. A leader with no penalty has skipped the later rounds, so
// they may take a rival here. With no bars set, they could only overrule it for having a wait.
// That's left until the playing stops, so a correct opening with a stop in a chord stays the likely
// bar, and no rival has to be looked at.
fn Tracker.favored_now(self) -> GuessId {
  claim @has_guess(result)

  if @set_bars is none { return :leader }
  @favored(:leader, @all_guesses(), guess => guess.standing())
}

fn Tracker.likeliest_to_stop(self, parts: Parts) -> GuessId {
  claim @has_guess(result)
  claim if @is_flawless() and @progress().is_at_end(parts.whole) { result is :leader }

  @favored_to_stop(parts, @usual_to_stop(parts))
}

fn Tracker.has_played_the_piece(self, parts: Parts) -> Bool {
  @leader.is_perfect(parts) and @leader.resting is none
}

// The leader may only be ahead because it hasn't yet paid for the rest of its chord. And keys
// that spell all of one part are taken as that, even if they also begin a longer one.
fn Tracker.usual_to_stop(self, parts: Parts) -> GuessId {
  claim @has_guess(result)
  claim if @is_flawless() and @progress().is_at_end(parts.whole) { result is :leader }

  if @has_played_the_piece(parts) { return :leader }

  // If they spell both hands' parts, the played chords may show which was meant.
  perfect = @guesses_where(guess => guess.is_perfect(parts))
  if perfect.find_min_by(each => @guess(each).misfit()) is some(at) { return perfect[at] }

  // Keys that fit a drill to the end of its last pass are taken as that.
  enders = @drill_enders()
  if not enders.is_empty() {
    return enders[likeliest(enders.map(each => @guess(each).standing_if_stopped()))]
  }

  all = @all_guesses()
  all[likeliest(all.map(each => @guess(each).standing_if_stopped()))]
}

fn Guess.misfit(self) -> (Bool, Int, Size) {
  (@tally.has_wait(), @tally.timing.straddles, @cost.tie_break)
}

fn Tracker.favored_to_stop(self, parts: Parts, usual: GuessId) -> GuessId {
  proved require @has_guess(usual)
  claim @has_guess(result)
  claim if @is_flawless() and @progress().is_at_end(parts.whole) { result == usual }

  if @has_played_the_piece(parts) { return usual }
  pool = if @guess(usual).can_end_drill() { @drill_enders() } else { @all_guesses() }
  @favored(usual, pool, guess => guess.standing_if_stopped())
}

// Returns the guess that the later rounds take in place of the usual one, or else the usual one.
fn Tracker.favored(
  self,
  usual: GuessId,
  pool: [GuessId],
  standing: fn(Guess) -> Standing,
) -> GuessId {
  proved require @has_guess(usual) and every each in pool { @has_guess(each) }
  claim @has_guess(result)

  // Usually there's no other, and it's much quicker to find that out than to list them all.
  held = standing(@guess(usual)).tally
  rounds = rounds_for(@set_bars)
  if not pool.any(each => is_challenged_by(held, standing(@guess(each)).tally, rounds)) {
    return usual
  }

  all = pool.map(each => standing(@guess(each)))
  pool[in_place_of(held, all, rounds) else return usual]
}
