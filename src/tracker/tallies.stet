// Works out a candidate's tally, from that of the guess which it extends.

part of tracker

fn Tracker.tally_of(self, parts: Parts, press: Press, spacing: Spacing, of: Candidate) -> Tally {
  proved require @fits(parts) and @can_make(parts, of)

  before = @guess(of.parent)
  var counts = before.tally
  before.count_move(edit counts, parts, press, spacing, of)
  if before.place.next == 0 and @left_off_at is some(onset) {
    counts.start.place = start_at(of.move.to.next - 1, parts.without(of.resting).first_from(onset))
  }

  if @set_bars is some(bars) {
    counts.landings = @landings_of(bars, parts, spacing, of, counts)
    counts.hands.silence = silence_after(counts.hands.silence, parts, press.key, of)
  }

  counts
}

// Adds the candidate's move to a copy of this guess's tally.
fn Guess.count_move(
  self,
  edit counts: Tally,
  parts: Parts,
  press: Press,
  spacing: Spacing,
  of: Candidate,
) {
  proved require @fits(parts) and of.is_inside(parts)

  part = parts.without(of.resting)
  if of.resting == @resting or @place.next == 0 {
    counts.add(part, @place, of.move, press, spacing)
  } else {
    counts.add_change(parts.without(@resting), @place, part, of.move, press, spacing)
  }

  chord = part.chords[of.move.to.next - 1]
  if of.resting is not none
      and not chord.keys.has(press.key)
      and parts.whole.has_key(chord.onset, press.key) {
    counts.mark_resting_key()
  }

  if @place.next == 0 {
    counts.start.may_be_late = may_start_late(parts, of.resting, chord)
  }

  if of.cost.penalty == 0 and of.move.to.next == part.chords.size and of.move.to.due.is_empty() {
    counts.start.has_whole_part = true
  }
}

// Whether a start at this chord is inside the bar where some other hands' part begins. A report may
// find that those hands were playing, and then it has omissions that this reading hasn't counted.
fn may_start_late(parts: Parts, resting: Hand?, chord: Chord) -> Bool {
  not chord.starts_bar
    and chord.bar_index > 0
    and parts.others(resting).any(other => parts.without(other).chords[0].bar == chord.bar)
}

// `counts` is the rest of the candidate's tally, with this move.
fn Tracker.landings_of(
  self,
  bars: SetBars,
  parts: Parts,
  spacing: Spacing,
  of: Candidate,
  counts: Tally,
) -> Landings {
  proved require @fits(parts) and @can_make(parts, of)

  before = @guess(of.parent)
  chord = parts.without(of.resting).chords[of.move.to.next - 1]
  if before.place.next == 0 {
    if counts.start.may_be_late { return Landings {} }
    return Landings.at_start(bars, chord, @left_off_at is not none)
  }

  var landings = before.tally.landings
  if not bars.has(chord.bar) { landings.keeps_to_set = false }
  if of.move.jump_back is some(jump) {
    landings.add_jump(before.reach_of(parts, of.resting, jump), spacing)
    landings.go_back_to(bars, chord)
  } else if counts.faults.jumps > before.tally.faults.jumps {
    left = parts.without(before.resting).chords[before.place.next - 1]
    landings.add_skip(bars.has(left.bar) and not bars.has(chord.bar), spacing)
  }

  landings
}

// The jump is in the part that's played while `resting` rests. It goes by bars whether that repeats
// the latest one, since other hands may have made that.
fn Guess.reach_of(self, parts: Parts, resting: Hand?, jump: JumpBack) -> Reach {
  proved require @fits(parts) and jump.end <= parts.without(resting).chords.size

  (from, to) = ends_of(jump, parts.without(resting))
  if @latest_jump_back is some(latest) {
    (left, reached) = ends_of(latest, parts.without(@resting))
    if (left.bar, reached.bar) == (from.bar, to.bar) { return :repeat }
  }

  if from.bar_index - to.bar_index <= 1 { :near } else { :far }
}

fn ends_of(jump: JumpBack, part: Score) -> (Chord, Chord) {
  proved require jump.end <= part.chords.size

  (part.chords[jump.end - 1], part.chords[jump.start])
}

fn silence_after(before: Silence?, parts: Parts, key: Key, of: Candidate) -> Silence? {
  proved require of.is_inside(parts)

  if of.resting is not none { return none }
  chord = parts.whole.chords[of.move.to.next - 1]
  if of.move.jump_back is not none { return Silence.begun_by(parts, chord, key) }
  (try before).after(parts, chord, key)
}
