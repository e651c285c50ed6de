// The ways in which one key press can be explained, and how unlikely each of them is.

import ./correct { Progress, after_key }
import ./keys { Key, KeySet, no_keys }
import ./score { Score }

// How soon a press came after the one before. Presses that come together are one played chord.
// Each pass of a drill begins after a long pause.
pub type Spacing = together | apart | after_pause | after_long_pause

pub fn spacing_of(gap: Duration) -> Spacing {
  if gap <= 70ms { return :together }
  if gap < 1s { :apart } else if gap < 2s { :after_pause } else { :after_long_pause }
}

// Where the pupil is in the score. The default is before its first chord.
pub data Place {
  // The chord after the one that's being played.
  next: Size = 0,
  // The keys of the chord that's being played which haven't been pressed yet.
  due: KeySet = no_keys,
  // How many of those keys may have been replaced by wrong ones.
  stand_ins: Size = 0,
}

// How unlikely a reading is. `penalty` weighs its slips, its jumps and any start elsewhere, so it's
// 0 only for playing that's correct from the beginning. `tie_break` chooses among equal penalties.
pub data Cost { penalty: Size = 0, tie_break: Size = 0 }

pub fn Cost.rank(self) -> (Size, Size) { (@penalty, @tie_break) }

// The pupil goes back to the chord `start`, when the one before `end` was the last that they began.
pub data JumpBack { start: Size, end: Size } where start < end

pub data Move {
  to: Place,
  cost: Cost,
  jump_back: JumpBack? = none,
  // Whether it spreads one played chord over two written ones.
  straddles: Bool = false,
}

pub spec fn Place.progress(self) -> Progress { Progress { next: @next, due: @due } }

pub spec fn Move.is_inside(self, score: Score) -> Bool {
  0 < @to.next <= score.chords.size and ends_inside(@jump_back, score)
}

pub spec fn ends_inside(jump_back: JumpBack?, score: Score) -> Bool {
  if jump_back is some(jump) { jump.end <= score.chords.size }
}

// Whether this is the move that a correct performance makes.
pub spec fn Move.is_right(self, score: Score, from: Place, key: Key) -> Bool {
  after_key(score, from.progress(), key) == @to.progress()
    and @to.stand_ins == 0
    and @jump_back is none
}

// The other costs are sized against this one. They were tuned on simulated pupils.
const extra_cost = 10

const straddle_cost = 6

const repeat_cost = 5

// This is for leaving a chord whose missing notes all had wrong ones in their place.
pub const stand_in_cost = 1

// A guess that's this much dearer than the best one is given up.
pub const margin = 36

// Returns what a guess costs once it has made this move. Timing only counts against a guess that
// has already slipped, so a rolled chord or a fast run can't spoil a correct performance.
pub fn Cost.after(self, move: Move) -> Cost {
  claim (result.penalty == 0) == (@penalty == 0 and move.cost.penalty == 0)

  penalty = total(@penalty, move.cost.penalty)
  timing = if move.straddles and penalty > 0 { straddle_cost } else { 0 }
  Cost { penalty: total(penalty, timing), tie_break: total(@tie_break, move.cost.tie_break) }
}

pub fn total(a: Size, b: Size) -> Size {
  Size.of(a + b) else panic("no pupil plays long enough for a cost to reach 2^56")
}

// Returns the explanations in which the pupil stays on their chord or carries on from it.
// It doesn't look further ahead than `budget` would pay for.
pub fn onward(
  score: Score,
  from: Place,
  key: Key,
  spacing: Spacing,
  budget: Int = margin,
) -> List<Move> {
  require from.next <= score.chords.size
  claim every move in result { move.is_inside(score) }

  // A right key can always be explained with no penalty, and in only one way.
  claim every move in result {
    if move.cost.penalty == 0 and from.stand_ins == 0 { move.is_right(score, from, key) }
  }

  claim if after_key(score, from.progress(), key) is not none
      and (from.next > 0 or from.due.is_empty())
      and budget >= 0 {
    any move in result { move.cost.penalty == 0 }
  }

  var moves = List<Move>()
  if from.next > 0 { moves.push(stay(from, key, spacing)) }

  var omitted = unplayed(from)
  for index in from.next..score.chords.size {
    invariant if from.next > 0 and from.due.has(key) {
      moves.size > 0 and moves[0].cost.penalty == 0
    }

    invariant if index > from.next
        and from.due.is_empty()
        and score.chords[from.next].keys.has(key) {
      any move in moves { move.cost.penalty == 0 }
    }

    chord = score.chords[index]
    is_complete = index == from.next and from.due.is_empty()
    penalty = if is_complete { 0 } else { omission_cost(omitted) }
    if penalty > budget { break }

    if index == from.next or chord.keys.has(key) {
      move = enter(score, index, key, Cost { penalty })
      moves.push(Move { ..move, straddles: spacing is :together })
    } else if spacing is not :together and penalty + straddle_cost + extra_cost <= budget {
      // A wrong note may also begin a later chord. That's only worth it to avoid a straddle, should
      // the rest of that chord come with it, so it costs as much as one.
      moves.push(enter(score, index, key, Cost { penalty: penalty + straddle_cost }))
    }

    omitted += chord.keys.count()
  }

  moves
}

// Returns the one explanation that has no penalty, or none if this isn't a right key.
pub fn right(score: Score, from: Place, key: Key, spacing: Spacing) -> Move? {
  require from.next <= score.chords.size
  claim result?.to.progress() == after_key(score, from.progress(), key)

  if from.due.has(key) { return stay(from, key, spacing) }
  chord = try score.chords.get(from.next)
  if not from.due.is_empty() or not chord.keys.has(key) { return none }
  Move { ..enter(score, from.next, key, Cost {}), straddles: spacing is :together }
}

// Makes a move into the beginning of another pass at a passage, whose chords stop before `end`.
pub fn Move.again(self, end: Size, penalty: Size = repeat_cost) -> Move {
  require 0 < @to.next <= end

  cost = Cost { ..@cost, penalty: total(@cost.penalty, penalty) }
  Move { ..self, cost, jump_back: JumpBack { start: @to.next - 1, end } }
}

// Returns the explanations in which the pupil starts again somewhere else.
pub fn jumps(score: Score, from: Place, key: Key, spacing: Spacing) -> List<Move> {
  require from.next <= score.chords.size
  claim every move in result { move.is_inside(score) and move.cost.penalty > 0 }
  claim not result.is_empty()

  var moves = List<Move>()
  for index, chord in score.chords {
    if chord.starts_bar or chord.keys.has(key) {
      penalty = stopping_cost(from) + jump_cost(score, from, index, spacing)
      var move = enter(score, index, key, Cost { penalty, tie_break: (index - from.next).abs() })
      if index < from.next { move.jump_back = JumpBack { start: index, end: from.next } }
      moves.push(move)
    }
  }

  moves
}

// Returns the explanation in which the pupil makes their latest jump back once more, if they've
// come to where it was from. Repeating a passage is likelier than any new jump.
pub fn repeat_jump(
  score: Score,
  from: Place,
  latest: JumpBack?,
  key: Key,
  spacing: Spacing,
) -> Move? {
  require from.next <= score.chords.size
  claim if result is some(move) { move.is_inside(score) and move.cost.penalty > 0 }

  jump = try latest
  if from.next != jump.end { return none }
  penalty = stopping_cost(from) + repeat_cost + haste_cost(spacing)
  Move { ..enter(score, jump.start, key, Cost { penalty }), jump_back: jump }
}

// The cost of the notes that would be left out if the pupil stopped here.
pub fn stopping_cost(place: Place) -> Size { leaving_cost(place, 0) }

// The same, if they also left out this many notes of later chords.
pub fn leaving_cost(place: Place, later: Size) -> Size {
  count = total(unplayed(place), later)
  if count == 0 { 0 } else { omission_cost(count) }
}

fn unplayed(place: Place) -> Size { max(place.due.count() - place.stand_ins, 0) }

fn stay(from: Place, key: Key, spacing: Spacing) -> Move {
  // A stray note on its own is more often a try at the next chord than a part of this one.
  lateness = if spacing is :together { 0 } else if from.due.has(key) { 1 } else { 2 }
  press(from, key, Cost { tie_break: lateness })
}

fn enter(score: Score, index: Size, key: Key, cost: Cost) -> Move {
  require index < score.chords.size

  press(Place { next: index + 1, due: score.chords[index].keys }, key, cost)
}

// Plays a key in the chord at `place`, which it cost `cost` to reach.
fn press(place: Place, key: Key, cost: Cost) -> Move {
  is_extra = not place.due.has(key)
  due = place.due.minus(key)
  stand_ins = min(place.stand_ins + if is_extra { 1 } else { 0 }, due.count())
  penalty = if is_extra { total(cost.penalty, extra_cost) } else { cost.penalty }
  Move { to: Place { ..place, due, stand_ins }, cost: Cost { ..cost, penalty } }
}

// The cost of moving on early. `count` leaves out the notes that wrong ones stood in for, since
// those have been paid for. Notes tend to be dropped in groups, so the first is the dearest.
fn omission_cost(count: Size) -> Size {
  if count == 0 { stand_in_cost } else { total(5, count) }
}

// Pupils mostly stop, and then go back to the start of a nearby bar or of the piece.
fn jump_cost(score: Score, from: Place, index: Size, spacing: Spacing) -> Size {
  require from.next <= score.chords.size, index < score.chords.size

  target = score.chords[index]
  mid_bar = if target.starts_bar { 0 } else { 5 }
  if from.next == 0 { return 12 + mid_bar }

  distance = if index >= from.next {
    22
  } else if index == 0 and from.next == score.chords.size {
    12
  } else if score.chords[from.next - 1].bar_index - target.bar_index <= 1 {
    14
  } else if index == 0 {
    16
  } else {
    18
  }

  distance + mid_bar + haste_cost(spacing)
}

table haste_cost(spacing: Spacing) -> Size {
  :after_pause or :after_long_pause => 0
  :apart                            => 5
  :together                         => 16
}
