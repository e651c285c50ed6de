// The explanations of a press in which other hands take over. A move is from a place in the part
// that was being played, which is `before`, to one in the part that's played `after` the change.

import ./keys { Key }
import ./moves { Cost, Move, Place, Spacing, stopping_cost, total }
import ./score { Chord, Score }

// Pupils seldom change hands unless they stop and go back. These were tuned on simulated pupils.
const onward_cost = 14

const jump_cost = 4

// These find a drill that has a slip in it. Its second pass costs more than a change with no jump,
// so that going onward isn't made into a drill. Its last is all but sure to come, but the two cost
// more than one jump, so that a stop inside a chord isn't either.
pub const second_pass_cost = 15

pub const last_pass_cost = 1

// Returns the explanations in which the change comes at the next bar line, with no jump.
// It doesn't look further ahead than `budget` would pay for.
pub fn onward(
  before: Score,
  from: Place,
  after: Score,
  key: Key,
  spacing: Spacing,
  budget: Int,
) -> List<Move> {
  require from.next <= before.chords.size
  claim every move in result {
    move.is_inside(after) and (from.next == 0 or move.cost.penalty > 0)
  }

  // The playing may begin with any hands.
  last = Size.of(from.next - 1) else return moves.onward(after, Place {}, key, spacing)

  if budget < onward_cost { return [] }
  penalty = total(onward_cost, moves.leaving_cost(from, before.rest_of_bar(last)))
  next = after.first_after_bar(before.chords[last].bar)
  moves.onward(after, Place { next }, key, spacing, budget - penalty)
    .filter(move => move.to.next > next)
    .map(move => dearer_by(penalty, move))
}

// Returns the explanations in which the pupil starts again somewhere else.
pub fn jumps(before: Score, from: Place, after: Score, key: Key, spacing: Spacing) -> List<Move> {
  require from.next <= before.chords.size
  claim every move in result { move.is_inside(after) and move.cost.penalty > 0 }

  last = Size.of(from.next - 1) else return moves.jumps(after, Place {}, key, spacing)
  penalty = total(jump_cost, stopping_cost(from))

  // Hands that finish a bar leave all of it behind, though the others may have later notes in it.
  Chord { bar, onset, .. } = before.chords[last]
  next = if before.ends_bar(last) {
    after.first_after_bar(bar)
  } else {
    after.first_from(onset + 1)
  }

  moves.jumps(after, Place { next }, key, spacing).map(move => dearer_by(penalty, move))
}

// Returns the explanations in which the pupil leaves their bar, and goes back to `first_bar` for a
// drill's next pass. That costs `cost`, apart from any slips.
pub fn next_pass(
  before: Score,
  from: Place,
  after: Score,
  first_bar: Int,
  key: Key,
  cost: Size,
  budget: Int,
) -> List<Move> {
  require 0 < from.next <= before.chords.size, cost > 0
  claim every move in result { move.is_inside(after) and move.cost.penalty > 0 }

  if budget < cost { return [] }
  penalty = total(cost, moves.leaving_cost(from, before.rest_of_bar(from.next - 1)))
  next = after.find_bar(first_bar) else return []
  end = after.first_after_bar(before.chords[from.next - 1].bar)
  moves.onward(after, Place { next }, key, :after_long_pause, budget - penalty)
    .filter(move => next < move.to.next <= end)
    .map(move => move.again(end, penalty))
}

fn dearer_by(penalty: Size, move: Move) -> Move {
  Move { ..move, cost: Cost { ..move.cost, penalty: total(move.cost.penalty, penalty) } }
}
