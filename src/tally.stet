// Chooses among readings of the playing. The cheapest is taken, unless another fits at least as
// well and spreads fewer played chords. Costs can't say that, since they weigh faults by how likely
// they are, and a straddle is free until the first slip.

import ./keys { Key }
import ./moves { Cost, Move, Place, Spacing }
import ./score { Score }

// The faults that a reading would put in the reports.
pub data Tally {
  extras: Int = 0,
  // These leave out the keys that are still due in the chord that's being played.
  omissions: Int = 0,
  jumps: Int = 0,
  // How often a played chord has run on from one written chord into another.
  straddles: Int = 0,
}

pub data Standing { cost: Cost, tally: Tally }

// Correct playing from the beginning never gives way, whatever its timing.
pub fn Standing.gives_way_to(self, other: Tally) -> Bool {
  @cost.slips > 0
    and other.straddles < @tally.straddles
    and other.extras <= @tally.extras
    and other.omissions <= @tally.omissions
    and other.jumps <= @tally.jumps
}

// Returns the position of the cheapest, or else of the best that it gives way to.
pub fn likeliest(all: [Standing]) -> Size {
  require not all.is_empty()

  cheapest = all.find_min_by(each => each.cost.rank()) else never
  best = all.find_min_by(each => {
    (not all[cheapest].gives_way_to(each.tally), each.tally.straddles, each.cost.rank())
  }) else never

  if all[cheapest].gives_way_to(all[best].tally) { best } else { cheapest }
}

// Adds a press, which `move` explains.
pub fn Tally.add(edit self, score: Score, from: Place, move: Move, key: Key, spacing: Spacing) {
  require from.next <= score.chords.size, 0 < move.to.next <= score.chords.size

  if move.to.next == from.next and move.jump_back is none {
    if not from.due.has(key) { raise(edit @extras, 1) }
    return
  }

  @leave(from)
  chord = score.chords[move.to.next - 1]
  if not chord.keys.has(key) { raise(edit @extras, 1) }
  if spacing is :together { raise(edit @straddles, 1) }

  // As in a report, a move that's forward by up to one bar is no jump, whatever it cost.
  if from.next == 0 {
    if chord.bar_index == 0 { raise(edit @omissions, chord.notes_before) }
  } else if move.to.next > from.next
      and chord.bar_index - score.chords[from.next - 1].bar_index <= 1 {
    raise(edit @omissions, chord.notes_before - score.chords[from.next].notes_before)
  } else {
    raise(edit @jumps, 1)
  }
}

// Gives up the rest of the chord that's being played.
pub fn Tally.leave(edit self, place: Place) { raise(edit @omissions, place.due.count()) }

fn raise(edit count: Int, amount: Int) {
  count = count.checked_add(amount) else panic("no pupil makes 2^63 faults")
}
