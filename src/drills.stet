// Says which drills some presses fit with the right notes. A drill is three passes at the same
// bars, each after a long pause: one hand alone, the other alone, and then both.

import ./keys { Key }
import ./moves { Move, Place, Spacing }
import ./parts { Parts }
import ./score { Hand }

// Bars with no notes aren't counted.
pub const max_bars = 4

pub data Drill { first_onset: Size, last_bar: Int, rests_first: Hand }

type Pass = first | second | last

// How far the presses have got in a drill. `move` explains the latest of them, and `end` is the
// chord after the passage. Both are in the part that this pass plays.
pub type Fit { pub readonly drill: Drill, pass: Pass, pub readonly move: Move, end: Size }

pub fn Fit.resting(self) -> Hand? { @drill.resting_in(@pass) }

pub spec fn Fit.is_inside(self, parts: Parts) -> Bool { @move.is_inside(parts.without(@resting())) }

fn Drill.resting_in(self, pass: Pass) -> Hand? {
  match pass {
    :first => @rests_first
    :second => @rests_first.other()
    :last => none
  }
}

// Returns the drills that would begin with this key, after a long pause.
pub fn begun_by(parts: Parts, key: Key) -> List<Fit> {
  claim every fit in result { fit.is_inside(parts) }

  if not Hand.all.all(hand => parts.can_rest(hand)) { return [] }

  var fits = List<Fit>()
  bars = parts.whole.chords.filter(chord => chord.starts_bar)
  for index, first in bars {
    for rests_first in Hand.all {
      for last in bars[index..].first_items(max_bars) {
        drill = Drill { first_onset: first.onset, last_bar: last.bar, rests_first }
        if drill.begin(parts, key) is some(fit) { fits.push(fit) }
      }
    }
  }

  fits
}

// Returns none unless the drill's first pass can begin with this key.
pub fn Drill.begin(self, parts: Parts, key: Key) -> Fit? {
  claim if result is some(fit) { fit.is_inside(parts) }

  @begin_pass(parts, :first, key)
}

fn Drill.begin_pass(self, parts: Parts, pass: Pass, key: Key) -> Fit? {
  claim if result is some(fit) { fit.is_inside(parts) }

  part = parts.without(@resting_in(pass))
  before = Place { next: part.first_from(@first_onset) }
  move = try moves.right(part, before, key, :after_long_pause)
  end = part.first_after_bar(@last_bar)
  if move.to.next > end { return none }
  Fit { drill: self, pass, move: if pass is :first { move } else { move.again(end) }, end }
}

// Returns none if the drill doesn't go on with this press. The last pass may carry on for ever.
pub fn Fit.after(self, parts: Parts, key: Key, spacing: Spacing) -> Fit? {
  proved require @is_inside(parts)
  claim if result is some(fit) { fit.is_inside(parts) }

  if @pass is :last or not @has_played_the_passage() {
    return Fit { ..self, move: try moves.right(parts.without(@resting()), @move.to, key, spacing) }
  }

  if spacing is not :after_long_pause { return none }
  @drill.begin_pass(parts, if @pass is :first { :second } else { :last }, key)
}

pub fn Fit.is_first_pass(self) -> Bool {
  claim if result { @resting() is not none }

  @pass is :first
}

pub fn Fit.is_complete(self) -> Bool { @pass is :last and @has_played_the_passage() }

fn Fit.has_played_the_passage(self) -> Bool {
  @move.to.next > @end or (@move.to.next == @end and @move.to.due.is_empty())
}
