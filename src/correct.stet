// What it means to play correctly. Only claims use this, and it says nothing of costs or timing.

import ./keys { Key, KeySet, no_keys }
import ./midi { Press }
import ./score { Score }

// How far a correct performance has got. It has begun the chords before `next`, and the last of
// those still lacks the keys in `due`.
pub spec data Progress { next: Int, due: KeySet }

pub spec fn beginning() -> Progress { Progress { next: 0, due: no_keys } }

// A right key is any that the chord still lacks, or once that's complete, any in the next chord.
// Returns none for a wrong one.
pub spec fn after_key(score: Score, from: Progress, key: Key) -> Progress? {
  if from.due.has(key) {
    return Progress { next: from.next, due: from.due.minus(key) }
  }

  chord = try score.chords.get(from.next)
  if not from.due.is_empty() or not chord.keys.has(key) { return none }
  Progress { next: from.next + 1, due: chord.keys.minus(key) }
}

pub spec fn Progress.is_at_end(self, score: Score) -> Bool {
  @next == score.chords.size and @due.is_empty()
}

// Returns the bars that a correct performance has left behind, once it has begun the chords before
// `next`.
pub spec fn bars_left(score: Score, next: Int) -> [Int] {
  if next <= 1 or next > score.chords.size { return [] }
  bar = score.chords[next - 2].bar
  bars_left(score, next - 1) + if score.chords[next - 1].bar == bar { [] } else { [bar] }
}

// Of the bars that it has left, returns those whose reports don't wait for the first three's tempo.
pub spec fn bars_timed(left: [Int]) -> [Int] {
  if left.size < 3 { [] } else { left }
}

// Returns each bar that has notes, in order.
pub spec fn all_bars(score: Score) -> [Int] {
  bars_left(score, score.chords.size) + [score.chords[score.chords.size - 1].bar]
}

// Returns how far these presses get, or none if any of them is wrong.
pub spec fn after_presses(score: Score, from: Progress, presses: [Press]) -> Progress? {
  last = presses.last() else return from
  after_key(score, try after_presses(score, from, presses[..presses.size - 1]), last.key)
}

pub proof fn presses_in_two_parts(score: Score, from: Progress, first: [Press], rest: [Press]) {
  claim after_presses(score, from, first + rest) == match after_presses(score, from, first) {
    some(middle) => after_presses(score, middle, rest)
    none => none
  }

  if rest.size > 0 {
    presses_in_two_parts(score, from, first, rest[..rest.size - 1])
  }
}

// `all_bars` is what its comment says.
pub proof fn all_bars_are_listed_once(score: Score) {
  bars = all_bars(score)
  claim every bar: Int {
    bars.has(bar) == any chord in score.chords { chord.bar == bar }
  }

  claim every index in 1..bars.size { bars[index - 1] < bars[index] }

  bars_so_far(score, score.chords.size)
}

proof fn bars_so_far(score: Score, next: Int) {
  require 1 <= next <= score.chords.size

  bars = bars_left(score, next) + [score.chords[next - 1].bar]
  claim every bar: Int {
    bars.has(bar) == any chord in score.chords[..next] { chord.bar == bar }
  }

  claim every index in 1..bars.size { bars[index - 1] < bars[index] }

  if next > 1 { bars_so_far(score, next - 1) }
}
