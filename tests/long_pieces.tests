// Finding the place in pieces of hundreds of bars. hosts/c/test_practice.py has longer ones.

import random
import ../src/keys { Key }
import ../src/score { WrittenNote }
import ./helpers/music { Music, Pass, is_followed, pass }

// Each bar has eight quavers, with the same bass under a tune whose passages all differ.
fn long_piece(bar_count: Int) -> Music {
  var rng = random.new(1), notes = List<WrittenNote>()
  for onset in 0..8 * bar_count {
    notes.push(WrittenNote { bar: onset / 8, onset, key: if onset % 2 == 0 { 48 } else { 55 } })
    notes.push(WrittenNote { bar: onset / 8, onset, key: Key(60 + rng.below(24)) })
  }

  Music { notes }
}

test "a pupil can begin near the end of a piece of 300 bars" {
  expect is_followed(long_piece(300), [pass(:both, 280, 283)])
}

test "passages are found wherever they are, however long the piece is" (seed: u64) {
  var rng = random.new(seed), passes = List<Pass>()
  bar_count = [10, 100, 500][rng.below(3)]
  for _ in 0..3 {
    first = rng.below(bar_count - 1)
    is_next = passes.last()?.last == first - 1
    pause = if is_next { 300ms } else { [300ms, 3s, 30s][rng.below(3)] }
    passes.push(pass(:both, first, first + 1, pause))
  }

  expect is_followed(long_piece(bar_count), passes)
}
