// A passage that's played again and again with the right notes, and with any hands. It's two
// bars or more, since one hand and then the other in a single bar may be both, with a stop.

import random
import ../src/keys { Key }
import ../src/score { Hand, WrittenNote }
import ./helpers/music { Hands, Music, Pass, expect_clean, pass, passes_at }
import ./helpers/pieces { the_minuet }

const bar_count = 6

// No key is written twice, and each hand has a rhythm of its own.
fn unlike_notes(edit rng: random.Rng) -> Music {
  var notes = List<WrittenNote>()
  for bar in 1..=bar_count {
    for hand in Hand.all {
      for quaver in rng.sample([0, 1, 2, 3, 4, 5], 3) {
        notes.push(WrittenNote { bar, onset: 6 * bar + quaver, key: Key(notes.size), hand })
      }
    }
  }

  Music { notes }
}

test "each pass is reported whole, wherever each hand's notes begin and end" (seed: u64) {
  var rng = random.new(seed)
  music = unlike_notes(edit rng)
  first = rng.between(1, bar_count - 1)
  last = rng.between(first + 1, bar_count)
  var passes: List<Pass> = [pass(:both, 1, bar_count)]
  for _ in 0..6 { passes.push(pass(Hands.all[rng.below(3)], first, last)) }
  expect_clean(music, passes)
}

test "any two to four bars of the Minuet can be played twice by some hands and twice by others" {
  music = the_minuet()
  (before, after) = (each(Hands.all), each(Hands.all))
  last = each(2..=16)
  for first in max(last - 3, 1)..last {
    (earlier, later) = (pass(before, first, last), pass(after, first, last))
    passes = [pass(:both, 1, last), earlier, earlier, later, later]
    expect_clean(music, passes)
  }
}

// Plays the Minuet to the end of some bars, and then those bars with each of these hands.
fn expect_clean_passes(first: Int, last: Int, hands: [Hands]) {
  expect_clean(the_minuet(), [pass(:both, 1, last)] + passes_at(first, last, hands))
}

test "both hands can follow the left hand's second pass, even where it has few notes" {
  (first, last) = each((3, 4), (2, 3), (4, 5), (5, 6), (9, 9), (13, 13), (14, 14))
  expect_clean_passes(first, last, [:right, :right, :left, :left, :both])
}

test "so they can in any two to four bars of the Minuet, however often the left hand repeats" {
  lefts = List.filled(each(2, 3), Hands.left)
  last = each(2..=16)
  for first in max(last - 3, 1)..last {
    expect_clean_passes(first, last, [Hands.right] + lefts + [Hands.both])
  }
}
