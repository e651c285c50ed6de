// Right notes that are played steadily and straight through, and whose keys are a chord elsewhere.

import ../src/samples { marked }
import ./music { Music, expect_clean, pass, the_minuet }

test "a broken chord isn't put at the piece's first chord, with a wait" {
  bar = each(7, 10)
  expect_clean(the_minuet(), [pass(:left, bar, bar)])
}

test "nor is it after a break" {
  music = the_minuet()
  expect music.report(music.play(:left, 1, 6) + music.play(:left, 7, 7, 1m)).ends_with("6L *7L")
}

// The left hand's three chords have the same keys as bars 2 to 4.
fn four_like_chords() -> Music {
  Music { notes: marked(right: "- | CE | - | -", left: "CE | - | CE | CE"), unit: 1200ms }
}

test "one hand's whole part stays where it is, though it spells the set bars" {
  music = four_like_chords().with_set(2, 4)
  expect music.report(music.play(:left, 1, 4)) == "*1 3 4"
}
