// The set bars, played straight through with one wrong note.

import ../src/keys { Key }
import ../src/set_bars { SetBars }
import ./helpers/checks { expect_no_costly_move }
import ./helpers/music { Hands }
import ./helpers/pieces { key_named, the_minuet, the_ode }

test "the wrong note is reported in the set bars, though the opening has its key" {
  music = the_ode().with_set(13, 16)
  (wrong, written) = (key_named("D4"), key_named("C4"))
  var presses = music.play(:right, 13, 16)
  presses[9].key = wrong
  expect music.report(presses) == "*13R 14R 15R+{wrong}@114-{written}@114 16R"
}

test "no neighboring key sends a set line elsewhere at the cost of three omissions" {
  line = each(1, 5, 9, 13)
  music = each(the_minuet(), the_ode())
  presses = music.play(each(Hands.all), line, line + 3)
  for at in 0..presses.size {
    for step in [-2, -1, 1, 2] {
      var slipped = copy presses
      slipped[at].key = Key(Int(presses[at].key) + step)
      expect_no_costly_move(music.notes, slipped, SetBars { first: line, last: line + 3 })
    }
  }
}
