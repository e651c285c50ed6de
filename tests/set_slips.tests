// The set bars, played straight through with one wrong note.

import ./music { the_ode }
import ./pieces { key_named }

test "the wrong note is reported in the set bars, though the opening has its key" {
  music = the_ode().with_set(13, 16)
  (wrong, written) = (key_named("D4"), key_named("C4"))
  var presses = music.play(:right, 13, 16)
  presses[9].key = wrong
  expect music.report(presses) == "*13R 14R 15R+{wrong}@114-{written}@114 16R"
}
