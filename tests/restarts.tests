// Restarts that would fit the keys just as well if the jump were put somewhere else.

import ./music { clean_report, expect_clean, pass, the_minuet, the_ode }
import ./pieces { key_named }

test "a restart is put at the stop, and not at a long note before it" {
  expect_clean(the_ode(), [pass(:both, 1, 14), pass(:both, 3, 4)])
  expect_clean(the_ode(), [pass(:both, 1, 5), pass(:both, 2, 5)])
  expect_clean(the_minuet(), [pass(:right, 1, 14), pass(:right, 7, 14)])
}

// The wrong note would have no omission beside it if it came just after a jump from bar 7 to bar 4.
test "a wrong note in place of a written one doesn't draw the jump to it" {
  music = each(the_ode(), the_ode().with_set(1, 4))
  (wrong, written) = (key_named("F#4"), key_named("E4"))
  passes = [pass(:both, 1, 4), pass(:both, 3, 4), pass(:both, 1, 4)]
  var presses = music.practice(passes)
  presses[presses.size - music.part(:both, 4, 4).size - 1].key = wrong
  expect music.report(presses) == clean_report(passes).replace("3.3", "3.3+{wrong}@22-{written}@22")
}
