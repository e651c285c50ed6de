// Set bars that are played several times with the right notes, by any hands.

import ./music { Hands, Pass, expect_clean, pass, the_minuet, the_ode }

fn passes_at(first: Int, last: Int, hands: [Hands]) -> List<Pass> {
  hands.map(each => pass(each, first, last))
}

test "one hand's last note isn't made into a jump back with omissions" {
  expect_clean(the_ode().with_set(1, 4), passes_at(2, 3, [:both, :right, :both]))
  expect_clean(the_minuet().with_set(13, 16), passes_at(13, 14, [:both, :both, :right, :both]))
}

test "going back to the set bars isn't taken for a skip to their twin" {
  expect_clean(the_ode().with_set(5, 8), passes_at(5, 8, [:right, :left, :right]))
  expect_clean(the_ode().with_set(1, 4), passes_at(1, 2, [:right, :right]))
}
