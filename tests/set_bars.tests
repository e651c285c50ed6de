// Practice in the real pieces, when the teacher has set some of their bars.

import ../follower { Follower, Settings }
import ../src/samples { written }
import ../src/score { WrittenNote }
import ../src/set_bars { SetBars }
import ./music { the_ode }

fn follower_for(notes: [WrittenNote], first: Int, last: Int) -> Follower {
  Follower.new(notes, Settings { set_bars: SetBars { first, last } })
}

test "set bars are refused if they're the wrong way round, or none of them has notes" {
  (first, last) = each((17, 20), (9, 8), (Int.min_value(), 0), (Int.max_value(), Int.min_value()))
  expect follower_for(the_ode().notes, first, last) fails :bad_set_bars
  expect follower_for(written("C | - | D"), 2, 2) fails :bad_set_bars
}

test "they may reach beyond the piece" {
  (first, last) = each((16, 20), (-3, 1), (Int.min_value(), Int.max_value()))
  expect follower_for(the_ode().notes, first, last) succeeds
}

test "a bad score is refused for its own reason first" {
  expect follower_for([], 9, 8) fails :no_notes
}
