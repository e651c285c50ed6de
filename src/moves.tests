import ../tests/helpers/samples { key_of, written }

test spacing_of {
  0s          => :together
  70ms        => :together
  71ms        => :apart
  999ms       => :apart
  1s          => :after_pause
  1_999_999us => :after_pause
  2s          => :after_long_pause
}

fn tune() -> Score { Score.new(written("CE D | E F | G C | D E")) }

fn cheapest(moves: [Move]) -> Move {
  moves.min_by(move => (move.cost.penalty, move.cost.tie_break)) else panic("no moves")
}

fn after(from: Place, letter: u8, spacing: Spacing = :apart) -> Move {
  cheapest(onward(tune(), from, key_of(letter), spacing))
}

test "right notes have no penalty, in either order and at any spacing" {
  order = each("CE", "EC")
  spacing = each(Spacing.all)
  first = after(Place {}, order[0], spacing)
  second = after(first.to, order[1], spacing)
  expect first.cost.penalty == 0 and second.cost.penalty == 0
  expect second.to == Place { next: 1 }
}

test "a stray note joins the chord that it's struck with, or else tries the next" {
  expect after(Place { next: 1 }, 'B', :together).to == Place { next: 1 }
  expect after(Place { next: 1 }, 'B').to.next == 2
}

test "a note that a wrong one stood in for is cheaper to leave than one that was dropped" {
  wrong = after(Place { next: 1 }, 'B')
  expect 0 < after(wrong.to, 'E').cost.penalty < after(Place { next: 1 }, 'E').cost.penalty
}

test "a jump is likeliest to the start of a nearby bar" {
  move = cheapest(jumps(tune(), Place { next: 5 }, key_of('E'), :after_pause))
  expect move.to == Place { next: 3 } and move.jump_back == JumpBack { start: 2, end: 5 }
}

test "after the last chord, a jump is likeliest to the beginning" {
  expect cheapest(jumps(tune(), Place { next: 8 }, key_of('E'), :after_pause)).to.next == 1
}
