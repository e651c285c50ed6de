// Practice in the real pieces, when the teacher has set some of their bars.

import ../follower { Follower, Settings }
import ../src/midi { Press }
import ../src/reports { BarReport }
import ../src/score { WrittenNote }
import ../src/set_bars { SetBars }
import ./helpers/following { follow, push_all, steadily }
import ./helpers/music { Hands, Music, describe_all, drill, expect_clean, pass }
import ./helpers/pieces { key_named, the_minuet, the_ode }
import ./helpers/samples { summary, written }

fn follower_for(notes: [WrittenNote], first: Int, last: Int) -> Follower {
  Follower.new(notes, Settings { set_bars: SetBars { first, last } })
}

test "set bars are refused if they're the wrong way round, or none of them has notes" {
  (first, last) = each((17, 20), (9, 8), (Int.min_value(), 0), (Int.max_value(), Int.min_value()))
  expect follower_for(the_ode().notes, first, last) fails :bad_set_bars
  expect follower_for(written("C | - | D"), 2, 2) fails :bad_set_bars
}

test "they may reach beyond the piece" {
  (first, last) = each((16, 20), (-3, 1), (Int.min_value(), Int.max_value()))
  expect follower_for(the_ode().notes, first, last) succeeds
}

test "a bad score is refused for its own reason first" {
  expect follower_for([], 9, 8) fails :no_notes
}

// The Ode's bars 13 to 16 are the same as 5 to 8, and begin as 1 to 3 do.
fn last_line() -> Music { the_ode().with_set(13, 16) }

test "a line that's set is reported at its own bars" {
  expect_clean(last_line(), [pass(each(Hands.all), 13, 16)])
  presses = the_ode().play(:both, 13, 16)
  expect last_line().unmarked().report(presses) == "*13 14 15 16"
  expect the_ode().report(presses) == "*5 6 7 8"
}

test "it's taken even over the beginning" {
  expect_clean(the_minuet().with_set(9, 12), [pass(:right, 9, 12)])
  expect_clean(last_line(), [pass(:both, 13, 15)])
}

test "a piece that's played from the beginning stays there, once it differs from the set bars" {
  expect_clean(last_line(), [pass(each(Hands.both, Hands.right), 1, each(4, 16))])
}

test "one set bar is enough" {
  expect_clean(the_ode().with_set(16, 20), [pass(:both, 16, 16)])
}

test "among several set passages, the usual order decides" {
  expect_clean(the_ode().with_set(1, 16), [pass(:both, 1, 3)])
  expect_clean(the_ode().with_set(2, 16), [pass(:both, 5, 7)])
  music = the_ode().with_set(2, 13)
  expect music.report(music.play(:both, 9, 12) + music.play(:both, 13, 15, 1m))
    == "*9 10 11 12 *13 14 15"
}

test "the set bars come first after a break, and after `finish`" {
  music = last_line()
  is_ended = each(false, true)
  (last, ending) = each((15, ""), (16, " 16"))
  var follower = follower_for(music.notes, 13, 16), reports = List<BarReport>()
  for presses in [music.play(:both, 9, 10), music.play(:both, 13, last, 44_200ms)] {
    reports.append(push_all(edit follower, presses))
    if is_ended { reports.append(follower.finish()) }
  }

  expect describe_all(reports + follower.finish()) == "*9 10 *13 14 15{ending}"
}

test "a drill is put in the set bars" {
  (first, last) = each((15, 16), (13, 13), (13, 15))
  expect_clean(last_line(), drill(each(Hands.right, Hands.left), first, last))
}

test "playing that fits better elsewhere is reported there" {
  expect_clean(the_minuet().with_set(9, 12), [pass(:both, 3, 4)])
  expect_clean(the_minuet().with_set(1, 4), [pass(:both, 9, 9)])
}

// With no bars set, this is the first bar with two omissions.
test "the beginning isn't favored over a set passage that fits better, even if it's set too" {
  expect_clean(the_minuet().with_set(each(1, 9), 12), [pass(:both, 9, 9)])
}

test "a slip in the set bars is judged there" {
  music = last_line()
  f = key_named("F4")
  presses = music.play(:both, 13, 15).filter(press => press != Press { key: f, time: 1200ms })
  expect music.report(presses) == "*13-{f}@100 14 15"
}

test "a jump back from a start in the set bars is as easily found as one from the beginning" {
  hands = each(Hands.both, Hands.right)
  expect_clean(last_line(), [pass(hands, 13, 15), pass(hands, 15, 15)])
}

test "the likely bar is a set one too" {
  var follower = follower_for(the_ode().notes, 13, 16)
  _ = push_all(edit follower, the_ode().play(:both, 13, 14))
  expect follower.likely_bar() == 14
}

test "the set bars choose among jumps back, even over the beginning" {
  hands = each(Hands.both, Hands.right)
  passes = [pass(:both, 9, 16), pass(hands, 13, 15)]
  expect_clean(last_line(), passes + each([], [pass(hands, 13, 15)], drill(:left, 13, 14)))
  expect the_ode()
    .report(the_ode().practice(passes[..1] + [pass(:both, 13, 15)]))
    .ends_with("<16:1 2 3")
}

test "a jump back to a set passage that fits better isn't taken for one to the beginning" {
  expect_clean(the_minuet().with_set(each(1, 9), 12), [pass(:both, 1, 16), pass(:both, 9, 9)])
}

test "a jump back that fits better elsewhere is reported there" {
  expect_clean(the_minuet().with_set(9, 12), [pass(:both, 1, 16), pass(:both, 3, 4)])
}

// Plays each word for half a second, with a pause at each "-".
fn practice(piece: Str, playing: Str, first: Int, last: Int) -> Text {
  presses = steadily(written(playing), 500ms)
  summary(follow(written(piece), presses, SetBars { first, last }))
}

const rondo = "C D E | F G A | C D E | B c d | C D E | e f g | C D E | a b a"
const whole_rondo = "C D E F G A C D E B c d C D E e f g C D E a b a"

test "going back to this bar or the one before still comes first" {
  piece = "F G A | C D E | B c d | C D E | e f g"
  expect practice(piece, "B c d C D E - - C D E", 2, 2) == "3 | 4 | <4"
  expect practice(piece, "B c d C D E e f g - - C D E", 2, 2) == "3 | 4 | 5 | <4"

  // From the end, the beginning would usually be taken, but it gives way to the set bars.
  expect practice(rondo, "{whole_rondo} - - C D E", 3, 3).ends_with("8 | <7")
  expect practice(rondo, "{whole_rondo} - - C D E", 2, 2).ends_with("8 | <1")
}

test "if both of those fit, a set one is taken" {
  piece = "F G A | C D E | C D E | B"
  expect practice(piece, "F G A C D E C D E - - C D E", 2, 2) == "1 | 2 | 3 | <2"
}

test "so does repeating the latest jump, with any hands" {
  music = the_minuet().with_set(1, 4)
  again = pass(each(Hands.both, Hands.right), 9, 12)
  expect_clean(music, [pass(:both, 1, 12), pass(:both, 9, 12), again])
}

test "a set passage may begin inside a bar" {
  piece = "C D E F | G C D E | A B c d | e f g a | b a b a"
  expect practice(piece, "A B c d e f g a - - C D E", 2, 2) == "3 | 4 | <2..."
}

test "skips are as they'd be with no bars set" {
  piece = "F G A | B c d | C D E | e f g | C D E | a b a"
  expect practice(piece, "F G A - - C D E", 5, 5) == "1 | >3"

  // A jump back is likelier than a skip, even one to the set bars.
  expect_clean(last_line(), [pass(:both, 9, 10), pass(:both, 5, 8)])
}

test "a repeat isn't made into a wrong note by starting in the set bars" {
  expect_clean(the_minuet().with_set(16, 16), [
    pass(:left, 16, 16),
    pass(each(Hands.left, Hands.both), 16, 16),
  ])
}

// Bar 4 ends in a long note, after which a jump to the beginning would fit too.
test "a jump back to the set bars is taken over one elsewhere that would have come sooner" {
  expect_clean(the_ode().with_set(3, 6), [pass(:both, 4, 6), pass(:both, 3, 5)])
}

// The other reading has both hands in bar 7, and the right hand alone in bar 8.
test "a passage doesn't fit better for having a hand miss one of its bars" {
  music = the_ode().with_set(13, 13)
  expect music.report(music.practice([pass(:left, 13, 13), pass(:right, 7, 8)])) == "*13L <13:7R 8R"
}

// With no bars set, each of these is one pass from the beginning, with three faults or more.
test "set bars that are played twice aren't taken for the beginning with slips in it" {
  expect_clean(last_line(), [pass(:right, 13, 15), pass(:right, 13, each(15, 16))])
  expect_clean(the_minuet().with_set(9, 12), [pass(:right, 10, 10), pass(:right, 10, 11)])
  expect_clean(the_minuet().with_set(1, 4), [pass(:right, 2, 2), pass(:right, 2, 4)])
}

test "one slip in the opening isn't made into a jump in the set bars" {
  music = each(last_line(), the_minuet().with_set(9, 12))
  var presses = music.play(each(Hands.both, Hands.right), 1, 6)
  at = each(0..presses.size)
  if each(false, true) { presses[at].key += 2 } else { _ = presses.remove(at) }
  reports = music.follow(presses)
  expect reports.all(report => report.arrival is :start | :onward)
}
