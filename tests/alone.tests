// Compares one hand against a marked score with the same playing against its part alone.

import ../follower { Follower, default_settings }
import ../src/reports { BarReport }
import ../src/score { Hand, WrittenNote }
import ./helpers/drawn { played_without }
import ./helpers/music { Hands, Music, Pass, pass }
import ./helpers/pieces { the_minuet, the_ode }

fn expect_the_parts_reports(music: Music, hand: Hands, passes: [Pass]) {
  presses = music.practice(passes)
  alone = music.unmarked(hand).follow(presses)
  expect music.follow(presses) == alone.map(report => BarReport { ..report, resting: hand.resting })
}

test "one hand that repeats a passage is followed as in its part alone" {
  music = each(the_minuet(), the_ode())
  hand = each(Hands.right, Hands.left)
  last = each(2..=16)
  again = pass(hand, last - 1, last)
  expect_the_parts_reports(music, hand, [pass(hand, 1, last), again, again, pass(hand, 1, 4)])
}

test "so is one that starts anywhere after a break" {
  music = each(the_minuet(), the_ode())
  hand = each(Hands.right, Hands.left)
  first = each(1..=15)
  passes = [pass(hand, 1, each(6, 12)), pass(hand, first, first + 1, pause: 40s)]
  expect_the_parts_reports(music, hand, passes)
}

// Returns the bar that was being played as each report came, or 17 for those that came at the end.
fn delivery_bars(piece: [WrittenNote], played: [WrittenNote]) -> List<Int> {
  var follower = Follower.new(piece, default_settings()), bars = List<Int>()
  for note in played.sorted_by(note => note.onset) {
    bars.grow_by(follower.push([0x90, note.key, 80], 300ms * note.onset).size, note.bar)
    expect follower.likely_bar() == note.bar
  }

  bars + follower.finish().map(_ => 17)
}

// The first bar needs the second to show whether a hand is resting.
test "in a marked score, only the first report of a correct performance may come later" {
  piece = each(the_minuet(), the_ode()).notes
  whole = played_without(none, piece)
  plain = delivery_bars(whole, whole)
  bars = delivery_bars(piece, whole)
  expect bars[0] <= plain[1] and bars[1..] == plain[1..]
}

// Returns the bars in which a note comes first, or two seconds or more after the one before.
fn bars_with_pauses(part: [WrittenNote]) -> List<Int> {
  var bars = List<Int>(), latest: Int? = none
  for note in part.sorted_by(note => note.onset) {
    if (latest.map(onset => 300ms * (note.onset - onset)) else 2s) >= 2s { bars.push(note.bar) }

    latest = note.onset
  }

  bars
}

test "one hand's reports also wait for four bars after a pause, which may be a first pass" {
  piece = each(the_minuet(), the_ode()).notes
  part = played_without(each(Hand.all), piece)
  plain = delivery_bars(part, part)
  for index, bar in delivery_bars(piece, part) {
    usual = plain[max(index, 1)]
    pause = bars_with_pauses(part).last_where(each => each <= usual) else panic("no first note")
    expect plain[index] <= bar <= max(usual, pause + 4)
  }
}
