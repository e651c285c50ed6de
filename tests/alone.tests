// Compares one hand against a marked score with the same playing against its part alone.

import ../follower { Follower, default_settings }
import ../src/midi { Press }
import ../src/reports { BarReport }
import ../src/score { Hand, WrittenNote }
import ./helpers/drawn { follow, played_without }
import ./helpers/pieces { minuet, ode_to_joy }

// Plays each range of bars at 300 ms to a quaver, with this pause between them.
fn play(part: [WrittenNote], passages: [(Int, Int)], pause: Duration) -> List<Press> {
  var presses = List<Press>()
  for (first, last) in passages {
    notes = part.filter(note => first <= note.bar <= last).sorted_by(note => note.onset)
    start = (presses.last()?.time else 0s) + pause
    for note in notes {
      presses.push(Press { key: note.key, time: start + 300ms * (note.onset - notes[0].onset) })
    }
  }

  presses
}

fn expect_the_parts_reports(
  piece: [WrittenNote],
  resting: Hand,
  passages: [(Int, Int)],
  pause: Duration,
) {
  part = played_without(resting, piece)
  presses = play(part, passages, pause)
  expect follow(piece, presses)
    == follow(part, presses).map(report => BarReport { ..report, resting })
}

test "one hand that drills a passage is followed as in its part alone" {
  piece = each(minuet(), ode_to_joy()).marked()
  resting = each(Hand.all)
  last = each(1..16)
  drill = (last - 1, last)
  expect_the_parts_reports(piece, resting, [(0, last), drill, drill, (0, 3)], 3s)
}

test "so is one that starts anywhere after a break" {
  piece = each(minuet(), ode_to_joy()).marked()
  resting = each(Hand.all)
  first = each(0..15)
  expect_the_parts_reports(piece, resting, [(0, each(5, 11)), (first, first + 1)], 40s)
}

// Returns the bar that was being played as each report came, or 16 for those that came at the end.
fn delivery_bars(piece: [WrittenNote], played: [WrittenNote]) -> List<Int> {
  var follower = Follower.new(piece, default_settings()), bars = List<Int>()
  for note in played.sorted_by(note => note.onset) {
    bars.grow_by(follower.push([0x90, note.key, 80], 300ms * note.onset).size, note.bar)
    expect follower.likely_bar() == note.bar
  }

  bars + follower.finish().map(_ => 16)
}

// The first bar needs the second to show whether a hand is resting.
test "in a marked score, only the first report of a correct performance may come later" {
  piece = each(minuet(), ode_to_joy()).marked()
  whole = played_without(none, piece)
  plain = delivery_bars(whole, whole)
  bars = delivery_bars(piece, whole)
  expect bars[0] <= plain[1] and bars[1..] == plain[1..]
}

// Returns the bars in which a note comes first, or two seconds or more after the one before.
fn bars_with_pauses(part: [WrittenNote]) -> List<Int> {
  var bars = List<Int>(), latest: Int? = none
  for note in part.sorted_by(note => note.onset) {
    if (latest.map(onset => 300ms * (note.onset - onset)) else 2s) >= 2s { bars.push(note.bar) }

    latest = note.onset
  }

  bars
}

test "one hand's reports also wait for four bars after a pause, which may be a first pass" {
  piece = each(minuet(), ode_to_joy()).marked()
  part = played_without(each(Hand.all), piece)
  plain = delivery_bars(part, part)
  for index, bar in delivery_bars(piece, part) {
    usual = plain[max(index, 1)]
    pause = bars_with_pauses(part).last_where(each => each <= usual) else panic("no first note")
    expect plain[index] <= bar <= max(usual, pause + 4)
  }
}
