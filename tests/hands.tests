// Practice with hands apart.

import ../follower { Follower, default_settings }
import ../src/midi { Press }
import ../src/reports { BarReport }
import ../src/score { Hand, WrittenNote }
import ./helpers/drawn { played_without }
import ./helpers/music { Hands, Music, Pass, pass }
import ./helpers/pieces { key_named, the_minuet, the_ode }
import ./helpers/samples { for_hand }

// ---- The Minuet, and a piece where the left hand has bars to itself ----

// Each word is a note and its onset, in bars of four crotchets.
fn crotchets(text: Str) -> List<WrittenNote> {
  text.words().map(word => {
    (name, after) = word.cut('@')
    onset = after?.to_int() else panic("no onset")
    WrittenNote { bar: 1 + onset / 4, onset, key: key_named(name) }
  })
}

fn with_a_solo() -> Music {
  right = crotchets("E4@1 F4@2 G4@3 A4@4 G4@5 F4@6 E4@7 G4@20 A4@21 B4@22 C5@23 C4@24")
  left = crotchets("C3@0 F3@4 G3@8 A3@12 B3@16 G2@20 C4@24")
  Music { notes: for_hand(:right, right) + for_hand(:left, left), unit: 600ms }
}

fn without(presses: [Press], name: Str, time: Duration) -> List<Press> {
  presses.filter(press => press != Press { key: key_named(name), time })
}

const g3 = key_named("G3")

test "either hand can play the Minuet through" {
  music = the_minuet()
  expect music.report(music.play(:right, 1, 16))
    == "*1R 2R 3R 4R 5R 6R 7R 8R 9R 10R 11R 12R 13R 14R 15R 16R"
  expect music.report(music.play(:left, 1, 16))
    == "*1L 2L 3L 4L 5L 6L 7L 8L 9L 10L 11L 12L 13L 14L 15L 16L"
}

test "a passage can be played by each hand and then by both" {
  music = the_minuet()
  presses = music.play(:right, 1, 4) + music.play(:left, 1, 4, 10s) + music.play(:both, 1, 4, 20s)
  expect music.report(presses) == "*1R 2R 3R 4R <4:1.2L 2.2L 3.2L 4.2L <4:1.3 2.3 3.3 4.3"
}

test "a single bar can be played by each hand and then by both" {
  music = the_minuet()
  presses = music.play(:right, 7, 7) + music.play(:left, 7, 7, 4s) + music.play(:both, 7, 7, 8s)
  expect music.report(presses) == "*7R <7:7.2L <7:7.3"
}

test "a pass keeps its last note, though the hand before had none so late in the bar" {
  music = the_minuet()
  (right, left) = (pass(:right, 14, 16), pass(:left, 14, 16))
  expect music.report(music.practice([pass(:both, 1, 16), right, right, left, left]))
    == "*1 2 3 4 5 6 7 8 9 10 11 12 13 14 15 16 <16:14.2R 15.2R 16.2R <16:14.3R 15.3R 16.3R "
      + "<16:14.4L 15.4L 16.4L <16:14.5L 15.5L 16.5L"
}

test "hands can change without a jump" {
  music = the_minuet()
  presses = music.play(:both, 1, 8)
    + music.play(:right, 9, 12, 14_400ms)
    + music.play(:both, 13, 16, 21_600ms)
  expect music.report(presses) == "*1 2 3 4 5 6 7 8 9R 10R 11R 12R 13 14 15 16"
}

test "one hand's slips and hesitations are its own" {
  music = the_minuet()
  (wrong, written) = (key_named("A#3"), key_named("B3"))
  presses = music.play(:left, 1, 3)
    + [Press { key: wrong, time: 5400ms }]
    + music.play(:left, 5, 6, 7200ms)
    + music.play(:left, 7, 8, 12_800ms)
  expect music.report(presses) == "*1L 2L 3L 4L+{wrong}@18-{written}@18 5L 6L 7L~2s@36 8L"
}

test "a hand whose notes are all wrong for two bars is still the one that's playing" {
  music = the_minuet()
  (a_sharp, g_sharp) = (key_named("A#3"), key_named("G#3"))
  presses = music.play(:left, 1, 3)
    + [Press { key: a_sharp, time: 5400ms }, Press { key: g_sharp, time: 7200ms }]
    + music.play(:left, 6, 8, 9s)
  expect music.follow(presses).map(report => report.resting else :left)
    == List.filled(8, Hand.right)
}

test "a hand that misses one bar has omissions, and one that misses two rests" {
  music = the_minuet()
  presses = without(music.play(:both, 1, 8), "G3", 9000ms)
  expect music.report(presses) == "*1 2 3 4 5 6-{g3}@30 7 8"
  expect music.report(without(presses, "A3", 7200ms)) == "*1 2 3 4 5R 6R 7 8"
}

test "a hand that misses just the first bar has omissions" {
  music = the_minuet()
  omitted = [("G3", 0), ("B3", 0), ("D4", 0), ("A3", 4)]
  expect music.report(music.play(:right, 1, 1) + music.play(:both, 2, 8, 1800ms))
    == "*1{omitted.map(((name, onset)) => "-{key_named(name)}@{onset}").join("")} 2 3 4 5 6 7 8"
}

test "after a break, one hand carries on from where it left off" {
  music = the_minuet()
  expect music.report(music.play(:right, 1, 12) + music.play(:right, 13, 14, 61s))
    == "*1R 2R 3R 4R 5R 6R 7R 8R 9R 10R 11R 12R *13R 14R"
}

test "one hand needn't count out the other's bars" {
  music = with_a_solo()
  expect music.report(music.play(:right, 1, 2) + music.play(:right, 6, 7, 4200ms)) == "*1R 2R 6R 7"
  expect music.report(music.play(:right, 1, 7)) == "*1R 2R 6R 7"
  expect music.report(music.play(:left, 1, 7)) == "*1L 2L 3 4 5 6L 7"
}

test "the way past the other hand's bars can still be late" {
  music = with_a_solo()
  expect music.report(music.play(:right, 1, 2) + music.play(:right, 6, 7, 16_400ms))
    == "*1R 2R 6R~5s@20 7"
}

test "it's a skip if both hands leave out one hand's bars, whether or not the score is marked" {
  music = with_a_solo()
  presses = music.play(:both, 1, 2) + music.play(:both, 6, 7, 4800ms)
  expect music.report(presses) == "*1 2 >2:6 7"
  expect music.unmarked().follow(presses) == music.follow(presses)
}

test "a score with one note unmarked is refused" {
  var notes = with_a_solo().notes
  for edit note in notes {
    if note.key == key_named("C3") { note.hand = none }
  }

  expect Follower.new(notes, default_settings()) fails :partly_marked(0)
}

// ---- One hand against a marked score, compared with its part alone ----

fn expect_the_parts_reports(music: Music, hand: Hands, passes: [Pass]) {
  presses = music.practice(passes)
  alone = music.unmarked(hand).follow(presses)
  expect music.follow(presses) == alone.map(report => BarReport { ..report, resting: hand.resting })
}

test "one hand that repeats a passage is followed as in its part alone" {
  music = each(the_minuet(), the_ode())
  hand = each(Hands.right, Hands.left)
  last = each(2..=16)
  again = pass(hand, last - 1, last)
  expect_the_parts_reports(music, hand, [pass(hand, 1, last), again, again, pass(hand, 1, 4)])
}

test "one hand that starts anywhere after a break is followed as in its part alone" {
  music = each(the_minuet(), the_ode())
  hand = each(Hands.right, Hands.left)
  first = each(1..=15)
  passes = [pass(hand, 1, each(6, 12)), pass(hand, first, first + 1, pause: 40s)]
  expect_the_parts_reports(music, hand, passes)
}

// Returns the bar that was being played as each report came, or 17 for those that came at the end.
fn delivery_bars(piece: [WrittenNote], played: [WrittenNote]) -> List<Int> {
  var follower = Follower.new(piece, default_settings()), bars = List<Int>()
  for note in played.sorted_by(note => note.onset) {
    bars.grow_by(follower.push([0x90, note.key, 80], 300ms * note.onset).size, note.bar)
    expect follower.likely_bar() == note.bar
  }

  bars + follower.finish().map(_ => 17)
}

// The first bar needs the second to show whether a hand is resting.
test "in a marked score, only the first report of a correct performance may come later" {
  piece = each(the_minuet(), the_ode()).notes
  whole = played_without(none, piece)
  plain = delivery_bars(whole, whole)
  bars = delivery_bars(piece, whole)
  expect bars[0] <= plain[1] and bars[1..] == plain[1..]
}

// Returns the bars in which a note comes first, or two seconds or more after the one before.
fn bars_with_pauses(part: [WrittenNote]) -> List<Int> {
  var bars = List<Int>(), latest: Int? = none
  for note in part.sorted_by(note => note.onset) {
    if (latest.map(onset => 300ms * (note.onset - onset)) else 2s) >= 2s { bars.push(note.bar) }

    latest = note.onset
  }

  bars
}

test "one hand's reports wait for up to four bars after a pause, which may begin a first pass" {
  piece = each(the_minuet(), the_ode()).notes
  part = played_without(each(Hand.all), piece)
  plain = delivery_bars(part, part)
  for index, bar in delivery_bars(piece, part) {
    usual = plain[max(index, 1)]
    pause = bars_with_pauses(part).last_where(each => each <= usual) else panic("no first note")
    expect plain[index] <= bar <= max(usual, pause + 4)
  }
}
