// Drills in real pieces: a passage with one hand, then the other, and then both.

import random
import ../follower { Follower, default_settings }
import ../src/keys { Key }
import ../src/midi { Press }
import ../src/score { Hand }
import ./helpers/following { push_all }
import ./helpers/music { Hands, Music, Pass, clean_report, drill, expect_clean, pass }
import ./helpers/pieces { key_named, the_minuet, the_ode }
import ./helpers/samples { marked }

fn either_hand() -> Hands { each(Hands.right, Hands.left) }

fn up_to(last: Int) -> List<Pass> { [pass(:both, 1, last)] }

test "two bars can be drilled, with either hand first" {
  expect_clean(the_minuet(), up_to(4) + drill(either_hand(), 3, 4))
}

test "a single bar can be drilled, with either hand first" {
  expect_clean(the_minuet(), up_to(5) + drill(either_hand(), 5, 5))
}

test "the practice may begin with a drill, whose last pass may carry on" {
  music = the_minuet()
  presses = music.practice([pass(:right, 3, 4), pass(:left, 3, 4), pass(:both, 3, 6)])
  expect music.report(presses) == "*3R 4R <4:3.2L 4.2L <4:3.3 4.3 5 6"
}

test "the second pass shows which of two like passages the first was at" {
  expect_clean(the_minuet(), up_to(11) + drill(:right, 9, 11))
}

test "a drill is taken as that, though going onward would fit too" {
  expect_clean(the_ode(), drill(:right, 1, each(2, 4)))
}

// Returns the first bar of the passage at which the last of these passes is put.
fn last_place(music: Music, passes: [Pass]) -> Int {
  Pass { first, last, .. } = passes[passes.size - 1]
  reports = music.follow(music.practice(passes))
  reports[reports.size - 1].bar - (last - first)
}

test "any one to four bars can be drilled, and like passages are chosen among by the first pass" {
  music = each(the_minuet(), the_ode())
  begins = either_hand()
  last = each(1..=16)
  for first in max(last - 3, 1)..=last {
    passes = up_to(last) + drill(begins, first, last)
    presses = music.practice(passes)
    at = last_place(music, passes)
    reading = up_to(last) + drill(begins, at, at + last - first)
    expect music.practice(reading) == presses and music.report(presses) == clean_report(reading)

    usual = last_place(music, passes[..2])
    expect at == usual
      or music.practice(up_to(last) + drill(begins, usual, usual + last - first)) != presses
  }
}

test "a note that comes after a pause is no wrong note in the last pass" {
  music = the_minuet()
  passes = up_to(6) + drill(either_hand(), 5, 6)
  presses = music.practice(passes + [pass(:left, 3, 3)])
  reports = music.follow(presses)
  expect reports[..reports.size - 1] == music.follow(music.practice(passes))
}

// Only the left hand's F tells bars 5 to 7 from bars 2 to 4. The drill is at the ones that don't
// follow on.
test "a drill is put at a passage from which its last pass carries on with the right notes" {
  notes = marked(
    right: "g a | c d | e f | g - | c d | e f | g - | a b",
    left: "G - | C - | D - | E - | C - | D - | EF - | A -",
  )
  music = Music { notes }
  (played, first) = each((1, 5), (4, 2))
  passes = up_to(played) + drill(:right, first, first + 1)[..2] + [pass(:both, first, first + 2)]
  expect_clean(music, passes + each(List<Pass>(), up_to(1)))
}

fn with_key(presses: [Press], written: Str, played: Str) -> List<Press> {
  var changed = copy presses
  edit press = changed.first_where(each => each.key == key_named(written)) else panic("no such key")
  press.key = key_named(played)
  changed
}

test "a wrong note in a drill is its only fault" {
  music = the_minuet()
  presses = music.practice(up_to(4) + drill(:right, 3, 4))
  start = music.practice(up_to(4)).size
  expect music.report(presses[..start] + with_key(presses[start..], "F#5", "F5"))
    == "*1 2 3 4 <4:3.2R+{key_named("F5")}@17-{key_named("F#5")}@17 4.2R <4:3.3L 4.3L <4:3.4 4.4"
}

fn bars_and_hands(music: Music, presses: [Press]) -> List<(Int, Hand?)> {
  music.follow(presses).map(report => (report.bar, report.resting))
}

// Puts one wrong note in each drill, and returns the percentage in which that changes a report's
// bar or hands. The drills are of `shortest` to `longest` bars, after playing up to their ends.
fn misread_drills(music: Music, shortest: Int, longest: Int) -> Int {
  var rng = random.new(1), drills = 0, misread = 0
  for begins in [Hands.right, Hands.left] {
    for length in shortest..=longest {
      for last in length..=16 {
        presses = music.practice(up_to(last) + drill(begins, last + 1 - length, last))
        var slipped = copy presses
        edit wrong = slipped[rng.between(music.practice(up_to(last)).size, presses.size - 1)]
        wrong.key = Key(Int(wrong.key) + [-2, -1, 1, 2][rng.below(4)])
        drills += 1
        if bars_and_hands(music, slipped) != bars_and_hands(music, presses) { misread += 1 }
      }
    }
  }

  (100 * misread).ceil_div(drills)
}

// README.md gives these figures, so change the two together.
test misread_drills {
  the_minuet(), 1, 1 => 41
  the_minuet(), 2, 4 => 2
  the_ode(), 1, 1    => 50
  the_ode(), 2, 4    => 10
}

test "a stop between the hands of one chord is no drill" {
  music = the_minuet()
  presses = music.practice([pass(:both, 1, 4), pass(:left, 3, 3), pass(:right, 3, 3)])
  expect music.report(presses + music.play(:both, 4, 4, presses[presses.size - 1].time + 300ms))
    == "*1 2 3 4 <4:3.2~3s@12 4.2"
}

// The pupil goes back to a bar and stops in its first chord. Afterward, they may begin it once
// more.
test "a stop inside a chord is reported as with no marks, unless a whole drill fits" {
  music = each(the_minuet(), the_ode())
  unmarked = music.unmarked()
  bar = each(2..=16)
  is_left_first = each(false, true)
  var presses = music.practice(up_to(bar))
  start = presses[presses.size - 1].time + 3s
  var again = music.play(:both, bar, bar, start)
  again.sort_by(press => (press.time, (press.key < key_named("C#4")) != is_left_first))
  stop_before = each(1..again.count(press => press.time == start))
  for index, press in again {
    presses.push(Press { ..press, time: press.time + if index < stop_before { 0s } else { 3s } })
  }

  for count in [0, again.size - 1] {
    broken_off = music.play(:both, bar, bar, presses[presses.size - 1].time + 3s)[..count]
    expect music.follow(presses + broken_off) == unmarked.follow(presses + broken_off)
  }
}

// Its first two bars are the same chord, so a drill of the first spells them both.
fn two_like_chords() -> Music {
  Music { notes: marked(right: "c | c | d e | f g", left: "C | C | D - | F -") }
}

test "playing that's correct from the beginning comes before a drill" {
  music = two_like_chords()
  presses = music.practice(drill(:right, 1, 1))
  expect music.report(presses) == "*1~3s@0 2"
  expect music.report(presses + music.play(:both, 3, 4, 9300ms)) == "*1~3s@0 2~2.7s@1 3 4"
}

test "a correct opening becomes a drill if only a drill fits how it carries on" {
  expect_clean(two_like_chords(), drill(:right, 1, 1)[..2] + up_to(4))
}

test "a hand's whole part is settled, though its last bar would begin a drill somewhere else" {
  notes = marked(right: "c d | e f | g a | c d", left: "C D | E - | G - | A B")
  music = Music { notes }
  expect music.report(music.practice([pass(:right, 1, 3)] + drill(:right, 1, 1)))
    == "*1R 2R 3R 4R~2.7s@6 <4:1.2L <1:1.3"
}

test "a hand's whole part isn't settled while the playing is also correct for the other hand" {
  (tune, bass) = ("c - d - e | f g", "- c - d - | - -")
  (notes, begins) = each((marked(tune, bass), Hands.right), (marked(bass, tune), Hands.left))
  music = Music { notes }
  expect_clean(music, drill(begins, 1, 1))
}

test "a whole part's last bars can still be a first pass" {
  music = the_minuet()
  expect music.report(music.practice([pass(:left, 1, 15)] + drill(:left, 16, 16)))
    .ends_with("15L 16L~2.4s@90 <16:16.2R <16:16.3")
}

// The Ode's bars 1 to 3 are the same as the three before bar 8.
test "a correct opening isn't moved so that a drill can follow on from it" {
  expect_clean(the_ode(), up_to(3) + drill(either_hand(), 8, each(8, 9)))
}

test "a first pass that follows on is late, and in a single bar it omits the other hand's notes" {
  music = the_minuet()
  expect music.report(music.practice(up_to(2) + drill(:right, 3, 4)))
    == "*1 2 3R~2.4s@12 4R <4:3.2L 4.2L <4:3.3 4.3"
  expect music.report(music.practice(up_to(2) + drill(:right, 3, 3)))
    == "*1 2 3-{key_named("C4")}@12~2.4s@12 <3:3.2L <3:3.3"
}

test "a pass begins at least two seconds after the press before it" {
  music = the_minuet()
  earlier = music.practice(up_to(5) + [pass(:left, 5, 5)])
  (pause, ending) = each((2s, "<5:5.2L <5:5.3R <5:5.4"), (1999ms, "<5:5.2~1.999s@24 <5:5.3"))
  start = earlier[earlier.size - 1].time + pause
  presses = earlier + music.play(:right, 5, 5, start) + music.play(:both, 5, 5, start + 5s)
  expect music.report(presses).ends_with(ending)
}

test "after a break, a drill that fits several passages is put where the pupil left off" {
  music = the_ode()
  drilled = music.practice(drill(either_hand(), 14, 15))
  presses =
    music.practice(up_to(13)) + drilled.map(press => Press { ..press, time: press.time + 2m })
  expect music.follow(presses).last_items(6).map(report => report.bar) == [14, 15, 14, 15, 14, 15]
}

test "a break ends a drill, and delivers what was waiting for it" {
  music = the_minuet()
  var follower = Follower.new(music.notes, default_settings())
  var reports = push_all(edit follower, music.practice(up_to(4) + drill(:right, 3, 4)[..2]))
  expect reports.size <= 4
  reports.append(follower.push([], 2m))
  expect reports.map(report => report.bar) == [1, 2, 3, 4, 3, 4, 3, 4] and follower.finish() == []
}

test "one drill may follow another" {
  passes = up_to(8) + drill(either_hand(), 7, 8) + drill(either_hand(), 8, 8) + drill(:left, 2, 3)
  expect_clean(the_minuet(), passes)
}
