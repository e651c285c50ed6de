// Going back to play a passage again. Drills have files of their own.

import random
import ../src/keys { Key }
import ../src/reports { BarReport }
import ../src/score { Hand, WrittenNote }
import ./helpers/drawn { any_bars }
import ./helpers/music {
  Hands, Music, Pass, clean_report, expect_clean, is_followed, pass, passes_at,
}
import ./helpers/pieces { key_named, the_minuet, the_ode }

// ---- Repeats in scores with no marks ----

const whole = pass(:both, 1, 16)

// The Ode's last four bars are the same as the four before its middle.
const middle = pass(:both, 9, 12)

test "a correct performance has no jump in it, though its middle is played again afterward" {
  expect is_followed(the_ode().unmarked(), [whole, middle])
}

test "a correct performance after a false start has no jump in it, though its middle is repeated" {
  expect is_followed(the_ode().unmarked(), [pass(:both, 1, 2), whole, middle])
}

test "a bar that's played four more times gets an attempt for each" {
  (again, on) = (pass(:both, 10, 10), pass(:both, 11, 16, pause: 600ms))
  expect is_followed(the_ode().unmarked(), [pass(:both, 1, 10), again, again, again, again, on])
}

// A passage of one note is left out, since a single repeated note is usually taken as extra.
test "any bar or two of a real piece can be repeated, with both hands or as the tune alone" {
  music = each(the_minuet(), the_ode()).unmarked(each(Hands.both, Hands.right))
  length = each(1, 2)
  for last in length..=16 {
    again = pass(:both, last + 1 - length, last)
    if music.part(:both, again.first, last).size == 1 { continue }
    expect is_followed(music, [pass(:both, 1, last), again, again, again, again, whole])
  }
}

// ---- Repeats with any hands ----

const bar_count = 6

// No key is written twice, and each hand has a rhythm of its own.
fn unlike_notes(edit rng: random.Rng) -> Music {
  var notes = List<WrittenNote>()
  for bar in 1..=bar_count {
    for hand in Hand.all {
      for quaver in rng.sample([0, 1, 2, 3, 4, 5], 3) {
        notes.push(WrittenNote { bar, onset: 6 * bar + quaver, key: Key(notes.size), hand })
      }
    }
  }

  Music { notes }
}

// A passage is two bars or more, since one hand and then the other in a single bar may be both,
// with a stop.
test "each pass is reported whole, wherever each hand's notes begin and end" (seed: u64) {
  var rng = random.new(seed)
  music = unlike_notes(edit rng)
  first = rng.between(1, bar_count - 1)
  last = rng.between(first + 1, bar_count)
  var passes: List<Pass> = [pass(:both, 1, bar_count)]
  for _ in 0..6 { passes.push(pass(Hands.all[rng.below(3)], first, last)) }
  expect_clean(music, passes)
}

test "any two to four bars of the Minuet can be played twice by some hands and twice by others" {
  music = the_minuet()
  (before, after) = (each(Hands.all), each(Hands.all))
  last = each(2..=16)
  for first in max(last - 3, 1)..last {
    (earlier, later) = (pass(before, first, last), pass(after, first, last))
    passes = [pass(:both, 1, last), earlier, earlier, later, later]
    expect_clean(music, passes)
  }
}

// Plays the Minuet to the end of some bars, and then those bars with each of these hands.
fn expect_clean_passes(first: Int, last: Int, hands: [Hands]) {
  expect_clean(the_minuet(), [pass(:both, 1, last)] + passes_at(first, last, hands))
}

test "both hands can follow the left hand's second pass, even where it has few notes" {
  (first, last) = each((3, 4), (2, 3), (4, 5), (5, 6), (9, 9), (13, 13), (14, 14))
  expect_clean_passes(first, last, [:right, :right, :left, :left, :both])
}

test "both hands can follow the left hand's repeats of any two to four bars of the Minuet" {
  lefts = List.filled(each(2, 3), Hands.left)
  last = each(2..=16)
  for first in max(last - 3, 1)..last {
    expect_clean_passes(first, last, [Hands.right] + lefts + [Hands.both])
  }
}

// ---- Where the jump is put, if it would fit the keys as well elsewhere (rule 13) ----

test "a restart is put at the stop, and not at a long note before it" {
  expect_clean(the_ode(), [pass(:both, 1, 14), pass(:both, 3, 4)])
  expect_clean(the_ode(), [pass(:both, 1, 5), pass(:both, 2, 5)])
  expect_clean(the_minuet(), [pass(:right, 1, 14), pass(:right, 7, 14)])
}

// The wrong note would have no omission beside it if it came just after a jump from bar 7 to bar 4.
// Each chord is played from its lowest key.
test "a wrong note in place of a written one doesn't draw the jump to it" {
  music = each(the_ode(), the_ode().with_set(1, 4))
  (wrong, written) = (key_named("F#4"), key_named("E4"))
  passes = [pass(:both, 1, 4), pass(:both, 3, 4), pass(:both, 1, 4)]
  var presses = music.practice(passes).sorted_by(press => (press.time, press.key))
  presses[presses.size - music.part(:both, 4, 4).size - 1].key = wrong
  expect music.report(presses) == clean_report(passes).replace("3.3", "3.3+{wrong}@22-{written}@22")
}

fn gaps_before_jumps(reports: [BarReport]) -> List<Duration> {
  var gaps = List<Duration>(), latest = 0s
  for report in reports {
    if report.arrival is not :start | :onward { gaps.push(report.notes[0].time - latest) }
    latest = report.notes[report.notes.size - 1].time
  }

  gaps
}

// Plays to the end of the bar `from`, stops, and plays `first` to `last`. That has no slip and one
// jump, so a report with as many can't have its jump at a gap that's a second shorter.
fn expect_the_jump_at_the_stop(
  music: Music,
  hands: Hands,
  from: Int,
  first: Int,
  last: Int,
  stop: Duration,
) {
  before = music.play(hands, 1, from)
  presses = before + music.play(hands, first, last, before[before.size - 1].time + stop)
  reports = music.follow(presses)

  // Keys that spell the whole part are settled as that.
  if from < 16 and reports.size > 16 and gaps_before_jumps(reports[..16]) == [] { return }

  has_slip = reports.any(
    report => report.omissions != [] or report.notes.any(note => note.verdict is :extra)
  )
  if not has_slip and gaps_before_jumps(reports) is [gap] { expect gap > stop - 1s }
}

test "a restart is put at the stop, whichever of the last bars are repeated" {
  (music, hands) = (each(the_minuet(), the_ode()), each(Hands.both, Hands.right))
  last = each(1..=16)
  for first in 1..=last {
    expect_the_jump_at_the_stop(music, hands, last, first, last, 3s)
  }
}

test "any restart is put at the stop, at any tempo and with any bars set" (seed: u64) {
  var rng = random.new(seed)
  var music = if rng.chance(0.3) { the_minuet() } else { the_ode() }
  music.unit = 1ms * rng.between(100, 800)
  if rng.chance(0.5) { music.set_bars = any_bars(edit rng, music.notes) }
  first = rng.between(1, 16)
  (from, last) = (rng.between(first, 16), rng.between(first, 16))
  stop = 1ms * rng.between(1000, 9000)
  expect_the_jump_at_the_stop(music, Hands.all[rng.below(3)], from, first, last, stop)
}

// Bar 12 ends in a note of 1.2 s, after which the beginning would be the likelier place to go.
test "a stop only draws the jump to it if it's a second longer than the other gap" {
  music = the_ode()
  before = music.play(:both, 1, 14)
  (stop, ending) = each((2200ms, "14 <14:3.2 4.2"), (2199ms, "12 <12:1.2 2.2 3.2~1.599s@16 4.2"))
  presses = before + music.play(:both, 3, 4, before[before.size - 1].time + stop)
  expect music.report(presses).ends_with(ending)
}

test "a longer stop just after a restart takes the jump, if going onward fits as far as that" {
  music = the_ode()
  presses = music.practice([pass(:both, 1, 4), pass(:both, 1, 1)]) + music.play(:both, 2, 4, 22s)
  expect music.report(presses) == "*1 2 3 4 5~1.8s@32 <5:2.2 3.2 4.2"
}
