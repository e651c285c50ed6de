// Restarts that would fit the keys just as well if the jump were put somewhere else.

import random
import ../src/reports { BarReport }
import ./helpers/drawn { any_bars }
import ./helpers/music { Hands, Music, clean_report, expect_clean, pass }
import ./helpers/pieces { key_named, the_minuet, the_ode }

test "a restart is put at the stop, and not at a long note before it" {
  expect_clean(the_ode(), [pass(:both, 1, 14), pass(:both, 3, 4)])
  expect_clean(the_ode(), [pass(:both, 1, 5), pass(:both, 2, 5)])
  expect_clean(the_minuet(), [pass(:right, 1, 14), pass(:right, 7, 14)])
}

// The wrong note would have no omission beside it if it came just after a jump from bar 7 to bar 4.
// Each chord is played from its lowest key.
test "a wrong note in place of a written one doesn't draw the jump to it" {
  music = each(the_ode(), the_ode().with_set(1, 4))
  (wrong, written) = (key_named("F#4"), key_named("E4"))
  passes = [pass(:both, 1, 4), pass(:both, 3, 4), pass(:both, 1, 4)]
  var presses = music.practice(passes).sorted_by(press => (press.time, press.key))
  presses[presses.size - music.part(:both, 4, 4).size - 1].key = wrong
  expect music.report(presses) == clean_report(passes).replace("3.3", "3.3+{wrong}@22-{written}@22")
}

fn gaps_before_jumps(reports: [BarReport]) -> List<Duration> {
  var gaps = List<Duration>(), latest = 0s
  for report in reports {
    if report.arrival is not :start | :onward { gaps.push(report.notes[0].time - latest) }
    latest = report.notes[report.notes.size - 1].time
  }

  gaps
}

// Plays to the end of the bar `from`, stops, and plays `first` to `last`. That has no slip and one
// jump, so a report with as many can't have its jump at a gap that's a second shorter.
fn expect_the_jump_at_the_stop(
  music: Music,
  hands: Hands,
  from: Int,
  first: Int,
  last: Int,
  stop: Duration,
) {
  before = music.play(hands, 1, from)
  presses = before + music.play(hands, first, last, before[before.size - 1].time + stop)
  reports = music.follow(presses)

  // Keys that spell the whole part are settled as that.
  if from < 16 and reports.size > 16 and gaps_before_jumps(reports[..16]) == [] { return }

  has_slip = reports.any(
    report => report.omissions != [] or report.notes.any(note => note.verdict is :extra)
  )
  if not has_slip and gaps_before_jumps(reports) is [gap] { expect gap > stop - 1s }
}

test "so it is whichever of the last bars are repeated" {
  (music, hands) = (each(the_minuet(), the_ode()), each(Hands.both, Hands.right))
  last = each(1..=16)
  for first in 1..=last {
    expect_the_jump_at_the_stop(music, hands, last, first, last, 3s)
  }
}

test "and for any restart, tempo, stop and set bars" (seed: u64) {
  var rng = random.new(seed)
  var music = if rng.chance(0.3) { the_minuet() } else { the_ode() }
  music.unit = 1ms * rng.between(100, 800)
  if rng.chance(0.5) { music.set_bars = any_bars(edit rng, music.notes) }
  first = rng.between(1, 16)
  (from, last) = (rng.between(first, 16), rng.between(first, 16))
  stop = 1ms * rng.between(1000, 9000)
  expect_the_jump_at_the_stop(music, Hands.all[rng.below(3)], from, first, last, stop)
}

// Bar 12 ends in a note of 1.2 s, after which the beginning would be the likelier place to go.
test "the stop has to be a second longer than the other gap" {
  music = the_ode()
  before = music.play(:both, 1, 14)
  (stop, ending) = each((2200ms, "14 <14:3.2 4.2"), (2199ms, "12 <12:1.2 2.2 3.2~1.599s@16 4.2"))
  presses = before + music.play(:both, 3, 4, before[before.size - 1].time + stop)
  expect music.report(presses).ends_with(ending)
}

test "a longer stop just after a restart takes the jump, if going onward fits as far as that" {
  music = the_ode()
  presses = music.practice([pass(:both, 1, 4), pass(:both, 1, 1)]) + music.play(:both, 2, 4, 22s)
  expect music.report(presses) == "*1 2 3 4 5~1.8s@32 <5:2.2 3.2 4.2"
}
