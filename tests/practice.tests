// Ways of practicing in which every note is right, so only finding the place can go wrong.

import random
import ../src/keys { Key }
import ../src/reports { BarReport }
import ../src/score { WrittenNote }
import ./helpers/music { Hands, Music, Pass, pass }
import ./helpers/pieces { the_minuet, the_ode }

// Whether each bar that was played gets a report, in order, with no fault in it.
fn is_followed(music: Music, passes: [Pass]) -> Bool {
  var bars = List<Int>()
  for Pass { first, last, .. } in passes {
    for bar in first..=last { bars.push(bar) }
  }

  reports = music.follow(music.practice(passes))
  reports.map(report => report.bar) == bars and reports.all(report => is_faultless(report))
}

fn is_faultless(report: BarReport) -> Bool {
  report.covers_start
    and report.covers_end
    and report.omissions.is_empty()
    and report.hesitations.is_empty()
    and report.notes.all(note => note.verdict is :matched)
}

const whole = pass(:both, 1, 16)

// The Ode's last four bars are the same as the four before its middle.
const middle = pass(:both, 9, 12)

test "a correct performance has no jump in it, though its middle is played again afterward" {
  expect is_followed(the_ode().unmarked(), [whole, middle])
}

test "the same goes for a correct performance after a false start" {
  expect is_followed(the_ode().unmarked(), [pass(:both, 1, 2), whole, middle])
}

test "a bar that's played four more times gets an attempt for each" {
  (again, on) = (pass(:both, 10, 10), pass(:both, 11, 16, pause: 600ms))
  expect is_followed(the_ode().unmarked(), [pass(:both, 1, 10), again, again, again, again, on])
}

// A passage of one note is left out, since a single repeated note is usually taken as extra.
test "any bar or two of a real piece can be repeated, with both hands or as the tune alone" {
  music = each(the_minuet(), the_ode()).unmarked(each(Hands.both, Hands.right))
  length = each(1, 2)
  for last in length..=16 {
    again = pass(:both, last + 1 - length, last)
    if music.part(:both, again.first, last).size == 1 { continue }
    expect is_followed(music, [pass(:both, 1, last), again, again, again, again, whole])
  }
}

// Each bar has eight quavers, with the same bass under a tune whose passages all differ.
fn long_piece(bar_count: Int) -> Music {
  var rng = random.new(1), notes = List<WrittenNote>()
  for onset in 0..8 * bar_count {
    notes.push(WrittenNote { bar: onset / 8, onset, key: if onset % 2 == 0 { 48 } else { 55 } })
    notes.push(WrittenNote { bar: onset / 8, onset, key: Key(60 + rng.below(24)) })
  }

  Music { notes }
}

test "a pupil can begin near the end of a piece of 300 bars" {
  expect is_followed(long_piece(300), [pass(:both, 280, 283)])
}

test "passages are found wherever they are, however long the piece is" (seed: u64) {
  var rng = random.new(seed), passes = List<Pass>()
  bar_count = [10, 100, 500][rng.below(3)]
  for _ in 0..3 {
    first = rng.below(bar_count - 1)
    is_next = passes.last()?.last == first - 1
    pause = if is_next { 300ms } else { [300ms, 3s, 30s][rng.below(3)] }
    passes.push(pass(:both, first, first + 1, pause))
  }

  expect is_followed(long_piece(bar_count), passes)
}
