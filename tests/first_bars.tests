// Stops in the first bars after a start or a jump, where no earlier playing shows the tempo.

import random
import ../src/keys { Key }
import ../src/midi { Press }
import ../src/pace { Hesitation }
import ../src/score { Hand, WrittenNote }
import ./helpers/checks { hesitations_in }
import ./helpers/music { Hands, Music, Pass, pass }
import ./helpers/pieces { the_minuet, the_ode }

// Plays the passes, and in the last one stops for five seconds before each of these onsets.
fn with_stops(music: Music, passes: [Pass], onsets: [Int]) -> List<Press> {
  Pass { hands, first, last, .. } = passes[passes.size - 1]
  notes = music.part(hands, first, last)
  var presses = music.practice(passes)
  start = presses.size - notes.size
  for index, note in notes {
    presses[start + index].time += 5s * onsets.count(onset => onset <= note.onset)
  }

  presses
}

test "two stops in the piece's first bar are both reported" {
  (music, second) = each((the_ode(), 4), (the_minuet(), 3))
  expect music.report(with_stops(music, [pass(:both, 1, 16)], [2, second]))
    == "*1~5s@2~5s@{second} 2 3 4 5 6 7 8 9 10 11 12 13 14 15 16"
}

test "so are two in the bar that the pupil has gone back to" {
  music = the_ode()
  expect music.report(with_stops(music, [pass(:both, 1, 4), pass(:both, 3, 8)], [18, 20]))
    == "*1 2 3 4 <4:3.2~5s@18~5s@20 4.2 5 6 7 8"
}

const bar_count = 8

// No key is written twice. Both hands have a note on each of a bar's four beats.
fn unlike_crotchets() -> Music {
  var notes = List<WrittenNote>()
  for onset in 0..4 * bar_count {
    for hand in Hand.all {
      notes.push(WrittenNote { bar: 1 + onset / 4, onset, key: Key(notes.size), hand })
    }
  }

  Music { notes, unit: 600ms }
}

test "in a run of three bars or more, any stops in any one bar are all reported" (seed: u64) {
  var rng = random.new(seed)
  music = Music { ..unlike_crotchets(), unit: 1ms * rng.between(100, 2000) }
  first = rng.between(1, bar_count - 2)
  last = rng.between(first + 2, bar_count)
  earlier: List<Pass> = if rng.chance(0.5) { [pass(:both, 1, bar_count)] } else { [] }
  passes = earlier + [pass(Hands.all[rng.below(3)], first, last)]

  // A pause before the run's first chord isn't a stop in it.
  bar = rng.between(first, last)
  onsets = List
    .filled_by(4, beat => 4 * (bar - 1) + beat)
    .filter(onset => onset > 4 * (first - 1) and rng.chance(0.6))
  reports = music.follow(with_stops(music, passes, onsets))
  expect hesitations_in(reports) == onsets.map(onset => Hesitation { onset, delay: 5s })
}

test "a shorter run's tempo is from the bars that it has" {
  music = unlike_crotchets()
  then = each([], music.play(:both, 1, 1, 25s), music.play(:both, 3, 3, 2m))
  expect music.report(with_stops(music, [pass(:both, 1, 2)], [1, 2]) + then)
    .starts_with("*1~5s@1~5s@2 2")
}

test "stops that fill half of the first three bars look like slow playing" {
  music = unlike_crotchets()
  whole = [pass(:both, 1, bar_count)]
  expect music.report(with_stops(music, whole, [1, 2, 3, 4, 5]))
    == "*1~5s@1~5s@2~5s@3 2~5s@4~5s@5 3 4 5 6 7 8"
  expect music.report(with_stops(music, whole, [1, 2, 3, 4, 5, 6])) == "*1 2 3 4 5 6 7 8"
}
