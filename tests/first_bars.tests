// Stops in the first bars after a start or a jump, where no earlier playing shows the tempo.

import ../src/midi { Press }
import ./music { Music, Pass, pass, the_minuet, the_ode }

// Plays the passes, and in the last one stops for five seconds before each of these onsets.
fn with_stops(music: Music, passes: [Pass], onsets: [Int]) -> List<Press> {
  Pass { hands, first, last } = passes[passes.size - 1]
  notes = music.part(hands, first, last)
  var presses = music.practice(passes)
  start = presses.size - notes.size
  for index, note in notes {
    presses[start + index].time += 5s * onsets.count(onset => onset <= note.onset)
  }

  presses
}

test "two stops in the piece's first bar are both reported" {
  (music, second) = each((the_ode(), 4), (the_minuet(), 3))
  expect music.report(with_stops(music, [pass(:both, 1, 16)], [2, second]))
    == "*1~5s@2~5s@{second} 2 3 4 5 6 7 8 9 10 11 12 13 14 15 16"
}

test "so are two in the bar that the pupil has gone back to" {
  music = the_ode()
  expect music.report(with_stops(music, [pass(:both, 1, 4), pass(:both, 3, 8)], [18, 20]))
    == "*1 2 3 4 <4:3.2~5s@18~5s@20 4.2 5 6 7 8"
}
