// A correct performance is never blamed (rule 2).

import random
import ../src/midi { Press }
import ../src/score { WrittenNote }
import ./helpers/checks { expect_no_wrong_notes }
import ./helpers/drawn { any_piece, any_playing, in_any_time }
import ./helpers/following { follow }
import ./helpers/music { Music }
import ./helpers/pieces { key_named }

// A piece's chords are drawn in any order, so its notes are played as they're listed.
test "right notes are never blamed, whatever their timing" (seed: u64) {
  var rng = random.new(seed)
  piece = any_piece(edit rng)
  presses = in_any_time(edit rng, piece)
  expect_no_wrong_notes(piece, follow(piece, presses))
}

test "a steady performance has no errors of any kind" (seed: u64) {
  var rng = random.new(seed), time = 0s, presses = List<Press>()
  piece = any_piece(edit rng)
  unit = 1ms * (rng.below(1500) + 1)
  for note in piece {
    time = max(time, unit * note.onset + 1ms * rng.below(30))
    presses.push(Press { key: note.key, time })
  }

  reports = follow(piece, presses)
  expect_no_wrong_notes(piece, reports)
  expect reports.all(report => report.hesitations.is_empty())
}

// The proof of this needs a push with no presses during the break, and here there's none.
test "a correct performance after a break is never blamed, whatever came before" (seed: u64) {
  var rng = random.new(seed)
  piece = any_piece(edit rng)
  earlier = any_playing(edit rng, piece)
  start = (earlier.last()?.time else 0s) + 30s
  presses = earlier + in_any_time(edit rng, piece, start)
  reports = follow(piece, presses).filter(report => report.notes[0].time >= start)
  expect_no_wrong_notes(piece, reports)
}

// A later stray note may still be put at the last chord, as an extra one.
test "no later playing changes how a correct performance is judged" (seed: u64) {
  var rng = random.new(seed)
  piece = any_piece(edit rng)
  presses = in_any_time(edit rng, piece)
  time = presses[presses.size - 1].time
  later = any_playing(edit rng, piece).map(press => Press { ..press, time: time + press.time })
  alone = follow(piece, presses)
  var reports = follow(piece, presses + later)
  reports.truncate(alone.size)
  edit last = reports.last() else panic("there are no reports")
  last.notes.truncate(alone[alone.size - 1].notes.size)
  expect reports == alone
}

test "an upbeat and empty bars make no skip or hesitation, in a score that's supplied backward" {
  written = [
    (5, 13, "G5"),
    (4, 11, "A5"),
    (4, 10, "F5"),
    (1, 3, "E5"),
    (1, 2, "D5"),
    (1, 1, "C5"),
    (0, 0, "G4"),
  ]
  notes = written.map(((bar, onset, name)) => WrittenNote { bar, onset, key: key_named(name) })
  music = Music { notes, unit: 500ms }
  expect music.report(music.play(:both, 0, 5)) == "*0 1 4 5"
}
