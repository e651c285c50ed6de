import ../tests/helpers/samples { key_of, written }

fn parts_of(piece: Str) -> Parts { Parts.new(written(piece)) }

// Plays words as chords, with a pause at each ",", and returns the presses that have become firm.
fn play(edit tracker: Tracker, piece: Str, playing: Str) -> List<Placed> {
  parts = parts_of(piece)
  var placed = List<Placed>(), spacing = Spacing.after_pause
  for letter in playing.bytes {
    match letter {
      ',' => spacing = :after_pause
      ' ' => if spacing is :together { spacing = :apart }
      else => {
        placed.append(tracker.hear(parts, Press { key: key_of(letter), time: 0s }, spacing))
        spacing = :together
      }
    }
  }

  placed
}

// Gives the chord of each press, with "<" before a jump back.
fn path(piece: Str, playing: Str) -> Text {
  var tracker = Tracker.new()
  var placed = play(edit tracker, piece, playing)
  placed.append(tracker.settle(parts_of(piece)))
  placed.map(each => "{if each.step.is_jump_back { "<" } else { "" }}{each.step.chord}").join(" ")
}

const scale = "C D E F | G A B c | d e f g"

test "wrong, extra and dropped notes don't lose the place" {
  expect path(scale, "C D a F G") == "0 1 2 3 4"
  expect path(scale, "C Da E F G") == "0 1 1 2 3 4"
  expect path(scale, "C D F G A") == "0 1 3 4 5"
}

test "a wrong note that's written later on isn't taken for a skip" {
  expect path(scale, "C D G F G A") == "0 1 2 3 4 5"
}

test "the pupil may go back, skip ahead or start in the middle" {
  expect path(scale, "C D E F G A, G A B") == "0 1 2 3 4 5 <4 5 6"
  expect path(scale, "C D E, d e f") == "0 1 2 8 9 10"
  expect path(scale, "d e f g") == "8 9 10 11"
}

test "a restart is found even if its first note is wrong" {
  expect path(scale, "C D E F G A B, b A B c") == "0 1 2 3 4 5 6 <4 5 6 7"
}

test "timing says which of several like chords lost a note" {
  expect path("CEG CEG CEG", "CEG CG ECG") == "0 0 0 1 1 2 2 2"
}

test "later notes decide between two bars that begin alike" {
  piece = "C D E F | C D E G | A B c d | e f g a"
  whole = "C D E F C D E G A B c d e f g"
  expect path(piece, "{whole}, C D E G A").ends_with("<4 5 6 7 8")
  expect path(piece, "{whole}, C D E F C").ends_with("<0 1 2 3 4")
}

test "presses become firm while the pupil is still playing" {
  var tracker = Tracker.new()
  expect tracker.likely_chord(parts_of(scale)) is none
  expect play(edit tracker, scale, "C D E F G A B c d e f g").size >= 6
  expect tracker.likely_chord(parts_of(scale)) == 11
}

test "a piece whose bars are all alike can't hold presses back for ever" {
  var tracker = Tracker.new()
  placed = play(edit tracker, "C D E F | ".repeat(50), "C D E F ".repeat(35))
  expect placed.map(each => each.step.chord) == List.filled_by(140 - max_pending, index => index)
}
