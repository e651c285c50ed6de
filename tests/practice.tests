// Ways of practicing in which every note is right, so only finding the place can go wrong.

import random
import ../src/keys { Key }
import ../src/midi { Press }
import ../src/reports { BarReport }
import ../src/score { WrittenNote }
import ./helpers/drawn { follow }
import ./helpers/pieces { minuet, ode_to_joy }

// The pupil plays from the start of one bar to the end of another, after a pause.
data Passage { first: Int, last: Int, pause: Duration = 3s }

// Plays the passages at 300 ms to a quaver, and returns the reports.
fn practice(piece: [WrittenNote], passages: [Passage]) -> List<BarReport> {
  var presses = List<Press>()
  for passage in passages {
    notes =
      piece.filter(note => passage.first <= note.bar <= passage.last).sorted_by(note => note.onset)
    start = (presses.last()?.time else 0s) + passage.pause
    for note in notes {
      presses.push(Press { key: note.key, time: start + 300ms * (note.onset - notes[0].onset) })
    }
  }

  follow(piece, presses)
}

// Whether each bar that was played gets a report, in order, with no fault in it.
fn is_followed(piece: [WrittenNote], passages: [Passage]) -> Bool {
  var bars = List<Int>()
  for passage in passages {
    for bar in passage.first..=passage.last { bars.push(bar) }
  }

  reports = practice(piece, passages)
  reports.map(report => report.bar) == bars and reports.all(report => is_faultless(report))
}

fn is_faultless(report: BarReport) -> Bool {
  report.covers_start
    and report.covers_end
    and report.omissions.is_empty()
    and report.hesitations.is_empty()
    and report.notes.all(note => note.verdict is :matched)
}

fn ode() -> List<WrittenNote> { ode_to_joy().right + ode_to_joy().left }

const whole = Passage { first: 0, last: 15 }

// The Ode's last four bars are the same as the four before its middle.
const middle = Passage { first: 8, last: 11 }

test "a correct performance has no jump in it, though its middle is played again afterward" {
  expect is_followed(ode(), [whole, middle])
}

test "the same goes for a correct performance after a false start" {
  expect is_followed(ode(), [Passage { first: 0, last: 1 }, whole, middle])
}

test "a bar that's played four more times gets an attempt for each" {
  again = Passage { first: 9, last: 9 }
  on = Passage { first: 10, last: 15, pause: 600ms }
  expect is_followed(ode(), [Passage { first: 0, last: 9 }, again, again, again, again, on])
}

// A passage of one note is left out, since a single repeated note is usually taken as extra.
test "any bar or two of a real piece can be drilled, with both hands or as the tune alone" {
  music = each(minuet(), ode_to_joy())
  piece = music.right + each(music.left, [])
  length = each(1, 2)
  for last in length - 1..16 {
    drill = Passage { first: last + 1 - length, last }
    if piece.count(note => drill.first <= note.bar <= last) == 1 { continue }
    passages = [Passage { first: 0, last }, drill, drill, drill, drill, whole]
    expect is_followed(piece, passages)
  }
}

// Each bar has eight quavers, with the same bass under a tune whose passages all differ.
fn long_piece(bar_count: Int) -> List<WrittenNote> {
  var rng = random.new(1), notes = List<WrittenNote>()
  for onset in 0..8 * bar_count {
    notes.push(WrittenNote { bar: onset / 8, onset, key: if onset % 2 == 0 { 48 } else { 55 } })
    notes.push(WrittenNote { bar: onset / 8, onset, key: Key(60 + rng.below(24)) })
  }

  notes
}

test "a pupil can begin near the end of a piece of 300 bars" {
  expect is_followed(long_piece(300), [Passage { first: 280, last: 283 }])
}

test "passages are found wherever they are, however long the piece is" (seed: u64) {
  var rng = random.new(seed), passages = List<Passage>()
  bar_count = [10, 100, 500][rng.below(3)]
  for _ in 0..3 {
    first = rng.below(bar_count - 1)
    is_next = passages.last()?.last == first - 1
    pause = if is_next { 300ms } else { [300ms, 3s, 30s][rng.below(3)] }
    passages.push(Passage { first, last: first + 1, pause })
  }

  expect is_followed(long_piece(bar_count), passages)
}
