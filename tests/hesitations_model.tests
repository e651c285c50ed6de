// Checks every hesitation against a slow model of the rules in NOTES.md. The model takes the notes
// from the reports, works in exact fractions, and calls nothing in src/.

import random
import ../src/keys { Key }
import ../src/midi { Press }
import ../src/reports { BarReport, Hesitation }
import ../src/score { Hand, WrittenNote }
import ./helpers/drawn { any_marked_piece, any_piece, played_without }
import ./helpers/following { follow }

// Times are in microseconds. `report` is the position of the report that the chord is in.
data PlayedChord { report: Int, onset: Size, begun: Int, waits: Int }

fn chords_in(reports: [BarReport]) -> List<PlayedChord> {
  var chords = List<PlayedChord>()
  for position, report in reports {
    for onset in Set.of(report.notes.map(note => note.onset)) {
      notes = report.notes.filter(note => note.onset == onset)
      right = notes.filter(note => note.verdict is :matched).map(note => note.time.micros())
      var gaps = List.filled_by(max(right.size - 1, 0), index => right[index + 1] - right[index])
      if right.last() is some(found)
          and report.omissions.any(omission => omission.onset == onset)
          and notes.last_where(note => note.verdict is :extra) is some(tried) {
        gaps.push(tried.time.micros() - found)
      }

      chords.push(PlayedChord {
        report: position,
        onset,
        begun: right.first() else notes[0].time.micros(),
        waits: gaps.filter(gap => gap >= 400_000).sum(),
      })
    }
  }

  chords
}

data Stretch { from: PlayedChord, to: PlayedChord, passes_bars: Bool }

fn Stretch.length(self) -> Int { @to.onset - @from.onset }
fn Stretch.time(self) -> Int { @to.begun - @from.begun - @from.waits }

fn Stretch.is_as_quick_as(self, other: Stretch) -> Bool {
  @time() * other.length() <= other.time() * @length()
}

// No more than half of the written length is quicker than the median, and less than half is slower.
fn median(stretches: [Stretch]) -> Stretch? {
  whole = stretches.sum(each => each.length())
  for middle in stretches {
    quicker = stretches.filter(each => not middle.is_as_quick_as(each)).sum(each => each.length())
    slower = stretches.filter(each => not each.is_as_quick_as(middle)).sum(each => each.length())
    if 2 * quicker <= whole and 2 * slower < whole { return middle }
  }

  none
}

fn lateness(stretch: Stretch, all: [Stretch], run: [BarReport]) -> Int {
  // The run's first three bars are judged together, by as many of them as there are.
  report = max(stretch.to.report, min(2, run.size - 1))
  unbroken = all.filter(each => each.from.waits == 0 and not each.passes_bars)
  recent = unbroken.filter(each => report - 2 <= each.to.report <= report)
  var others = recent.filter(each => each != stretch)
  if not recent.has(stretch) or stretch.length() < others.sum(each => each.length()) {
    return lateness_at(median(recent) else return 0, stretch, percent: 50)
  }

  if run.get(report + 1) is some(next) and next.notes[0].verdict is :matched {
    others += unbroken.filter(each => each.from.report == report and each.to.report > report)
  }

  if 4 * others.sum(each => each.length()) < stretch.length() { return 0 }
  lateness_at(median(others) else return 0, stretch, percent: 100)
}

// A delay only counts if it's at least that percentage of the time that was due.
fn lateness_at(tempo: Stretch, stretch: Stretch, percent: Int) -> Int {
  // Both of these are multiplied by the length of `tempo`.
  due = tempo.time() * stretch.length()
  delay = stretch.time() * tempo.length() - due
  if delay < 400_000 * tempo.length() or 100 * delay < percent * due { return 0 }
  (2 * delay + tempo.length()) / (2 * tempo.length())
}

// Takes reports that were played straight through, and returns the hesitations of each.
fn model(piece: [WrittenNote], run: [BarReport]) -> List<List<Hesitation>> {
  chords = chords_in(run)
  stretches = List.filled_by(chords.size - 1, at => {
    (from, to) = (chords[at], chords[at + 1])
    passes_bars = piece.any(note => run[from.report].bar < note.bar < run[to.report].bar)
    Stretch { from, to, passes_bars }
  })

  var hesitations = List.filled(run.size, List<Hesitation>())
  for index, chord in chords {
    delay = chord.waits
      + if index == 0 { 0 } else { lateness(stretches[index - 1], stretches, run) }
    if delay > 0 {
      hesitations[chord.report].push(Hesitation { onset: chord.onset, delay: 1us * delay })
    }
  }

  hesitations
}

fn expect_the_models_hesitations(piece: [WrittenNote], reports: [BarReport]) {
  var first = 0
  for end in 1..=reports.size {
    if end == reports.size or reports[end].arrival is not :onward {
      expect reports[first..end].map(report => report.hesitations)
        == model(piece, reports[first..end])
      first = end
    }
  }
}

// Times are whole ticks, so that a delay is never within rounding of a limit unless it's right on
// it, and is never halfway between two microseconds.
const tick = 8ms

// Plays through the piece with changes of tempo, late chords, waits, slips, jumps and breaks.
fn uneven_playing(edit rng: random.Rng, piece: [WrittenNote]) -> List<Press> {
  chords = piece.chunks_by(note => note.onset)
  slips = [0.0, 0.05, 0.25][rng.below(3)]
  var presses = List<Press>(), time = 0s, at = 0, unit = tick * 50
  for _ in 0..40 {
    for index, note in chords[at] {
      if index > 0 and rng.chance(0.2) { time += tick * [1, 20, 49, 50, 200][rng.below(5)] }
      if rng.chance(slips) { presses.push(Press { key: Key(rng.below(128)), time }) }
      if not rng.chance(slips) { presses.push(Press { key: note.key, time }) }
    }

    if rng.chance(0.2) { unit = tick * [5, 25, 50, 100, 150][rng.below(5)] }
    if at + 1 == chords.size or rng.chance(slips) {
      at = rng.below(chords.size)
      time += [1s, 2s, 30s][rng.below(3)]
    } else {
      due = unit * (chords[at + 1][0].onset - chords[at][0].onset)
      half = tick * (due / tick / 2)
      delays = [tick * 49, tick * 50, half - tick, half, tick * rng.below(400)]
      time += due + if rng.chance(0.3) { delays[rng.below(delays.size)] } else { 0s }
      at += 1
    }
  }

  presses
}

test "uneven playing gets just the hesitations that the model gives" (seed: u64) {
  var rng = random.new(seed)
  piece = any_piece(edit rng)
  expect_the_models_hesitations(piece, follow(piece, uneven_playing(edit rng, piece)))
}

test "one hand gets the model's hesitations, though it may pass the other's bars" (seed: u64) {
  var rng = random.new(seed)
  piece = any_marked_piece(edit rng)
  part = played_without(Hand.all[rng.below(2)], piece)
  if part.is_empty() { return }
  expect_the_models_hesitations(piece, follow(piece, uneven_playing(edit rng, part)))
}

// The drawn tests above only get a few seeds in a quick run, and could pass with no late chord.
test "the model agrees on hundreds of late chords" {
  var late = 0
  for seed in 0..60 {
    var rng = random.new(seed)
    piece = any_piece(edit rng)
    reports = follow(piece, uneven_playing(edit rng, piece))
    expect_the_models_hesitations(piece, reports)
    late += chords_in(reports).count(chord => {
      reports[chord.report].hesitations.any(
        each => each.onset == chord.onset and each.delay.micros() > chord.waits
      )
    })
  }

  expect late >= 200
}
