// Tries the rules in NOTES.md on generated pieces and playing, through the exports alone.

import random
import ../follower { Follower, Settings, default_settings }
import ../src/keys { Key }
import ../src/midi { Press }
import ../src/pace { Hesitation }
import ../src/reports { BarReport }
import ../src/score { WrittenNote }
import ./helpers/checks {
  expect_bar_is_accounted_for, expect_no_wrong_notes, hesitations_in, places,
}
import ./helpers/drawn { any_piece, any_playing, in_any_time }
import ./helpers/following { follow }

// A piece's chords are drawn in any order, so its notes are played as they're listed.
test "right notes are never blamed, whatever their timing" (seed: u64) {
  var rng = random.new(seed)
  piece = any_piece(edit rng)
  presses = in_any_time(edit rng, piece)
  expect_no_wrong_notes(piece, follow(piece, presses))
}

test "a steady performance has no errors of any kind" (seed: u64) {
  var rng = random.new(seed), time = 0s, presses = List<Press>()
  piece = any_piece(edit rng)
  unit = 1ms * (rng.below(1500) + 1)
  for note in piece {
    time = max(time, unit * note.onset + 1ms * rng.below(30))
    presses.push(Press { key: note.key, time })
  }

  reports = follow(piece, presses)
  expect_no_wrong_notes(piece, reports)
  expect reports.all(report => report.hesitations.is_empty())
}

// Right notes at a steady tempo, and the stops that were made inside their chords.
data Performance { presses: List<Press> = [], stops: List<Hesitation> = [] }

// Rolls each chord by any gaps that fit in its time, and stops for one of `stops` before some of
// its notes. After a stop, the pupil carries on in time or hurries to make some of it up.
fn perform(edit rng: random.Rng, piece: [WrittenNote], stops: [Duration]) -> Performance {
  unit = 1ms * (rng.below(2000) + 1)
  var done = Performance {}, lost = 0s
  for chord in piece.chunks_by(note => note.onset) {
    onset = chord[0].onset
    start = unit * onset + lost
    var rolled = 0s, stopped = 0s
    for index, note in chord {
      if index > 0 and not stops.is_empty() and rng.chance(0.3) {
        stopped += stops[rng.below(stops.size)]
      } else if index > 0 {
        rolled = min(rolled + [0s, 30ms, 200ms, 399_999us][rng.below(4)], unit)
      }

      done.presses.push(Press { key: note.key, time: start + rolled + stopped })
    }

    if stopped > 0s {
      done.stops.push(Hesitation { onset, delay: stopped })
      lost += stopped - if rng.chance(0.5) { unit - rolled } else { 0s }
    }
  }

  done
}

test "steady playing has no wait, however its chords are rolled" (seed: u64) {
  var rng = random.new(seed)
  piece = any_piece(edit rng)
  expect hesitations_in(follow(piece, perform(edit rng, piece, []).presses)) == []
}

test "each stop is reported once, at the chord where it was made" (seed: u64) {
  var rng = random.new(seed)
  piece = any_piece(edit rng)
  Performance { presses, stops } = perform(edit rng, piece, [400ms, 401ms, 3s, 29s])
  reports = follow(piece, presses)
  expect_no_wrong_notes(piece, reports)
  for report in reports {
    bar = piece.filter(note => note.bar == report.bar)
    expect report.hesitations == stops.filter(stop => bar.any(note => note.onset == stop.onset))
  }
}

// With just two chords, nothing shows what tempo the pupil meant. The stop is at least as long as
// any note, and shorter than a break.
test "a stop between any two chords of steady playing is reported, and only there" (seed: u64) {
  var rng = random.new(seed)
  piece = any_piece(edit rng)
  onsets = piece.chunks_by(note => note.onset).map(chord => chord[0].onset)
  if onsets.size < 3 { return }

  unit = 1ms * rng.between(100, 2000)
  delay = 4 * unit + 1ms * rng.below(10_000)
  for onset in onsets[1..] {
    presses = piece.map(note => Press {
      key: note.key,
      time: unit * note.onset + if note.onset >= onset { delay } else { 0s },
    })

    expect hesitations_in(follow(piece, presses)) == [Hesitation { onset, delay }]
  }
}

// Each chord has three keys of its own.
fn unlike_chords(edit rng: random.Rng) -> List<WrittenNote> {
  var notes = List<WrittenNote>(), bar = 1, onset = 0
  for index in 0..rng.below(12) + 1 {
    for voice in 0..3 {
      notes.push(WrittenNote { bar, onset, key: Key(40 + 3 * index + voice) })
    }

    onset += rng.below(4) + 1
    if rng.chance(0.4) { bar += 1 }
  }

  notes
}

// The chord after a hunt is played whole, or the wrong note could as well be a try at that one.
test "a hunt that ends in a wrong note is reported once, at its own chord" (seed: u64) {
  var rng = random.new(seed), done = Performance {}, lost = 0s, has_hunted = false
  piece = unlike_chords(edit rng)
  unit = 1ms * rng.between(100, 2000)
  for chord in piece.chunks_by(note => note.onset) {
    onset = chord[0].onset
    found = rng.sample(chord, if has_hunted { 3 } else { rng.below(3) + 1 })
    for note in found {
      done.presses.push(Press { key: note.key, time: unit * onset + lost })
    }

    has_hunted = found.size < 3
    if has_hunted {
      delay = [400ms, 401ms, 3s, 20s][rng.below(4)]
      lost += delay
      done.presses.push(Press { key: Key(rng.below(40)), time: unit * onset + lost })
      done.stops.push(Hesitation { onset, delay })
    }
  }

  expect hesitations_in(follow(piece, done.presses)) == done.stops
}

// The proof of this needs a push with no presses during the break, and here there's none.
test "a correct performance after a break is never blamed, whatever came before" (seed: u64) {
  var rng = random.new(seed)
  piece = any_piece(edit rng)
  earlier = any_playing(edit rng, piece)
  start = (earlier.last()?.time else 0s) + 30s
  presses = earlier + in_any_time(edit rng, piece, start)
  reports = follow(piece, presses).filter(report => report.notes[0].time >= start)
  expect_no_wrong_notes(piece, reports)
}

// A later stray note may still be put at the last chord, as an extra one.
test "no later playing changes how a correct performance is judged" (seed: u64) {
  var rng = random.new(seed)
  piece = any_piece(edit rng)
  presses = in_any_time(edit rng, piece)
  time = presses[presses.size - 1].time
  later = any_playing(edit rng, piece).map(press => Press { ..press, time: time + press.time })
  alone = follow(piece, presses)
  var reports = follow(piece, presses + later)
  reports.truncate(alone.size)
  edit last = reports.last() else panic("there are no reports")
  last.notes.truncate(alone[alone.size - 1].notes.size)
  expect reports == alone
}

test "each press is reported once, and each written note that's passed is too" (seed: u64) {
  var rng = random.new(seed)
  piece = any_piece(edit rng)
  presses = any_playing(edit rng, piece)
  reports = follow(piece, presses)
  expect reports.flat_map(report => report.notes.map(note => (note.key, note.time)))
    == presses.map(press => (press.key, press.time))

  for index, report in reports {
    expect report.attempt == reports[..index].count(other => other.bar == report.bar) + 1
    expect_bar_is_accounted_for(piece.filter(note => note.bar == report.bar), report)
  }
}

test "a report is a start just at first and after a break" (seed: u64) {
  var rng = random.new(seed), latest: Duration? = none
  piece = any_piece(edit rng)
  for report in follow(piece, any_playing(edit rng, piece)) {
    for index, note in report.notes {
      is_fresh = if latest is some(time) { note.time - time >= 30s } else { true }
      expect is_fresh == (index == 0 and report.arrival is :start)
      latest = note.time
    }
  }
}

// A longer wait may draw a jump to it. If no note moves, only its own hesitation can differ.
test "among slips and jumps, a longer wait adds to its own chord and to no other" (seed: u64) {
  var rng = random.new(seed)
  piece = any_piece(edit rng)
  reports = follow(piece, any_playing(edit rng, piece))

  var longer = List<Press>(), added = 0s, expected = List<List<Hesitation>>()
  for report in reports {
    var hesitations = copy report.hesitations
    for index, note in report.notes {
      if is_inside_chord(report, index) and note.time - report.notes[index - 1].time == 2s {
        added += 5s
        edit own = hesitations.first_where(each => each.onset == note.onset)
          else panic("a wait wasn't reported")
        own.delay += 5s
      }

      longer.push(Press { key: note.key, time: note.time + added })
    }

    expected.push(hesitations)
  }

  after = follow(piece, longer)
  if places(after) == places(reports) { expect after.map(report => report.hesitations) == expected }
}

// Whether the time just before this note is between two matched notes of one chord.
fn is_inside_chord(report: BarReport, index: Size) -> Bool {
  onset = report.notes[index].onset
  report.notes[..index].any(note => note.onset == onset and note.verdict is :matched)
    and report.notes[index..].any(note => note.onset == onset and note.verdict is :matched)
}

test "splitting the bytes and pushing silence change no report" (seed: u64) {
  var rng = random.new(seed)
  piece = any_piece(edit rng)
  presses = any_playing(edit rng, piece)

  var follower = Follower.new(piece, default_settings()), reports = List<BarReport>(), time = 0s
  for press in presses {
    reports.append(follower.push([], time + (press.time - time) / 2))
    time = press.time
    bytes: List<u8> = [0x90, press.key, 0xfe, 80, press.key, 0]
    for part in bytes.chunks(rng.below(6) + 1) { reports.append(follower.push(part, time)) }
  }

  expect reports + follower.push([], time + 30s) == follow(piece, presses)
}

test "any bytes at any times are taken" (seed: u64, pushes: List<(List<u8>, Duration)>) {
  var rng = random.new(seed)
  piece = any_piece(edit rng).map(note => WrittenNote { ..note, onset: note.onset << 48 })
  var follower = Follower.new(piece, Settings { break_after: Duration.from_seconds(1 << 60) })
  for (bytes, time) in pushes.sorted_by(push => push.1) {
    expect follower.push([u8(0x90)] + bytes, time) succeeds
  }

  expect follower.finish().all(report => not report.notes.is_empty())
}
