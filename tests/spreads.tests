// Playing that can be read two ways, one of which spreads a played chord over two written ones.

import random
import ../src/keys { Key }
import ../src/midi { Press }
import ../src/parts { Parts }
import ../src/reporter { Reporter }
import ../src/reports { BarReport, Omission }
import ../src/score { Score, WrittenNote }
import ../src/tracker { Placed, Step }
import ./helpers/drawn { any_piece }
import ./helpers/following { follow, steadily }
import ./helpers/pieces { key_named, the_minuet, the_ode }

// Plays the Ode steadily as far as the onset `last`, without the G4 that ends its first bar, and
// with these keys for the chord that begins its second.
fn without_the_g(chord: [Str], last: Int) -> List<BarReport> {
  ode = the_ode().unmarked().part(:both, 1, 16)
  var presses =
    steadily(ode.filter(note => note.onset != 6 and note.onset != 8 and note.onset <= last), 300ms)
  for index, name in chord {
    presses.push(Press { key: key_named(name), time: 2400ms + 10ms * index })
  }

  follow(ode, presses.sorted_by(press => press.time))
}

fn expect_only_omissions(reports: [BarReport], bar_count: Int, omissions: [(Str, Size)]) {
  expect reports.flat_map(report => report.omissions)
    == omissions.map(((name, onset)) => Omission { onset, key: key_named(name) })
  expect reports.map(report => report.bar) == List.filled_by(bar_count, index => index + 1)
  for report in reports {
    expect report.hesitations == [] and report.notes.all(note => note.verdict is :matched)
  }
}

fn in_each_order(take keys: List<Str>) -> List<Str> {
  for index in 0..keys.size { keys.swap(index, each(index..keys.size)) }
  keys
}

test "a note that's dropped before a bar line is missed in its own bar" {
  chord = in_each_order(["G4", "B2", "D3", "G3"])
  expect_only_omissions(without_the_g(chord, last: 127), 16, [("G4", 6)])
}

test "a dropped note is missed in its own bar, though the playing ends on the next chord" {
  chord = in_each_order(["G4", "B2", "D3", "G3"])
  expect_only_omissions(without_the_g(chord, last: 8), 2, [("G4", 6)])
}

test "a dropped note is missed in its own bar, though the next chord lacks a note too" {
  chord = in_each_order(["G4", "B2", "G3"])
  expect_only_omissions(without_the_g(chord, last: 127), 16, [("G4", 6), ("D3", 8)])
}

test "a wrong note in the chord after a dropped note stays with that chord" {
  reports = without_the_g(in_each_order(["G4", "B2", "D3", "G3", "A5"]), last: 14)
  expect reports.map(report => report.omissions)
    == [[Omission { onset: 6, key: key_named("G4") }], []]
  expect reports.map(report => report.notes.count(note => note.verdict is :extra)) == [0, 1]
}

// Plays up to 30 chords steadily, with dropped notes, wrong ones and restarts. Each press has the
// chord that the pupil meant it for.
fn careless_playing(edit rng: random.Rng, score: Score) -> List<Placed> {
  var played = List<Placed>(), at = 0, time = 0s, is_jump_back = false
  for _ in 0..rng.below(30) + 1 {
    chord = score.chords.get(at) else break
    var keys = chord.keys.list().filter(_ => not rng.chance(0.1))
    if rng.chance(0.05) { keys.push(Key(rng.below(128))) }
    rng.shuffle(edit keys)
    for index, key in keys {
      step = Step { chord: at, is_jump_back: replace(edit is_jump_back, false) }
      played.push(Placed { press: Press { key, time: time + 10ms * index }, step })
    }

    time += 500ms
    if rng.chance(0.03) {
      at = score.bar_start(at)
      time += 2s
      is_jump_back = true
    } else {
      at += 1
    }
  }

  played
}

fn reports_as_meant(parts: Parts, played: [Placed]) -> List<BarReport> {
  var reporter = Reporter.new(), reports = List<BarReport>()
  for placed in played { reports.append(reporter.add(parts, placed)) }
  reports + reporter.stop(parts)
}

// Counts the wrong notes, the omissions and the jumps.
fn faults_in(reports: [BarReport]) -> (Int, Int, Int) {
  (
    reports.sum(report => report.notes.count(note => note.verdict is :extra)),
    reports.sum(report => report.omissions.size),
    reports.count(report => report.arrival is :jumped_back(_) | :skipped_ahead(_)),
  )
}

fn spreads_a_chord(reports: [BarReport]) -> Bool {
  notes = reports.flat_map(report => report.notes)
  for index in 1..notes.size {
    is_together = notes[index].time - notes[index - 1].time <= 70ms
    if is_together and notes[index].onset != notes[index - 1].onset { return true }
  }

  false
}

fn any_music(edit rng: random.Rng) -> List<WrittenNote> {
  match rng.below(3) {
    0 => the_minuet().unmarked().notes
    1 => the_ode().unmarked().notes
    else => any_piece(edit rng)
  }
}

// What the pupil meant is one reading, and it spreads no chord. Keys that are right from the
// beginning are left out, since they're never blamed, whatever their timing.
fn breaks_the_rule(seed: u64) -> Bool {
  var rng = random.new(seed)
  piece = any_music(edit rng)
  parts = Parts.new(piece)
  played = careless_playing(edit rng, parts.whole)
  reports = follow(piece, played.map(each => each.press))
  spreads_a_chord(reports)
    and faults_in(reports) == faults_in(reports_as_meant(parts, played))
    and faults_in(reports) != (0, 0, 0)
}

// The seeds are fixed. About one in 10,000 breaks the rule, since the tracker keeps only one way to
// each place, and may have given up the pupil's for another that spreads no chord either.
test "a played chord isn't spread over two written ones unless that saves a fault" {
  for seed in u64(0)..1000 { expect not breaks_the_rule(seed) }
}
