// Stops are reported where they were made (rule 7), and steady playing gets no wait (rule 8).

import random
import ../follower { Follower, Settings }
import ../src/keys { Key }
import ../src/midi { Press }
import ../src/reports { BarReport, Hesitation }
import ../src/score { Hand, WrittenNote }
import ./helpers/checks { expect_no_wrong_notes, has_wait, hesitations_in, places }
import ./helpers/drawn {
  any_bars, any_part, any_piece, any_playing, any_score, in_bars, without_long_rests,
}
import ./helpers/following { follow, push_all }
import ./helpers/music { Hands, Music, Pass, describe_all, expect_clean, pass }
import ./helpers/pieces { key_named, the_minuet, the_ode }
import ./helpers/samples { written }

// ---- Stops inside and between chords, in six bars with one chord each ----

const six_chords = ["C3 E4 G4", "F3 F4 A4", "G3 D4 B4", "C3 E4 C5", "F3 F4 A4", "C3 E4 G4"]

// Plays words such as "1600 F3 F4", in which a number is the time of the notes after it, in ms.
fn play(playing: Str) -> List<BarReport> {
  var notes = List<WrittenNote>()
  for index, chord in six_chords {
    for name in chord.words() {
      notes.push(WrittenNote { bar: index + 1, onset: 4 * index, key: key_named(name) })
    }
  }

  var presses = List<Press>(), time = 0s
  for word in playing.words() {
    match word.to_int() {
      some(ms) => time = 1ms * ms
      none => presses.push(Press { key: key_named(word), time })
    }
  }

  follow(notes, presses)
}

// Expects one attempt at the whole of each bar, and lists the faults.
fn faults(playing: Str) -> Text {
  reports = play(playing)
  expect reports.map(report => (report.bar, report.attempt))
    == [(1, 1), (2, 1), (3, 1), (4, 1), (5, 1), (6, 1)]

  var found = List<Text>()
  for report in reports {
    expect report.arrival == if report.bar == 1 { :start } else { :onward }
    expect report.covers_start and report.covers_end
    expect report.notes.count(note => note.verdict is :matched) == 3 - report.omissions.size
    for note in report.notes {
      if note.verdict is :extra {
        found.push("bar {report.bar}: key {note.key} at {note.onset}")
      }
    }

    for note in report.omissions {
      found.push("bar {report.bar}: no {note.key} at {note.onset}")
    }

    for pause in report.hesitations {
      found.push("bar {report.bar}: {pause.delay} at {pause.onset}")
    }
  }

  found.join(", ")
}

const first_three = "0 C3 E4 G4 1600 F3 F4 A4 3200 G3 D4 B4"
const last_two = "6400 F3 F4 A4 8000 C3 E4 G4"

test "a stop inside a chord is blamed on that chord, and not on the next" {
  expect faults("{first_three} 4800 E4 C5 7800 C3 9400 F3 F4 A4 11000 C3 E4 G4")
    == "bar 4: 3s at 12"
}

test "a stop inside the last chord is reported" {
  expect faults("{first_three} 4800 C3 E4 C5 6400 F3 F4 A4 8000 E4 G4 10000 C3")
    == "bar 6: 2s at 20"
}

test "a stop inside the first chord needs no tempo" {
  expect faults("0 E4 G4 1000 C3 1600 F3 F4 A4 3200 G3 D4 B4 4800 C3 E4 C5 {last_two}")
    == "bar 1: 1s at 0"
}

test "a wait is at least 400 ms" {
  expect faults("{first_three} 4800 E4 C5 5200 C3 {last_two}") == "bar 4: 400ms at 12"
  expect faults("{first_three} 4800 E4 C5 5199 C3 {last_two}") == ""
}

test "a rolled chord has no wait" {
  expect faults("{first_three} 4800 C3 5100 E4 5400 C5 {last_two}") == ""
}

test "a late start and a wait are one hesitation" {
  expect faults("{first_three} 5800 E4 C5 7800 C3 9400 F3 F4 A4 11000 C3 E4 G4")
    == "bar 4: 3s at 12"
}

test "the chord after a wait can still be late" {
  expect faults("{first_three} 4800 E4 C5 7800 C3 10400 F3 F4 A4 12000 C3 E4 G4")
    == "bar 4: 3s at 12, bar 5: 1s at 16"
}

test "a stray note doesn't end a wait" {
  expect faults("{first_three} 4800 E4 C5 6000 D3 7800 C3 9400 F3 F4 A4 11000 C3 E4 G4")
    == "bar 4: key {key_named("D3")} at 12, bar 4: 3s at 12"
}

test "a stop before the second or third chord is reported" {
  rest = "14800 C3 E4 C5 16400 F3 F4 A4 18000 C3 E4 G4"
  expect faults("0 C3 E4 G4 11600 F3 F4 A4 13200 G3 D4 B4 {rest}") == "bar 2: 10s at 4"
  expect faults("0 C3 E4 G4 1600 F3 F4 A4 13200 G3 D4 B4 {rest}") == "bar 3: 10s at 8"
}

const b2 = key_named("B2")
const c3 = key_named("C3")
const d3 = key_named("D3")

test "a hunt that ends in a wrong note is blamed on its own chord" {
  expect faults("{first_three} 4800 E4 C5 7800 D3 9400 F3 F4 A4 11000 C3 E4 G4")
    == "bar 4: key {d3} at 12, bar 4: no {c3} at 12, bar 4: 3s at 12"
}

test "a hunt in the last chord lasts until its last try, and is added to the other waits" {
  expect faults("{first_three} 4800 C3 E4 C5 6400 F3 F4 A4 8000 E4 8500 G4 9000 B2 10000 D3")
    == "bar 6: key {b2} at 20, bar 6: key {d3} at 20, bar 6: no {c3} at 20, bar 6: 2s at 20"
}

test "a hunt is at least 400 ms" {
  slip = "bar 4: key {d3} at 12, bar 4: no {c3} at 12"
  expect faults("{first_three} 4800 E4 C5 5200 D3 {last_two}") == "{slip}, bar 4: 400ms at 12"
  expect faults("{first_three} 4800 E4 C5 5199 D3 {last_two}") == slip
}

test "a hunt that's given up with no key pressed makes the next chord late" {
  expect faults("{first_three} 4800 E4 C5 9400 F3 F4 A4 11000 C3 E4 G4")
    == "bar 4: no {c3} at 12, bar 5: 3s at 16"
}

test "a stray note after a complete chord makes no wait" {
  expect faults("{first_three} 4800 C3 E4 C5 {last_two} 10000 D3") == "bar 6: key {d3} at 20"
}

// ---- Stops in the first bars of a run, where no earlier playing shows the tempo ----

// Plays the passes, and in the last one stops for five seconds before each of these onsets.
fn with_stops(music: Music, passes: [Pass], onsets: [Int]) -> List<Press> {
  Pass { hands, first, last, .. } = passes[passes.size - 1]
  notes = music.part(hands, first, last)
  var presses = music.practice(passes)
  start = presses.size - notes.size
  for index, note in notes {
    presses[start + index].time += 5s * onsets.count(onset => onset <= note.onset)
  }

  presses
}

test "two stops in the piece's first bar are both reported" {
  (music, second) = each((the_ode(), 4), (the_minuet(), 3))
  expect music.report(with_stops(music, [pass(:both, 1, 16)], [2, second]))
    == "*1~5s@2~5s@{second} 2 3 4 5 6 7 8 9 10 11 12 13 14 15 16"
}

test "two stops in the bar that the pupil has gone back to are both reported" {
  music = the_ode()
  expect music.report(with_stops(music, [pass(:both, 1, 4), pass(:both, 3, 8)], [18, 20]))
    == "*1 2 3 4 <4:3.2~5s@18~5s@20 4.2 5 6 7 8"
}

const bar_count = 8

// No key is written twice. Both hands have a note on each of a bar's four beats.
fn unlike_crotchets() -> Music {
  var notes = List<WrittenNote>()
  for onset in 0..4 * bar_count {
    for hand in Hand.all {
      notes.push(WrittenNote { bar: 1 + onset / 4, onset, key: Key(notes.size), hand })
    }
  }

  Music { notes, unit: 600ms }
}

test "in a run of three bars or more, any stops in any one bar are all reported" (seed: u64) {
  var rng = random.new(seed)
  music = Music { ..unlike_crotchets(), unit: 1ms * rng.between(100, 2000) }
  first = rng.between(1, bar_count - 2)
  last = rng.between(first + 2, bar_count)
  earlier: List<Pass> = if rng.chance(0.5) { [pass(:both, 1, bar_count)] } else { [] }
  passes = earlier + [pass(Hands.all[rng.below(3)], first, last)]

  // A pause before the run's first chord isn't a stop in it.
  bar = rng.between(first, last)
  onsets = List
    .filled_by(4, beat => 4 * (bar - 1) + beat)
    .filter(onset => onset > 4 * (first - 1) and rng.chance(0.6))
  reports = music.follow(with_stops(music, passes, onsets))
  expect hesitations_in(reports) == onsets.map(onset => Hesitation { onset, delay: 5s })
}

test "a run of under three bars takes its tempo from the bars that it has" {
  music = unlike_crotchets()
  then = each([], music.play(:both, 1, 1, 25s), music.play(:both, 3, 3, 2m))
  expect music.report(with_stops(music, [pass(:both, 1, 2)], [1, 2]) + then)
    .starts_with("*1~5s@1~5s@2 2")
}

test "stops that fill half of the first three bars look like slow playing" {
  music = unlike_crotchets()
  whole = [pass(:both, 1, bar_count)]
  expect music.report(with_stops(music, whole, [1, 2, 3, 4, 5]))
    == "*1~5s@1~5s@2~5s@3 2~5s@4~5s@5 3 4 5 6 7 8"
  expect music.report(with_stops(music, whole, [1, 2, 3, 4, 5, 6])) == "*1 2 3 4 5 6 7 8"
}

// ---- Stops and rolled chords in drawn pieces ----

// Right notes at a steady tempo, and the stops that were made inside their chords.
data Performance { presses: List<Press> = [], stops: List<Hesitation> = [] }

// Rolls each chord by any gaps that fit in its time, and stops for one of `stops` before some of
// its notes. After a stop, the pupil carries on in time or hurries to make some of it up.
fn perform(edit rng: random.Rng, piece: [WrittenNote], stops: [Duration]) -> Performance {
  unit = 1ms * (rng.below(2000) + 1)
  var done = Performance {}, lost = 0s
  for chord in piece.chunks_by(note => note.onset) {
    onset = chord[0].onset
    start = unit * onset + lost
    var rolled = 0s, stopped = 0s
    for index, note in chord {
      if index > 0 and not stops.is_empty() and rng.chance(0.3) {
        stopped += stops[rng.below(stops.size)]
      } else if index > 0 {
        rolled = min(rolled + [0s, 30ms, 200ms, 399_999us][rng.below(4)], unit)
      }

      done.presses.push(Press { key: note.key, time: start + rolled + stopped })
    }

    if stopped > 0s {
      done.stops.push(Hesitation { onset, delay: stopped })
      lost += stopped - if rng.chance(0.5) { unit - rolled } else { 0s }
    }
  }

  done
}

test "steady playing has no wait, however its chords are rolled" (seed: u64) {
  var rng = random.new(seed)
  piece = any_piece(edit rng)
  expect hesitations_in(follow(piece, perform(edit rng, piece, []).presses)) == []
}

test "each stop is reported once, at the chord where it was made" (seed: u64) {
  var rng = random.new(seed)
  piece = any_piece(edit rng)
  Performance { presses, stops } = perform(edit rng, piece, [400ms, 401ms, 3s, 29s])
  reports = follow(piece, presses)
  expect_no_wrong_notes(piece, reports)
  for report in reports {
    bar = piece.filter(note => note.bar == report.bar)
    expect report.hesitations == stops.filter(stop => bar.any(note => note.onset == stop.onset))
  }
}

// With just two chords, nothing shows what tempo the pupil meant. The stop is at least as long as
// any note, and shorter than a break.
test "a stop between any two chords of steady playing is reported, and only there" (seed: u64) {
  var rng = random.new(seed)
  piece = any_piece(edit rng)
  onsets = piece.chunks_by(note => note.onset).map(chord => chord[0].onset)
  if onsets.size < 3 { return }

  unit = 1ms * rng.between(100, 2000)
  delay = 4 * unit + 1ms * rng.below(10_000)
  for onset in onsets[1..] {
    presses = piece.map(note => Press {
      key: note.key,
      time: unit * note.onset + if note.onset >= onset { delay } else { 0s },
    })

    expect hesitations_in(follow(piece, presses)) == [Hesitation { onset, delay }]
  }
}

// Each chord has three keys of its own.
fn unlike_chords(edit rng: random.Rng) -> List<WrittenNote> {
  var notes = List<WrittenNote>(), bar = 1, onset = 0
  for index in 0..rng.below(12) + 1 {
    for voice in 0..3 {
      notes.push(WrittenNote { bar, onset, key: Key(40 + 3 * index + voice) })
    }

    onset += rng.below(4) + 1
    if rng.chance(0.4) { bar += 1 }
  }

  notes
}

// The chord after a hunt is played whole, or the wrong note could as well be a try at that one.
test "a hunt that ends in a wrong note is reported once, at its own chord" (seed: u64) {
  var rng = random.new(seed), done = Performance {}, lost = 0s, has_hunted = false
  piece = unlike_chords(edit rng)
  unit = 1ms * rng.between(100, 2000)
  for chord in piece.chunks_by(note => note.onset) {
    onset = chord[0].onset
    found = rng.sample(chord, if has_hunted { 3 } else { rng.below(3) + 1 })
    for note in found {
      done.presses.push(Press { key: note.key, time: unit * onset + lost })
    }

    has_hunted = found.size < 3
    if has_hunted {
      delay = [400ms, 401ms, 3s, 20s][rng.below(4)]
      lost += delay
      done.presses.push(Press { key: Key(rng.below(40)), time: unit * onset + lost })
      done.stops.push(Hesitation { onset, delay })
    }
  }

  expect hesitations_in(follow(piece, done.presses)) == done.stops
}

// A longer wait may draw a jump to it. If no note moves, only its own hesitation can differ.
test "among slips and jumps, a longer wait adds to its own chord and to no other" (seed: u64) {
  var rng = random.new(seed)
  piece = any_piece(edit rng)
  reports = follow(piece, any_playing(edit rng, piece))

  var longer = List<Press>(), added = 0s, expected = List<List<Hesitation>>()
  for report in reports {
    var hesitations = copy report.hesitations
    for index, note in report.notes {
      if is_inside_chord(report, index) and note.time - report.notes[index - 1].time == 2s {
        added += 5s
        edit own = hesitations.first_where(each => each.onset == note.onset)
          else panic("a wait wasn't reported")
        own.delay += 5s
      }

      longer.push(Press { key: note.key, time: note.time + added })
    }

    expected.push(hesitations)
  }

  after = follow(piece, longer)
  if places(after) == places(reports) { expect after.map(report => report.hesitations) == expected }
}

// Whether the time just before this note is between two matched notes of one chord.
fn is_inside_chord(report: BarReport, index: Size) -> Bool {
  onset = report.notes[index].onset
  report.notes[..index].any(note => note.onset == onset and note.verdict is :matched)
    and report.notes[index..].any(note => note.onset == onset and note.verdict is :matched)
}

// ---- Steady playing whose keys are a chord somewhere else ----

test "a broken chord isn't put at the piece's first chord, with a wait" {
  bar = each(7, 10)
  expect_clean(the_minuet(), [pass(:left, bar, bar)])
}

test "the likely bar only leaves a correct opening for its wait if some bars are set" {
  (music, likely) = each((the_minuet(), 1), (the_minuet().with_set(16, 16), 7))
  var follower = Follower.new(music.notes, Settings { set_bars: music.set_bars })
  expect push_all(edit follower, music.play(:left, 7, 7)) == [] and follower.likely_bar() == likely
  expect describe_all(follower.finish()) == "*7L"
}

test "a broken chord after a break isn't put at the piece's first chord" {
  music = the_minuet()
  expect music.report(music.play(:left, 1, 6) + music.play(:left, 7, 7, 1m)).ends_with("6L *7L")
}

test "steady playing gets no wait, from any bar, with any hands and any bars set" (seed: u64) {
  var rng = random.new(seed)
  piece = any_score(edit rng)
  set = if rng.chance(0.5) { any_bars(edit rng, piece) } else { none }
  earlier = if rng.chance(0.2) { any_playing(edit rng, piece) } else { [] }
  start = (earlier.last()?.time else 0s) + 30s
  for _ in 0..5 {
    part = any_part(edit rng, piece)
    presses = without_long_rests(edit rng, in_bars(part, any_bars(edit rng, part)), start)
    reports = follow(piece, earlier + presses, set)
    expect not reports.any(report => report.notes[0].time >= start and has_wait(report))
  }
}

test "a stop in the first chord is still reported, once the playing only fits there" {
  music = the_minuet()
  presses = music.play(:left, 7, 7) + music.play(:left, 1, 2, 1200ms)[3..]
  expect music.report(presses) == "*1L~1.2s@0 2L"
}

test "a long passage isn't put at an opening that only differs in having a block chord" {
  var rng = random.new(1)
  tune = List.filled_by(200, _ => "{Char("cdefgab"[rng.below(7)])}").join(" ")
  music = Music { notes: written("CE {tune} | A | C E {tune} | B"), unit: 500ms }
  expect music.report(music.play(:both, 3, 3)) == "*3"
}
