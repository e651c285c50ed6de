// Tries the rules that must hold for set bars, on drawn pieces and on ones that repeat at length.

import random
import ../src/keys { Key }
import ../src/midi { Press }
import ../src/reports { BarReport, Verdict }
import ../src/score { Hand, WrittenNote }
import ../src/set_bars { SetBars }
import ./helpers/checks {
  expect_bar_is_accounted_for, expect_no_costly_move, expect_no_wrong_notes, has_wait, places,
}
import ./helpers/drawn {
  any_bars, any_part, any_piece, any_playing, any_score, in_any_time, in_bars, played_without,
}
import ./helpers/following { follow, steadily }
import ./helpers/samples { marked, summary, written }

// Any gap may come between two chords, but none that's long enough to begin a drill's pass. Any
// that's short of a wait may come inside one.
fn play(edit rng: random.Rng, notes: [WrittenNote]) -> List<Press> {
  var presses = List<Press>(), time = 0s
  for chord in notes.chunks_by(note => note.onset) {
    time += [0s, 70ms, 71ms, 400ms, 1999ms][rng.below(5)]
    for index, note in rng.sample(chord, chord.size) {
      if index > 0 { time += [0s, 70ms, 71ms, 399ms][rng.below(4)] }
      presses.push(Press { key: note.key, time })
    }
  }

  presses
}

fn has_only_right_notes(report: BarReport) -> Bool {
  report.omissions.is_empty()
    and report.notes.all(note => note.verdict is :matched)
    and report.arrival is :start | :onward
}

test "whole set bars that are played right are reported as set bars, at any speed" (seed: u64) {
  var rng = random.new(seed)
  piece = any_score(edit rng)
  set = any_bars(edit rng, piece)
  part = any_part(edit rng, in_bars(piece, set))
  presses = play(edit rng, in_bars(part, any_bars(edit rng, part)))
  reports = follow(piece, presses, set)
  expect reports.all(report => has_only_right_notes(report))
  expect reports.all(report => set.first <= report.bar <= set.last)
    or are_a_whole_part(reports, piece)
}

fn are_a_whole_part(reports: [BarReport], piece: [WrittenNote]) -> Bool {
  played = reports.flat_map(report => report.notes.map(note => (note.onset, note.key)))
  Hand.all.any(hand => {
    Set.of(played_without(hand, piece).map(note => (note.onset, note.key))) == Set.of(played)
  })
}

test "one wrong note doesn't send them elsewhere at the cost of three omissions" (seed: u64) {
  var rng = random.new(seed)
  piece = any_score(edit rng)
  set = any_bars(edit rng, piece)
  var presses = play(edit rng, any_part(edit rng, in_bars(piece, set)))
  key = if rng.chance(0.8) { piece[rng.below(piece.size)].key } else { Key(1) }
  presses[rng.below(presses.size)].key = key
  expect_no_costly_move(piece, presses, set)
}

test "no set bars give an error to playing that's correct from the beginning" (seed: u64) {
  var rng = random.new(seed)
  piece = any_score(edit rng)
  part = any_part(edit rng, piece)
  last = part[rng.below(part.size)].onset
  presses = play(edit rng, part.filter(note => note.onset <= last))
  reports = follow(piece, presses, any_bars(edit rng, piece))
  expect reports.all(report => has_only_right_notes(report))

  // Even with no bars set, keys that also begin another part may be read as that, with a wait.
  expect not reports.any(report => has_wait(report))
    or follow(piece, presses).any(report => has_wait(report))
}

test "the whole piece is reported as that, whichever bars are set" (seed: u64) {
  var rng = random.new(seed)
  piece = any_piece(edit rng)
  presses = in_any_time(edit rng, piece)
  expect_no_wrong_notes(piece, follow(piece, presses, any_bars(edit rng, piece)))
}

test "any playing is judged by where it's put, and not by which bars are set" (seed: u64) {
  var rng = random.new(seed)
  piece = any_piece(edit rng)
  presses = any_playing(edit rng, piece)
  (usual, reports) = (follow(piece, presses), follow(piece, presses, any_bars(edit rng, piece)))
  if places(reports) == places(usual) { expect reports == usual }
  for report in reports {
    expect_bar_is_accounted_for(piece.filter(note => note.bar == report.bar), report)
  }
}

fn summary_of(piece: [WrittenNote], playing: Str, unit: Duration, first: Int, last: Int) -> Text {
  summary(follow(piece, steadily(written(playing), unit), SetBars { first, last }))
}

test "a fast run in the set bars isn't taken for the opening's chords" {
  piece = written("CDEF GABc defg | C D E F G A B c d e f g")
  expect summary_of(piece, "C D E F G A B c d e f g", 50ms, 2, 2) == "2"
}

test "a steady broken chord isn't made a wait in a set chord" {
  piece = written("C E G | A | CEG")
  expect summary_of(piece, "C E G", 400ms, 3, 3) == "1"
  expect summary_of(piece, "C E G", 399ms, 3, 3) == "3"
}

test "one hand's set bars are taken over an opening that has only the same keys" {
  piece = marked(right: "c d | e f | g a", left: "- - | c d | e f")
  expect summary_of(piece, "c d", 500ms, 2, 2) == "2L"
}

test "a correct opening isn't made a late start for the hand that comes in at the set bars" {
  piece = marked(right: "- - | e c d", left: "c D | - - -")
  expect summary_of(piece, "c", 500ms, 2, 2) == "1 ..."
}

test "a drill elsewhere comes before set bars that happen to spell it" {
  piece = marked(right: "g | c | a | c - c", left: "G | C | A | - C C")
  expect summary_of(piece, "c C Cc", 2s, 4, 4) == "2R | <2L | <2"
}

// Each time, a tune of 50 bars and 200 notes is followed by a bar with an ending of its own.
fn three_times() -> List<WrittenNote> {
  var rng = random.new(1)
  tune = List.filled_by(200, _ => Key(60 + rng.below(24)))
  List.filled_by(3 * 204, onset => WrittenNote {
    bar: onset / 4,
    onset,
    key: tune.get(onset % 204) else Key(40 + onset / 204),
  })
}

test "a long repeat is told apart by its ending, if it's the beginning or is set" {
  piece = three_times()
  time = each(0..3)
  set = SetBars { first: 51 * if time == 0 { each(0..3) } else { each(0..=time) }, last: 152 }
  notes = piece[204 * time..204 * time + 204]
  expect_no_wrong_notes(notes, follow(piece, steadily(notes, 300ms), set))
}

test "and it's put in the set bars if it stops short of that" {
  notes = three_times()[408..608]
  reports = follow(three_times(), steadily(notes, 300ms), SetBars { first: 102, last: 152 })
  expect_no_wrong_notes(notes, reports)
}

test "set bars are found among more like bars than there's room to guess at" {
  piece = written("C D E F | ".repeat(300) + "G")
  notes = piece.last_items(161)
  reports = follow(piece, steadily(notes, 300ms), SetBars { first: 1, last: 301 })
  expect_no_wrong_notes(notes, reports)
}

// Two figures come back again and again, and not always at a bar line. A bar has eight notes, so
// it's no cheaper to skip the first than to start anywhere else.
fn repetitive_tune(edit rng: random.Rng) -> List<WrittenNote> {
  figures = List.filled_by(2, _ => List.filled_by(rng.below(6) + 2, _ => Key(60 + rng.below(6))))
  tune = List.filled_by(rng.below(12) + 8, _ => rng.below(2)).flat_map(index => figures[index])
  List.filled_by(tune.size, onset => WrittenNote { bar: onset / 8, onset, key: tune[onset] })
}

// Returns the usual choice among these starts. `next` is where the pupil left off, if they did.
fn first_in_order(starts: [Int], next: Int?) -> Int? {
  if starts.has(0) { return 0 }
  if next is some(left_off) and starts.last_where(start => start <= left_off) is some(behind) {
    return behind
  }

  starts.first_where(start => start % 8 == 0) else starts.first()
}

fn expect_the_first_in_order(seed: u64) {
  var rng = random.new(seed)
  piece = repetitive_tune(edit rng)
  set = any_bars(edit rng, piece)
  keys = piece[rng.below(piece.size)..].first_items(rng.below(20) + 1).map(note => note.key)

  // A late start in the first bar omits what's before it, so it doesn't fit.
  starts = in_bars(piece, set)
    .filter(note => note.onset == 0 or note.bar > 0)
    .map(note => Int(note.onset))
    .filter(start => piece[start..].first_items(keys.size).map(note => note.key) == keys)

  // Half of the time, there's a break after the opening, which may itself be put in the set bars.
  before = piece.first_items(rng.below(2) * rng.below(piece.size))
  earlier = follow(piece, steadily(before, 300ms), set)
  next = earlier.last()?.notes.last().map(note => Int(note.onset) + 1)
  start = first_in_order(starts, next) else return
  later = List.filled_by(keys.size, at => Press { key: keys[at], time: 2m + 300ms * at })
  reports = follow(piece, steadily(before, 300ms) + later, set)[earlier.size..]
  expect reports.flat_map(report => report.notes.map(note => (Int(note.onset), note.verdict)))
    == List.filled_by(keys.size, at => (start + at, Verdict.matched))
}

test "of the passages that fit, the first in order that begins in the set is taken" (seed: u64) {
  expect_the_first_in_order(seed)
}

// Each once took a set passage with an omission, which had the cost of a cheaper way to its place.
test "so it is where a set passage that fits worse is cheaper" {
  expect_the_first_in_order(each(113, 1023, 1163, 1410, 1425, 1578))
}

test "a long set passage keeps its wrong note, though the opening has that key" {
  var rng = random.new(1)
  tune = List.filled_by(200, _ => Key(60 + rng.below(24)))
  (played, ending) = ([Key(40)] + tune[1..], [Key(50), 51, 52, 53])
  keys = played + [41, 42, 43, 44] + ending + tune + ending
  piece =
    List.filled_by(keys.size, onset => WrittenNote { bar: onset / 4, onset, key: keys[onset] })
  var presses = steadily(piece[208..], 300ms)
  presses[0].key = 40
  expect_no_costly_move(piece, presses, SetBars { first: 52, last: 102 })
}
