// Tries the rules for hands apart on drawn pieces and playing, through the exports alone. The model
// of resting goes by the written notes and the reports, and calls nothing in src/rests.stet.

import random
import ../src/keys { Key }
import ../src/midi { Press }
import ../src/reports { BarReport }
import ../src/score { Hand, WrittenNote }
import ./helpers/checks { expect_bar_is_accounted_for, expect_no_wrong_notes }
import ./helpers/drawn { any_marked_piece, any_playing, in_any_time, played_without }
import ./helpers/following { follow, steadily }
import ./helpers/samples { marked, summary }

fn own_notes(piece: [WrittenNote], hand: Hand) -> List<WrittenNote> {
  others = played_without(hand, piece)
  played_without(none, piece).filter(note => not others.has(note))
}

fn is_silent(piece: [WrittenNote], hand: Hand, report: BarReport) -> Bool {
  own = own_notes(piece, hand)
  not report.notes.any(note => {
    note.verdict is :matched
      and own.has(WrittenNote { bar: report.bar, onset: note.onset, key: note.key })
  })
}

// Returns the hands that the rule lets rest in the attempt at `index`.
fn could_rest(piece: [WrittenNote], reports: [BarReport], index: Size) -> List<Hand> {
  report = reports[index]
  var neighbors = List<BarReport>()
  if report.arrival is :onward { neighbors.push(reports[index - 1]) }
  if reports.get(index + 1) is some(next) and next.arrival is :onward { neighbors.push(next) }

  Hand.all.filter(hand => {
    own_notes(piece, hand).any(note => note.bar == report.bar)
      and played_without(hand, piece).any(note => note.bar == report.bar)
      and is_silent(piece, hand, report)
      and (neighbors.is_empty() or neighbors.any(each => is_silent(piece, hand, each)))
  })
}

fn is_onward(piece: [WrittenNote], from: BarReport, to: BarReport) -> Bool {
  passed = played_without(none, piece).filter(note => from.bar < note.bar < to.bar)
  from.bar < to.bar
    and (passed.is_empty() or Hand.all.any(hand => {
      passed.all(note => own_notes(piece, hand).has(note))
        and is_silent(piece, hand, from)
        and is_silent(piece, hand, to)
    }))
}

fn expect_the_models_rests(piece: [WrittenNote], reports: [BarReport]) {
  for index, report in reports {
    hands = could_rest(piece, reports, index)
    expect if report.resting is some(hand) { hands.has(hand) } else { hands.is_empty() }
    if report.arrival is not :start {
      expect (report.arrival is :onward) == is_onward(piece, reports[index - 1], report)
    }

    part = played_without(report.resting, piece)
    expect_bar_is_accounted_for(part.filter(note => note.bar == report.bar), report)
  }
}

fn any_resting(edit rng: random.Rng, piece: [WrittenNote]) -> Hand? {
  hand = try Hand.all.get(rng.below(3))
  if played_without(hand, piece).is_empty() { none } else { hand }
}

// Plays a few stretches, each with any hands, and with slips, jumps and breaks.
fn any_practice(edit rng: random.Rng, piece: [WrittenNote]) -> List<Press> {
  var presses = List<Press>()
  for _ in 0..3 {
    start = presses.last()?.time else 0s
    for press in any_playing(edit rng, played_without(any_resting(edit rng, piece), piece)) {
      presses.push(Press { ..press, time: start + press.time })
    }
  }

  presses
}

test "whatever is played, hands rest and bars are passed just as the model says" (seed: u64) {
  var rng = random.new(seed)
  piece = any_marked_piece(edit rng)
  presses = any_practice(edit rng, piece)
  reports = follow(piece, presses)
  expect reports.flat_map(report => report.notes.map(note => (note.key, note.time)))
    == presses.map(press => (press.key, press.time))
  expect_the_models_rests(piece, reports)
}

test "marks change nothing in a correct performance with both hands" (seed: u64) {
  var rng = random.new(seed)
  piece = any_marked_piece(edit rng)
  whole = played_without(none, piece)
  presses = in_any_time(edit rng, whole)
  expect follow(piece, presses) == follow(whole, presses)
}

// If the keys spell both hands' parts, either may be taken.
fn expect_a_correct_part(piece: [WrittenNote], reports: [BarReport]) {
  played = reports.flat_map(report => {
    report.notes.map(note => WrittenNote { bar: report.bar, onset: note.onset, key: note.key })
  })

  resting = Hand.all.first_where(hand => Set.of(played_without(hand, piece)) == Set.of(played))
    else panic("the notes aren't put at either hand's part")
  expect_no_wrong_notes(played_without(resting, piece), reports)
  expect_the_models_rests(piece, reports)
}

test "one hand's part is never blamed, whatever its timing, also after a break" (seed: u64) {
  var rng = random.new(seed)
  piece = any_marked_piece(edit rng)
  part = played_without(Hand.all[rng.below(2)], piece)
  if part.is_empty() { return }

  earlier = if rng.chance(0.3) { any_practice(edit rng, piece) } else { [] }
  start = (earlier.last()?.time else 0s) + 30s
  reports = follow(piece, earlier + in_any_time(edit rng, part, start))
  expect_a_correct_part(piece, reports.filter(report => report.notes[0].time >= start))
}

fn chords_of(part: [WrittenNote]) -> List<List<Key>> {
  part.chunks_by(note => note.onset).map(chord => chord.map(note => note.key).sorted())
}

// Parts with the very same chords are left out, since only their rhythm could tell them apart.
test "a steady part has no hesitation, and the other hand rests in it" (seed: u64) {
  var rng = random.new(seed)
  piece = any_marked_piece(edit rng)
  side = rng.below(2)
  part = played_without(Hand.all[side], piece)
  if part.is_empty() or chords_of(part) == chords_of(played_without(Hand.all[1 - side], piece)) {
    return
  }

  unit = 1ms * rng.between(100, 250)
  reports = follow(piece, steadily(part, unit))
  expect_no_wrong_notes(part, reports)
  own = own_notes(piece, Hand.all[side])
  for report in reports {
    expect report.hesitations == []
    expect report.resting
      == if own.any(note => note.bar == report.bar) { Hand.all[side] } else { none }
  }
}

test "keys that spell both parts are taken as the one with the chords that were played" {
  piece = marked(right: "C E | -", left: "- - | CE")
  (gap, expected) = each((500ms, "1"), (0s, "2"))
  expect summary(follow(piece, [Press { key: 60, time: 0s }, Press { key: 64, time: gap }]))
    == expected
}

// Until its last note, the right hand's part could as well be the left's, or both together.
test "reports wait for as long as correct playing by other hands is still possible" {
  piece = marked(right: "- C | ".repeat(150) + "- E", left: "C - | ".repeat(150) + "D -")
  part = played_without(each(none, Hand.left, Hand.right), piece).sorted_by(note => note.onset)
  expect_no_wrong_notes(part, follow(piece, steadily(part, 300ms)))
}
