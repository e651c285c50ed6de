// Short ways for the other tests to write scores and reports.

import ../../src/keys { Key }
import ../../src/reports { BarReport }
import ../../src/score { Hand, WrittenNote }

// Reads a score such as "C E G | CEG c". Each word is a chord that lasts one beat, and its letters
// are white keys in the two octaves from middle C. A "-" holds the chord for another beat.
pub fn written(text: Str) -> List<WrittenNote> {
  var notes = List<WrittenNote>(), bar = 1, onset = 0
  for word in text.words() {
    if word == "|" {
      bar += 1
      continue
    }

    if word != "-" {
      for letter in word.bytes { notes.push(WrittenNote { bar, onset, key: key_of(letter) }) }
    }

    onset += 1
  }

  notes
}

pub fn for_hand(hand: Hand, notes: [WrittenNote]) -> List<WrittenNote> {
  notes.map(note => WrittenNote { ..note, hand })
}

// Reads a score with a line for each hand.
pub fn marked(right: Str, left: Str) -> List<WrittenNote> {
  for_hand(:right, written(right)) + for_hand(:left, written(left))
}

const letters = "C.D.EF.G.A.Bc.d.ef.g.a.b"

pub fn key_of(letter: u8) -> Key { Key(60 + (letters.find(letter) else panic("no such key"))) }

pub fn letter_of(key: Key) -> Char { Char(letters[key - 60]) }

// Sums reports up, as in "1 | 2 +B5 -A5 ... | <1". A bar's number has "<" before it after a jump
// back and ">" after a skip. Then come its extra notes (+), omissions (-) and hesitations (~), each
// with its onset. Dots stand for a part of the bar that wasn't attempted. An R or an L after
// the number says that the right or the left hand played alone.
pub fn summary(reports: [BarReport]) -> Text { reports.map(report => describe(report)).join(" | ") }

fn describe(report: BarReport) -> Text {
  var text: Text = match report.arrival {
    :start | :onward => "{report.bar}"
    :jumped_back(_) => "<{report.bar}"
    :skipped_ahead(_) => ">{report.bar}"
  }

  if report.resting is some(hand) {
    text.add(if hand is :left { "R" } else { "L" })
  }

  if not report.covers_start { text.add("...") }
  for note in report.notes {
    if note.verdict is :extra { text.add(" +{letter_of(note.key)}{note.onset}") }
  }

  for note in report.omissions { text.add(" -{letter_of(note.key)}{note.onset}") }
  for hesitation in report.hesitations { text.add(" ~{hesitation.onset}") }
  if not report.covers_end { text.add(" ...") }
  text
}
