// Scores for the other tests.

import ./keys { Key }
import ./score { WrittenNote }

// Reads a score such as "C E G | CEG c". Each word is a chord that lasts one beat, and its letters
// are white keys in the two octaves from middle C. A "-" holds the chord for another beat.
pub fn written(text: Str) -> List<WrittenNote> {
  var notes = List<WrittenNote>(), bar = 1, onset = 0
  for word in text.words() {
    if word == "|" {
      bar += 1
      continue
    }

    if word != "-" {
      for letter in word.bytes { notes.push(WrittenNote { bar, onset, key: key_of(letter) }) }
    }

    onset += 1
  }

  notes
}

const letters = "C.D.EF.G.A.Bc.d.ef.g.a.b"

pub fn key_of(letter: u8) -> Key { Key(60 + (letters.find(letter) else panic("no such key"))) }

pub fn letter_of(key: Key) -> Char { Char(letters[key - 60]) }
