// Two real pieces, marked with their hands. Bars are numbered from 1, and onsets are in quavers.
// They repeat themselves more than drawn pieces do.

import ../../src/keys { Key }
import ../../src/score { WrittenNote }
import ./music { Music }
import ./samples { for_hand }

pub fn key_named(name: Str) -> Key {
  semitone = "C.D.EF.G.A.B".find(name[0]) else panic("no such key")
  octave = Int(name[name.size - 1] - '0')
  Key(12 * (octave + 1) + semitone + if name.has('#') { 1 } else { 0 })
}

// Each word lasts a quaver, and is a note, a chord such as "C3+E3", or "-" for nothing new.
fn hand(bar_length: Int, text: Str) -> List<WrittenNote> {
  var notes = List<WrittenNote>()
  for index, line in text.replace("\n", " ").split('|').list() {
    expect line.words().count() == bar_length
    for quaver, word in line.words().list() {
      if word == "-" { continue }
      for name in word.split('+') {
        onset = bar_length * index + quaver
        notes.push(WrittenNote { bar: index + 1, onset, key: key_named(name) })
      }
    }
  }

  notes
}

fn both_hands(bar_length: Int, right: Str, left: Str) -> Music {
  Music {
    notes: for_hand(:right, hand(bar_length, right)) + for_hand(:left, hand(bar_length, left)),
  }
}

// The first 16 bars of the Minuet in G, by Christian Petzold.
pub fn the_minuet() -> Music {
  right = """
    D5 - G4 A4 B4 C5 | D5 - G4 - G4 - | E5 - C5 D5 E5 F#5 | G5 - G4 - G4 - |
    C5 - D5 C5 B4 A4 | B4 - C5 B4 A4 G4 | F#4 - G4 A4 B4 G4 | A4 - - - - - |
    D5 - G4 A4 B4 C5 | D5 - G4 - G4 - | E5 - C5 D5 E5 F#5 | G5 - G4 - G4 - |
    C5 - D5 C5 B4 A4 | B4 - C5 B4 A4 G4 | A4 - B4 A4 G4 F#4 | G4 - - - - -
    """
  left = """
    G3+B3+D4 - - - A3 - | B3 - - - - - | C4 - - - - - | B3 - - - - - |
    A3 - - - - - | G3 - - - - - | D4 - B3 - G3 - | D4 - D3 C4 B3 A3 |
    B3 - - - A3 - | G3 - B3 - G3 - | C4 - - - - - | B3 - C4 B3 A3 G3 |
    A3 - - - F#3 - | G3 - - - B3 - | C4 - D4 - D3 - | G3 - - - G2 -
    """
  both_hands(6, right, left)
}

// Beethoven's Ode to Joy as a beginner plays it, over one or two triads in each bar. Its bars 5
// to 8 are the same as 13 to 16, and begin as 1 to 3 do.
pub fn the_ode() -> Music {
  opening = "E4 - E4 - F4 - G4 - | G4 - F4 - E4 - D4 - | C4 - C4 - D4 - E4 -"
  right = """
    {opening} | E4 - - D4 D4 - - - |
    {opening} | D4 - - C4 C4 - - - |
    D4 - D4 - E4 - C4 - | D4 - E4 F4 E4 - C4 - | D4 - E4 F4 E4 - D4 - | C4 - D4 - G3 - - - |
    {opening} | D4 - - C4 C4 - - -
    """
  c = "C3+E3+G3 - - -"
  g = "B2+D3+G3 - - -"
  held = "- - - -"
  left = """
    {c} {held} | {g} {held} | {c} {held} | {g} {held} |
    {c} {held} | {g} {held} | {c} {held} | {g} {c} |
    {g} {c} | {g} {c} | {g} {held} | {c} B2+D3 - - - |
    {c} {held} | {g} {held} | {c} {held} | {g} {c}
    """
  both_hands(8, right, left)
}
