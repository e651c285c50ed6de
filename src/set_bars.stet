// The bars that the teacher has set, and how a reading of the playing lies among them.

import ./score { Chord, WrittenNote }

// Both of these bars are set, and so are those between them. They may reach beyond the piece.
pub data SetBars { first: Int, last: Int }

pub fn SetBars.has(self, bar: Int) -> Bool { @first <= bar <= @last }

// Whether no bars are set, or one of them has a note.
pub spec fn can_be_set(bars: SetBars?, notes: [WrittenNote]) -> Bool {
  set = bars else return true
  any note in notes { set.first <= note.bar <= set.last }
}

// Where a reading has begun, as far as the set bars go. Nothing is counted if none are set.
pub data Landings {
  starts_in_set: Bool = false,
  // Whether it began at a set bar's line, with no playing before it, and hasn't left the set bars.
  keeps_to_set: Bool = false,
  // How often it has come to the part's first bar, if that's set.
  beginnings: Int = 0,
}

pub fn Landings.at_start(bars: SetBars, chord: Chord, follows_a_break: Bool) -> Landings {
  if not bars.has(chord.bar) { return Landings {} }
  Landings {
    starts_in_set: true,
    keeps_to_set: chord.starts_bar and not follows_a_break,
    beginnings: if chord.bar_index == 0 { 1 } else { 0 },
  }
}

// Whether the two readings have come to different passages, and a set one is among those.
pub fn Landings.differ_from(self, other: Landings) -> Bool {
  @starts_in_set != other.starts_in_set or @beginnings != other.beginnings
}
