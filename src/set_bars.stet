// The bars that the teacher has set.

import ./score { WrittenNote }

// Both of these bars are set, and so are those between them. They may reach beyond the piece.
pub data SetBars { first: Int, last: Int }

pub fn SetBars.has(self, bar: Int) -> Bool { @first <= bar <= @last }

// Whether no bars are set, or one of them has a note.
pub spec fn can_be_set(bars: SetBars?, notes: [WrittenNote]) -> Bool {
  set = bars else return true
  any note in notes { set.first <= note.bar <= set.last }
}
