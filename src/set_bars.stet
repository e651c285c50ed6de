// The bars that the teacher has set, and how a reading of the playing lies among them.

import ./moves { Spacing }
import ./score { Chord, WrittenNote }
import ./tally { raise }

// Both of these bars are set, and so are those between them. They may reach beyond the piece.
pub data SetBars { first: Int, last: Int }

pub fn SetBars.has(self, bar: Int) -> Bool { @first <= bar <= @last }

// Whether no bars are set, or one of them has a note.
pub spec fn can_be_set(bars: SetBars?, notes: [WrittenNote]) -> Bool {
  set = bars else return true
  any note in notes { set.first <= note.bar <= set.last }
}

// Where a reading has begun and jumped to, as far as the set bars go. Nothing is counted if none
// are set.
pub data Landings {
  // The bar that it began in, and the one that it last went back to, if those are set.
  start_bar: Int? = none,
  return_bar: Int? = none,
  // Whether it began at a set bar's line, with no playing before it, and hasn't left the set bars.
  keeps_to_set: Bool = false,
  // How often it has come to the part's first bar, if that's set.
  beginnings: Int = 0,
  jumps_back_to_set: Int = 0,
  jumps_back_elsewhere: Int = 0,
  // The skips from a set bar to one that isn't, after a long pause.
  skips_out: Int = 0,
  // This adds up how far each of its jumps reached. A skip counts as far.
  distance: Int = 0,
  // The jumps that came with no pause.
  hasty_jumps: Int = 0,
}

// A jump back may repeat the latest one, or go to this bar or the one before, or go further.
pub table Reach | distance: Int {
  repeat        | 0
  near          | 1
  far           | 2
}

pub fn Landings.at_start(bars: SetBars, chord: Chord, follows_a_break: Bool) -> Landings {
  if not bars.has(chord.bar) { return Landings {} }
  Landings {
    start_bar: chord.bar,
    keeps_to_set: chord.starts_bar and not follows_a_break,
    beginnings: if chord.bar_index == 0 { 1 } else { 0 },
  }
}

pub fn Landings.starts_in_set(self) -> Bool { @start_bar is not none }

pub fn Landings.add_jump(edit self, reach: Reach, spacing: Spacing) {
  raise(edit @distance, reach.distance)
  if spacing is not :after_pause | :after_long_pause { raise(edit @hasty_jumps, 1) }
}

pub fn Landings.go_back_to(edit self, bars: SetBars, chord: Chord) {
  @return_bar = if bars.has(chord.bar) { chord.bar } else { none }
  if @return_bar is none { return raise(edit @jumps_back_elsewhere, 1) }
  raise(edit @jumps_back_to_set, 1)
  if chord.bar_index == 0 { raise(edit @beginnings, 1) }
}

pub fn Landings.add_skip(edit self, leaves_set: Bool, spacing: Spacing) {
  @add_jump(:far, spacing)
  if leaves_set and spacing is :after_long_pause { raise(edit @skips_out, 1) }
}

// Whether the two readings have come to different passages, and a set one is among those.
pub fn Landings.differ_from(self, other: Landings) -> Bool {
  @start_bar != other.start_bar
    or @go_to_set_unlike(other)
    or other.go_to_set_unlike(self)
    or (@jumps_back_to_set == other.jumps_back_to_set and @return_bar != other.return_bar)
}

// Whether this reading comes to a set passage where the other comes to the beginning, or to one
// that isn't set.
pub fn Landings.is_more_in_set_than(self, other: Landings) -> Bool {
  if @starts_in_set() != other.starts_in_set() { return @starts_in_set() }
  @go_to_set_unlike(other) or @beginnings < other.beginnings
}

// Whether this reading jumps back to the set bars where the other jumps back elsewhere. That leaves
// out one that skips in place of a jump back.
fn Landings.go_to_set_unlike(self, other: Landings) -> Bool {
  @jumps_back_to_set > other.jumps_back_to_set
    and @jumps_back_elsewhere < other.jumps_back_elsewhere
}

// Whether this reading jumps back to the set bars where the other skips out of them.
pub fn Landings.return_in_place_of_skip(self, other: Landings) -> Bool {
  @jumps_back_to_set > other.jumps_back_to_set
    and @skips_out < other.skips_out
    and @distance <= other.distance
}

// Whether the set bars put this reading's jumps back before the other's. They don't move a jump
// away from a pause, which would then be a hesitation.
pub fn Landings.jump_better_than(self, other: Landings) -> Bool {
  if @hasty_jumps > other.hasty_jumps { return false }
  if @go_to_set_unlike(other) { return @distance <= other.distance }
  other.go_to_set_unlike(self) and @distance < other.distance
}
