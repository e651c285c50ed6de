// Counts the faults in one reading of the playing, a press at a time. src/choice.stet chooses among
// readings by these counts.

import ./keys { KeySet }
import ./midi { Press }
import ./moves { Move, Place, Spacing }
import ./score { Chord, Score }
import ./set_bars { Landings }
import ./silence { Silence }
import ./waits { WaitFinder }

// What one reading has come to so far.
pub data Tally {
  faults: Faults = Faults {},
  hands: HandUse = HandUse {},
  timing: Timing = Timing {},
  start: Start = Start {},
  landings: Landings = Landings {},
}

// What a reading would put in the reports.
pub data Faults {
  extras: Int = 0,
  // These leave out the keys that are still due in the chord that's being played.
  omissions: Int = 0,
  // How many of the omissions have a wrong note in their place.
  stand_ins: Int = 0,
  jumps: Int = 0,
}

// A wrong note in place of a written one is one slip.
pub fn Faults.slips(self) -> i128 { i128(@extras) + @omissions - @stand_ins }

pub fn Faults.total(self) -> i128 { i128(@extras) + @omissions + @jumps }

pub fn Faults.has_no_more_slips_than(self, other: Faults) -> Bool {
  @extras <= other.extras and @omissions <= other.omissions
}

fn Faults.are_within(self, other: Faults) -> Bool {
  @has_no_more_slips_than(other) and @jumps <= other.jumps
}

// The reports decide for themselves which hand rests, so these may change the faults in them.
pub data HandUse {
  // Changes of hands aren't faults, but each can hide a bar's omissions.
  changes: Int = 0,
  // Those that came with no jump.
  changes_onward: Int = 0,
  // Whether one of the extras is the resting hand's note, which a report would match.
  has_resting_key: Bool = false,
  // The omissions include a silent hand's notes until its run ends. Only set bars need this.
  silence: Silence? = none,
}

// How well a reading agrees with when the presses came.
pub data Timing {
  latest_press: Duration = 0s,
  // This adds up the gap before each jump.
  jump_gaps: Duration = 0s,
  // How often a played chord has been spread from one written chord into another.
  straddles: Int = 0,
  waits: WaitFinder = WaitFinder.new(),
}

// How a reading begins.
pub data Start {
  place: StartPlace = :elsewhere,
  // Whether its reports may find a late start, with omissions that aren't counted here.
  may_be_late: Bool = false,
  // Whether it begins with all of a part, played correctly.
  has_whole_part: Bool = false,
}

// Where a reading begins after a break. `behind` holds how many chords it goes back, which is 0 if
// it carries straight on. Any start that doesn't follow a break is `elsewhere`.
pub type StartPlace = beginning | behind(Size) | elsewhere

// `next` is the chord after the last one that was played before the break.
pub fn start_at(chord: Size, next: Size) -> StartPlace {
  if chord == 0 { :beginning } else if chord <= next { :behind(next - chord) } else { :elsewhere }
}

// ---- What a tally says ----

pub fn Tally.has_wait(self) -> Bool { @timing.waits.has_wait }

// Whether all of the playing is right and straight through, with no wait.
pub fn Tally.is_clean(self) -> Bool {
  @has_no_fault_or_change() and not @has_wait() and not @start.may_be_late
}

// Whether the reading begins in the set bars, and has no fault so far.
pub fn Tally.is_right_from_set(self) -> Bool {
  @landings.starts_in_set() and @has_no_fault_or_change()
}

// Whether it says that all of the playing is set bars, straight through and with the right notes.
pub fn Tally.is_set_work(self) -> Bool { @landings.keeps_to_set and @is_right_from_set() }

// The same, but for one wrong note.
pub fn Tally.is_nearly_set_work(self) -> Bool {
  @landings.keeps_to_set
    and @faults.extras == 1
    and @faults.omissions <= @faults.stand_ins
    and @faults.jumps == 0
    and @hands.changes == 0
}

// Whether it fits at least as well as the other, if every change of hands counts against it.
pub fn Tally.has_no_more_faults_or_changes_than(self, other: Tally) -> Bool {
  @faults.are_within(other.faults) and @hands.changes <= other.hands.changes
}

// The same, if a change of hands is free when it comes with a jump. One that doesn't still counts,
// since a hand that misses just one bar on the way has omissions.
pub fn Tally.has_no_more_faults_or_onward_changes_than(self, other: Tally) -> Bool {
  @faults.are_within(other.faults) and @hands.changes_onward <= other.hands.changes_onward
}

fn Tally.has_no_fault_or_change(self) -> Bool {
  @faults.are_within(Faults {}) and @hands.changes == 0
}

// ---- Counting ----

// Adds a press, which `move` explains.
pub fn Tally.add(edit self, score: Score, from: Place, move: Move, press: Press, spacing: Spacing) {
  require from.next <= score.chords.size, 0 < move.to.next <= score.chords.size

  gap = press.time - replace(edit @timing.latest_press, press.time)
  if move.to.next == from.next and move.jump_back is none { return @play(from.due, press) }

  chord = score.chords[move.to.next - 1]
  @enter(from, chord, press, spacing)

  // As in a report, a move that's forward by up to one bar is no jump, whatever it cost.
  if from.next == 0 {
    if chord.bar_index == 0 { raise(edit @faults.omissions, chord.notes_before) }
  } else if move.to.next > from.next
      and chord.bar_index - score.chords[from.next - 1].bar_index <= 1 {
    raise(edit @faults.omissions, chord.notes_before - score.chords[from.next].notes_before)
  } else {
    @jump(gap)
  }
}

// Adds a press with which other hands take over. `from` is in the part that was played `before`.
pub fn Tally.add_change(
  edit self,
  before: Score,
  from: Place,
  after: Score,
  move: Move,
  press: Press,
  spacing: Spacing,
) {
  require 0 < from.next <= before.chords.size, 0 < move.to.next <= after.chords.size

  gap = press.time - replace(edit @timing.latest_press, press.time)
  chord = after.chords[move.to.next - 1]
  @enter(from, chord, press, spacing)
  raise(edit @hands.changes, 1)

  if after.chords.get(after.first_after_bar(before.chords[from.next - 1].bar)) is some(next)
      and next.bar == chord.bar {
    raise(edit @hands.changes_onward, 1)
    raise(edit @faults.omissions, before.rest_of_bar(from.next - 1))
    raise(edit @faults.omissions, chord.notes_before - next.notes_before)
  } else {
    @jump(gap)
  }
}

fn Tally.jump(edit self, gap: Duration) {
  raise(edit @faults.jumps, 1)
  @timing.jump_gaps += gap
  @end_run()
}

// A hand that has been silent for the whole run rests, so its notes aren't omitted after all.
pub fn Tally.end_run(edit self) {
  silence = @hands.silence.take() else return
  raise(edit @faults.omissions, -silence.notes)
  @faults.stand_ins = min(@faults.stand_ins, @faults.omissions)
}

fn Tally.enter(edit self, from: Place, chord: Chord, press: Press, spacing: Spacing) {
  @leave(from)
  @play(chord.keys, press)
  if spacing is :together { raise(edit @timing.straddles, 1) }
}

fn Tally.play(edit self, due: KeySet, press: Press) {
  if due.has(press.key) { return @timing.waits.add_match(press.time) }
  @timing.waits.add_extra(press.time)
  raise(edit @faults.extras, 1)
}

// Says that the latest press, which was an extra, is the resting hand's note at its chord.
pub fn Tally.mark_resting_key(edit self) {
  @hands.has_resting_key = true
  @timing.waits.add_match(@timing.latest_press)
}

// Gives up the rest of the chord that's being played.
pub fn Tally.leave(edit self, place: Place) {
  raise(edit @faults.omissions, place.due.count())
  raise(edit @faults.stand_ins, place.stand_ins)
  @timing.waits.leave_chord(has_omission: not place.due.is_empty())
}

pub fn raise(edit count: Int, amount: Int) {
  count = count.checked_add(amount) else panic("no pupil makes 2^63 faults")
}
