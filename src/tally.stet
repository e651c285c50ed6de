// Chooses among readings of the playing. The cheapest is taken, unless another fits at least as
// well, and spreads fewer played chords or has a likelier start after a break. Costs can't say
// that, since they weigh each fault and each start by how likely it is. The set bars then have
// their say, and last, a few readings overrule that choice whatever they cost.

import ./keys { KeySet }
import ./midi { Press }
import ./moves { Cost, Move, Place, Spacing }
import ./score { Chord, Score }
import ./set_bars { Landings }
import ./silence { Silence }
import ./waits { WaitFinder }

// What one reading has come to so far.
pub data Tally {
  faults: Faults = Faults {},
  hands: HandUse = HandUse {},
  timing: Timing = Timing {},
  start: Start = Start {},
  landings: Landings = Landings {},
}

// What a reading would put in the reports.
pub data Faults {
  extras: Int = 0,
  // These leave out the keys that are still due in the chord that's being played.
  omissions: Int = 0,
  // How many of the omissions have a wrong note in their place.
  stand_ins: Int = 0,
  jumps: Int = 0,
}

// A wrong note in place of a written one is one slip.
pub fn Faults.slips(self) -> i128 { i128(@extras) + @omissions - @stand_ins }

pub fn Faults.total(self) -> i128 { i128(@extras) + @omissions + @jumps }

pub fn Faults.has_no_more_slips_than(self, other: Faults) -> Bool {
  @extras <= other.extras and @omissions <= other.omissions
}

fn Faults.are_within(self, other: Faults) -> Bool {
  @has_no_more_slips_than(other) and @jumps <= other.jumps
}

// The reports decide for themselves which hand rests, so these may change the faults in them.
pub data HandUse {
  // Changes of hands aren't faults, but each can hide a bar's omissions.
  changes: Int = 0,
  // Those that came with no jump.
  changes_onward: Int = 0,
  // Whether one of the extras is the resting hand's note, which a report would match.
  has_resting_key: Bool = false,
  // The omissions include a silent hand's notes until its run ends. Only set bars need this.
  silence: Silence? = none,
}

// How well a reading agrees with when the presses came.
pub data Timing {
  latest_press: Duration = 0s,
  // This adds up the gap before each jump.
  jump_gaps: Duration = 0s,
  // How often a played chord has been spread from one written chord into another.
  straddles: Int = 0,
  waits: WaitFinder = WaitFinder.new(),
}

// How a reading begins.
pub data Start {
  place: StartPlace = :elsewhere,
  // Whether its reports may find a late start, with omissions that aren't counted here.
  may_be_late: Bool = false,
  // Whether it begins with all of a part, played correctly.
  has_whole_part: Bool = false,
}

// Where a reading begins after a break. `behind` holds how many chords it goes back, which is 0 if
// it carries straight on. Any start that doesn't follow a break is `elsewhere`.
pub type StartPlace = beginning | behind(Size) | elsewhere

// `next` is the chord after the last one that was played before the break.
pub fn start_at(chord: Size, next: Size) -> StartPlace {
  if chord == 0 { :beginning } else if chord <= next { :behind(next - chord) } else { :elsewhere }
}

// Of readings that fit equally well, the one with the lowest rank is taken.
fn Tally.rank(self) -> (Int, Int) {
  order = match @start.place {
    :beginning => -1
    :behind(chords) => Int(chords)
    :elsewhere => Int.max_value()
  }

  (@timing.straddles, order)
}

// Whether it fits at least as well as the other, if every change of hands counts against it.
pub fn Tally.has_no_more_faults_or_changes_than(self, other: Tally) -> Bool {
  @faults.are_within(other.faults) and @hands.changes <= other.hands.changes
}

// The same, if a change of hands is free when it comes with a jump. One that doesn't still counts,
// since a hand that misses just one bar on the way has omissions.
pub fn Tally.has_no_more_faults_or_onward_changes_than(self, other: Tally) -> Bool {
  @faults.are_within(other.faults) and @hands.changes_onward <= other.hands.changes_onward
}

fn Tally.has_no_fault_or_change(self) -> Bool {
  @faults.are_within(Faults {}) and @hands.changes == 0
}

pub data Standing { cost: Cost, tally: Tally }

fn Standing.gives_way_to(self, other: Tally) -> Bool {
  // Correct playing from the beginning never does, whatever its timing.
  if @cost.penalty == 0 or not other.has_no_more_faults_or_changes_than(@tally) { return false }
  if other.rank() < @tally.rank() { return true }

  // The beginning is cheap enough to hide a slip, but it only comes first if it fits as well.
  @tally.start.place is :beginning
    and other.start.place == :behind(0)
    and other.timing.straddles == @tally.timing.straddles
    and not @tally.has_no_more_faults_or_changes_than(other)
}

// Returns the position of the cheapest, or else of the best that it gives way to.
pub fn likeliest(all: [Standing]) -> Size {
  require not all.is_empty()
  claim result < all.size
  claim if all.any(each => each.cost.penalty == 0) { all[result].cost.penalty == 0 }

  // Each pass moves to fewer faults, or to as many and a lower rank, so this ends.
  var best = all.find_min_by(each => each.cost.rank()) else never
  loop {
    held = all[best]
    next = all.find_min_by(
      each => (not held.gives_way_to(each.tally), each.tally.rank(), each.cost.rank())
    ) else never
    if not held.gives_way_to(all[next].tally) { return best }
    best = next
  }
}

pub fn Tally.has_wait(self) -> Bool { @timing.waits.has_wait }

// Whether all of the playing is right and straight through, with no wait.
pub fn Tally.is_clean(self) -> Bool {
  @has_no_fault_or_change() and not @has_wait() and not @start.may_be_late
}

// Whether the reading begins in the set bars, and has no fault so far.
pub fn Tally.is_right_from_set(self) -> Bool {
  @landings.starts_in_set() and @has_no_fault_or_change()
}

// Whether it says that all of the playing is set bars, straight through and with the right notes.
pub fn Tally.is_set_work(self) -> Bool { @landings.keeps_to_set and @is_right_from_set() }

// The same, but for one wrong note.
pub fn Tally.is_nearly_set_work(self) -> Bool {
  @landings.keeps_to_set
    and @faults.extras == 1
    and @faults.omissions <= @faults.stand_ins
    and @faults.jumps == 0
    and @hands.changes == 0
}

// Whether this reading's further jumps all go back to the set bars after a pause, and save more
// wrong notes and omissions than that. The other has to be in a passage that isn't set, or at the
// beginning, which is cheap enough to hide those. Or else it takes a whole pass by other hands for
// slips.
fn Tally.saves_slips_by_going_back(self, other: Tally) -> Bool {
  (ours, theirs) = (@landings, other.landings)
  finds_a_pass = @faults.slips() == 0 and i128(@hands.changes) - other.hands.changes >= 2
  (ours.is_more_in_set_than(theirs) or finds_a_pass)
    and ours.hasty_jumps <= theirs.hasty_jumps
    and i128(@faults.jumps) - ours.jumps_back_to_set
      <= i128(other.faults.jumps) - theirs.jumps_back_to_set
    and @faults.has_no_more_slips_than(other.faults)
    and @hands.changes_onward <= other.hands.changes_onward
    and @timing.straddles <= other.timing.straddles
    and @faults.total() < other.faults.total()
}

// Whether it has no more wrong notes, no more omissions, and no more of those and jumps in all.
pub spec fn Tally.blames_no_more_than(self, other: Tally) -> Bool {
  @faults.extras <= other.faults.extras
    and @faults.omissions <= other.faults.omissions
    and @faults.extras + @faults.omissions + @faults.jumps
      <= other.faults.extras + other.faults.omissions + other.faults.jumps
}

// Whether the set bars would have the other reading taken in place of this one.
pub fn Tally.yields_to(self, other: Tally) -> Bool {
  claim if result { other.blames_no_more_than(self) }

  // A whole part only gives way to set bars that carry on beyond it with the right notes.
  if @start.has_whole_part
      and not other.start.has_whole_part
      and (@has_no_more_faults_or_changes_than(other) or not other.is_right_from_set()) {
    return false
  }

  if other.faults.jumps > @faults.jumps { return other.saves_slips_by_going_back(self) }
  if not other.has_no_more_faults_or_onward_changes_than(self) { return false }

  // A steady broken chord mustn't become a stop in a set chord that has the same keys.
  is_tie = @has_no_more_faults_or_onward_changes_than(other)
  if is_tie and other.has_wait() and not @has_wait() { return false }
  if other.is_set_work() != @is_set_work() { return other.is_set_work() }
  if other.timing.straddles > @timing.straddles { return false }

  // A jump back that replaces a skip has to follow as long a pause.
  spares_a_skip = other.landings.return_in_place_of_skip(@landings)
    and other.timing.jump_gaps >= @timing.jump_gaps

  // They don't take playing from a passage that fits better, and nor does the beginning from them.
  if not is_tie {
    return spares_a_skip
      or other.is_right_from_set()
      or (other.faults.slips() == 0
        and other.faults.jumps == @faults.jumps
        and other.landings.return_bar is not none)
      or @landings.differ_from(other.landings)
  }

  if other.landings.starts_in_set() != @landings.starts_in_set() {
    return other.landings.starts_in_set()
  }

  other.rank() <= @rank() and (spares_a_skip or other.landings.jump_better_than(@landings))
}

// Returns the position of the reading that the set bars would take in place of `usual`, if any.
pub fn favored_over(usual: Standing, all: [Standing]) -> Size? {
  claim if result is some(best) {
    best < all.size and all[best].tally.blames_no_more_than(usual.tally)
  }

  // Each pass moves to fewer faults, or to as many and a more favored passage, so this ends.
  var best: Size? = none, held = usual.tally
  loop {
    better = List.filled_by(all.size, at => at).filter(at => held.yields_to(all[at].tally))
    if better.is_empty() { return best }
    next = better[likeliest(better.map(at => all[at]))]
    best = next
    held = all[next].tally
  }
}

// The same as `likeliest`, except that the set bars have their say.
pub fn most_favored(all: [Standing]) -> Size {
  require not all.is_empty()
  claim result < all.size

  usual = likeliest(all)
  favored_over(all[usual], all) else usual
}

// Whether it has as many slips or none, and no more jumps, but jumps after gaps that are a second
// longer. That mustn't hide a hand's omissions, spread a played chord or give right notes a wait.
fn Tally.jumps_at_longer_stops_than(self, other: Tally) -> Bool {
  @timing.jump_gaps - other.timing.jump_gaps >= 1s
    and @faults.jumps <= other.faults.jumps
    and (@faults.slips() == other.faults.slips() or @faults.slips() == 0)
    and @hands.changes_onward <= other.hands.changes_onward
    and @timing.straddles <= other.timing.straddles
    and (other.has_wait() or not @has_wait() or other.faults.slips() > 0)
}

// Whether it's the set bars with one wrong note, and the other has three omissions or more. Among
// slips, the other may only have fewer for taking a hand to rest that its reports won't.
fn Tally.spares_omissions_in(self, other: Tally) -> Bool {
  if not @is_nearly_set_work() or other.is_nearly_set_work() { return false }
  other.faults.omissions >= 3
    or other.hands.has_resting_key
    or (other.hands.changes_onward > 0 and other.faults.slips() > 0)
}

// Whether this reading comes before the other, whatever their costs and the orders among passages.
pub fn Tally.overrules(self, other: Tally) -> Bool {
  @jumps_at_longer_stops_than(other)
    or @spares_omissions_in(other)
    or (@is_clean() and other.has_wait())
}

// Whether it could come before a reading that's far cheaper, if it goes on with the right notes.
pub fn Tally.may_overrule(self) -> Bool { @is_clean() or @is_nearly_set_work() }

// Returns the position of the reading that's taken because `chosen` is overruled, if it is.
pub fn overruling(chosen: Tally, all: [Standing]) -> Size? {
  claim if result is some(best) { best < all.size }

  // Each pass moves to longer stops, or to no jump and then to no wait, so this ends.
  var best: Size? = none, held = chosen
  loop {
    better = List.filled_by(all.size, at => at).filter(at => all[at].tally.overrules(held))
    if better.is_empty() { return best }
    next = better[most_favored(better.map(at => all[at]))]
    best = next
    held = all[next].tally
  }
}

// Of two ways to one place, whether the other is kept in place of this one.
pub fn Standing.is_replaced_by(self, other: Tally) -> Bool {
  claim if result { @cost.penalty > 0 }

  if @cost.penalty == 0 or @tally.overrules(other) { return false }
  if other.overrules(@tally) { return true }
  if @gives_way_to(other) { not other.yields_to(@tally) } else { @tally.yields_to(other) }
}

// Adds a press, which `move` explains.
pub fn Tally.add(edit self, score: Score, from: Place, move: Move, press: Press, spacing: Spacing) {
  require from.next <= score.chords.size, 0 < move.to.next <= score.chords.size

  gap = press.time - replace(edit @timing.latest_press, press.time)
  if move.to.next == from.next and move.jump_back is none { return @play(from.due, press) }

  chord = score.chords[move.to.next - 1]
  @enter(from, chord, press, spacing)

  // As in a report, a move that's forward by up to one bar is no jump, whatever it cost.
  if from.next == 0 {
    if chord.bar_index == 0 { raise(edit @faults.omissions, chord.notes_before) }
  } else if move.to.next > from.next
      and chord.bar_index - score.chords[from.next - 1].bar_index <= 1 {
    raise(edit @faults.omissions, chord.notes_before - score.chords[from.next].notes_before)
  } else {
    @jump(gap)
  }
}

// Adds a press with which other hands take over. `from` is in the part that was played `before`.
pub fn Tally.add_change(
  edit self,
  before: Score,
  from: Place,
  after: Score,
  move: Move,
  press: Press,
  spacing: Spacing,
) {
  require 0 < from.next <= before.chords.size, 0 < move.to.next <= after.chords.size

  gap = press.time - replace(edit @timing.latest_press, press.time)
  chord = after.chords[move.to.next - 1]
  @enter(from, chord, press, spacing)
  raise(edit @hands.changes, 1)

  if after.chords.get(after.first_after_bar(before.chords[from.next - 1].bar)) is some(next)
      and next.bar == chord.bar {
    raise(edit @hands.changes_onward, 1)
    raise(edit @faults.omissions, before.rest_of_bar(from.next - 1))
    raise(edit @faults.omissions, chord.notes_before - next.notes_before)
  } else {
    @jump(gap)
  }
}

fn Tally.jump(edit self, gap: Duration) {
  raise(edit @faults.jumps, 1)
  @timing.jump_gaps += gap
  @end_run()
}

// A hand that has been silent for the whole run rests, so its notes aren't omitted after all.
pub fn Tally.end_run(edit self) {
  silence = @hands.silence.take() else return
  raise(edit @faults.omissions, -silence.notes)
  @faults.stand_ins = min(@faults.stand_ins, @faults.omissions)
}

fn Tally.enter(edit self, from: Place, chord: Chord, press: Press, spacing: Spacing) {
  @leave(from)
  @play(chord.keys, press)
  if spacing is :together { raise(edit @timing.straddles, 1) }
}

fn Tally.play(edit self, due: KeySet, press: Press) {
  if due.has(press.key) { return @timing.waits.add_match(press.time) }
  @timing.waits.add_extra(press.time)
  raise(edit @faults.extras, 1)
}

// Says that the latest press, which was an extra, is the resting hand's note at its chord.
pub fn Tally.mark_resting_key(edit self) {
  @hands.has_resting_key = true
  @timing.waits.add_match(@timing.latest_press)
}

// Gives up the rest of the chord that's being played.
pub fn Tally.leave(edit self, place: Place) {
  raise(edit @faults.omissions, place.due.count())
  raise(edit @faults.stand_ins, place.stand_ins)
  @timing.waits.leave_chord(has_omission: not place.due.is_empty())
}

pub fn raise(edit count: Int, amount: Int) {
  count = count.checked_add(amount) else panic("no pupil makes 2^63 faults")
}
