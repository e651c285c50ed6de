// Chooses among readings of the playing. The cheapest is taken, unless another fits at least as
// well, and spreads fewer played chords or has a likelier start after a break. Costs can't say
// that, since they weigh each fault and each start by how likely it is. The set bars then have
// their say, and last, a few readings overrule that choice whatever they cost.

import ./keys { KeySet }
import ./midi { Press }
import ./moves { Cost, Move, Place, Spacing }
import ./score { Chord, Score }
import ./set_bars { Landings }
import ./silence { Silence }
import ./waits { WaitFinder }

// The faults that a reading would put in the reports, and what ranks it among those with as many.
pub data Tally {
  extras: Int = 0,
  // These leave out the keys that are still due in the chord that's being played.
  omissions: Int = 0,
  // How many of the omissions have a wrong note in their place.
  stand_ins: Int = 0,
  // The omissions include a silent hand's notes until its run ends. Only set bars need this.
  silence: Silence? = none,
  jumps: Int = 0,
  // This adds up the gap before each jump.
  jump_gaps: Duration = 0s,
  latest_press: Duration = 0s,
  // Changes of hands aren't faults, but each can hide a bar's omissions.
  changes: Int = 0,
  // Those that came with no jump.
  changes_onward: Int = 0,
  // How often a played chord has run on from one written chord into another.
  straddles: Int = 0,
  waits: WaitFinder = WaitFinder.new(),
  // Whether its reports may find a late start, with omissions that aren't counted here.
  may_start_late: Bool = false,
  // Whether it begins with all of a part, played correctly.
  has_whole_part: Bool = false,
  // Whether one of the extras is the resting hand's note, which a report would match.
  has_resting_key: Bool = false,
  start: Start = :elsewhere,
  landings: Landings = Landings {},
}

// Where a reading begins after a break. `behind` holds how many chords it goes back, which is 0 if
// it carries straight on. Any start that doesn't follow a break is `elsewhere`.
pub type Start = beginning | behind(Size) | elsewhere

// `next` is the chord after the last one that was played before the break.
pub fn start_at(chord: Size, next: Size) -> Start {
  if chord == 0 { :beginning } else if chord <= next { :behind(next - chord) } else { :elsewhere }
}

// Of readings that fit equally well, the one with the lowest rank is taken.
fn Tally.rank(self) -> (Int, Int) {
  order = match @start {
    :beginning => -1
    :behind(chords) => Int(chords)
    :elsewhere => Int.max_value()
  }

  (@straddles, order)
}

fn Tally.fits_as_well_as(self, other: Tally) -> Bool {
  @extras <= other.extras
    and @omissions <= other.omissions
    and @jumps <= other.jumps
    and @changes <= other.changes
}

pub data Standing { cost: Cost, tally: Tally }

fn Standing.gives_way_to(self, other: Tally) -> Bool {
  // Correct playing from the beginning never does, whatever its timing.
  if @cost.penalty == 0 or not other.fits_as_well_as(@tally) { return false }
  if other.rank() < @tally.rank() { return true }

  // The beginning is cheap enough to hide a slip, but it only comes first if it fits as well.
  @tally.start is :beginning
    and other.start == :behind(0)
    and other.straddles == @tally.straddles
    and not @tally.fits_as_well_as(other)
}

// Returns the position of the cheapest, or else of the best that it gives way to.
pub fn likeliest(all: [Standing]) -> Size {
  require not all.is_empty()
  claim result < all.size
  claim if all.any(each => each.cost.penalty == 0) { all[result].cost.penalty == 0 }

  // Each pass moves to fewer faults, or to as many and a lower rank, so this ends.
  var best = all.find_min_by(each => each.cost.rank()) else never
  loop {
    held = all[best]
    next = all.find_min_by(
      each => (not held.gives_way_to(each.tally), each.tally.rank(), each.cost.rank())
    ) else never
    if not held.gives_way_to(all[next].tally) { return best }
    best = next
  }
}

// Whether all of the playing is right and straight through, with no wait.
pub fn Tally.is_clean(self) -> Bool {
  @fits_as_well_as(Tally {}) and not @waits.has_wait and not @may_start_late
}

// Whether the reading begins in the set bars, and has no fault so far.
pub fn Tally.is_right_from_set(self) -> Bool {
  @landings.starts_in_set() and @fits_as_well_as(Tally {})
}

// Whether it says that all of the playing is set bars, straight through and with the right notes.
pub fn Tally.is_set_work(self) -> Bool { @landings.keeps_to_set and @is_right_from_set() }

// The same, but for one wrong note.
pub fn Tally.is_nearly_set_work(self) -> Bool {
  @landings.keeps_to_set
    and @extras == 1
    and @fits_as_well_as(Tally { extras: 1, omissions: @stand_ins })
}

// Here a change of hands only counts if it came with no jump, since a hand that misses just one bar
// on the way still has omissions.
fn Tally.has_no_more_faults_than(self, other: Tally) -> Bool {
  @extras <= other.extras
    and @omissions <= other.omissions
    and @jumps <= other.jumps
    and @changes_onward <= other.changes_onward
}

// Whether this reading's further jumps all go back to the set bars after a pause, and save more
// wrong notes and omissions than that. The other has to be in a passage that isn't set, or at the
// beginning, which is cheap enough to hide those. Or else it takes a whole pass by other hands for
// slips.
fn Tally.saves_slips_by_going_back(self, other: Tally) -> Bool {
  (ours, theirs) = (@landings, other.landings)
  finds_a_pass = @slips() == 0 and i128(@changes) - other.changes >= 2
  (ours.is_more_in_set_than(theirs) or finds_a_pass)
    and ours.hasty_jumps <= theirs.hasty_jumps
    and i128(@jumps) - ours.jumps_back_to_set <= i128(other.jumps) - theirs.jumps_back_to_set
    and Tally { ..self, jumps: other.jumps }.has_no_more_faults_than(other)
    and @straddles <= other.straddles
    and @faults() < other.faults()
}

fn Tally.faults(self) -> i128 { i128(@extras) + @omissions + @jumps }

// Whether it has no more wrong notes, no more omissions, and no more of those and jumps in all.
pub spec fn Tally.blames_no_more_than(self, other: Tally) -> Bool {
  @extras <= other.extras
    and @omissions <= other.omissions
    and @extras + @omissions + @jumps <= other.extras + other.omissions + other.jumps
}

// Whether the set bars would have the other reading taken in place of this one.
pub fn Tally.yields_to(self, other: Tally) -> Bool {
  claim if result { other.blames_no_more_than(self) }

  // A whole part only gives way to set bars that carry on beyond it with the right notes.
  if @has_whole_part
      and not other.has_whole_part
      and (@fits_as_well_as(other) or not other.is_right_from_set()) {
    return false
  }

  if other.jumps > @jumps { return other.saves_slips_by_going_back(self) }
  if not other.has_no_more_faults_than(self) { return false }

  // A steady broken chord mustn't become a stop in a set chord that has the same keys.
  is_tie = @has_no_more_faults_than(other)
  if is_tie and other.waits.has_wait and not @waits.has_wait { return false }
  if other.is_set_work() != @is_set_work() { return other.is_set_work() }
  if other.straddles > @straddles { return false }

  // A jump back that replaces a skip has to follow as long a pause.
  spares_a_skip =
    other.landings.return_in_place_of_skip(@landings) and other.jump_gaps >= @jump_gaps

  // They don't take playing from a passage that fits better, and nor does the beginning from them.
  if not is_tie {
    return spares_a_skip
      or other.is_right_from_set()
      or (other.slips() == 0 and other.jumps == @jumps and other.landings.return_bar is not none)
      or @landings.differ_from(other.landings)
  }

  if other.landings.starts_in_set() != @landings.starts_in_set() {
    return other.landings.starts_in_set()
  }

  other.rank() <= @rank() and (spares_a_skip or other.landings.jump_better_than(@landings))
}

// Returns the position of the reading that the set bars would take in place of `usual`, if any.
pub fn favored_over(usual: Standing, all: [Standing]) -> Size? {
  claim if result is some(best) {
    best < all.size and all[best].tally.blames_no_more_than(usual.tally)
  }

  // Each pass moves to fewer faults, or to as many and a more favored passage, so this ends.
  var best: Size? = none, held = usual.tally
  loop {
    better = List.filled_by(all.size, at => at).filter(at => held.yields_to(all[at].tally))
    if better.is_empty() { return best }
    next = better[likeliest(better.map(at => all[at]))]
    best = next
    held = all[next].tally
  }
}

// The same as `likeliest`, except that the set bars have their say.
pub fn most_favored(all: [Standing]) -> Size {
  require not all.is_empty()
  claim result < all.size

  usual = likeliest(all)
  favored_over(all[usual], all) else usual
}

// A wrong note in place of a written one is one slip.
fn Tally.slips(self) -> i128 { i128(@extras) + @omissions - @stand_ins }

// Whether it has as many slips or none, and no more jumps, but jumps after gaps that are a second
// longer. That mustn't hide a hand's omissions, spread a played chord or give right notes a wait.
fn Tally.jumps_at_longer_stops_than(self, other: Tally) -> Bool {
  @jump_gaps - other.jump_gaps >= 1s
    and @jumps <= other.jumps
    and (@slips() == other.slips() or @slips() == 0)
    and @changes_onward <= other.changes_onward
    and @straddles <= other.straddles
    and (other.waits.has_wait or not @waits.has_wait or other.slips() > 0)
}

// Whether it's the set bars with one wrong note, and the other has three omissions or more. Among
// slips, the other may only have fewer for taking a hand to rest that its reports won't.
fn Tally.spares_omissions_in(self, other: Tally) -> Bool {
  if not @is_nearly_set_work() or other.is_nearly_set_work() { return false }
  other.omissions >= 3 or other.has_resting_key or (other.changes_onward > 0 and other.slips() > 0)
}

// Whether this reading comes before the other, whatever their costs and the orders among passages.
pub fn Tally.overrules(self, other: Tally) -> Bool {
  @jumps_at_longer_stops_than(other)
    or @spares_omissions_in(other)
    or (@is_clean() and other.waits.has_wait)
}

// Whether it could come before a reading that's far cheaper, if it goes on with the right notes.
pub fn Tally.may_overrule(self) -> Bool { @is_clean() or @is_nearly_set_work() }

// Returns the position of the reading that's taken because `chosen` is overruled, if it is.
pub fn overruling(chosen: Tally, all: [Standing]) -> Size? {
  claim if result is some(best) { best < all.size }

  // Each pass moves to longer stops, or to no jump and then to no wait, so this ends.
  var best: Size? = none, held = chosen
  loop {
    better = List.filled_by(all.size, at => at).filter(at => all[at].tally.overrules(held))
    if better.is_empty() { return best }
    next = better[most_favored(better.map(at => all[at]))]
    best = next
    held = all[next].tally
  }
}

// Of two ways to one place, whether the other is kept in place of this one.
pub fn Standing.is_replaced_by(self, other: Tally) -> Bool {
  claim if result { @cost.penalty > 0 }

  if @cost.penalty == 0 or @tally.overrules(other) { return false }
  if other.overrules(@tally) { return true }
  if @gives_way_to(other) { not other.yields_to(@tally) } else { @tally.yields_to(other) }
}

// Adds a press, which `move` explains.
pub fn Tally.add(edit self, score: Score, from: Place, move: Move, press: Press, spacing: Spacing) {
  require from.next <= score.chords.size, 0 < move.to.next <= score.chords.size

  gap = press.time - replace(edit @latest_press, press.time)
  if move.to.next == from.next and move.jump_back is none { return @play(from.due, press) }

  chord = score.chords[move.to.next - 1]
  @enter(from, chord, press, spacing)

  // As in a report, a move that's forward by up to one bar is no jump, whatever it cost.
  if from.next == 0 {
    if chord.bar_index == 0 { raise(edit @omissions, chord.notes_before) }
  } else if move.to.next > from.next
      and chord.bar_index - score.chords[from.next - 1].bar_index <= 1 {
    raise(edit @omissions, chord.notes_before - score.chords[from.next].notes_before)
  } else {
    @jump(gap)
  }
}

// Adds a press with which other hands take over. `from` is in the part that was played `before`.
pub fn Tally.add_change(
  edit self,
  before: Score,
  from: Place,
  after: Score,
  move: Move,
  press: Press,
  spacing: Spacing,
) {
  require 0 < from.next <= before.chords.size, 0 < move.to.next <= after.chords.size

  gap = press.time - replace(edit @latest_press, press.time)
  chord = after.chords[move.to.next - 1]
  @enter(from, chord, press, spacing)
  raise(edit @changes, 1)

  if after.chords.get(after.first_after_bar(before.chords[from.next - 1].bar)) is some(next)
      and next.bar == chord.bar {
    raise(edit @changes_onward, 1)
    raise(edit @omissions, before.rest_of_bar(from.next - 1))
    raise(edit @omissions, chord.notes_before - next.notes_before)
  } else {
    @jump(gap)
  }
}

fn Tally.jump(edit self, gap: Duration) {
  raise(edit @jumps, 1)
  @jump_gaps += gap
  @end_run()
}

// A hand that has been silent for the whole run rests, so its notes aren't omitted after all.
pub fn Tally.end_run(edit self) {
  silence = @silence.take() else return
  raise(edit @omissions, -silence.notes)
  @stand_ins = min(@stand_ins, @omissions)
}

fn Tally.enter(edit self, from: Place, chord: Chord, press: Press, spacing: Spacing) {
  @leave(from)
  @play(chord.keys, press)
  if spacing is :together { raise(edit @straddles, 1) }
}

fn Tally.play(edit self, due: KeySet, press: Press) {
  if due.has(press.key) { return @waits.add_match(press.time) }
  @waits.add_extra(press.time)
  raise(edit @extras, 1)
}

// Says that the latest press, which was an extra, is the resting hand's note at its chord.
pub fn Tally.mark_resting_key(edit self) {
  @has_resting_key = true
  @waits.add_match(@latest_press)
}

// Gives up the rest of the chord that's being played.
pub fn Tally.leave(edit self, place: Place) {
  raise(edit @omissions, place.due.count())
  raise(edit @stand_ins, place.stand_ins)
  @waits.leave_chord(has_omission: not place.due.is_empty())
}

pub fn raise(edit count: Int, amount: Int) {
  count = count.checked_add(amount) else panic("no pupil makes 2^63 faults")
}
