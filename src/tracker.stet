// Keeps several guesses about the pupil's place, and gives up each press once its chord is firm.
// This is a beam search: every press extends every guess, and only the cheapest survive. Each step
// of `Tracker.hear` has a file in tracker/.

part tracker/guesses, tracker/candidates, tracker/tallies, tracker/pruning
part tracker/limits, tracker/choosing, tracker/release, tracker/passes

import ./changes
import ./choice {
  choose, in_place_of, is_challenged_by, is_replaced_by, rounds_for, rounds_for_a_drill,
}
import ./choice/overruling { may_overrule }
import ./choice/usual { Standing, likeliest }
import ./correct { Progress, after_key, beginning }
import ./drills { Drill, Fit }
import ./keys { Key }
import ./midi { Press }
import ./moves { Cost, JumpBack, Move, Place, Spacing, margin, spacing_of, stand_in_cost }
import ./parts { Parts }
import ./score { Chord, Hand, Score }
import ./set_bars { Landings, Reach, SetBars }
import ./silence { Silence }
import ./tally { Tally, start_at }

// The chord of the whole score at which a guess puts one press, and any hand that it takes to be
// resting. A jump back may be to the same chord, or for other hands, to a later one in its bar.
pub data Step { chord: Size, is_jump_back: Bool, resting: Hand? = none }

// The hands are left out, since reports go by the notes. Otherwise a passage that's written for one
// hand would stay in doubt.
fn Step.agrees_with(self, other: Step) -> Bool {
  @chord == other.chord and @is_jump_back == other.is_jump_back
}

// A press whose place won't change any more.
pub data Placed { press: Press, step: Step }

pub spec fn presses_of(firm: [Placed]) -> [Press] { firm.map(each => each.press) }

pub type Tracker {
  pub readonly pending: List<Press> = [],
  leader: Guess = Guess {},
  rivals: List<Guess> = [],
  // If this playing follows a break, the onset from which the pupil would carry straight on.
  left_off_at: Int? = none,
  set_bars: SetBars?,
}
  claim @leader.trail.size == @pending.size
  claim every rival in @rivals { rival.trail.size == @pending.size }

// Whether every guess is somewhere in this score.
pub spec fn Tracker.fits(self, parts: Parts) -> Bool {
  @leader.fits(parts) and every rival in @rivals { rival.fits(parts) and rival.place.next > 0 }
}

pub spec fn are_inside(firm: [Placed], score: Score) -> Bool {
  every each in firm { each.step.chord < score.chords.size }
}

// The pending presses, each with the place that the leader gives it.
pub spec fn Tracker.guessed(self) -> [Placed] {
  range_list(0, min(@pending.size, @leader.trail.size))
    .map(index => Placed { press: @pending[index], step: @leader.trail[index] })
}

// Whether the leader, and no other guess, explains everything so far as both hands with no slip.
pub spec fn Tracker.is_flawless(self) -> Bool {
  @leader.is_flawless_with_both()
    and @leader.is_correct
    and @leader.place.stand_ins == 0
    and (@leader.place.next > 0 or @leader.place.due.is_empty())
    and every rival in @rivals { not rival.is_flawless_with_both() }
}

pub spec fn Tracker.progress(self) -> Progress { @leader.place.progress() }

// Whether a step is the one that a correct performance takes, when it gets as far as `to`.
pub spec fn Step.reaches(self, to: Progress) -> Bool { @chord == to.next - 1 and not @is_jump_back }

// Returns how far these get, or none unless each is a right key in its right place.
pub spec fn after_placed(score: Score, from: Progress, all: [Placed]) -> Progress? {
  last = all.last() else return from
  to = try after_key(score, try after_placed(score, from, all[..all.size - 1]), last.press.key)
  if last.step.reaches(to) { to } else { none }
}

pub proof fn placed_in_two_parts(score: Score, from: Progress, first: [Placed], rest: [Placed]) {
  claim after_placed(score, from, first + rest) == match after_placed(score, from, first) {
    some(middle) => after_placed(score, middle, rest)
    none => none
  }

  if rest.size > 0 {
    placed_in_two_parts(score, from, first, rest[..rest.size - 1])
  }
}

pub fn Tracker.new(set_bars: SetBars? = none) -> Tracker {
  claim result.is_flawless() and result.progress() == beginning() and result.pending.is_empty()

  Tracker { set_bars }
}

// Returns a tracker for the playing that follows a break in this one.
pub fn Tracker.after_break(self, parts: Parts) -> Tracker {
  proved require @fits(parts)
  claim result.is_flawless() and result.progress() == beginning() and result.pending.is_empty()

  last = @guess(@likeliest_to_stop(parts))
  Tracker { left_off_at: parts.next_onset(last.resting, last.place.next), set_bars: @set_bars }
}

// Returns the chord that the pupil is most likely on, or none before the first press.
pub fn Tracker.likely_chord(self, parts: Parts) -> Size? {
  proved require @fits(parts)
  claim if result is some(chord) { chord < parts.whole.chords.size }

  guess = @guess(@favored_now())
  parts.in_whole(guess.resting, try Size.of(guess.place.next - 1))
}

// Takes in a press, and returns those that are now firm, oldest first.
pub fn Tracker.hear(edit self, parts: Parts, press: Press, spacing: Spacing) -> List<Placed> {
  proved require @fits(parts)
  claim @fits(parts) and are_inside(result, parts.whole)
  claim presses_of(result) + @pending == old @pending + [press]

  // While the playing is correct, no rival takes the lead, and the leader's account only grows.
  claim if (old self).is_flawless()
      and after_key(parts.whole, (old self).progress(), press.key) is some(to) {
    all = result + @guessed()
    @is_flawless()
      and @progress() == to
      and all == (old self).guessed() + [Placed { press, step: all[all.size - 1].step }]
      and all[all.size - 1].step.reaches(to)
      and if to.is_at_end(parts.whole) { @pending.is_empty() }
  }

  var rivals = @contenders(parts, press, spacing)
    .map(each => @guess(each.candidate.parent).extended(parts, press, spacing, each))

  // Playing that's correct for both hands is taken as that, even if it fits one hand's part too.
  best = if rivals[0].is_flawless_with_both() {
    0
  } else {
    @next_leader(rivals.map(each => each.standing()))
  }

  @leader = rivals.remove(best)
  @rivals = rivals
  @pending.push(press)
  @release_firm(parts)
}

// Decides every press that's still in doubt, given that the playing has ended.
pub fn Tracker.settle(take self, parts: Parts) -> List<Placed> {
  claim presses_of(result) == old @pending
  claim if old (@is_flawless() and @progress().is_at_end(parts.whole)) {
    result == (old self).guessed()
  }

  placed(@pending, @guess(@likeliest_to_stop(parts)).trail)
}

// Names one of a tracker's guesses. A rival is named by its position.
type GuessId = leader | rival(Size)

spec fn Tracker.has_guess(self, id: GuessId) -> Bool {
  if id is :rival(index) { index < @rivals.size } else { true }
}

fn Tracker.guess(self, id: GuessId) -> read Guess {
  proved require @has_guess(id)

  if id is :rival(index) { @rivals[index] } else { @leader }
}

// Returns the guesses that pass this test, with the leader first.
fn Tracker.guesses_where(self, is_wanted: fn(Guess) -> Bool) -> List<GuessId> {
  claim every id in result { @has_guess(id) }

  var found = List<GuessId>()
  if is_wanted(@leader) { found.push(:leader) }
  for index, rival in @rivals {
    if is_wanted(rival) { found.push(:rival(index)) }
  }

  found
}

fn Tracker.all_guesses(self) -> List<GuessId> {
  claim every id in result { @has_guess(id) }

  List.filled_by(@rivals.size + 1, index => if index == 0 {
    GuessId.leader
  } else {
    GuessId.rival(index - 1)
  })
}
