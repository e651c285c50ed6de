// Finds waits, which are stops inside a chord. That's done twice. `waits_in` measures them for a
// report, once the chord is over. A `WaitFinder` only says whether a reading has any so far, a
// press at a time, since the tracker has one for every guess. Change the two together.

import ./delays { vain_hunt_in, waits_between }
import ./reports { Omission, PlayedNote }

// The shortest hesitation, for a wait or for a late chord. A shorter delay may be no more than a
// rolled chord or a breath.
pub const min_delay = 400ms

fn is_wait(gap: Duration) -> Bool { gap >= min_delay }

// Adds up the waits among the notes that were played at one chord. Hunting for the rest of the
// chord is a wait, even if it ends in a wrong note.
pub fn waits_in(chord: [PlayedNote], omissions: [Omission]) -> Duration {
  claim result
    == waits_between(chord.filter(note => note.verdict is :matched).map(note => note.time))
      + vain_hunt_in(chord, omissions)

  matched = chord.filter(note => note.verdict is :matched)
  var waited = total_wait(matched.map(note => note.time))
  if matched.last() is some(found)
      and chord.filter(note => note.verdict is :extra).last() is some(tried)
      and omissions.any(each => each.onset == found.onset) {
    waited += total_wait([found.time, tried.time])
  }

  waited
}

// Takes the times of notes in one chord, and adds up the gaps that are waits.
fn total_wait(times: [Duration]) -> Duration {
  claim result == waits_between(times)
  claim every index in 1..times.size {
    gap = times[index] - times[index - 1]
    if gap >= min_delay { result >= gap }
  }

  var total = 0s
  for index in 1..times.size {
    invariant total == waits_between(times.first_items(index))

    gap = times[index] - times[index - 1]
    if is_wait(gap) { total += gap }
  }

  total
}

// Whether the pupil has stopped inside a chord. A hunt only counts once it ends.
pub type WaitFinder { pub readonly has_wait: Bool = false, search: Search = :no_match }

// When the latest right note of the chord that's being played came. The pupil is `hunting` if a
// wrong one has come after that, late enough to be a wait.
type Search = no_match | matched(Duration) | hunting

pub fn WaitFinder.new() -> WaitFinder { WaitFinder {} }

pub fn WaitFinder.add_match(edit self, time: Duration) {
  if @is_hunting_at(time) { @has_wait = true }
  @search = :matched(time)
}

pub fn WaitFinder.add_extra(edit self, time: Duration) {
  if @is_hunting_at(time) { @search = :hunting }
}

pub fn WaitFinder.leave_chord(edit self, has_omission: Bool) {
  if @search is :hunting and has_omission { @has_wait = true }
  @search = :no_match
}

fn WaitFinder.is_hunting_at(self, time: Duration) -> Bool {
  match @search {
    :no_match => false
    :matched(latest) => is_wait(time - latest)
    :hunting => true
  }
}
