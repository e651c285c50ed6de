// Watches for drills, and holds the tracker's firm presses back while they may be part of one.
// The tracker goes by costs, and a short pass is often cheaper to explain as something else. So a
// drill with the right notes overrules it, and any other playing is left as the tracker has it.

import ./correct { after_key }
import ./drills { Fit }
import ./midi { Press }
import ./moves { Spacing }
import ./parts { Parts }
import ./tracker { Placed, Tracker, are_inside, presses_of }

// A long pause, and the drills that the presses since then fit. `before` is the tracker as it was
// at the pause, and `settled` is how many of the held presses it had made firm by then.
type Opening { before: Tracker, settled: Size, fits: List<Fit> }

pub type Watch { pub readonly held: List<Placed> = [], openings: List<Opening> = [] }

pub fn Watch.new() -> Watch {
  claim result.held.is_empty() and every parts: Parts { result.fits(parts) }

  Watch {}
}

pub spec fn Watch.fits(self, parts: Parts) -> Bool {
  are_inside(@held, parts.whole)
    and every opening in @openings { opening.is_inside(parts) and opening.settled <= @held.size }
}

spec fn Opening.is_inside(self, parts: Parts) -> Bool {
  @before.fits(parts) and every fit in @fits { fit.is_inside(parts) }
}

// Passes a press on to the tracker, and returns those whose places no drill can change any more.
pub fn Watch.hear(
  edit self,
  edit tracker: Tracker,
  parts: Parts,
  press: Press,
  spacing: Spacing,
) -> List<Placed> {
  proved require @fits(parts) and tracker.fits(parts)
  claim @fits(parts) and tracker.fits(parts) and are_inside(result, parts.whole)
  claim presses_of(result) + presses_of(@held) + tracker.pending
    == presses_of(old @held) + old tracker.pending + [press]

  // No drill changes a correct performance, or holds it back once it has ended.
  claim if (old tracker).is_flawless()
      and after_key(parts.whole, (old tracker).progress(), press.key) is some(to) {
    all = result + @held + tracker.guessed()
    tracker.is_flawless()
      and tracker.progress() == to
      and all
        == old @held + (old tracker).guessed() + [Placed { press, step: all[all.size - 1].step }]
      and all[all.size - 1].step.reaches(to)
      and if to.is_at_end(parts.whole) { @held.is_empty() and tracker.pending.is_empty() }
  }

  @follow(tracker, parts, press, spacing)
  @held.append(tracker.hear(parts, press, spacing))

  // Playing that's correct from the beginning comes before any drill.
  if not tracker.is_correct_so_far() {
    @take_any_drill(edit tracker, parts)
  } else if tracker.is_settled(parts) {
    @keep_first_passes(tracker, parts)
  }

  @release(parts)
}

fn Watch.follow(edit self, tracker: Tracker, parts: Parts, press: Press, spacing: Spacing) {
  proved require @fits(parts) and tracker.fits(parts)
  claim @fits(parts) and @held == old @held

  for edit opening in @openings { opening.follow(parts, press, spacing) }

  if spacing is not :after_long_pause { return }
  fits = drills.begun_by(parts, press.key)
  if not fits.is_empty() {
    @openings.push(Opening { before: tracker.shortlisted(), settled: @held.size, fits })
  }
}

fn Opening.follow(edit self, parts: Parts, press: Press, spacing: Spacing) {
  proved require @is_inside(parts)
  claim @is_inside(parts) and @settled == old @settled

  @fits = @fits.filter_map(fit => fit.after(parts, press.key, spacing))
}

// If a drill is complete, the tracker goes back to where that began, and reads it as one.
fn Watch.take_any_drill(edit self, edit tracker: Tracker, parts: Parts) {
  proved require @fits(parts) and tracker.fits(parts)
  claim @fits(parts) and tracker.fits(parts)
  claim presses_of(@held) + tracker.pending == presses_of(old @held) + old tracker.pending

  opening = @openings.first_where(each => each.fits.any(fit => fit.is_complete())) else return
  complete = opening.fits.filter(fit => fit.is_complete()).map(fit => fit.drill)
  presses = @held.split_off(opening.settled).map(each => each.press) + tracker.pending
  tracker = opening.before.drilled(parts, presses, complete)
  @held.append(tracker.release_firm(parts))
  @openings.clear()
}

// A whole part that has been played correctly is settled, but its last bars may be a first pass.
fn Watch.keep_first_passes(edit self, tracker: Tracker, parts: Parts) {
  proved require @fits(parts)
  claim @fits(parts) and @held == old @held
  claim if tracker.is_flawless() { @sees_no_drill() }

  for edit opening in @openings { opening.fits.retain(fit => tracker.agrees_with(fit)) }
}

spec fn Watch.sees_no_drill(self) -> Bool {
  every opening in @openings { opening.fits.is_empty() }
}

fn Watch.release(edit self, parts: Parts) -> List<Placed> {
  proved require @fits(parts)
  claim @fits(parts) and result + @held == old @held
  claim if (old self).sees_no_drill() { @held.is_empty() }

  @openings.retain(opening => not opening.fits.is_empty())
  count = @openings.map(opening => opening.settled).min() else @held.size
  for edit opening in @openings { opening.settled -= count }
  rest = @held.split_off(count)
  replace(edit @held, rest)
}
