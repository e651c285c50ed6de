// Watches for drills, and holds the tracker's firm presses back while they may be part of one.
// The tracker goes by costs, and a short pass is often cheaper to explain as something else. So a
// drill with the right notes overrules it, and any other playing is left as the tracker has it.

import ./correct { after_key }
import ./drills { Fit }
import ./midi { Press }
import ./moves { Spacing }
import ./parts { Parts }
import ./tracker { Placed, Tracker, are_inside, presses_of }

// A long pause, and the drills that the presses since then fit. `before` is the tracker as it was
// at the pause, and `settled` is how many of the held presses it had made firm by then.
type Opening { before: Tracker, settled: Size, fits: List<Fit> }

pub type Watch { pub readonly held: List<Placed> = [], openings: List<Opening> = [] }

pub fn Watch.new() -> Watch { Watch {} }

pub spec fn Watch.fits(self, parts: Parts) -> Bool {
  are_inside(@held, parts.whole)
    and every opening in @openings { opening.before.fits(parts) and opening.settled <= @held.size }
}

// Passes a press on to the tracker, and returns those whose places no drill can change any more.
pub fn Watch.hear(
  edit self,
  edit tracker: Tracker,
  parts: Parts,
  press: Press,
  spacing: Spacing,
) -> List<Placed> {
  proved require @fits(parts) and tracker.fits(parts)

  @follow(tracker, parts, press, spacing)
  @held.append(tracker.hear(parts, press, spacing))

  // Playing that's correct from the beginning comes before any drill.
  if not tracker.has_no_slip() {
    @take_any_drill(edit tracker, parts)
  } else if tracker.is_perfect(parts) {
    @keep_first_passes(tracker)
  }

  @release()
}

fn Watch.follow(edit self, tracker: Tracker, parts: Parts, press: Press, spacing: Spacing) {
  for edit opening in @openings {
    opening.fits = opening.fits.filter_map(fit => fit.after(parts, press.key, spacing))
  }

  if spacing is not :after_long_pause { return }
  fits = drills.begun_by(parts, press.key)
  if not fits.is_empty() {
    @openings.push(Opening { before: tracker.shortlisted(), settled: @held.size, fits })
  }
}

// If a drill is complete, the tracker goes back to where that began, and reads it as one.
fn Watch.take_any_drill(edit self, edit tracker: Tracker, parts: Parts) {
  opening = @openings.first_where(each => each.fits.any(fit => fit.is_complete())) else return
  complete = opening.fits.filter(fit => fit.is_complete()).map(fit => fit.drill)
  presses = @held.split_off(opening.settled).map(each => each.press) + tracker.pending
  tracker = opening.before.drilled(parts, presses, complete)
  @held.append(tracker.release_firm(parts))
  @openings.clear()
}

// A whole part that has been played correctly is settled, but its last bars may be a first pass.
fn Watch.keep_first_passes(edit self, tracker: Tracker) {
  for edit opening in @openings { opening.fits.retain(fit => tracker.agrees_with(fit)) }
}

fn Watch.release(edit self) -> List<Placed> {
  @openings.retain(opening => not opening.fits.is_empty())
  count = @openings.map(opening => opening.settled).min() else @held.size
  for edit opening in @openings { opening.settled -= count }
  rest = @held.split_off(count)
  replace(edit @held, rest)
}
