// Gives each report its hesitations. A run's first bars share one tempo, since stops could fill
// most of a single bar and pass for slow playing. So their reports wait here until that's known.

import ./delays { have_fair_hesitations, last_timing, timings_in }
import ./pace { Beat, Pace, Timing, tempo_bars }
import ./reports { BarReport, show_their_waits }
import ./score { Score }
import ./truth

type Untimed { report: BarReport, timing: Timing }

pub type Timer { pace: Pace = Pace.new(), untimed: List<Untimed> = [] }

pub fn Timer.new() -> Timer { Timer {} }

// Takes a report that only lacks its hesitations, and returns those that now have theirs. `next` is
// the attempt after it, which may still be under way.
pub fn Timer.add(
  edit self,
  score: Score,
  take report: BarReport,
  next: BarReport?,
) -> List<BarReport> {
  if report.arrival is not :onward { @pace = Pace.new() }
  timing = @pace.add_bar(report.beats())
  if next is some(after) and score.has_notes_between(report.bar, after.bar) { @pace.pass_bars() }
  @untimed.push(Untimed { report, timing })

  if next?.arrival == :onward and @pace.bar_count() < tempo_bars { return [] }
  replace(edit @untimed, []).map(each => BarReport {
    ..each.report,
    hesitations: @pace.hesitations_in(each.timing, first_beat(next)),
  })
}

// Returns the next bar's first beat, if the pupil has gone straight on to it with a right note.
fn first_beat(next: BarReport?) -> Beat? {
  report = try next
  note = try report.notes.first()
  if report.arrival is not :onward or note.verdict is :extra { return none }
  Beat { onset: note.onset, time: note.time }
}
