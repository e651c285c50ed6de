// Divides the firm presses into attempts, and writes a report for each one once it's over.

import ./attempt { Attempt, leaves_no_note_out }
import ./correct { Progress, after_key, all_bars, bars_left, bars_timed, beginning }
import ./midi { Press }
import ./parts { Parts }
import ./reports { Arrival, BarReport, are_flawless, bars_of, presses_in, presses_in_all }
import ./rests
import ./score { Hand, Score, has_bar_between }
import ./timer { Timer, timing_changes_nothing_else, without_hesitations }
import ./tracker { Placed, Step }
import ./truth

pub type Reporter {
  // Until it ends, an attempt is judged as if both hands were playing.
  open: Attempt? = none,
  // The attempt before the open one, while that has yet to show whether a hand rested, or whether
  // bars were skipped.
  waiting: Attempt? = none,
  // The hands that were silent in the latest report.
  silent: List<Hand> = [],
  attempts_by_bar: Map<Int, Int> = Map(),
  pub readonly timer: Timer = Timer.new(),
  // Every report so far, as it was before it was timed. Only claims use this, and it isn't stored.
  written: ProofOnly<List<BarReport>> = proof_only([]),
}
  claim every bar: Int {
    (@attempts_by_bar.get(bar) else 0) == truth.attempts_at(bar, @written)
  }

pub fn Reporter.new() -> Reporter { Reporter {} }

spec fn presses_in_any(attempt: Attempt?) -> [Press] {
  if attempt is some(begun) { presses_in(begun.report) } else { [] }
}

// The presses of the attempts that haven't been reported.
pub spec fn Reporter.held(self) -> [Press] {
  presses_in_all(@timer.held()) + presses_in_any(@waiting) + presses_in_any(@open)
}

pub spec fn Reporter.fits(self, parts: Parts) -> Bool {
  open = @open else return @waiting is none and @can_stop(parts)
  @fits_with(parts, open)
}

spec fn Reporter.fits_with(self, parts: Parts, open: Attempt) -> Bool {
  waiting = @waiting else return @can_end(parts, open)
  @can_end(parts, waiting) and can_come_after(open, waiting, parts)
}

spec fn Reporter.can_stop(self, parts: Parts) -> Bool {
  @is_in_order(parts)
    and @timer.held() == []
    and truth.can_arrive(@written.last(), 0, :start, parts)
}

// Whether each report that has been written is with the timer or has been delivered, and they all
// agree with those before them.
spec fn Reporter.is_in_order(self, parts: Parts) -> Bool {
  @written == without_hesitations(@timer.delivered) + @timer.held()
    and truth.are_true(@timer.held(), parts)
    and truth.are_in_sequence(@written, parts)
    and truth.are_in_sequence(@timer.delivered, parts)
}

// Whether this attempt can be the next to be reported.
spec fn Reporter.can_end(self, parts: Parts, attempt: Attempt) -> Bool {
  @is_in_order(parts)
    and attempt.is_under_way(parts.whole)
    and truth.can_arrive(@written.last(), attempt.report.bar, attempt.report.arrival, parts)
}

spec fn can_come_after(later: Attempt, earlier: Attempt, parts: Parts) -> Bool {
  later.is_under_way(parts.whole)
    and truth.is_way_between(earlier.report.bar, later.report.bar, later.report.arrival, parts)
}

pub spec fn Reporter.has_no_slips(self, score: Score) -> Bool {
  @waiting is none
    and if @open is some(attempt) {
      attempt.report.has_no_slips()
        and @has_come_through(bars_left(score, attempt.chord + 1), attempt.report.arrival)
    }
}

// Whether the timer is as it would be after a start and these bars, each with a flawless report.
spec fn Reporter.has_come_through(self, bars: [Int], next: Arrival) -> Bool {
  are_flawless(@timer.held())
    and bars_timed(bars) + bars_of(@timer.held()) == bars
    and if bars == [] {
      next is :start
    } else {
      next is :onward and @timer.pace.bar_count() == min(bars.size, 3)
    }
}

pub spec fn Reporter.progress(self) -> Progress {
  attempt = @open else return beginning()
  attempt.progress()
}

// Adds the next firm press, and returns the attempts that it shows to be over.
pub fn Reporter.add(edit self, parts: Parts, placed: Placed) -> List<BarReport> {
  require placed.step.chord < parts.whole.chords.size
  proved require @fits(parts)
  claim @fits(parts) and truth.are_true(result, parts)
  claim @timer.delivered == old @timer.delivered + result
  claim presses_in_all(result) + @held() == (old self).held() + [placed.press]

  // A right note that the tracker has put in the right place is never blamed.
  claim if (old self).has_no_slips(parts.whole)
      and after_key(parts.whole, (old self).progress(), placed.press.key) is some(to)
      and placed.step.reaches(to) {
    @has_no_slips(parts.whole)
      and @progress() == to
      and are_flawless(result)
      and bars_timed(bars_left(parts.whole, (old self).progress().next)) + bars_of(result)
        == bars_timed(bars_left(parts.whole, to.next))
  }

  Placed { press, step } = placed
  var attempt = @open.take() else {
    @open = Attempt.new(parts.whole, step.chord, press, :start, step.resting)
    return []
  }

  arrival = arrival_from(parts, attempt.chord, step) else {
    attempt.play(parts.whole, step.chord, press)
    reports = if @is_done_waiting(parts, attempt) { @end_waiting(parts, edit attempt) } else { [] }
    @open = attempt
    return reports
  }

  var reports = @end_waiting(parts, edit attempt)
  proof leaves_no_note_out(attempt, parts.whole)
  next = Attempt.new(parts.whole, step.chord, press, arrival, step.resting)
  if rests.are_in_doubt(parts, @silent, attempt.report, next.report) {
    @waiting = attempt
  } else {
    reports.append(@end(parts, attempt, next.report))
  }

  @open = next
  reports
}

// Ends the attempts that haven't been reported.
pub fn Reporter.stop(edit self, parts: Parts) -> List<BarReport> {
  proved require @fits(parts)
  claim @fits(parts) and truth.are_true(result, parts)
  claim @timer.delivered == old @timer.delivered + result
  claim presses_in_all(result) == (old self).held() and @held() == []
  claim @has_no_slips(parts.whole) and @progress() == beginning()
  claim if old (@has_no_slips(parts.whole) and @progress().is_at_end(parts.whole)) {
    are_flawless(result)
      and bars_timed(bars_left(parts.whole, parts.whole.chords.size)) + bars_of(result)
        == all_bars(parts.whole)
  }

  var attempt = @open.take() else return []
  var reports = @end_waiting(parts, edit attempt)
  reports.append(@end(parts, attempt, next: none))
  reports
}

// Whether the latest note of `next` has settled the hands in the attempt that was waiting for it.
fn Reporter.is_done_waiting(self, parts: Parts, next: Attempt) -> Bool {
  claim if @waiting is none { not result }

  @waiting is some(attempt)
    and next.report.notes.last()?.verdict == :matched
    and not rests.are_in_doubt(parts, @silent, attempt.report, next.report)
}

// Reports any attempt that was waiting for `next`, which may turn out to have come onward.
fn Reporter.end_waiting(edit self, parts: Parts, edit next: Attempt) -> List<BarReport> {
  proved require @fits_with(parts, next)
  claim @waiting is none and @open == old @open and @can_end(parts, next)
  claim truth.are_true(result, parts)
  claim @timer.delivered == old @timer.delivered + result
  claim presses_in_all(result) + presses_in_all(@timer.held())
    == presses_in_all(old @timer.held()) + presses_in_any(old @waiting)
  claim presses_in(next.report) == presses_in(old next.report)
    and next.report.bar == old next.report.bar
  claim if old @waiting is none {
    result == [] and next == old next and identical(@timer, old @timer)
  }

  attempt = @waiting.take() else return []
  if rests.passes_bars(parts, attempt.report, next.report) {
    next = next.replayed(parts.whole, :onward)
  }

  @end(parts, attempt, next.report)
}

// Ends an attempt, and returns the reports that needn't wait for the tempo.
fn Reporter.end(
  edit self,
  parts: Parts,
  take attempt: Attempt,
  next: BarReport?,
) -> List<BarReport> {
  proved require @can_end(parts, attempt)
  claim @is_in_order(parts) and @open == old @open and @waiting == old @waiting
  claim truth.are_true(result, parts)
  claim @timer.delivered == old @timer.delivered + result
  claim presses_in_all(result) + presses_in_all(@timer.held())
    == presses_in_all(old @timer.held()) + presses_in(old attempt.report)
  claim @written.last() is some(last) and is_ended_from(last, old attempt, next, parts)
  claim if next is none { @timer.held() == [] }

  spec bars = bars_left(parts.whole, old attempt.chord + 1)
  spec all = bars + [old attempt.report.bar]
  claim if old (attempt.is_complete(parts.whole)
      and @has_come_through(bars, attempt.report.arrival)) {
    are_flawless(result)
      and (if next is none { bars_timed(bars) + bars_of(result) == all })
      and if next?.arrival == :onward {
        @has_come_through(all, :onward) and bars_timed(bars) + bars_of(result) == bars_timed(all)
      }
  }

  report = @write_up(parts, attempt, next)
  timed = @timer.add(parts.whole, report, next)
  proof timing_changes_nothing_else(timed, parts)
  proof timing_changes_nothing_else(@timer.delivered, parts)
  timed
}

spec fn is_ended_from(report: BarReport, attempt: Attempt, next: BarReport?, parts: Parts) -> Bool {
  report.bar == attempt.report.bar
    and report.covers_end
      == (next?.arrival == :onward
        or truth.ends_on_last_chord(report, parts.without(report.resting)))
}

// Returns an attempt's report, with no hesitations yet.
fn Reporter.write_up(
  edit self,
  parts: Parts,
  take attempt: Attempt,
  next: BarReport?,
) -> BarReport {
  proved require @can_end(parts, attempt)
  claim @written == old @written + [result] and @open == old @open and @waiting == old @waiting
  claim truth.are_in_sequence(@written, parts)
  claim truth.is_true_to_its_part(result, parts)
  claim is_ended_from(result, old attempt, next, parts)
    and presses_in(result) == presses_in(old attempt.report)
  claim result.arrival == old attempt.report.arrival and result.hesitations == []
  claim identical(@timer, old @timer)
  claim if old attempt.is_complete(parts.whole) { result.is_flawless() }

  proof leaves_no_note_out(attempt, parts.whole)
  resting = rests.resting_hand(parts, @silent, attempt.report, next, attempt.guess)
  score = parts.without(resting)
  if resting is not none { attempt = attempt.replayed(score, attempt.report.arrival) }

  // Whoever goes straight on to the next bar has left out the rest of this one.
  if next?.arrival == :onward { attempt.move_to(score, score.bar_end(attempt.chord)) }

  var report = attempt.close(score)
  earlier = @attempts_by_bar.get(report.bar) else 0
  report.attempt = earlier.checked_add(1) else panic("no bar is tried 2^63 times")
  report.resting = resting
  @attempts_by_bar[report.bar] = report.attempt
  @silent = rests.silent_hands(parts, report)
  @written = proof_only(@written + [report])
  report
}

// Returns how a step from this chord begins a new attempt, or none if it carries on the same one.
fn arrival_from(parts: Parts, chord: Size, step: Step) -> Arrival? {
  require chord < parts.whole.chords.size, step.chord < parts.whole.chords.size
  claim if result is some(arrival) {
    arrival is not :start
      and truth.is_way_between(
        parts.whole.chords[chord].bar,
        parts.whole.chords[step.chord].bar,
        arrival,
        parts,
      )
  }

  claim if step.chord == chord + 1 and not step.is_jump_back {
    result == if parts.whole.chords[step.chord].starts_bar { :onward } else { none }
  }

  claim if step.chord == chord and not step.is_jump_back { result is none }

  score = parts.whole
  from = score.chords[chord]
  if step.chord < chord or (step.is_jump_back and score.chords[step.chord].bar == from.bar) {
    return :jumped_back(from.bar)
  }

  match score.chords[step.chord].bar_index - from.bar_index {
    0 => none
    1 => :onward
    else => {
      proof has_bar_between(score, chord, step.chord)
      :skipped_ahead(from.bar)
    }
  }
}
