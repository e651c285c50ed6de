// Gives each report its hesitations. A run's first bars share one tempo, since stops could fill
// most of a single bar and pass for slow playing. So their reports wait here until that's known.

import ./delays {
  each_wait_is_shown, has_fair_hesitations, have_fair_hesitations, last_beat_in, show_their_waits,
  shows_its_waits, true_beats_in,
}
import ./pace { Beat, Pace, PlayedBar, are_in_order, tempo_bars }
import ./parts { Parts }
import ./reports { BarReport, Omission, PlayedNote, are_flawless, bars_of, presses_in_all }
import ./score { Score }
import ./truth { are_in_score_order, are_in_sequence, are_true, attempts_at }
import ./waits { waits_in }

type Untimed { report: BarReport, played: PlayedBar }
  claim @report.hesitations == []
    and are_in_score_order(@report.notes)
    and @played.beats == true_beats_in(@report)

spec fn Untimed.follows(self, previous: BarReport?) -> Bool {
  @played.before == if @report.arrival is :onward { last_beat_in(previous) } else { none }
}

pub type Timer {
  pub readonly pace: Pace = Pace.new(),
  untimed: List<Untimed> = [],
  // Every report that has been returned. Only claims use this, and it isn't stored.
  pub readonly delivered: ProofOnly<List<BarReport>> = proof_only([]),
}
  // Every report that a caller gets is in `delivered`, so no other claim has to repeat this.
  claim show_their_waits(@delivered)
  claim have_fair_hesitations(@delivered) and are_in_turn(@delivered.last(), @untimed)
  claim @pace.latest == last_beat_in(@untimed.last()?.report else @delivered.last())

spec fn are_in_turn(previous: BarReport?, all: [Untimed]) -> Bool {
  every index, each in all {
    each.follows(if index == 0 { previous } else { all[index - 1].report })
  }
}

pub spec fn Timer.held(self) -> [BarReport] { @untimed.map(each => each.report) }

pub spec fn without_hesitations(reports: [BarReport]) -> [BarReport] {
  reports.map(report => BarReport { ..report, hesitations: [] })
}

// What's claimed of the reports before they're timed still holds afterward.
pub proof fn timing_changes_nothing_else(timed: [BarReport], parts: Parts) {
  plain = without_hesitations(timed)
  claim presses_in_all(timed) == presses_in_all(plain) and bars_of(timed) == bars_of(plain)
  claim if are_flawless(plain) { are_flawless(timed) }
  claim if are_true(plain, parts) { are_true(timed, parts) }
  claim every bar: Int { attempts_at(bar, timed) == attempts_at(bar, plain) }
  claim if are_in_sequence(plain, parts) { are_in_sequence(timed, parts) }

  if timed.size > 0 { timing_changes_nothing_else(timed[..timed.size - 1], parts) }
}

pub fn Timer.new() -> Timer { Timer {} }

// Takes a report that only lacks its hesitations, and returns those that now have theirs. `next` is
// the attempt after it, which may still be under way.
pub fn Timer.add(
  edit self,
  score: Score,
  take report: BarReport,
  next: BarReport?,
) -> List<BarReport> {
  proved require report.hesitations == []
    and not report.notes.is_empty()
    and are_in_score_order(report.notes)
  claim @delivered == old @delivered + result
  claim without_hesitations(result) + @held() == (old self).held() + [old report]
  claim @pace.bar_count()
    == if (old report).arrival is :onward { min(old @pace.bar_count() + 1, tempo_bars) } else { 1 }
  claim if next?.arrival == :onward and @pace.bar_count() < tempo_bars {
    result == []
  } else {
    @held() == []
  }

  if report.arrival is not :onward { @pace = Pace.new() }
  played = @pace.add_bar(beats_in(report))
  if next is some(after) and score.has_notes_between(report.bar, after.bar) { @pace.pass_bars() }
  @untimed.push(Untimed { report, played })
  if next?.arrival == :onward and @pace.bar_count() < tempo_bars { return [] }

  timed = replace(edit @untimed, []).map(each => each.timed(@pace, first_beat(next)))
  @delivered = proof_only(@delivered + timed)
  timed
}

fn Untimed.timed(self, pace: Pace, next: Beat?) -> BarReport {
  claim BarReport { ..result, hesitations: [] } == @report
    and true_beats_in(result) == true_beats_in(@report)
  claim shows_its_waits(result)
  claim every previous: BarReport? {
    if @follows(previous) { has_fair_hesitations(result, last_beat_in(previous)) }
  }

  report = BarReport { ..@report, hesitations: pace.hesitations_in(@played, next) }
  proof each_wait_is_shown(report)
  report
}

// Returns the next bar's first beat, if the pupil has gone straight on to it with a right note.
fn first_beat(next: BarReport?) -> Beat? {
  report = try next
  note = try report.notes.first()
  if report.arrival is not :onward or note.verdict is :extra { return none }
  Beat { onset: note.onset, time: note.time }
}

fn beats_in(report: BarReport) -> List<Beat> {
  proved require are_in_score_order(report.notes)
  claim result == delays.true_beats_in(report) and are_in_order(result)

  proof delays.runs_are_in_order(report.notes)
  report.notes.chunks_by(note => note.onset).map(chord => beat_of(chord, report.omissions))
}

// A chord counts as begun at its first right note, so the time that's spent on hunting for that is
// a hesitation before it.
fn beat_of(chord: [PlayedNote], omissions: [Omission]) -> Beat {
  require not chord.is_empty()
  claim if every note in chord { note.onset == chord[0].onset } {
    result == delays.true_beat_of(chord, omissions)
  }

  first = chord.first_where(note => note.verdict is :matched) else chord[0]
  Beat { onset: first.onset, time: first.time, waited: waits_in(chord, omissions) }
}
