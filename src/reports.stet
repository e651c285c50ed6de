// Judges firm presses against the score, and writes a report for each attempt at a bar. The tracker
// only says which chord a press belongs to. Whether it's right is decided here.

import ./correct { Progress, after_key, all_bars, bars_left, bars_timed, beginning }
import ./delays
import ./keys { Key, KeySet }
import ./midi { Press }
import ./pace { Beat, Hesitation, Pace, are_in_order, total_wait }
import ./parts { Parts }
import ./rests
import ./score { Chord, Hand, Score, WrittenNote, has_bar_between }
import ./timer { Timer, timing_changes_nothing_else, without_hesitations }
import ./tracker { Placed, Step }
import ./truth

pub type Verdict = matched | extra

pub data PlayedNote {
  key: Key,
  time: Duration,
  // The onset of the chord that was being played. If the note is matched, it's matched to the
  // written note with this onset and key.
  onset: Size,
  verdict: Verdict,
}

fn PlayedNote.press(self) -> Press { Press { key: @key, time: @time } }

// A written note that the pupil passed without playing.
pub data Omission { onset: Size, key: Key }

// How the pupil came to a bar. `start` is the first attempt, or the first after a break. `onward`
// may pass bars that have only a silent hand's notes. The jumps hold the number of the bar that was
// left.
pub type Arrival = start | onward | jumped_back(Int) | skipped_ahead(Int)

// One attempt at one bar.
pub data BarReport {
  bar: Int,
  // This is 1 for the first attempt at this bar.
  attempt: Int,
  arrival: Arrival,
  // An attempt may begin or break off inside its bar. The notes outside it aren't omissions.
  covers_start: Bool,
  covers_end: Bool = false,
  // Every press, in the order played. A wrong note is an extra one, with an omission at its onset.
  notes: List<PlayedNote> = [],
  omissions: List<Omission> = [],
  hesitations: List<Hesitation> = [],
  // If a hand rested, the attempt is judged as if the score had only the other's part.
  resting: Hand? = none,
}

pub spec fn presses_in(report: BarReport) -> [Press] {
  report.notes.map(note => Press { key: note.key, time: note.time })
}

pub spec fn presses_in_all(reports: [BarReport]) -> [Press] {
  reports.flat_map(report => presses_in(report))
}

pub spec fn bars_of(reports: [BarReport]) -> [Int] { reports.map(report => report.bar) }

// Whether the attempt has come to its bar in order, with no extra or omitted note so far.
pub spec fn BarReport.has_no_slips(self) -> Bool {
  @arrival is :start | :onward
    and @covers_start
    and @omissions.is_empty()
    and every note in @notes { note.verdict is :matched }
}

pub spec fn BarReport.is_flawless(self) -> Bool {
  @has_no_slips() and @covers_end and @resting is none
}

pub spec fn are_flawless(reports: [BarReport]) -> Bool {
  every report in reports { report.is_flawless() }
}

// Whether each gap of 400 ms or more between a chord's matched notes is in a hesitation at that
// chord.
pub spec fn BarReport.shows_its_waits(self) -> Bool {
  every chord in @notes.chunks_by(note => note.onset) {
    matched = chord.filter(note => note.verdict is :matched)
    every index in 1..matched.size {
      gap = matched[index].time - matched[index - 1].time
      if gap >= 400ms {
        any each in @hesitations { each.onset == matched[index].onset and each.delay >= gap }
      }
    }
  }
}

pub spec fn show_their_waits(reports: [BarReport]) -> Bool {
  every report in reports { report.shows_its_waits() }
}

// An attempt that's under way, and the keys of its latest chord that are still to be played.
// `guess` is any hand that the tracker took to be resting when it began.
type Attempt { report: BarReport, chord: Size, due: KeySet, guess: Hand? }

// The verdicts so far are true, and what's due is what's written at the chord and not yet played.
spec fn Attempt.fits(self, score: Score) -> Bool {
  chord = score.chords.get(@chord) else return false
  chord.bar == @report.bar
    and @report.hesitations == []
    and truth.keeps_to_its_bar(@report, score)
    and truth.has_true_verdicts(@report, score)
    and truth.has_omissions_before(@report, score, chord.onset)
    and (every note in @report.notes { note.onset <= chord.onset })
    and every key: Key {
      written = WrittenNote { bar: chord.bar, onset: chord.onset, key }
      @due.has(key) == (chord.keys.has(key) and not truth.is_played(written, @report.notes))
    }
}

spec fn Attempt.progress(self) -> Progress { Progress { next: @chord + 1, due: @due } }

spec fn Attempt.has_begun(self) -> Bool { @report.covers_start or not @report.notes.is_empty() }

spec fn Attempt.is_at_its_last_note(self, score: Score) -> Bool {
  chord = score.chords.get(@chord) else return false
  @report.notes.last()?.onset == chord.onset
}

spec fn Attempt.is_under_way(self, score: Score) -> Bool {
  @fits(score) and @is_at_its_last_note(score) and truth.has_true_start(@report, score)
}

spec fn Attempt.is_complete(self, score: Score) -> Bool {
  @is_under_way(score) and @report.has_no_slips() and @due.is_empty() and score.ends_bar(@chord)
}

proof fn leaves_no_note_out(attempt: Attempt, score: Score) {
  claim if attempt.is_complete(score) { truth.matches_its_whole_bar(attempt.report, score) }

  if attempt.is_complete(score) {
    prove every chord in score.chords {
      every key: Key {
        if chord.bar == attempt.report.bar and chord.keys.has(key) {
          score.has_note(WrittenNote { bar: chord.bar, onset: chord.onset, key })
            and not truth.is_unplayed(attempt.report, score, Omission { onset: chord.onset, key })
        }
      }
    }
  }
}

pub type Reporter {
  // Until it ends, an attempt is judged as if both hands were playing.
  open: Attempt? = none,
  // The attempt before the open one, while that has yet to show whether a hand rested, or whether
  // bars were skipped.
  waiting: Attempt? = none,
  // The hands that were silent in the latest report.
  silent: List<Hand> = [],
  attempts_by_bar: Map<Int, Int> = Map(),
  pub readonly timer: Timer = Timer.new(),
  // Every report so far, as it was before it was timed. Only claims use this, and it isn't stored.
  written: ProofOnly<List<BarReport>> = proof_only([]),
}
  claim every bar: Int {
    (@attempts_by_bar.get(bar) else 0) == truth.attempts_at(bar, @written)
  }

pub fn Reporter.new() -> Reporter { Reporter {} }

spec fn presses_in_any(attempt: Attempt?) -> [Press] {
  if attempt is some(begun) { presses_in(begun.report) } else { [] }
}

// The presses of the attempts that haven't been reported.
pub spec fn Reporter.held(self) -> [Press] {
  presses_in_all(@timer.held()) + presses_in_any(@waiting) + presses_in_any(@open)
}

pub spec fn Reporter.fits(self, parts: Parts) -> Bool {
  open = @open else return @waiting is none and @can_stop(parts)
  @fits_with(parts, open)
}

spec fn Reporter.fits_with(self, parts: Parts, open: Attempt) -> Bool {
  waiting = @waiting else return @can_end(parts, open)
  @can_end(parts, waiting) and open.can_come_after(waiting, parts)
}

spec fn Reporter.can_stop(self, parts: Parts) -> Bool {
  @is_in_order(parts)
    and @timer.held() == []
    and truth.can_arrive(@written.last(), 0, :start, parts)
}

// Whether each report that has been written is with the timer or has been delivered, and they all
// agree with those before them.
spec fn Reporter.is_in_order(self, parts: Parts) -> Bool {
  @written == without_hesitations(@timer.delivered) + @timer.held()
    and truth.are_true(@timer.held(), parts)
    and truth.are_in_sequence(@written, parts)
    and truth.are_in_sequence(@timer.delivered, parts)
}

// Whether this attempt can be the next to be reported.
spec fn Reporter.can_end(self, parts: Parts, attempt: Attempt) -> Bool {
  @is_in_order(parts)
    and attempt.is_under_way(parts.whole)
    and truth.can_arrive(@written.last(), attempt.report.bar, attempt.report.arrival, parts)
}

spec fn Attempt.can_come_after(self, earlier: Attempt, parts: Parts) -> Bool {
  @is_under_way(parts.whole)
    and truth.is_way_between(earlier.report.bar, @report.bar, @report.arrival, parts)
}

pub spec fn Reporter.has_no_slips(self, score: Score) -> Bool {
  @waiting is none
    and if @open is some(attempt) {
      attempt.report.has_no_slips()
        and @has_come_through(bars_left(score, attempt.chord + 1), attempt.report.arrival)
    }
}

// Whether the timer is as it would be after a start and these bars, each with a flawless report.
spec fn Reporter.has_come_through(self, bars: [Int], next: Arrival) -> Bool {
  are_flawless(@timer.held())
    and bars_timed(bars) + bars_of(@timer.held()) == bars
    and if bars == [] {
      next is :start
    } else {
      next is :onward and @timer.pace.bar_count() == min(bars.size, 3)
    }
}

pub spec fn Reporter.progress(self) -> Progress {
  attempt = @open else return beginning()
  attempt.progress()
}

// Adds the next firm press, and returns the attempts that it shows to be over.
pub fn Reporter.add(edit self, parts: Parts, placed: Placed) -> List<BarReport> {
  require placed.step.chord < parts.whole.chords.size
  proved require @fits(parts)
  claim @fits(parts) and truth.are_true(result, parts) and show_their_waits(result)
  claim @timer.delivered == old @timer.delivered + result
  claim presses_in_all(result) + @held() == (old self).held() + [placed.press]

  // A right note that the tracker has put in the right place is never blamed.
  claim if (old self).has_no_slips(parts.whole)
      and after_key(parts.whole, (old self).progress(), placed.press.key) is some(to)
      and placed.step.reaches(to) {
    @has_no_slips(parts.whole)
      and @progress() == to
      and are_flawless(result)
      and bars_timed(bars_left(parts.whole, (old self).progress().next)) + bars_of(result)
        == bars_timed(bars_left(parts.whole, to.next))
  }

  Placed { press, step } = placed
  var attempt = @open.take() else {
    @open = Attempt.new(parts.whole, step.chord, press, :start, step.resting)
    return []
  }

  arrival = arrival_from(parts, attempt.chord, step) else {
    attempt.play(parts.whole, step.chord, press)
    reports = if @is_done_waiting(parts, attempt) { @end_waiting(parts, edit attempt) } else { [] }
    @open = attempt
    return reports
  }

  var reports = @end_waiting(parts, edit attempt)
  proof leaves_no_note_out(attempt, parts.whole)
  next = Attempt.new(parts.whole, step.chord, press, arrival, step.resting)
  if rests.are_in_doubt(parts, @silent, attempt.report, next.report) {
    @waiting = attempt
  } else {
    reports.append(@end(parts, attempt, next.report))
  }

  @open = next
  reports
}

// Ends the attempts that haven't been reported.
pub fn Reporter.stop(edit self, parts: Parts) -> List<BarReport> {
  proved require @fits(parts)
  claim @fits(parts) and truth.are_true(result, parts) and show_their_waits(result)
  claim @timer.delivered == old @timer.delivered + result
  claim presses_in_all(result) == (old self).held() and @held() == []
  claim @has_no_slips(parts.whole) and @progress() == beginning()
  claim if old (@has_no_slips(parts.whole) and @progress().is_at_end(parts.whole)) {
    are_flawless(result)
      and bars_timed(bars_left(parts.whole, parts.whole.chords.size)) + bars_of(result)
        == all_bars(parts.whole)
  }

  var attempt = @open.take() else return []
  var reports = @end_waiting(parts, edit attempt)
  reports.append(@end(parts, attempt, next: none))
  reports
}

// Whether the latest note of `next` has settled the hands in the attempt that was waiting for it.
fn Reporter.is_done_waiting(self, parts: Parts, next: Attempt) -> Bool {
  claim if @waiting is none { not result }

  @waiting is some(attempt)
    and next.report.notes.last()?.verdict == :matched
    and not rests.are_in_doubt(parts, @silent, attempt.report, next.report)
}

// Reports any attempt that was waiting for `next`, which may turn out to have come onward.
fn Reporter.end_waiting(edit self, parts: Parts, edit next: Attempt) -> List<BarReport> {
  proved require @fits_with(parts, next)
  claim @waiting is none and @open == old @open and @can_end(parts, next)
  claim truth.are_true(result, parts) and show_their_waits(result)
  claim @timer.delivered == old @timer.delivered + result
  claim presses_in_all(result) + presses_in_all(@timer.held())
    == presses_in_all(old @timer.held()) + presses_in_any(old @waiting)
  claim presses_in(next.report) == presses_in(old next.report)
    and next.report.bar == old next.report.bar
  claim if old @waiting is none {
    result == [] and next == old next and identical(@timer, old @timer)
  }

  attempt = @waiting.take() else return []
  if rests.passes_bars(parts, attempt.report, next.report) {
    next = next.replayed(parts.whole, :onward)
  }

  @end(parts, attempt, next.report)
}

// Ends an attempt, and returns the reports that needn't wait for the tempo.
fn Reporter.end(
  edit self,
  parts: Parts,
  take attempt: Attempt,
  next: BarReport?,
) -> List<BarReport> {
  proved require @can_end(parts, attempt)
  claim @is_in_order(parts) and @open == old @open and @waiting == old @waiting
  claim truth.are_true(result, parts) and show_their_waits(result)
  claim @timer.delivered == old @timer.delivered + result
  claim presses_in_all(result) + presses_in_all(@timer.held())
    == presses_in_all(old @timer.held()) + presses_in(old attempt.report)
  claim @written.last() is some(last) and last.is_ended_from(old attempt, next, parts)
  claim if next is none { @timer.held() == [] }

  spec bars = bars_left(parts.whole, old attempt.chord + 1)
  spec all = bars + [old attempt.report.bar]
  claim if old (attempt.is_complete(parts.whole)
      and @has_come_through(bars, attempt.report.arrival)) {
    are_flawless(result)
      and (if next is none { bars_timed(bars) + bars_of(result) == all })
      and if next?.arrival == :onward {
        @has_come_through(all, :onward) and bars_timed(bars) + bars_of(result) == bars_timed(all)
      }
  }

  report = @write_up(parts, attempt, next)
  timed = @timer.add(parts.whole, report, next)
  proof timing_changes_nothing_else(timed, parts)
  proof timing_changes_nothing_else(@timer.delivered, parts)
  timed
}

spec fn BarReport.is_ended_from(self, attempt: Attempt, next: BarReport?, parts: Parts) -> Bool {
  @bar == attempt.report.bar
    and @covers_end
      == (next?.arrival == :onward or truth.ends_on_last_chord(self, parts.without(@resting)))
}

// Returns an attempt's report, with no hesitations yet.
fn Reporter.write_up(
  edit self,
  parts: Parts,
  take attempt: Attempt,
  next: BarReport?,
) -> BarReport {
  proved require @can_end(parts, attempt)
  claim @written == old @written + [result] and @open == old @open and @waiting == old @waiting
  claim truth.are_in_sequence(@written, parts)
  claim truth.is_true_to_its_part(result, parts)
  claim result.is_ended_from(old attempt, next, parts)
    and presses_in(result) == presses_in(old attempt.report)
  claim result.arrival == old attempt.report.arrival and result.hesitations == []
  claim identical(@timer, old @timer)
  claim if old attempt.is_complete(parts.whole) { result.is_flawless() }

  proof leaves_no_note_out(attempt, parts.whole)
  resting = rests.resting_hand(parts, @silent, attempt.report, next, attempt.guess)
  score = parts.without(resting)
  if resting is not none { attempt = attempt.replayed(score, attempt.report.arrival) }

  // Whoever goes straight on to the next bar has left out the rest of this one.
  if next?.arrival == :onward { attempt.move_to(score, score.bar_end(attempt.chord)) }

  var report = attempt.close(score)
  earlier = @attempts_by_bar.get(report.bar) else 0
  report.attempt = earlier.checked_add(1) else panic("no bar is tried 2^63 times")
  report.resting = resting
  @attempts_by_bar[report.bar] = report.attempt
  @silent = rests.silent_hands(parts, report)
  @written = proof_only(@written + [report])
  report
}

// Returns how a step from this chord begins a new attempt, or none if it carries on the same one.
fn arrival_from(parts: Parts, chord: Size, step: Step) -> Arrival? {
  require chord < parts.whole.chords.size, step.chord < parts.whole.chords.size
  claim if result is some(arrival) {
    arrival is not :start
      and truth.is_way_between(
        parts.whole.chords[chord].bar,
        parts.whole.chords[step.chord].bar,
        arrival,
        parts,
      )
  }

  claim if step.chord == chord + 1 and not step.is_jump_back {
    result == if parts.whole.chords[step.chord].starts_bar { :onward } else { none }
  }

  claim if step.chord == chord and not step.is_jump_back { result is none }

  score = parts.whole
  from = score.chords[chord]
  if step.chord < chord or (step.is_jump_back and score.chords[step.chord].bar == from.bar) {
    return :jumped_back(from.bar)
  }

  match score.chords[step.chord].bar_index - from.bar_index {
    0 => none
    1 => :onward
    else => {
      proof has_bar_between(score, chord, step.chord)
      :skipped_ahead(from.bar)
    }
  }
}

// Begins an attempt with a press at the chord `index`. It gets its number when it's reported.
fn Attempt.new(score: Score, index: Size, press: Press, arrival: Arrival, guess: Hand?) -> Attempt {
  require index < score.chords.size
  claim result.is_under_way(score) and presses_in(result.report) == [press]
  claim result.chord == index and result.report.arrival == arrival

  // A bar that's begun in order, with a key of its first chord, has no slip yet.
  spec chord = score.chords[index]
  claim if arrival is :start | :onward and chord.starts_bar and chord.keys.has(press.key) {
    result.report.has_no_slips() and result.due == chord.keys.minus(press.key)
  }

  Chord { bar, bar_index, .. } = score.chords[index]
  should_play_start = arrival is :onward or (arrival is :start and bar_index == 0)
  first = if should_play_start { score.bar_start(index) } else { index }

  report = BarReport { bar, attempt: 0, arrival, covers_start: score.chords[first].starts_bar }
  var attempt = Attempt { report, chord: first, due: score.chords[first].keys, guess }
  attempt.play(score, index, press)
  attempt
}

// Judges the same presses afresh, against a score that may lack some of their chords.
fn Attempt.replayed(self, score: Score, arrival: Arrival) -> Attempt {
  proved require not @report.notes.is_empty()
    and any chord in score.chords { chord.bar == @report.bar }
  claim result.is_under_way(score) and presses_in(result.report) == presses_in(@report)
  claim result.report.bar == @report.bar and result.report.arrival == arrival

  notes = @report.notes
  start = score.find_bar(@report.bar) else never
  first = chord_for(notes[0], score, start)
  var attempt = Attempt.new(score, first, notes[0].press(), arrival, @guess)
  for index in 1..notes.size {
    attempt.play(score, chord_for(notes[index], score, attempt.chord), notes[index].press())
  }

  attempt
}

// Returns the chord at this note's onset, or else the one before, but none earlier than `first`.
fn chord_for(note: PlayedNote, score: Score, first: Size) -> Size {
  require first < score.chords.size
  claim first <= result < score.chords.size and score.chords[result].bar == score.chords[first].bar

  var index = first
  while not score.ends_bar(index) and score.chords[index + 1].onset <= note.onset { index += 1 }
  index
}

fn Attempt.play(edit self, score: Score, chord: Size, press: Press) {
  require chord < score.chords.size
  proved require @fits(score) and score.chords[chord].bar == @report.bar
  proved require @chord <= chord and (@has_begun() or chord == @chord)
  claim @fits(score) and @is_at_its_last_note(score)
  claim @report == BarReport { ..old @report, notes: @report.notes, omissions: @report.omissions }
  claim @chord == chord
    and (old @report.notes).is_prefix_of(@report.notes)
    and @report.notes.size == old @report.notes.size + 1
  claim presses_in(@report) == presses_in(old @report) + [press]

  @move_to(score, chord)
  Press { key, time } = press
  verdict: Verdict = if @due.has(key) { :matched } else { :extra }
  @report.notes.push(PlayedNote { key, time, onset: score.chords[@chord].onset, verdict })
  @due = @due.minus(key)
}

fn Attempt.move_to(edit self, score: Score, chord: Int) {
  require chord < score.chords.size
  proved require @fits(score) and chord >= 0 and score.chords[chord].bar == @report.bar
  proved require @has_begun() or chord <= @chord
  claim @fits(score) and @chord == max(chord, old @chord)
  claim @report == BarReport { ..old @report, omissions: @report.omissions }
  claim if chord <= old @chord { self == old self }
  claim if chord == old @chord + 1 and (old @due).is_empty() {
    @report == old @report and @chord == chord and @due == score.chords[chord].keys
  }

  while @chord < chord {
    invariant @fits(score) and @chord <= max(chord, old @chord) and @chord >= old @chord

    @omit_what_is_due(score)

    // Nothing is written between this chord and the next.
    prove every note: WrittenNote {
      if score.has_note(note) {
        note.onset <= score.chords[@chord].onset or note.onset >= score.chords[@chord + 1].onset
      }
    }

    @chord += 1
    @due = score.chords[@chord].keys
  }
}

spec fn Attempt.can_close(self, score: Score) -> Bool {
  @fits(score)
    and truth.has_true_start(@report, score)
    and (@is_at_its_last_note(score) or score.ends_bar(@chord))
}

spec fn BarReport.is_closed_from(self, attempt: Attempt, score: Score) -> Bool {
  attempt.chord < score.chords.size
    and self == BarReport {
      ..attempt.report,
      covers_end: score.ends_bar(attempt.chord),
      omissions: @omissions,
    }
    and (if attempt.due.is_empty() { @omissions == attempt.report.omissions })
    and if attempt.is_at_its_last_note(score) {
      @covers_end == truth.ends_on_last_chord(self, score)
    }
}

fn Attempt.close(take self, score: Score) -> BarReport {
  require @chord < score.chords.size
  proved require @can_close(score)
  claim truth.is_true(result, score) and result.is_closed_from(old self, score)

  @omit_what_is_due(score)

  // After a bar's last chord, it has nothing more to omit.
  prove if score.ends_bar(@chord) {
    every note: WrittenNote {
      if score.has_note(note) and note.bar == @report.bar {
        note.onset <= score.chords[@chord].onset
      }
    }
  }

  var report = take @report
  report.covers_end = score.ends_bar(@chord)
  report
}

pub fn BarReport.beats(self) -> List<Beat> {
  proved require truth.are_in_score_order(@notes)
  claim result == delays.timings_in(self) and are_in_order(result)

  proof delays.runs_are_in_order(@notes)
  @notes.chunks_by(note => note.onset).map(chord => beat_of(chord, @omissions))
}

// A chord counts as begun at its first right note, so the time that's spent on hunting for that is
// a hesitation before it. Hunting for its other notes is a wait, even if it ends in a wrong one.
fn beat_of(chord: [PlayedNote], omissions: [Omission]) -> Beat {
  require not chord.is_empty()
  claim if every note in chord { note.onset == chord[0].onset } {
    result == delays.timing_of(chord, omissions)
  }

  matched = chord.filter(note => note.verdict is :matched)
  first = matched.first() else chord[0]
  var waited = total_wait(matched.map(note => note.time))
  if matched.last() is some(found)
      and chord.filter(note => note.verdict is :extra).last() is some(tried)
      and omissions.any(each => each.onset == found.onset) {
    waited += total_wait([found.time, tried.time])
  }

  Beat { onset: first.onset, time: first.time, waited }
}

// Gives up on the rest of the latest chord.
fn Attempt.omit_what_is_due(edit self, score: Score) {
  require @chord < score.chords.size
  proved require @fits(score) and @has_begun()
  claim truth.has_omissions_before(@report, score, score.chords[@chord].onset + 1)
  claim self
    == Attempt { ..old self, report: BarReport { ..old @report, omissions: @report.omissions } }
  claim if @due.is_empty() { self == old self }

  spec chord = score.chords[@chord]
  prove every key: Key {
    score.has_note(WrittenNote { bar: chord.bar, onset: chord.onset, key }) == chord.keys.has(key)
  }

  prove every key: Key {
    truth.is_unplayed(@report, score, Omission { onset: chord.onset, key }) == @due.has(key)
  }

  @report.omissions.append(omissions_of(score.chords[@chord], @due))
}

fn omissions_of(chord: Chord, unplayed: KeySet) -> List<Omission> {
  claim truth.are_sorted(result)
  claim every each: Omission {
    result.has(each) == (each.onset == chord.onset and unplayed.has(each.key))
  }

  if unplayed.is_empty() { return [] }
  unplayed.list().map(key => Omission { onset: chord.onset, key })
}
