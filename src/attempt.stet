// Judges the presses of one attempt at a bar. The tracker only says which chord a press belongs to.
// Whether it's right is decided here.

import ./correct { Progress }
import ./keys { Key, KeySet }
import ./midi { Press }
import ./reports { Arrival, BarReport, Omission, PlayedNote, Verdict, presses_in }
import ./score { Chord, Hand, Score, WrittenNote }
import ./truth

// An attempt that's under way, and the keys of its latest chord that are still to be played.
// `guess` is any hand that the tracker took to be resting when it began.
pub type Attempt {
  pub readonly report: BarReport,
  pub readonly chord: Size,
  due: KeySet,
  pub readonly guess: Hand?,
}

// The verdicts so far are true, and what's due is what's written at the chord and not yet played.
spec fn Attempt.fits(self, score: Score) -> Bool {
  chord = score.chords.get(@chord) else return false
  chord.bar == @report.bar
    and @report.hesitations == []
    and truth.keeps_to_its_bar(@report, score)
    and truth.has_true_verdicts(@report, score)
    and truth.has_omissions_before(@report, score, chord.onset)
    and (every note in @report.notes { note.onset <= chord.onset })
    and every key: Key {
      written = WrittenNote { bar: chord.bar, onset: chord.onset, key }
      @due.has(key) == (chord.keys.has(key) and not truth.is_played(written, @report.notes))
    }
}

pub spec fn Attempt.progress(self) -> Progress { Progress { next: @chord + 1, due: @due } }

spec fn Attempt.has_begun(self) -> Bool { @report.covers_start or not @report.notes.is_empty() }

spec fn Attempt.is_at_its_last_note(self, score: Score) -> Bool {
  chord = score.chords.get(@chord) else return false
  @report.notes.last()?.onset == chord.onset
}

pub spec fn Attempt.is_under_way(self, score: Score) -> Bool {
  @fits(score) and @is_at_its_last_note(score) and truth.has_true_start(@report, score)
}

pub spec fn Attempt.is_complete(self, score: Score) -> Bool {
  @is_under_way(score) and @report.has_no_slips() and @due.is_empty() and score.ends_bar(@chord)
}

pub proof fn leaves_no_note_out(attempt: Attempt, score: Score) {
  claim if attempt.is_complete(score) { truth.matches_its_whole_bar(attempt.report, score) }

  if attempt.is_complete(score) {
    prove every chord in score.chords {
      every key: Key {
        if chord.bar == attempt.report.bar and chord.keys.has(key) {
          score.has_note(WrittenNote { bar: chord.bar, onset: chord.onset, key })
            and not truth.is_unplayed(attempt.report, score, Omission { onset: chord.onset, key })
        }
      }
    }
  }
}

// Begins an attempt with a press at the chord `index`. It gets its number when it's reported.
pub fn Attempt.new(
  score: Score,
  index: Size,
  press: Press,
  arrival: Arrival,
  guess: Hand?,
) -> Attempt {
  require index < score.chords.size
  claim result.is_under_way(score) and presses_in(result.report) == [press]
  claim result.chord == index and result.report.arrival == arrival

  // A bar that's begun in order, with a key of its first chord, has no slip yet.
  spec chord = score.chords[index]
  claim if arrival is :start | :onward and chord.starts_bar and chord.keys.has(press.key) {
    result.report.has_no_slips() and result.due == chord.keys.minus(press.key)
  }

  Chord { bar, bar_index, .. } = score.chords[index]
  should_play_start = arrival is :onward or (arrival is :start and bar_index == 0)
  first = if should_play_start { score.bar_start(index) } else { index }

  report = BarReport { bar, attempt: 0, arrival, covers_start: score.chords[first].starts_bar }
  var attempt = Attempt { report, chord: first, due: score.chords[first].keys, guess }
  attempt.play(score, index, press)
  attempt
}

// Judges the same presses afresh, against a score that may lack some of their chords.
pub fn Attempt.replayed(self, score: Score, arrival: Arrival) -> Attempt {
  proved require not @report.notes.is_empty()
    and any chord in score.chords { chord.bar == @report.bar }
  claim result.is_under_way(score) and presses_in(result.report) == presses_in(@report)
  claim result.report.bar == @report.bar and result.report.arrival == arrival

  notes = @report.notes
  start = score.find_bar(@report.bar) else never
  first = chord_for(notes[0], score, start)
  var attempt = Attempt.new(score, first, press_of(notes[0]), arrival, @guess)
  for index in 1..notes.size {
    attempt.play(score, chord_for(notes[index], score, attempt.chord), press_of(notes[index]))
  }

  attempt
}

fn press_of(note: PlayedNote) -> Press { Press { key: note.key, time: note.time } }

// Returns the chord at this note's onset, or else the one before, but none earlier than `first`.
fn chord_for(note: PlayedNote, score: Score, first: Size) -> Size {
  require first < score.chords.size
  claim first <= result < score.chords.size and score.chords[result].bar == score.chords[first].bar

  var index = first
  while not score.ends_bar(index) and score.chords[index + 1].onset <= note.onset { index += 1 }
  index
}

pub fn Attempt.play(edit self, score: Score, chord: Size, press: Press) {
  require chord < score.chords.size
  proved require @fits(score) and score.chords[chord].bar == @report.bar
  proved require @chord <= chord and (@has_begun() or chord == @chord)
  claim @fits(score) and @is_at_its_last_note(score)
  claim @report == BarReport { ..old @report, notes: @report.notes, omissions: @report.omissions }
  claim @chord == chord
    and (old @report.notes).is_prefix_of(@report.notes)
    and @report.notes.size == old @report.notes.size + 1
  claim presses_in(@report) == presses_in(old @report) + [press]

  @move_to(score, chord)
  Press { key, time } = press
  verdict: Verdict = if @due.has(key) { :matched } else { :extra }
  @report.notes.push(PlayedNote { key, time, onset: score.chords[@chord].onset, verdict })
  @due = @due.minus(key)
}

pub fn Attempt.move_to(edit self, score: Score, chord: Int) {
  require chord < score.chords.size
  proved require @fits(score) and chord >= 0 and score.chords[chord].bar == @report.bar
  proved require @has_begun() or chord <= @chord
  claim @fits(score) and @chord == max(chord, old @chord)
  claim @report == BarReport { ..old @report, omissions: @report.omissions }
  claim if chord <= old @chord { self == old self }
  claim if chord == old @chord + 1 and (old @due).is_empty() {
    @report == old @report and @chord == chord and @due == score.chords[chord].keys
  }

  while @chord < chord {
    invariant @fits(score) and @chord <= max(chord, old @chord) and @chord >= old @chord

    @omit_what_is_due(score)

    // Nothing is written between this chord and the next.
    prove every note: WrittenNote {
      if score.has_note(note) {
        note.onset <= score.chords[@chord].onset or note.onset >= score.chords[@chord + 1].onset
      }
    }

    @chord += 1
    @due = score.chords[@chord].keys
  }
}

spec fn Attempt.can_close(self, score: Score) -> Bool {
  @fits(score)
    and truth.has_true_start(@report, score)
    and (@is_at_its_last_note(score) or score.ends_bar(@chord))
}

spec fn is_closed_from(report: BarReport, attempt: Attempt, score: Score) -> Bool {
  attempt.chord < score.chords.size
    and report == BarReport {
      ..attempt.report,
      covers_end: score.ends_bar(attempt.chord),
      omissions: report.omissions,
    }
    and (if attempt.due.is_empty() { report.omissions == attempt.report.omissions })
    and if attempt.is_at_its_last_note(score) {
      report.covers_end == truth.ends_on_last_chord(report, score)
    }
}

pub fn Attempt.close(take self, score: Score) -> BarReport {
  require @chord < score.chords.size
  proved require @can_close(score)
  claim truth.is_true(result, score) and is_closed_from(result, old self, score)

  @omit_what_is_due(score)

  // After a bar's last chord, it has nothing more to omit.
  prove if score.ends_bar(@chord) {
    every note: WrittenNote {
      if score.has_note(note) and note.bar == @report.bar {
        note.onset <= score.chords[@chord].onset
      }
    }
  }

  var report = take @report
  report.covers_end = score.ends_bar(@chord)
  report
}

// Gives up on the rest of the latest chord.
fn Attempt.omit_what_is_due(edit self, score: Score) {
  require @chord < score.chords.size
  proved require @fits(score) and @has_begun()
  claim truth.has_omissions_before(@report, score, score.chords[@chord].onset + 1)
  claim self
    == Attempt { ..old self, report: BarReport { ..old @report, omissions: @report.omissions } }
  claim if @due.is_empty() { self == old self }

  spec chord = score.chords[@chord]
  prove every key: Key {
    score.has_note(WrittenNote { bar: chord.bar, onset: chord.onset, key }) == chord.keys.has(key)
  }

  prove every key: Key {
    truth.is_unplayed(@report, score, Omission { onset: chord.onset, key }) == @due.has(key)
  }

  @report.omissions.append(omissions_of(score.chords[@chord], @due))
}

fn omissions_of(chord: Chord, unplayed: KeySet) -> List<Omission> {
  claim truth.are_sorted(result)
  claim every each: Omission {
    result.has(each) == (each.onset == chord.onset and unplayed.has(each.key))
  }

  if unplayed.is_empty() { return [] }
  unplayed.list().map(key => Omission { onset: chord.onset, key })
}
