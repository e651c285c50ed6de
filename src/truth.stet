// What it means for a report to be true to the score. Only claims use this, and it's worded in
// terms of what the caller sees: the written notes, and the report's own fields.

import ./keys { Key }
import ./parts { Parts }
import ./reports { Arrival, BarReport, Omission, PlayedNote }
import ./score { Hand, Score, WrittenNote }

pub spec fn are_true(reports: [BarReport], parts: Parts) -> Bool {
  every report in reports { is_true_to_its_part(report, parts) }
}

// A report in which a hand rests has to be true to the other hand's part, and any other to the
// whole.
pub spec fn is_true_to_its_part(report: BarReport, parts: Parts) -> Bool {
  is_true(report, parts.without(report.resting))
    and if report.resting is some(hand) { parts.can_rest(hand) }
}

pub spec fn is_true(report: BarReport, score: Score) -> Bool {
  keeps_to_its_bar(report, score)
    and has_true_verdicts(report, score)
    and has_true_matches(report, score)
    and has_true_omissions(report, score)
    and has_true_extent(report, score)
}

// Whether each note is put at a chord of the report's bar, and none is put before an earlier one.
pub spec fn keeps_to_its_bar(report: BarReport, score: Score) -> Bool {
  are_in_score_order(report.notes)
    and every note in report.notes { score.has_chord(report.bar, note.onset) }
}

pub spec fn are_in_score_order(notes: [PlayedNote]) -> Bool {
  every index, note in notes {
    every earlier in notes[..index] { earlier.onset <= note.onset }
  }
}

// Whether the matched notes are just those that were due. A key is due at a chord if it's written
// there and hasn't been played there yet.
pub spec fn has_true_verdicts(report: BarReport, score: Score) -> Bool {
  every index, note in report.notes {
    written = WrittenNote { bar: report.bar, onset: note.onset, key: note.key }
    (note.verdict is :matched)
      == (score.has_note(written) and not is_played(written, report.notes[..index]))
  }
}

pub spec fn is_played(written: WrittenNote, notes: [PlayedNote]) -> Bool {
  any note in notes { note.onset == written.onset and note.key == written.key }
}

pub spec fn matches_its_whole_bar(report: BarReport, score: Score) -> Bool {
  (every note in report.notes { note.verdict is :matched }) and every chord in score.chords {
    every key: Key {
      if chord.bar == report.bar and chord.keys.has(key) {
        is_played(WrittenNote { bar: chord.bar, onset: chord.onset, key }, report.notes)
      }
    }
  }
}

// Whether each matched note is a written one in this bar, and no two are the same written one.
pub spec fn has_true_matches(report: BarReport, score: Score) -> Bool {
  every index, note in report.notes {
    if note.verdict is :matched {
      score.has_note(WrittenNote { bar: report.bar, onset: note.onset, key: note.key })
        and every other in report.notes[..index] {
          other.verdict is :extra or other.onset != note.onset or other.key != note.key
        }
    }
  }
}

// Whether the omissions are just the written notes that the attempt passed and didn't play, each
// listed once.
pub spec fn has_true_omissions(report: BarReport, score: Score) -> Bool {
  are_sorted(report.omissions) and every omission: Omission {
    report.omissions.has(omission)
      == (is_unplayed(report, score, omission) and goes_as_far_as(report, omission.onset))
  }
}

// The same, of an attempt that's still under way and has got as far as the onset `end`.
pub spec fn has_omissions_before(report: BarReport, score: Score, end: Int) -> Bool {
  are_sorted(report.omissions) and every omission: Omission {
    report.omissions.has(omission)
      == (omission.onset < end and is_unplayed(report, score, omission))
  }
}

// Whether this is a note of the report's bar that wasn't played, and isn't before the attempt
// began.
pub spec fn is_unplayed(report: BarReport, score: Score, omission: Omission) -> Bool {
  written = WrittenNote { bar: report.bar, onset: omission.onset, key: omission.key }
  score.has_note(written)
    and not is_played(written, report.notes)
    and (report.covers_start or any note in report.notes { note.onset <= written.onset })
}

spec fn goes_as_far_as(report: BarReport, onset: Int) -> Bool {
  report.covers_end or any note in report.notes { onset <= note.onset }
}

pub spec fn are_sorted(omissions: [Omission]) -> Bool {
  every index, omission in omissions {
    every earlier in omissions[..index] {
      earlier.onset < omission.onset
        or (earlier.onset == omission.onset and earlier.key < omission.key)
    }
  }
}

// Whether the report covers as much of its bar as it should, so that no omission is hidden.
pub spec fn has_true_extent(report: BarReport, score: Score) -> Bool {
  has_true_start(report, score) and if ends_on_last_chord(report, score) { report.covers_end }
}

pub spec fn has_true_start(report: BarReport, score: Score) -> Bool {
  first = report.notes.first() else return false
  report.covers_start
    == (report.arrival is :onward
      or (report.arrival is :start and report.bar == score.chords[0].bar)
      or every chord in score.chords {
        if chord.bar == report.bar { first.onset <= chord.onset }
      })
}

pub spec fn ends_on_last_chord(report: BarReport, score: Score) -> Bool {
  last = report.notes.last() else return false
  every chord in score.chords {
    if chord.bar == report.bar { chord.onset <= last.onset }
  }
}

// Whether each of a follower's reports agrees with those that it delivered before.
pub spec fn are_in_sequence(reports: [BarReport], parts: Parts) -> Bool {
  every index, report in reports {
    can_follow(reports[..index], report.bar, report.attempt, report.arrival, parts)
  }
}

pub spec fn attempts_at(bar: Int, reports: [BarReport]) -> Int {
  reports.count(report => report.bar == bar)
}

pub spec fn can_follow(
  earlier: [BarReport],
  bar: Int,
  attempt: Int,
  arrival: Arrival,
  parts: Parts,
) -> Bool {
  attempt == attempts_at(bar, earlier) + 1 and can_arrive(earlier.last(), bar, arrival, parts)
}

// An attempt that stops short only covers its bar's end if the pupil goes straight on to the next.
pub spec fn can_arrive(previous: BarReport?, bar: Int, arrival: Arrival, parts: Parts) -> Bool {
  last = previous else return arrival is :start
  last.covers_end == (arrival is :onward or ends_on_last_chord(last, parts.without(last.resting)))
    and is_way_between(last.bar, bar, arrival, parts)
}

pub spec fn is_way_between(from: Int, to: Int, arrival: Arrival, parts: Parts) -> Bool {
  skips_a_bar = any chord in parts.whole.chords { from < chord.bar < to }
  match arrival {
    :start => true
    :onward => from < to and (not skips_a_bar or are_one_hands_bars(from, to, parts))
    :jumped_back(left) => left == from and to <= from
    :skipped_ahead(left) => left == from and skips_a_bar
  }
}

// Whether all of the notes between these two bars are one hand's own.
pub spec fn are_one_hands_bars(from: Int, to: Int, parts: Parts) -> Bool {
  any hand: Hand {
    parts.can_rest(hand) and not any chord in parts.without(hand).chords { from < chord.bar < to }
  }
}
