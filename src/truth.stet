// What it means for a report to be true to the score. Only claims use this, and it's worded in
// terms of what the caller sees: the written notes, and the report's own fields.

import ./reports { BarReport, Omission, PlayedNote }
import ./score { Score, WrittenNote }

pub spec fn is_true(report: BarReport, score: Score) -> Bool {
  keeps_to_its_bar(report, score)
    and has_true_verdicts(report, score)
    and has_true_matches(report, score)
    and has_true_omissions(report, score)
}

// Whether each note is put at a chord of the report's bar, and none is put before an earlier one.
pub spec fn keeps_to_its_bar(report: BarReport, score: Score) -> Bool {
  every index, note in report.notes {
    score.has_chord(report.bar, note.onset)
      and every earlier in report.notes[..index] { earlier.onset <= note.onset }
  }
}

// Whether the matched notes are just those that were due. A key is due at a chord if it's written
// there and hasn't been played there yet.
pub spec fn has_true_verdicts(report: BarReport, score: Score) -> Bool {
  every index, note in report.notes {
    written = WrittenNote { bar: report.bar, onset: note.onset, key: note.key }
    (note.verdict is :matched)
      == (score.has_note(written) and not is_played(written, report.notes[..index]))
  }
}

pub spec fn is_played(written: WrittenNote, notes: [PlayedNote]) -> Bool {
  any note in notes { note.onset == written.onset and note.key == written.key }
}

// Whether each matched note is a written one in this bar, and no two are the same written one.
pub spec fn has_true_matches(report: BarReport, score: Score) -> Bool {
  every index, note in report.notes {
    if note.verdict is :matched {
      score.has_note(WrittenNote { bar: report.bar, onset: note.onset, key: note.key })
        and every other in report.notes[..index] {
          other.verdict is :extra or other.onset != note.onset or other.key != note.key
        }
    }
  }
}

// Whether the omissions are just the written notes that the attempt passed and didn't play, each
// listed once.
pub spec fn has_true_omissions(report: BarReport, score: Score) -> Bool {
  are_sorted(report.omissions) and every omission: Omission {
    report.omissions.has(omission)
      == (is_unplayed(report, score, omission) and goes_as_far_as(report, omission.onset))
  }
}

// The same, of an attempt that's still under way and has got as far as the onset `end`.
pub spec fn has_omissions_before(report: BarReport, score: Score, end: Int) -> Bool {
  are_sorted(report.omissions) and every omission: Omission {
    report.omissions.has(omission)
      == (omission.onset < end and is_unplayed(report, score, omission))
  }
}

// Whether this is a note of the report's bar that wasn't played, and isn't before the attempt
// began.
pub spec fn is_unplayed(report: BarReport, score: Score, omission: Omission) -> Bool {
  written = WrittenNote { bar: report.bar, onset: omission.onset, key: omission.key }
  score.has_note(written)
    and not is_played(written, report.notes)
    and (report.covers_start or any note in report.notes { note.onset <= written.onset })
}

spec fn goes_as_far_as(report: BarReport, onset: Int) -> Bool {
  report.covers_end or any note in report.notes { onset <= note.onset }
}

pub spec fn are_sorted(omissions: [Omission]) -> Bool {
  every index, omission in omissions {
    every earlier in omissions[..index] {
      earlier.onset < omission.onset
        or (earlier.onset == omission.onset and earlier.key < omission.key)
    }
  }
}
