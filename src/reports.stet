// What the caller is told about each attempt at a bar. src/reporter.stet writes these.

import ./keys { Key }
import ./midi { Press }
import ./score { Hand }

pub type Verdict = matched | extra

pub data PlayedNote {
  key: Key,
  time: Duration,
  // The onset of the chord that was being played. If the note is matched, it's matched to the
  // written note with this onset and key.
  onset: Size,
  verdict: Verdict,
}

// A written note that the pupil passed without playing.
pub data Omission { onset: Size, key: Key }

// The pupil lost `delay` at the chord at `onset`. That's their waits between its notes, plus any
// time by which they began it later than their own tempo would have.
pub data Hesitation { onset: Size, delay: Duration }

// How the pupil came to a bar. `start` is the first attempt, or the first after a break. `onward`
// may pass bars that have only a silent hand's notes. The jumps hold the number of the bar that was
// left.
pub type Arrival = start | onward | jumped_back(Int) | skipped_ahead(Int)

// One attempt at one bar.
pub data BarReport {
  bar: Int,
  // This is 1 for the first attempt at this bar.
  attempt: Int,
  arrival: Arrival,
  // An attempt may begin or break off inside its bar. The notes outside it aren't omissions.
  covers_start: Bool,
  covers_end: Bool = false,
  // Every press, in the order played. A wrong note is an extra one, with an omission at its onset.
  notes: List<PlayedNote> = [],
  omissions: List<Omission> = [],
  hesitations: List<Hesitation> = [],
  // If a hand rested, the attempt is judged as if the score had only the other's part.
  resting: Hand? = none,
}

// ---- Terms that claims use ----

pub spec fn presses_in(report: BarReport) -> [Press] {
  report.notes.map(note => Press { key: note.key, time: note.time })
}

pub spec fn presses_in_all(reports: [BarReport]) -> [Press] {
  reports.flat_map(report => presses_in(report))
}

pub spec fn bars_of(reports: [BarReport]) -> [Int] { reports.map(report => report.bar) }

// Whether the attempt has come to its bar in order, with no extra or omitted note so far.
pub spec fn BarReport.has_no_slips(self) -> Bool {
  @arrival is :start | :onward
    and @covers_start
    and @omissions.is_empty()
    and every note in @notes { note.verdict is :matched }
}

pub spec fn BarReport.is_flawless(self) -> Bool {
  @has_no_slips() and @covers_end and @resting is none
}

pub spec fn are_flawless(reports: [BarReport]) -> Bool {
  every report in reports { report.is_flawless() }
}
