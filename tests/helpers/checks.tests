// What several tests ask of the reports. None of it calls the code that it checks.

import ../../src/midi { Press }
import ../../src/reports { BarReport, Hesitation }
import ../../src/score { WrittenNote }
import ../../src/set_bars { SetBars }
import ./following { follow }

pub fn hesitations_in(reports: [BarReport]) -> List<Hesitation> {
  reports.flat_map(report => report.hesitations)
}

// Whether 400 ms pass between a matched note and the chord's next one, or its last wrong one if
// it's left incomplete.
pub fn has_wait(report: BarReport) -> Bool {
  for chord in report.notes.chunks_by(note => note.onset) {
    var times = chord.filter(note => note.verdict is :matched).map(note => note.time)
    if report.omissions.any(each => each.onset == chord[0].onset) {
      times.push(chord[chord.size - 1].time)
    }

    for index in 1..times.size {
      if times[index] - times[index - 1] >= 400ms { return true }
    }
  }

  false
}

// Lists the onset of each press, and how each attempt began.
pub fn places(reports: [BarReport]) -> List<(Text, List<Size>)> {
  reports.map(report => ("{report.arrival}", report.notes.map(note => note.onset)))
}

pub fn expect_no_wrong_notes(piece: [WrittenNote], reports: [BarReport]) {
  var bars = piece.map(note => note.bar)
  bars.dedup()
  expect reports.map(report => report.bar) == bars
  for index, report in reports {
    expect report.arrival == if index == 0 { :start } else { :onward }
    expect report.covers_start and report.covers_end and report.omissions.is_empty()
    expect report.notes.all(note => note.verdict is :matched)
  }
}

pub fn expect_bar_is_accounted_for(bar: [WrittenNote], report: BarReport) {
  onsets = report.notes.map(note => note.onset)
  expect onsets.is_sorted() and onsets.all(onset => bar.any(note => note.onset == onset))

  first = if report.covers_start { bar[0].onset } else { onsets[0] }
  last = if report.covers_end { bar[bar.size - 1].onset } else { onsets[onsets.size - 1] }
  passed = bar.filter(note => first <= note.onset <= last).map(note => (note.onset, note.key))
  matched =
    report.notes.filter(note => note.verdict is :matched).map(note => (note.onset, note.key))
  omitted = report.omissions.map(note => (note.onset, note.key))
  expect (matched + omitted).sorted() == passed.sorted()

  // No note is called both wrong and missing.
  expect report.notes.all(note => not omitted.has((note.onset, note.key)))
}

// Expects only set bars to be reported, or else fewer than three omissions.
pub fn expect_no_costly_move(piece: [WrittenNote], presses: [Press], set: SetBars) {
  reports = follow(piece, presses, set)
  expect reports.all(report => set.first <= report.bar <= set.last)
    or reports.sum(report => report.omissions.size) < 3
}
