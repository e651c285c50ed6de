// How long a hesitation may be. Only claims use this. It says nothing of the tempo, which decides
// whether a chord was begun late.

import ./pace { Beat }
import ./reports { BarReport, Hesitation, Omission, PlayedNote }
import ./truth { are_in_score_order }

// Adds up the gaps of 400 ms or more between successive times.
pub spec fn waits_between(times: [Duration]) -> Duration {
  claim result >= 0s
  claim every index in 1..times.size {
    gap = times[index] - times[index - 1]
    if gap >= 400ms { result >= gap }
  }

  if times.size < 2 { return 0s }
  gap = times[times.size - 1] - times[times.size - 2]
  waits_between(times[..times.size - 1]) + if gap >= 400ms { gap } else { 0s }
}

// If a chord has an omission, the time from its last matched note to its last extra one is a wait
// too, so long as it's 400 ms or more.
pub spec fn vain_hunt_in(chord: [PlayedNote], omissions: [Omission]) -> Duration {
  found = chord.filter(note => note.verdict is :matched).last() else return 0s
  tried = chord.filter(note => note.verdict is :extra).last() else return 0s
  gap = tried.time - found.time
  if gap >= 400ms and any each in omissions { each.onset == found.onset } { gap } else { 0s }
}

// Takes the notes that were played at one chord, and returns when it was begun and its waits.
pub spec fn true_beat_of(chord: [PlayedNote], omissions: [Omission]) -> Beat {
  first = chord.first() else return Beat { onset: 0, time: 0s }
  times = chord.filter(note => note.verdict is :matched).map(note => note.time)
  waited = waits_between(times) + vain_hunt_in(chord, omissions)
  Beat { onset: first.onset, time: times.first() else first.time, waited }
}

pub spec fn true_beats_in(report: BarReport) -> [Beat] {
  report.notes.chunks_by(note => note.onset).map(chord => true_beat_of(chord, report.omissions))
}

// A chord's delay is its waits, plus any late start. That's at least 400 ms, and at most the time
// since the chord before, less the waits that were reported there.
pub spec fn is_fair_delay(delay: Duration, before: Beat?, beat: Beat) -> Bool {
  if delay == beat.waited { return delay > 0s }
  from = before else return false
  beat.waited + 400ms <= delay <= beat.waited + (beat.time - from.time - from.waited)
}

// Whether each hesitation has a fair delay for one of these chords, and no chord has two.
pub spec fn are_fair(hesitations: [Hesitation], before: Beat?, beats: [Beat]) -> Bool {
  every position, each in hesitations {
    (every earlier in hesitations[..position] { earlier.onset < each.onset })
      and any index, beat in beats {
        beat.onset == each.onset
          and is_fair_delay(each.delay, if index == 0 { before } else { beats[index - 1] }, beat)
      }
  }
}

// Whether each chord that has waits has a hesitation which is as long as they all are.
pub spec fn have_all_waits(hesitations: [Hesitation], beats: [Beat]) -> Bool {
  every beat in beats {
    if beat.waited > 0s {
      any each in hesitations { each.onset == beat.onset and each.delay >= beat.waited }
    }
  }
}

pub spec fn last_beat_in(previous: BarReport?) -> Beat? { true_beats_in(try previous).last() }

// The chord before a report's first only counts if the pupil came straight on from it.
pub spec fn has_fair_hesitations(report: BarReport, before: Beat?) -> Bool {
  beats = true_beats_in(report)
  are_fair(report.hesitations, if report.arrival is :onward { before } else { none }, beats)
    and have_all_waits(report.hesitations, beats)
}

pub spec fn have_fair_hesitations(reports: [BarReport]) -> Bool {
  every index, report in reports {
    has_fair_hesitations(report, last_beat_in(reports[..index].last()))
  }
}

// Whether each gap of 400 ms or more between a chord's matched notes is in a hesitation at that
// chord.
pub spec fn shows_its_waits(report: BarReport) -> Bool {
  every chord in report.notes.chunks_by(note => note.onset) {
    matched = chord.filter(note => note.verdict is :matched)
    every index in 1..matched.size {
      gap = matched[index].time - matched[index - 1].time
      if gap >= 400ms {
        any each in report.hesitations { each.onset == matched[index].onset and each.delay >= gap }
      }
    }
  }
}

pub spec fn show_their_waits(reports: [BarReport]) -> Bool {
  every report in reports { shows_its_waits(report) }
}

// Notes in the score's order have just one run at each chord.
pub proof fn runs_are_in_order(notes: [PlayedNote]) {
  require are_in_score_order(notes)
  decreases notes.size

  runs = notes.chunks_by(note => note.onset)
  claim every index, run in runs {
    notes[0].onset <= run[0].onset
      and every earlier in runs[..index] { earlier[0].onset < run[0].onset }
  }

  claim every run in runs {
    every note in run { note.onset == run[0].onset }
  }

  if notes.size > 0 {
    rest = notes[runs[0].size..]
    runs_are_in_order(rest)
  }
}

// A hesitation that has all of a chord's waits is as long as each of them.
pub proof fn each_wait_is_shown(report: BarReport) {
  require are_in_score_order(report.notes)
  require have_all_waits(report.hesitations, true_beats_in(report))
  claim shows_its_waits(report)

  runs_are_in_order(report.notes)
}
