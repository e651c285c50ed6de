// Plays passages of a piece with either hand or both, and sums up the reports.

import ../../src/midi { Press }
import ../../src/reports { BarReport }
import ../../src/score { Hand, WrittenNote }
import ../../src/set_bars { SetBars }
import ./following { follow, steadily }

// `unit` is how long one step of the onsets is played for.
pub data Music { notes: List<WrittenNote>, unit: Duration = 300ms, set_bars: SetBars? = none }

pub fn Music.with_set(self, first: Int, last: Int) -> Music {
  Music { ..self, set_bars: SetBars { first, last } }
}

pub table Hands | resting: Hand? | mark: Str {
  both          | none           | ""
  right         | :left          | "R"
  left          | :right         | "L"
}

pub fn Hands.plays(self, note: WrittenNote) -> Bool { self is :both or note.hand != @resting }

// Returns a score that has just these hands' notes, with no marks.
pub fn Music.unmarked(self, hands: Hands = :both) -> Music {
  notes = @notes.filter(note => hands.plays(note)).map(note => WrittenNote { ..note, hand: none })
  Music { ..self, notes }
}

// Returns the notes that these hands have in bars `first` to `last`, in the order they're played.
pub fn Music.part(self, hands: Hands, first: Int, last: Int) -> List<WrittenNote> {
  var notes = @notes
    .filter(note => hands.plays(note) and first <= note.bar <= last)
    .sorted_by(note => note.onset)
  notes.dedup_by(note => (note.onset, note.key))
  notes
}

// Plays those steadily, with the first note at `start`.
pub fn Music.play(self, hands: Hands, first: Int, last: Int, start: Duration = 0s) -> List<Press> {
  steadily(@part(hands, first, last), @unit, start)
}

// The pupil plays the bars from `first` to `last`, and begins `pause` after the press before.
pub data Pass { hands: Hands, first: Int, last: Int, pause: Duration }

pub fn pass(hands: Hands, first: Int, last: Int, pause: Duration = 3s) -> Pass {
  Pass { hands, first, last, pause }
}

pub fn passes_at(first: Int, last: Int, hands: [Hands]) -> List<Pass> {
  hands.map(each => pass(each, first, last))
}

pub fn drill(begins: Hands, first: Int, last: Int) -> List<Pass> {
  follows: Hands = if begins is :right { :left } else { :right }
  passes_at(first, last, [begins, follows, :both])
}

pub fn Music.practice(self, passes: [Pass]) -> List<Press> {
  var presses = List<Press>()
  for Pass { hands, first, last, pause } in passes {
    presses.append(@play(hands, first, last, (presses.last()?.time else 0s) + pause))
  }

  presses
}

pub fn Music.follow(self, presses: [Press]) -> List<BarReport> {
  follow(@notes, presses, @set_bars)
}

// Expects each report to cover its bar, and sums them up as in "1R 2R <2:1.2L". Each has any jump
// and the bar that was left, its own bar, any attempt after the first, any hand that played alone,
// and its faults. A "*" marks a start.
pub fn Music.report(self, presses: [Press]) -> Text { describe_all(@follow(presses)) }

pub fn describe_all(reports: [BarReport]) -> Text {
  reports.map(report => describe(report)).join(" ")
}

fn describe(report: BarReport) -> Text {
  expect report.covers_start and report.covers_end
  var text: Text = match report.arrival {
    :start => "*"
    :onward => ""
    :jumped_back(left) => "<{left}:"
    :skipped_ahead(left) => ">{left}:"
  }

  text.add(if report.attempt == 1 { "{report.bar}" } else { "{report.bar}.{report.attempt}" })
  if report.resting is some(hand) {
    text.add(if hand is :left { "R" } else { "L" })
  }

  for note in report.notes {
    if note.verdict is :extra { text.add("+{note.key}@{note.onset}") }
  }

  for note in report.omissions { text.add("-{note.key}@{note.onset}") }
  for pause in report.hesitations { text.add("~{pause.delay}@{pause.onset}") }
  text
}

// Whether each bar that was played gets a report, in order, with no fault in it.
pub fn is_followed(music: Music, passes: [Pass]) -> Bool {
  var bars = List<Int>()
  for Pass { first, last, .. } in passes {
    for bar in first..=last { bars.push(bar) }
  }

  reports = music.follow(music.practice(passes))
  reports.map(report => report.bar) == bars and reports.all(report => is_faultless(report))
}

fn is_faultless(report: BarReport) -> Bool {
  report.covers_start
    and report.covers_end
    and report.omissions.is_empty()
    and report.hesitations.is_empty()
    and report.notes.all(note => note.verdict is :matched)
}

pub fn expect_clean(music: Music, passes: [Pass]) {
  expect music.report(music.practice(passes)) == clean_report(passes)
}

// Sums up the reports that these passes should get, if each hand has notes of its own in every bar.
// It leaves out the hesitation of a pass that follows on from the one before.
pub fn clean_report(passes: [Pass]) -> Text {
  var words = List<Text>(), attempts = Map<Int, Int>(), latest: Int? = none
  for Pass { hands, first, last, .. } in passes {
    for bar in first..=last {
      arrival: Text = match latest {
        none => "*"
        some(left) if bar <= left => "<{left}:"
        some(left) if bar > left + 1 => ">{left}:"
        else => ""
      }

      attempts.increment(bar)
      number: Text = if attempts[bar] == 1 { "{bar}" } else { "{bar}.{attempts[bar]}" }
      words.push("{arrival}{number}{hands.mark}")
      latest = bar
    }
  }

  words.join(" ")
}
