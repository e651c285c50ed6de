// Plays marked pieces with either hand or both, and sums up the reports.

import ../../src/midi { Press }
import ../../src/reports { BarReport }
import ../../src/score { Hand, WrittenNote }
import ../../src/set_bars { SetBars }
import ./drawn { follow }
import ./pieces { Piece, minuet, ode_to_joy }

// `unit` is how long one step of the onsets is played for.
pub data Music { notes: List<WrittenNote>, unit: Duration, set_bars: SetBars? = none }

pub fn Music.with_set(self, first: Int, last: Int) -> Music {
  Music { ..self, set_bars: SetBars { first, last } }
}

pub fn the_minuet() -> Music { music_of(minuet()) }

pub fn the_ode() -> Music { music_of(ode_to_joy()) }

// Bars are numbered from 1 here.
fn music_of(piece: Piece) -> Music {
  Music {
    notes: piece.marked().map(note => WrittenNote { ..note, bar: note.bar + 1 }),
    unit: 300ms,
  }
}

pub table Hands | resting: Hand? | mark: Str {
  both          | none           | ""
  right         | :left          | "R"
  left          | :right         | "L"
}

// Returns the notes that these hands have in bars `first` to `last`, in the order they're played.
pub fn Music.part(self, hands: Hands, first: Int, last: Int) -> List<WrittenNote> {
  var notes = @notes
    .filter(note => note.hand != hands.resting and first <= note.bar <= last)
    .sorted_by(note => note.onset)
  notes.dedup_by(note => (note.onset, note.key))
  notes
}

// Plays those steadily, with the first note at `start`.
pub fn Music.play(self, hands: Hands, first: Int, last: Int, start: Duration = 0s) -> List<Press> {
  notes = @part(hands, first, last)
  notes.map(note => Press { key: note.key, time: start + @unit * (note.onset - notes[0].onset) })
}

pub data Pass { hands: Hands, first: Int, last: Int }

pub fn pass(hands: Hands, first: Int, last: Int) -> Pass { Pass { hands, first, last } }

pub fn drill(begins: Hands, first: Int, last: Int) -> List<Pass> {
  follows: Hands = if begins is :right { :left } else { :right }
  [pass(begins, first, last), pass(follows, first, last), pass(:both, first, last)]
}

// Begins each pass three seconds after the last press before it.
pub fn Music.practice(self, passes: [Pass]) -> List<Press> {
  var presses = List<Press>()
  for Pass { hands, first, last } in passes {
    presses.append(@play(hands, first, last, (presses.last()?.time else 0s) + 3s))
  }

  presses
}

// Expects each report to cover its bar, and sums them up as in "1R 2R <2:1.2L". Each has any jump
// and the bar that was left, its own bar, any attempt after the first, any hand that played alone,
// and its faults. A "*" marks a start.
pub fn Music.report(self, presses: [Press]) -> Text {
  describe_all(follow(@notes, presses, @set_bars))
}

pub fn describe_all(reports: [BarReport]) -> Text {
  reports.map(report => describe(report)).join(" ")
}

fn describe(report: BarReport) -> Text {
  expect report.covers_start and report.covers_end
  var text: Text = match report.arrival {
    :start => "*"
    :onward => ""
    :jumped_back(left) => "<{left}:"
    :skipped_ahead(left) => ">{left}:"
  }

  text.add(if report.attempt == 1 { "{report.bar}" } else { "{report.bar}.{report.attempt}" })
  if report.resting is some(hand) {
    text.add(if hand is :left { "R" } else { "L" })
  }

  for note in report.notes {
    if note.verdict is :extra { text.add("+{note.key}@{note.onset}") }
  }

  for note in report.omissions { text.add("-{note.key}@{note.onset}") }
  for pause in report.hesitations { text.add("~{pause.delay}@{pause.onset}") }
  text
}

pub fn expect_clean(music: Music, passes: [Pass]) {
  expect music.report(music.practice(passes)) == clean_report(passes)
}

// Sums up the reports that these passes should get, if each hand has notes of its own in every bar.
// It leaves out the hesitation of a pass that follows on from the one before.
pub fn clean_report(passes: [Pass]) -> Text {
  var words = List<Text>(), attempts = Map<Int, Int>(), latest: Int? = none
  for Pass { hands, first, last } in passes {
    for bar in first..=last {
      arrival: Text = match latest {
        none => "*"
        some(left) if bar <= left => "<{left}:"
        some(left) if bar > left + 1 => ">{left}:"
        else => ""
      }

      attempts.increment(bar)
      number: Text = if attempts[bar] == 1 { "{bar}" } else { "{bar}.{attempts[bar]}" }
      words.push("{arrival}{number}{hands.mark}")
      latest = bar
    }
  }

  words.join(" ")
}
