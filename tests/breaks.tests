// Where the pupil is taken to begin after a break, when several passages fit.

import ../follower { Follower, default_settings }
import ../src/reports { BarReport }
import ../src/score { WrittenNote }
import ./pieces { ode_to_joy }

type Session { piece: List<WrittenNote>, follower: Follower, now: Duration = 0s }

fn Session.new(take piece: List<WrittenNote>) -> Session {
  piece.sort_by(note => note.onset)
  Session { follower: Follower.new(piece, default_settings()), piece }
}

// Plays the notes at 300 ms to a quaver.
fn Session.play(edit self, notes: [WrittenNote]) -> List<BarReport> {
  var reports = List<BarReport>()
  start = @now
  for note in notes {
    @now = start + 300ms * (note.onset - notes[0].onset)
    reports.append(@follower.push([0x90, note.key, 80], @now))
  }

  reports
}

fn Session.play_bars(edit self, first: Int, last: Int) -> List<BarReport> {
  @play(@piece.filter(note => first <= note.bar <= last))
}

// The break is noticed by a push during it, or else by the next press.
fn Session.rest(edit self, is_noticed: Bool) {
  @now += 40s
  if is_noticed { _ = @follower.push([], @now) }
}

// The Ode's bars are numbered from 1 here. Bars 5 to 8 are the same as 13 to 16, and begin as 1 to
// 3 do.
fn ode() -> Session {
  Session((ode_to_joy().right + ode_to_joy().left).map(note => WrittenNote {
    ..note,
    bar: note.bar + 1,
  }))
}

// Plays some bars and finishes. Expects a start and no faults, and lists each bar and its attempt.
fn Session.end_with(edit self, first: Int, last: Int) -> Text {
  start = @now
  reports =
    (@play_bars(first, last) + @follower.finish()).filter(report => report.notes[0].time >= start)
  for index, report in reports {
    expect report.arrival == if index == 0 { :start } else { :onward }
    expect report.covers_start and report.covers_end
    expect report.omissions == [] and report.hesitations == []
    expect report.notes.all(note => note.verdict is :matched)
  }

  reports.map(report => "{report.bar}.{report.attempt}").join(" ")
}

// Plays from the beginning to the end of the bar `played`, rests, and plays `first` to `last`.
fn after_a_rest(played: Int, first: Int, last: Int) -> Text {
  var session = ode()
  _ = session.play_bars(1, played)
  session.rest(is_noticed: each(false, true))
  session.end_with(first, last)
}

test "a pupil who carries on after a break is put where they left off" {
  expect after_a_rest(12, 13, 16) == "13.1 14.1 15.1 16.1"
}

test "one who goes back is put at the latest passage that fits" {
  expect after_a_rest(14, 13, 16) == "13.2 14.2 15.1 16.1"
  expect after_a_rest(10, 5, 8) == "5.2 6.2 7.2 8.2"
}

test "one who skips ahead is put at the earliest" {
  expect after_a_rest(2, 5, 8) == "5.1 6.1 7.1 8.1"
}

test "the beginning comes before any other passage" {
  expect after_a_rest(12, 1, 2) == "1.2 2.2"
  expect after_a_rest(12, 1, 16)
    == "1.2 2.2 3.2 4.2 5.2 6.2 7.2 8.2 9.2 10.2 11.2 12.2 13.1 14.1 15.1 16.1"
}

test "`finish` forgets the place, even after a break" {
  var session = ode()
  _ = session.play_bars(1, 12)
  session.rest(is_noticed: each(false, true))
  _ = session.follower.finish()
  expect session.end_with(5, 8) == "5.2 6.2 7.2 8.2"
}

test "the place is kept through a long silence" {
  var session = ode()
  _ = session.play_bars(1, 12)
  for _ in 0..3 { session.rest(is_noticed: true) }
  expect session.end_with(13, 16) == "13.1 14.1 15.1 16.1"
}
