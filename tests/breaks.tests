// Where the pupil is taken to begin after a break, when several passages fit.

import random
import ../follower { Follower, Settings, default_settings }
import ../src/keys { Key }
import ../src/reports { BarReport, Omission }
import ../src/score { WrittenNote }
import ./helpers/following { push_all, steadily }
import ./helpers/music { Hands, Music, describe_all, pass }
import ./helpers/pieces { key_named, the_minuet, the_ode }

type Session { music: Music, follower: Follower, now: Duration = 0s }

fn Session.new(take music: Music) -> Session {
  Session { follower: Follower.new(music.notes, default_settings()), music }
}

fn Session.play(edit self, notes: [WrittenNote]) -> List<BarReport> {
  presses = steadily(notes, @music.unit, @now)
  @now = presses.last()?.time else @now
  push_all(edit @follower, presses)
}

fn Session.play_bars(edit self, first: Int, last: Int) -> List<BarReport> {
  @play(@music.part(:both, first, last))
}

// The break is noticed by a push during it, or else by the next press.
fn Session.rest(edit self, is_noticed: Bool) {
  @now += 40s
  if is_noticed { _ = @follower.push([], @now) }
}

fn ode() -> Session { Session(the_ode().unmarked()) }

// Plays some bars and finishes. Expects a start and no faults, and lists each bar and its attempt.
fn Session.end_with(edit self, first: Int, last: Int) -> Text {
  start = @now
  reports =
    (@play_bars(first, last) + @follower.finish()).filter(report => report.notes[0].time >= start)
  for index, report in reports {
    expect report.arrival == if index == 0 { :start } else { :onward }
    expect report.covers_start and report.covers_end
    expect report.omissions == [] and report.hesitations == []
    expect report.notes.all(note => note.verdict is :matched)
  }

  reports.map(report => "{report.bar}.{report.attempt}").join(" ")
}

// Plays from the beginning to the end of the bar `played`, rests, and plays `first` to `last`.
fn after_a_rest(played: Int, first: Int, last: Int) -> Text {
  var session = ode()
  _ = session.play_bars(1, played)
  session.rest(is_noticed: each(false, true))
  session.end_with(first, last)
}

test "a pupil who carries on after a break is put where they left off" {
  expect after_a_rest(12, 13, 16) == "13.1 14.1 15.1 16.1"
}

test "a pupil who goes back in the Ode after a break is put at the latest passage that fits" {
  expect after_a_rest(14, 13, 16) == "13.2 14.2 15.1 16.1"
  expect after_a_rest(10, 5, 8) == "5.2 6.2 7.2 8.2"
}

test "a pupil who skips ahead after a break is put at the earliest passage that fits" {
  expect after_a_rest(2, 5, 8) == "5.1 6.1 7.1 8.1"
}

test "after a break, the beginning comes before any other passage" {
  expect after_a_rest(12, 1, 2) == "1.2 2.2"
  expect after_a_rest(12, 1, 16)
    == "1.2 2.2 3.2 4.2 5.2 6.2 7.2 8.2 9.2 10.2 11.2 12.2 13.1 14.1 15.1 16.1"
}

test "`finish` forgets the place, even after a break" {
  var session = ode()
  _ = session.play_bars(1, 12)
  session.rest(is_noticed: each(false, true))
  _ = session.follower.finish()
  expect session.end_with(5, 8) == "5.2 6.2 7.2 8.2"
}

test "the place is kept through a long silence" {
  var session = ode()
  _ = session.play_bars(1, 12)
  for _ in 0..3 { session.rest(is_noticed: true) }
  expect session.end_with(13, 16) == "13.1 14.1 15.1 16.1"
}

fn keys_in(chords: [List<WrittenNote>]) -> List<List<Key>> {
  chords.map(chord => chord.map(note => note.key).sorted())
}

// Plays the chords before `next`, rests, and plays `count` chords from `first`, which is no later.
// They have to be put at the beginning if it has those chords, or else at the latest passage that
// does and isn't beyond `next`.
fn expect_the_rules_passage(piece: [WrittenNote], next: Int, first: Int, count: Int) {
  var session = Session(Music { notes: piece })
  in_order = piece.sorted_by(note => note.onset)
  chords = in_order.chunks_by(note => note.onset).map(chord => copy chord)
  passage = chords[first..].first_items(count)
  fitting = List
    .filled_by(next + 1, start => start)
    .filter(start => keys_in(chords[start..].first_items(passage.size)) == keys_in(passage))
  start = if fitting.has(0) { 0 } else { fitting[fitting.size - 1] }

  _ = session.play(chords[..next].flat_map(chord => chord))
  session.rest(is_noticed: true)
  reports = session.play(passage.flat_map(chord => chord)) + session.follower.finish()
  expect reports.flat_map(report => report.notes.map(note => note.onset))
    == chords[start..start + passage.size].flat_map(chord => chord.map(note => note.onset))
}

// A late start in the first bar omits what's before it, so it fits no better than other readings.
test "a real piece can be carried on from any chord after its first bar" {
  piece = each(the_minuet(), the_ode()).unmarked(each(Hands.both, Hands.right)).notes
  count = each(1, 4, 16)
  chords = Set.of(piece.map(note => (note.bar, note.onset)))
  for next in chords.count(((bar, _)) => bar == 1)..chords.size {
    expect_the_rules_passage(piece, next, first: next, count)
  }
}

// After an opening bar that's like no other, two figures come back again and again, and not always
// at a bar line. Each note is played alone.
fn repetitive_piece(edit rng: random.Rng) -> List<WrittenNote> {
  figures = List.filled_by(2, _ => List.filled_by(rng.below(5) + 2, _ => Key(60 + rng.below(6))))
  tune = List.filled_by(rng.below(12) + 2, _ => rng.below(2)).flat_map(index => figures[index])
  var notes = List.filled_by(16, onset => WrittenNote { bar: 0, onset, key: Key(30 + onset) })
  for index, key in tune {
    notes.push(WrittenNote { bar: 1 + index / 4, onset: 16 + index, key })
  }

  notes
}

test "a pupil who goes back after a break is put at the latest passage that fits" (seed: u64) {
  var rng = random.new(seed)
  piece = repetitive_piece(edit rng)
  next = 16 + rng.below(piece.size - 15)
  first = min(16 + rng.below(next - 15), piece.size - 2)
  expect_the_rules_passage(piece, next, first, count: rng.below(20) + 2)
}

test "the place is kept in a repeat that's too long for the reports to wait for" {
  var rng = random.new(1)
  tune = List.filled_by(200, _ => Key(60 + rng.below(24)))
  piece =
    List.filled_by(400, onset => WrittenNote { bar: onset / 4, onset, key: tune[onset % 200] })
  next = each(204, 230)
  expect_the_rules_passage(piece, next, first: next, count: 160)
}

test "a slip or a jump after the break doesn't change the passage" {
  var session = ode()
  _ = session.play_bars(1, 13)
  session.rest(is_noticed: true)
  var reports = session.play(session.music.part(:both, 14, 15).filter(note => note.onset != 108))
  session.now += 2s
  reports += session.play_bars(15, 16) + session.follower.finish()
  expect reports.map(report => (report.bar, report.omissions.size))
    == [(14, 1), (15, 0), (15, 0), (16, 0)]
}

test "a stop is a hesitation until it's as long as the settings' break" {
  music = the_minuet()
  (pause, fifth) = each((9999ms, "5~9.399s@24"), (10s, "*5"))
  var follower = Follower.new(music.notes, Settings { break_after: 10s })
  reports = push_all(edit follower, music.practice([
    pass(:both, 1, 4, pause: 0s),
    pass(:both, 5, 8, pause),
  ]))
  expect describe_all(reports + follower.finish()) == "*1 2 3 4 {fifth} 6 7 8"
}

// README.md gives this as a limit.
test "a break inside a chord omits the notes that were played on its other side" {
  music = the_minuet()
  (c, e) = (key_named("C4"), key_named("E5"))
  var presses = music.play(:both, 1, 4).sorted_by(press => (press.time, press.key))
  for index in music.part(:both, 1, 2).size + 1..presses.size { presses[index].time += 40s }

  [first, second, before, after, last] =
    music.follow(presses) else panic("there aren't five reports")
  expect describe_all([first, second, after, last]) == "*1 2 *3.2-{c}@12 4"
  expect (before.bar, before.attempt, before.arrival) == (3, 1, :onward)
  expect before.notes.map(note => (note.key, note.verdict)) == [(c, :matched)]
  expect before.omissions == [Omission { onset: 12, key: e }] and before.hesitations == []
  expect before.covers_start and not before.covers_end
}
