// Where the playing is put when the teacher has set some bars.

import random
import ../follower { Follower, Settings }
import ../src/keys { Key }
import ../src/midi { Press }
import ../src/reports { BarReport, Verdict }
import ../src/score { Hand, WrittenNote }
import ../src/set_bars { SetBars }
import ./helpers/checks {
  expect_bar_is_accounted_for, expect_no_costly_move, expect_no_wrong_notes, has_wait, places,
}
import ./helpers/drawn {
  any_bars, any_part, any_piece, any_playing, any_score, in_any_time, in_bars, played_without,
  without_long_rests,
}
import ./helpers/following { follow, push_all, steadily }
import ./helpers/music {
  Hands, Music, Pass, clean_report, describe_all, drill, expect_clean, pass, passes_at,
}
import ./helpers/pieces { key_named, the_minuet, the_ode }
import ./helpers/samples { marked, summary, written }

fn follower_for(notes: [WrittenNote], first: Int, last: Int) -> Follower {
  Follower.new(notes, Settings { set_bars: SetBars { first, last } })
}

fn last_line() -> Music { the_ode().with_set(13, 16) }

// Plays each word for `unit`, with a pause at each "-", and with the bars `first` to `last` set.
fn summary_of(
  piece: [WrittenNote],
  playing: Str,
  first: Int,
  last: Int,
  unit: Duration = 500ms,
) -> Text {
  summary(follow(piece, steadily(written(playing), unit), SetBars { first, last }))
}

// ---- Refusals ----

test "set bars are refused if they're the wrong way round, or none of them has notes" {
  (first, last) = each((17, 20), (9, 8), (Int.min_value(), 0), (Int.max_value(), Int.min_value()))
  expect follower_for(the_ode().notes, first, last) fails :bad_set_bars
  expect follower_for(written("C | - | D"), 2, 2) fails :bad_set_bars
}

test "set bars may reach beyond the piece" {
  (first, last) = each((16, 20), (-3, 1), (Int.min_value(), Int.max_value()))
  expect follower_for(the_ode().notes, first, last) succeeds
}

test "a bad score is refused for its own reason first" {
  expect follower_for([], 9, 8) fails :no_notes
}

// ---- Starts ----

test "a line that's set is reported at its own bars" {
  expect_clean(last_line(), [pass(each(Hands.all), 13, 16)])
  presses = the_ode().play(:both, 13, 16)
  expect last_line().unmarked().report(presses) == "*13 14 15 16"
  expect the_ode().report(presses) == "*5 6 7 8"
}

test "a set passage is taken even over the beginning" {
  expect_clean(the_minuet().with_set(9, 12), [pass(:right, 9, 12)])
  expect_clean(last_line(), [pass(:both, 13, 15)])
}

test "a piece that's played from the beginning stays there, once it differs from the set bars" {
  expect_clean(last_line(), [pass(each(Hands.both, Hands.right), 1, each(4, 16))])
}

test "one set bar is enough" {
  expect_clean(the_ode().with_set(16, 20), [pass(:both, 16, 16)])
}

test "among several set passages, the usual order decides" {
  expect_clean(the_ode().with_set(1, 16), [pass(:both, 1, 3)])
  expect_clean(the_ode().with_set(2, 16), [pass(:both, 5, 7)])
  music = the_ode().with_set(2, 13)
  expect music.report(music.play(:both, 9, 12) + music.play(:both, 13, 15, 1m))
    == "*9 10 11 12 *13 14 15"
}

test "the set bars come first after a break, and after `finish`" {
  music = last_line()
  is_ended = each(false, true)
  (last, ending) = each((15, ""), (16, " 16"))
  var follower = follower_for(music.notes, 13, 16), reports = List<BarReport>()
  for presses in [music.play(:both, 9, 10), music.play(:both, 13, last, 44_200ms)] {
    reports.append(push_all(edit follower, presses))
    if is_ended { reports.append(follower.finish()) }
  }

  expect describe_all(reports + follower.finish()) == "*9 10 *13 14 15{ending}"
}

test "a drill is put in the set bars" {
  (first, last) = each((15, 16), (13, 13), (13, 15))
  expect_clean(last_line(), drill(each(Hands.right, Hands.left), first, last))
}

test "playing that fits better elsewhere is reported there" {
  expect_clean(the_minuet().with_set(9, 12), [pass(:both, 3, 4)])
  expect_clean(the_minuet().with_set(1, 4), [pass(:both, 9, 9)])
}

// With no bars set, this is the first bar with two omissions.
test "the beginning isn't favored over a set passage that fits better, even if it's set too" {
  expect_clean(the_minuet().with_set(each(1, 9), 12), [pass(:both, 9, 9)])
}

test "the likely bar is a set one, where a set passage fits" {
  var follower = follower_for(the_ode().notes, 13, 16)
  _ = push_all(edit follower, the_ode().play(:both, 13, 14))
  expect follower.likely_bar() == 14
}

test "a fast run in the set bars isn't taken for the opening's chords" {
  piece = written("CDEF GABc defg | C D E F G A B c d e f g")
  expect summary_of(piece, "C D E F G A B c d e f g", 2, 2, 50ms) == "2"
}

test "a steady broken chord isn't made a wait in a set chord" {
  piece = written("C E G | A | CEG")
  expect summary_of(piece, "C E G", 3, 3, 400ms) == "1"
  expect summary_of(piece, "C E G", 3, 3, 399ms) == "3"
}

test "one hand's set bars are taken over an opening that has only the same keys" {
  piece = marked(right: "c d | e f | g a", left: "- - | c d | e f")
  expect summary_of(piece, "c d", 2, 2) == "2L"
}

test "a correct opening isn't made a late start for the hand that comes in at the set bars" {
  piece = marked(right: "- - | e c d", left: "c D | - - -")
  expect summary_of(piece, "c", 2, 2) == "1 ..."
}

test "a drill elsewhere comes before set bars that happen to spell it" {
  piece = marked(right: "g | c | a | c - c", left: "G | C | A | - C C")
  expect summary_of(piece, "c C Cc", 4, 4, 2s) == "2R | <2L | <2"
}

// Two figures come back again and again, and not always at a bar line. A bar has eight notes, so
// it's no cheaper to skip the first than to start anywhere else.
fn repetitive_tune(edit rng: random.Rng) -> List<WrittenNote> {
  figures = List.filled_by(2, _ => List.filled_by(rng.below(6) + 2, _ => Key(60 + rng.below(6))))
  tune = List.filled_by(rng.below(12) + 8, _ => rng.below(2)).flat_map(index => figures[index])
  List.filled_by(tune.size, onset => WrittenNote { bar: onset / 8, onset, key: tune[onset] })
}

// Returns the usual choice among these starts. `next` is where the pupil left off, if they did.
fn first_in_order(starts: [Int], next: Int?) -> Int? {
  if starts.has(0) { return 0 }
  if next is some(left_off) and starts.last_where(start => start <= left_off) is some(behind) {
    return behind
  }

  starts.first_where(start => start % 8 == 0) else starts.first()
}

fn expect_the_first_in_order(seed: u64) {
  var rng = random.new(seed)
  piece = repetitive_tune(edit rng)
  set = any_bars(edit rng, piece)
  keys = piece[rng.below(piece.size)..].first_items(rng.below(20) + 1).map(note => note.key)

  // A late start in the first bar omits what's before it, so it doesn't fit.
  starts = in_bars(piece, set)
    .filter(note => note.onset == 0 or note.bar > 0)
    .map(note => Int(note.onset))
    .filter(start => piece[start..].first_items(keys.size).map(note => note.key) == keys)

  // Half of the time, there's a break after the opening, which may itself be put in the set bars.
  before = piece.first_items(rng.below(2) * rng.below(piece.size))
  earlier = follow(piece, steadily(before, 300ms), set)
  next = earlier.last()?.notes.last().map(note => Int(note.onset) + 1)
  start = first_in_order(starts, next) else return
  later = List.filled_by(keys.size, at => Press { key: keys[at], time: 2m + 300ms * at })
  reports = follow(piece, steadily(before, 300ms) + later, set)[earlier.size..]
  expect reports.flat_map(report => report.notes.map(note => (Int(note.onset), note.verdict)))
    == List.filled_by(keys.size, at => (start + at, Verdict.matched))
}

test "of the passages that fit, the first in order that begins in the set is taken" (seed: u64) {
  expect_the_first_in_order(seed)
}

// Each once took a set passage with an omission, which had the cost of a cheaper way to its place.
test "the first set passage in order is taken, though one that fits worse is cheaper" {
  expect_the_first_in_order(each(113, 1023, 1163, 1410, 1425, 1578))
}

// ---- Right notes in drawn pieces, for rules 2, 11 and 12 ----

// Any gap may come between two chords, but none that's long enough to begin a drill's pass. Any
// that's short of a wait may come inside one.
fn unevenly(edit rng: random.Rng, notes: [WrittenNote]) -> List<Press> {
  var presses = List<Press>(), time = 0s
  for chord in notes.chunks_by(note => note.onset) {
    time += [0s, 70ms, 71ms, 400ms, 1999ms][rng.below(5)]
    for index, note in rng.sample(chord, chord.size) {
      if index > 0 { time += [0s, 70ms, 71ms, 399ms][rng.below(4)] }
      presses.push(Press { key: note.key, time })
    }
  }

  presses
}

fn has_only_right_notes(report: BarReport) -> Bool {
  report.omissions.is_empty()
    and report.notes.all(note => note.verdict is :matched)
    and report.arrival is :start | :onward
}

test "whole set bars that are played right are reported as set bars, at any speed" (seed: u64) {
  var rng = random.new(seed)
  piece = any_score(edit rng)
  set = any_bars(edit rng, piece)
  part = any_part(edit rng, in_bars(piece, set))
  presses = unevenly(edit rng, in_bars(part, any_bars(edit rng, part)))
  reports = follow(piece, presses, set)
  expect reports.all(report => has_only_right_notes(report))
  expect reports.all(report => set.first <= report.bar <= set.last)
    or are_a_whole_part(reports, piece)
}

fn are_a_whole_part(reports: [BarReport], piece: [WrittenNote]) -> Bool {
  played = reports.flat_map(report => report.notes.map(note => (note.onset, note.key)))
  Hand.all.any(hand => {
    Set.of(played_without(hand, piece).map(note => (note.onset, note.key))) == Set.of(played)
  })
}

test "no set bars give an error to playing that's correct from the beginning" (seed: u64) {
  var rng = random.new(seed)
  piece = any_score(edit rng)
  part = any_part(edit rng, piece)
  last = part[rng.below(part.size)].onset
  presses = unevenly(edit rng, part.filter(note => note.onset <= last))
  reports = follow(piece, presses, any_bars(edit rng, piece))
  expect reports.all(report => has_only_right_notes(report))

  // Even with no bars set, keys that also begin another part may be read as that, with a wait.
  expect not reports.any(report => has_wait(report))
    or follow(piece, presses).any(report => has_wait(report))
}

test "the whole piece is reported as that, whichever bars are set" (seed: u64) {
  var rng = random.new(seed)
  piece = any_piece(edit rng)
  presses = in_any_time(edit rng, piece)
  expect_no_wrong_notes(piece, follow(piece, presses, any_bars(edit rng, piece)))
}

test "any playing is judged by where it's put, and not by which bars are set" (seed: u64) {
  var rng = random.new(seed)
  piece = any_piece(edit rng)
  presses = any_playing(edit rng, piece)
  (usual, reports) = (follow(piece, presses), follow(piece, presses, any_bars(edit rng, piece)))
  if places(reports) == places(usual) { expect reports == usual }
  for report in reports {
    expect_bar_is_accounted_for(piece.filter(note => note.bar == report.bar), report)
  }
}

// The left hand's three chords have the same keys as bars 2 to 4.
fn four_like_chords() -> Music {
  Music { notes: marked(right: "- | CE | - | -", left: "CE | - | CE | CE"), unit: 1200ms }
}

test "one hand's whole part stays where it is, though it spells the set bars" {
  music = four_like_chords().with_set(2, 4)
  expect music.report(music.play(:left, 1, 4)) == "*1 3 4"
}

test "no set bars change the reports of a whole part that's played steadily" (seed: u64) {
  var rng = random.new(seed)
  piece = any_score(edit rng)
  presses = without_long_rests(edit rng, any_part(edit rng, piece))
  for _ in 0..5 {
    expect follow(piece, presses, any_bars(edit rng, piece)) == follow(piece, presses)
  }
}

// ---- Passages that are alike for a long time ----

// Each time, a tune of 50 bars and 200 notes is followed by a bar with an ending of its own.
fn three_times() -> List<WrittenNote> {
  var rng = random.new(1)
  tune = List.filled_by(200, _ => Key(60 + rng.below(24)))
  List.filled_by(3 * 204, onset => WrittenNote {
    bar: onset / 4,
    onset,
    key: tune.get(onset % 204) else Key(40 + onset / 204),
  })
}

test "a long repeat is told apart by its ending, if it's the beginning or is set" {
  piece = three_times()
  time = each(0..3)
  set = SetBars { first: 51 * if time == 0 { each(0..3) } else { each(0..=time) }, last: 152 }
  notes = piece[204 * time..204 * time + 204]
  expect_no_wrong_notes(notes, follow(piece, steadily(notes, 300ms), set))
}

test "a long repeat that stops short of its ending is put in the set bars" {
  notes = three_times()[408..608]
  reports = follow(three_times(), steadily(notes, 300ms), SetBars { first: 102, last: 152 })
  expect_no_wrong_notes(notes, reports)
}

test "set bars are found among more like bars than there's room to guess at" {
  piece = written("C D E F | ".repeat(300) + "G")
  notes = piece.last_items(161)
  reports = follow(piece, steadily(notes, 300ms), SetBars { first: 1, last: 301 })
  expect_no_wrong_notes(notes, reports)
}

// ---- Jumps back and skips ----

test "a jump back from a start in the set bars is as easily found as one from the beginning" {
  hands = each(Hands.both, Hands.right)
  expect_clean(last_line(), [pass(hands, 13, 15), pass(hands, 15, 15)])
}

test "the set bars choose among jumps back, even over the beginning" {
  hands = each(Hands.both, Hands.right)
  passes = [pass(:both, 9, 16), pass(hands, 13, 15)]
  expect_clean(last_line(), passes + each([], [pass(hands, 13, 15)], drill(:left, 13, 14)))
  expect the_ode()
    .report(the_ode().practice(passes[..1] + [pass(:both, 13, 15)]))
    .ends_with("<16:1 2 3")
}

test "a jump back to a set passage that fits better isn't taken for one to the beginning" {
  expect_clean(the_minuet().with_set(each(1, 9), 12), [pass(:both, 1, 16), pass(:both, 9, 9)])
}

test "a jump back that fits better elsewhere is reported there" {
  expect_clean(the_minuet().with_set(9, 12), [pass(:both, 1, 16), pass(:both, 3, 4)])
}

const rondo = written("C D E | F G A | C D E | B c d | C D E | e f g | C D E | a b a")
const whole_rondo = "C D E F G A C D E B c d C D E e f g C D E a b a"

test "going back to this bar or the one before comes before going back to the set bars" {
  piece = written("F G A | C D E | B c d | C D E | e f g")
  expect summary_of(piece, "B c d C D E - - C D E", 2, 2) == "3 | 4 | <4"
  expect summary_of(piece, "B c d C D E e f g - - C D E", 2, 2) == "3 | 4 | 5 | <4"

  // From the end, the beginning would usually be taken, but it gives way to the set bars.
  expect summary_of(rondo, "{whole_rondo} - - C D E", 3, 3).ends_with("8 | <7")
  expect summary_of(rondo, "{whole_rondo} - - C D E", 2, 2).ends_with("8 | <1")
}

test "if this bar and the one before both fit a jump back, a set one is taken" {
  piece = written("F G A | C D E | C D E | B")
  expect summary_of(piece, "F G A C D E C D E - - C D E", 2, 2) == "1 | 2 | 3 | <2"
}

test "repeating the latest jump, with any hands, comes before going back to the set bars" {
  music = the_minuet().with_set(1, 4)
  again = pass(each(Hands.both, Hands.right), 9, 12)
  expect_clean(music, [pass(:both, 1, 12), pass(:both, 9, 12), again])
}

test "a set passage may begin inside a bar" {
  piece = written("C D E F | G C D E | A B c d | e f g a | b a b a")
  expect summary_of(piece, "A B c d e f g a - - C D E", 2, 2) == "3 | 4 | <2..."
}

test "the set bars don't choose among skips" {
  piece = written("F G A | B c d | C D E | e f g | C D E | a b a")
  expect summary_of(piece, "F G A - - C D E", 5, 5) == "1 | >3"
}

test "a jump back elsewhere comes before a skip to the set bars" {
  expect_clean(last_line(), [pass(:both, 9, 10), pass(:both, 5, 8)])
}

test "a repeat isn't made into a wrong note by starting in the set bars" {
  expect_clean(the_minuet().with_set(16, 16), [
    pass(:left, 16, 16),
    pass(each(Hands.left, Hands.both), 16, 16),
  ])
}

// Bar 4 ends in a long note, after which a jump to the beginning would fit too.
test "a jump back to the set bars is taken over one elsewhere that would have come sooner" {
  expect_clean(the_ode().with_set(3, 6), [pass(:both, 4, 6), pass(:both, 3, 5)])
}

// The other reading has both hands in bar 7, and the right hand alone in bar 8.
test "a passage doesn't fit better for having a hand miss one of its bars" {
  music = the_ode().with_set(13, 13)
  expect music.report(music.practice([pass(:left, 13, 13), pass(:right, 7, 8)])) == "*13L <13:7R 8R"
}

// With no bars set, each of these is one pass from the beginning, with three faults or more.
test "set bars that are played twice aren't taken for the beginning with slips in it" {
  expect_clean(last_line(), [pass(:right, 13, 15), pass(:right, 13, each(15, 16))])
  expect_clean(the_minuet().with_set(9, 12), [pass(:right, 10, 10), pass(:right, 10, 11)])
  expect_clean(the_minuet().with_set(1, 4), [pass(:right, 2, 2), pass(:right, 2, 4)])
}

test "one hand's last note isn't made into a jump back with omissions" {
  expect_clean(the_ode().with_set(1, 4), passes_at(2, 3, [:both, :right, :both]))
  expect_clean(the_minuet().with_set(13, 16), passes_at(13, 14, [:both, :both, :right, :both]))
}

test "going back to the set bars isn't taken for a skip to their twin" {
  expect_clean(the_ode().with_set(5, 8), passes_at(5, 8, [:right, :left, :right]))
  expect_clean(the_ode().with_set(1, 4), passes_at(1, 2, [:right, :right]))
}

test "setting a line gives no omission or skip to three passes that are reported exactly without" {
  music = each(the_minuet(), the_ode())
  line = each(1, 5, 9, 13)
  first = each(line..line + 3)
  last = each(first + 1..line + 4)
  for order in 0..27 {
    passes = passes_at(first, last, [1, 3, 9].map(place => Hands.all[order / place % 3]))
    presses = music.practice(passes)
    reports = music.with_set(line, line + 3).follow(presses)
    expect reports.all(report => report.omissions == [] and report.arrival is not :skipped_ahead(_))
      or not is_exact(music.follow(presses), passes)
  }
}

fn is_exact(reports: [BarReport], passes: [Pass]) -> Bool {
  reports.all(report => report.covers_start and report.covers_end)
    and describe_all(reports) == clean_report(passes)
}

test "setting a line doesn't make the left hand's few notes into slips in the right hand's pass" {
  expect_clean(the_minuet().with_set(1, 4), passes_at(2, 4, [:right, :right, :left, :right]))
}

test "going back to the set bars only comes before a skip after a pause of two seconds" {
  music = the_ode().with_set(1, 4)
  (pause, expected) = each((2s, "*1R 2R <2:1.2R 2.2R"), (1999ms, "*1R 2R >2:5R 6R"))
  expect music.report(music.play(:right, 1, 2) + music.play(:right, 1, 2, 4200ms + pause))
    == expected
}

test "a skip stays if it's within the set bars, or fits better" {
  expect_clean(the_ode().with_set(1, 8), [pass(:right, 1, 2), pass(:right, 5, 6)])
  expect_clean(the_ode().with_set(1, 4), [pass(:right, 1, 2), pass(:right, 5, 8)])
}

// ---- Slips ----

test "a slip in the set bars is judged there" {
  music = last_line()
  f = key_named("F4")
  presses = music.play(:both, 13, 15).filter(press => press != Press { key: f, time: 1200ms })
  expect music.report(presses) == "*13-{f}@100 14 15"
}

test "one hand's repeat of the set bars keeps its wrong note and its stop there" {
  music = last_line()
  (wrong, written) = (key_named("F#4"), key_named("F4"))
  var presses = music.practice([pass(:both, 13, 16, pause: 0s), pass(:right, 13, 16)])
  start = music.part(:both, 13, 16).size
  for index, note in music.part(:right, 13, 16) {
    if note.onset == 100 { presses[start + index].key = wrong }
    if note.onset >= 106 { presses[start + index].time += 2s }
  }

  expect music.report(presses)
    == "*13 14 15 16 <16:13.2R+{wrong}@100-{written}@100 14.2R~2s@106 15.2R 16.2R"
}

test "one slip in the opening isn't made into a jump in the set bars" {
  music = each(last_line(), the_minuet().with_set(9, 12))
  var presses = music.play(each(Hands.both, Hands.right), 1, 6)
  at = each(0..presses.size)
  if each(false, true) { presses[at].key += 2 } else { _ = presses.remove(at) }
  reports = music.follow(presses)
  expect reports.all(report => report.arrival is :start | :onward)
}

test "a wrong note is reported in the set bars, though the opening has its key" {
  music = the_ode().with_set(13, 16)
  (wrong, written) = (key_named("D4"), key_named("C4"))
  var presses = music.play(:right, 13, 16)
  presses[9].key = wrong
  expect music.report(presses) == "*13R 14R 15R+{wrong}@114-{written}@114 16R"
}

test "no neighboring key sends a set line elsewhere at the cost of three omissions" {
  line = each(1, 5, 9, 13)
  music = each(the_minuet(), the_ode())
  presses = music.play(each(Hands.all), line, line + 3)
  for at in 0..presses.size {
    for step in [-2, -1, 1, 2] {
      var slipped = copy presses
      slipped[at].key = Key(Int(presses[at].key) + step)
      expect_no_costly_move(music.notes, slipped, SetBars { first: line, last: line + 3 })
    }
  }
}

test "one wrong note doesn't send set bars elsewhere at the cost of three omissions" (seed: u64) {
  var rng = random.new(seed)
  piece = any_score(edit rng)
  set = any_bars(edit rng, piece)
  var presses = unevenly(edit rng, any_part(edit rng, in_bars(piece, set)))
  key = if rng.chance(0.8) { piece[rng.below(piece.size)].key } else { Key(1) }
  presses[rng.below(presses.size)].key = key
  expect_no_costly_move(piece, presses, set)
}

test "a long set passage keeps its wrong note, though the opening has that key" {
  var rng = random.new(1)
  tune = List.filled_by(200, _ => Key(60 + rng.below(24)))
  (played, ending) = ([Key(40)] + tune[1..], [Key(50), 51, 52, 53])
  keys = played + [41, 42, 43, 44] + ending + tune + ending
  piece =
    List.filled_by(keys.size, onset => WrittenNote { bar: onset / 4, onset, key: keys[onset] })
  var presses = steadily(piece[208..], 300ms)
  presses[0].key = 40
  expect_no_costly_move(piece, presses, SetBars { first: 52, last: 102 })
}
