// Right notes that are played steadily and straight through, and whose keys are a chord elsewhere.

import random
import ../src/midi { Press }
import ../src/score { WrittenNote }
import ./helpers/checks { has_wait }
import ./helpers/drawn { any_bars, any_part, any_playing, any_score, in_bars }
import ./helpers/following { follow }
import ./helpers/music { Music, expect_clean, pass }
import ./helpers/pieces { the_minuet }
import ./helpers/samples { marked, written }

test "a broken chord isn't put at the piece's first chord, with a wait" {
  bar = each(7, 10)
  expect_clean(the_minuet(), [pass(:left, bar, bar)])
}

test "nor is it after a break" {
  music = the_minuet()
  expect music.report(music.play(:left, 1, 6) + music.play(:left, 7, 7, 1m)).ends_with("6L *7L")
}

// The left hand's three chords have the same keys as bars 2 to 4.
fn four_like_chords() -> Music {
  Music { notes: marked(right: "- | CE | - | -", left: "CE | - | CE | CE"), unit: 1200ms }
}

test "one hand's whole part stays where it is, though it spells the set bars" {
  music = four_like_chords().with_set(2, 4)
  expect music.report(music.play(:left, 1, 4)) == "*1 3 4"
}

// One hand doesn't count out a rest that's long enough to begin a drill's pass, which comes first.
fn without_long_rests(
  edit rng: random.Rng,
  notes: [WrittenNote],
  start: Duration = 0s,
) -> List<Press> {
  unit = [30ms, 100ms, 200ms, 400ms][rng.below(4)]
  var presses = List<Press>(), time = start
  for index, note in notes {
    if index > 0 {
      time += min(unit * (note.onset - notes[index - 1].onset), 1999ms)
    }

    presses.push(Press { key: note.key, time })
  }

  presses
}

test "steady playing gets no wait, from any bar, with any hands and any bars set" (seed: u64) {
  var rng = random.new(seed)
  piece = any_score(edit rng)
  set = if rng.chance(0.5) { any_bars(edit rng, piece) } else { none }
  earlier = if rng.chance(0.2) { any_playing(edit rng, piece) } else { [] }
  start = (earlier.last()?.time else 0s) + 30s
  for _ in 0..5 {
    part = any_part(edit rng, piece)
    presses = without_long_rests(edit rng, in_bars(part, any_bars(edit rng, part)), start)
    reports = follow(piece, earlier + presses, set)
    expect not reports.any(report => report.notes[0].time >= start and has_wait(report))
  }
}

test "no set bars change the reports of a whole part that's played steadily" (seed: u64) {
  var rng = random.new(seed)
  piece = any_score(edit rng)
  presses = without_long_rests(edit rng, any_part(edit rng, piece))
  for _ in 0..5 {
    expect follow(piece, presses, any_bars(edit rng, piece)) == follow(piece, presses)
  }
}

test "a stop in the first chord is still reported, once the playing only fits there" {
  music = the_minuet()
  presses = music.play(:left, 7, 7) + music.play(:left, 1, 2, 1200ms)[3..]
  expect music.report(presses) == "*1L~1.2s@0 2L"
}

test "a long passage isn't put at an opening that only differs in having a block chord" {
  var rng = random.new(1)
  tune = List.filled_by(200, _ => "{Char("cdefgab"[rng.below(7)])}").join(" ")
  music = Music { notes: written("CE {tune} | A | C E {tune} | B"), unit: 500ms }
  expect music.report(music.play(:both, 3, 3)) == "*3"
}
