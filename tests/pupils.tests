// Measures how well simulated pupils are followed. Some slips have a likelier explanation than the
// true one, so these tests set a floor on the share that's right. Their seeds are fixed.

import random
import ../src/keys { Key }
import ../src/midi { Press }
import ../src/score { WrittenNote }
import ./helpers/music { Hands, Music }
import ./helpers/pieces { the_minuet, the_ode }
import ./helpers/samples { for_hand }

const bar_count = 16
const scale: List<Key> = [60, 62, 64, 65, 67, 69, 71, 72, 74, 76, 77, 79]
const triads: List<List<Key>> = [[48, 52, 55], [48, 53, 57], [47, 50, 55], [45, 48, 52]]

// A tune that moves by small steps, in quavers and crotchets, over block or broken chords.
fn compose(edit rng: random.Rng) -> Music {
  var right = List<WrittenNote>(), left = List<WrittenNote>(), degree = 4
  for bar in 1..=bar_count {
    triad = triads[rng.below(triads.size)]
    is_broken = rng.chance(0.5)
    for quaver in 0..8 {
      onset = 8 * (bar - 1) + quaver
      if quaver % 2 == 0 or rng.chance(0.3) {
        degree = (degree + rng.below(5) - 2).clamp(0, scale.size - 1)
        right.push(WrittenNote { bar, onset, key: scale[degree] })
      }

      if is_broken {
        left.push(WrittenNote { bar, onset, key: triad[[0, 2, 1, 2][quaver % 4]] })
      } else if quaver % 4 == 0 {
        for key in triad { left.push(WrittenNote { bar, onset, key }) }
      }
    }
  }

  Music { notes: for_hand(:right, right) + for_hand(:left, left) }
}

// The costs were tuned on drawn tunes. A bar's length is in quavers.
table Tune   | bar_length: Int {
  drawn      | 8
  minuet     | 6
  ode_to_joy | 8
}

fn music_of(edit rng: random.Rng, tune: Tune) -> Music {
  match tune {
    :drawn => compose(edit rng)
    :minuet => the_minuet()
    :ode_to_joy => the_ode()
  }
}

// The notes that the follower is given. Only `marked` says which hand plays what.
type Supplied = both | right | left | marked

fn score_of(music: Music, supplied: Supplied) -> Music {
  match supplied {
    :both => music.unmarked()
    :right => music.unmarked(:right)
    :left => music.unmarked(:left)
    :marked => music
  }
}

// The chance of each kind of slip at each note, and of going back at each quaver. A pupil who
// `changes` hands chooses them afresh on going back, and now and then at a bar line.
data Pupil { slips: F64 = 0.0, restarts: F64 = 0.0, hands: Hands = :both, changes: Bool = false }

// A press, and the bar and the hands that the pupil meant it for.
data Intent { press: Press, bar: Int, hands: Hands }

data Practice { presses: List<Intent> = [], restarts: Int = 0 }

fn practice(edit rng: random.Rng, music: Music, length: Int, pupil: Pupil) -> Practice {
  var done = Practice {}, time = 0s, onset = 0, hands = pupil.hands
  while onset < length * bar_count {
    chord = music.notes.filter(note => note.onset == onset and hands.plays(note))
    for index, key in strike(edit rng, chord, pupil) {
      done.presses.push(Intent {
        press: Press { key, time: time + 12ms * index },
        bar: 1 + onset / length,
        hands,
      })
    }

    time += 1ms * (270 + rng.below(60))
    if onset % length >= 2 and rng.chance(pupil.restarts) {
      onset = length * max(onset / length - [0, 0, 1, 3][rng.below(4)], 0)
      time += 1ms * (300 + rng.below(2000))
      done.restarts += 1
      if pupil.changes { hands = Hands.all[rng.below(3)] }
    } else {
      onset += 1
      if pupil.changes and onset % (4 * length) == 0 and rng.chance(0.3) {
        hands = Hands.all[rng.below(3)]
      }
    }
  }

  done
}

fn strike(edit rng: random.Rng, chord: [WrittenNote], pupil: Pupil) -> List<Key> {
  var keys = List<Key>()
  for note in chord {
    if rng.chance(pupil.slips) { continue }
    neighbor = Key(Int(note.key) + [-2, -1, 1, 2][rng.below(4)])
    keys.push(if rng.chance(pupil.slips) { neighbor } else { note.key })
    if rng.chance(pupil.slips) { keys.push(neighbor) }
  }

  rng.shuffle(edit keys)
  keys
}

data Totals {
  presses: Int = 0,
  in_wrong_bar: Int = 0,
  restarts: Int = 0,
  miscounted_jumps: Int = 0,
  attempts: Int = 0,
  with_wrong_hands: Int = 0,
}

fn measure(
  pupil: Pupil,
  tune: Tune = :drawn,
  supplied: Supplied = :both,
  first_seed: u64 = 0,
  count: u64 = 20,
) -> Totals {
  var total = Totals {}
  for seed in first_seed..first_seed + count {
    var rng = random.new(seed)
    music = music_of(edit rng, tune)
    Practice { presses, restarts } = practice(edit rng, music, tune.bar_length, pupil)
    reports = score_of(music, supplied).follow(presses.map(each => each.press))

    bars = reports.flat_map(report => report.notes.map(_ => report.bar))
    for index, press in presses {
      if bars[index] != press.bar { total.in_wrong_bar += 1 }
    }

    // Each hand has notes of its own in every bar of these pieces.
    var first = 0
    for report in reports {
      if report.resting != presses[first].hands.resting { total.with_wrong_hands += 1 }
      first += report.notes.size
    }

    total.attempts += reports.size
    jumps = reports.count(report => report.arrival is :jumped_back(_))
    total.presses += presses.size
    total.restarts += restarts
    total.miscounted_jumps += (jumps - restarts).abs()
  }

  total
}

test "on drawn tunes, a pupil who only restarts is followed exactly" {
  total = measure(Pupil { restarts: 0.03 })
  expect total.restarts > 50 and total.in_wrong_bar == 0 and total.miscounted_jumps == 0
}

test "on drawn tunes, a pupil who slips on one note in five is hardly ever lost" {
  total = measure(Pupil { slips: 0.07, restarts: 0.03 })
  expect total.in_wrong_bar * 200 <= total.presses
  expect total.miscounted_jumps * 10 <= total.restarts
}

test "on drawn tunes, one hand alone is mostly followed" {
  total = measure(Pupil { slips: 0.01, restarts: 0.03, hands: each(Hands.right, Hands.left) })
  expect total.in_wrong_bar * 10 <= total.presses
}

// Measures pupils without slips, and pupils with them. The costs weren't tuned on these seeds.
fn survey(tune: Tune, supplied: Supplied, pupil: Pupil) -> (Totals, Totals) {
  careful = Pupil { ..pupil, restarts: 0.03 }
  (
    measure(careful, tune, supplied, first_seed: 1000, count: 50),
    measure(Pupil { ..careful, slips: 0.07 }, tune, supplied, first_seed: 2000, count: 50),
  )
}

fn percent(some_of: Int, all: Int) -> Int { (100 * some_of).ceil_div(all) }

// Returns the percentages of notes in the wrong bar without slips and with them, and of jumps that
// are miscounted with them, each rounded up.
fn misses_in(careful: Totals, slipping: Totals) -> (Int, Int, Int) {
  (
    percent(careful.in_wrong_bar, careful.presses),
    percent(slipping.in_wrong_bar, slipping.presses),
    percent(slipping.miscounted_jumps, slipping.restarts),
  )
}

fn misses(tune: Tune, hands: Hands, supplied: Supplied) -> (Int, Int, Int) {
  (careful, slipping) = survey(tune, supplied, Pupil { hands })
  misses_in(careful, slipping)
}

// README.md gives these figures, so change the two together.
test misses {
  :drawn, :both, :both        => (0, 1, 2)
  :drawn, :right, :both       => (4, 10, 52)
  :drawn, :left, :both        => (9, 10, 33)
  :drawn, :right, :right      => (1, 3, 22)
  :drawn, :left, :left        => (3, 3, 16)
  :minuet, :both, :both       => (0, 1, 6)
  :minuet, :right, :both      => (49, 45, 33)
  :minuet, :left, :both       => (10, 29, 79)
  :minuet, :right, :right     => (1, 2, 20)
  :minuet, :left, :left       => (2, 5, 50)
  :ode_to_joy, :both, :both   => (2, 3, 8)
  :ode_to_joy, :right, :both  => (6, 13, 53)
  :ode_to_joy, :left, :both   => (68, 77, 63)
  :ode_to_joy, :right, :right => (3, 8, 27)
  :ode_to_joy, :left, :left   => (34, 42, 60)
}

// The same for a marked score, and then the percentages of attempts whose resting hand is wrong,
// without slips and with them. With no `hands`, the pupil changes them.
fn marked_misses(tune: Tune, hands: Hands?) -> ((Int, Int, Int), (Int, Int)) {
  pupil = if hands is some(kept) { Pupil { hands: kept } } else { Pupil { changes: true } }
  (careful, slipping) = survey(tune, :marked, pupil)
  (
    misses_in(careful, slipping),
    (
      percent(careful.with_wrong_hands, careful.attempts),
      percent(slipping.with_wrong_hands, slipping.attempts),
    ),
  )
}

// README.md gives these figures too.
test marked_misses {
  :drawn, :both       => ((0, 1, 2), (0, 0))
  :drawn, :right      => ((1, 3, 22), (0, 0))
  :drawn, :left       => ((3, 3, 16), (0, 0))
  :drawn, none        => ((1, 2, 12), (2, 2))
  :minuet, :both      => ((0, 1, 6), (0, 1))
  :minuet, :right     => ((1, 2, 20), (0, 0))
  :minuet, :left      => ((2, 5, 50), (0, 0))
  :minuet, none       => ((1, 2, 24), (1, 3))
  :ode_to_joy, :both  => ((2, 3, 8), (0, 0))
  :ode_to_joy, :right => ((3, 8, 27), (0, 0))
  :ode_to_joy, :left  => ((34, 42, 60), (1, 1))
  :ode_to_joy, none   => ((5, 13, 31), (2, 4))
}
