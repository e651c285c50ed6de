// Measures how well simulated pupils are followed. Some slips have a likelier explanation than the
// true one, so these tests set a floor on the share that's right. Their seeds are fixed.

import random
import ../follower { Follower, default_settings }
import ../src/keys { Key }
import ../src/reports { BarReport }
import ../src/score { WrittenNote }
import ./pieces { Piece, minuet, ode_to_joy }

const bar_count = 16
const scale: List<Key> = [60, 62, 64, 65, 67, 69, 71, 72, 74, 76, 77, 79]
const triads: List<List<Key>> = [[48, 52, 55], [48, 53, 57], [47, 50, 55], [45, 48, 52]]

// A tune that moves by small steps, in quavers and crotchets, over block or broken chords.
fn compose(edit rng: random.Rng) -> Piece {
  var right = List<WrittenNote>(), left = List<WrittenNote>(), degree = 4
  for bar in 0..bar_count {
    triad = triads[rng.below(triads.size)]
    is_broken = rng.chance(0.5)
    for quaver in 0..8 {
      onset = 8 * bar + quaver
      if quaver % 2 == 0 or rng.chance(0.3) {
        degree = (degree + rng.below(5) - 2).clamp(0, scale.size - 1)
        right.push(WrittenNote { bar, onset, key: scale[degree] })
      }

      if is_broken {
        left.push(WrittenNote { bar, onset, key: triad[[0, 2, 1, 2][quaver % 4]] })
      } else if quaver % 4 == 0 {
        for key in triad { left.push(WrittenNote { bar, onset, key }) }
      }
    }
  }

  Piece { bar_length: 8, right, left }
}

// The costs were tuned on drawn tunes.
type Music = drawn | minuet | ode_to_joy

fn piece_of(edit rng: random.Rng, music: Music) -> Piece {
  match music {
    :drawn => compose(edit rng)
    :minuet => minuet()
    :ode_to_joy => ode_to_joy()
  }
}

type Hands = both | right | left

fn notes_for(piece: Piece, hands: Hands) -> List<WrittenNote> {
  match hands {
    :both => piece.right + piece.left
    :right => piece.right
    :left => piece.left
  }
}

// The chance of each kind of slip at each note, and of going back at each quaver.
data Pupil { slips: F64 = 0.0, restarts: F64 = 0.0, hands: Hands = :both }

// A press, and the onset that the pupil meant it for.
data Intent { key: Key, time: Duration, onset: Int }

data Practice { presses: List<Intent> = [], restarts: Int = 0 }

fn practice(edit rng: random.Rng, piece: Piece, pupil: Pupil) -> Practice {
  notes = notes_for(piece, pupil.hands)
  length = piece.bar_length
  var done = Practice {}, time = 0s, onset = 0
  while onset < length * bar_count {
    for index, key in strike(edit rng, notes.filter(note => note.onset == onset), pupil) {
      done.presses.push(Intent { key, time: time + 12ms * index, onset })
    }

    time += 1ms * (270 + rng.below(60))
    if onset % length >= 2 and rng.chance(pupil.restarts) {
      onset = length * max(onset / length - [0, 0, 1, 3][rng.below(4)], 0)
      time += 1ms * (300 + rng.below(2000))
      done.restarts += 1
    } else {
      onset += 1
    }
  }

  done
}

fn strike(edit rng: random.Rng, chord: [WrittenNote], pupil: Pupil) -> List<Key> {
  var keys = List<Key>()
  for note in chord {
    if rng.chance(pupil.slips) { continue }
    neighbor = Key(Int(note.key) + [-2, -1, 1, 2][rng.below(4)])
    keys.push(if rng.chance(pupil.slips) { neighbor } else { note.key })
    if rng.chance(pupil.slips) { keys.push(neighbor) }
  }

  rng.shuffle(edit keys)
  keys
}

data Tally { presses: Int = 0, in_wrong_bar: Int = 0, restarts: Int = 0, miscounted_jumps: Int = 0 }

// `supplied` is the hands whose notes the follower is given.
fn tally(
  pupil: Pupil,
  music: Music = :drawn,
  supplied: Hands = :both,
  first_seed: u64 = 0,
  count: u64 = 20,
) -> Tally {
  var total = Tally {}
  for seed in first_seed..first_seed + count {
    var rng = random.new(seed)
    piece = piece_of(edit rng, music)
    Practice { presses, restarts } = practice(edit rng, piece, pupil)
    var follower = Follower.new(notes_for(piece, supplied), default_settings())
    var reports = List<BarReport>()
    for press in presses {
      reports.append(follower.push([0x90, press.key, 80], press.time))
    }

    reports.append(follower.finish())

    bars = reports.flat_map(report => report.notes.map(_ => report.bar))
    for index, press in presses {
      if bars[index] != press.onset / piece.bar_length { total.in_wrong_bar += 1 }
    }

    jumps = reports.count(report => report.arrival is :jumped_back(_))
    total.presses += presses.size
    total.restarts += restarts
    total.miscounted_jumps += (jumps - restarts).abs()
  }

  total
}

test "on drawn tunes, a pupil who only restarts is followed exactly" {
  total = tally(Pupil { restarts: 0.03 })
  expect total.restarts > 50 and total.in_wrong_bar == 0 and total.miscounted_jumps == 0
}

test "on drawn tunes, a pupil who slips on one note in five is hardly ever lost" {
  total = tally(Pupil { slips: 0.07, restarts: 0.03 })
  expect total.in_wrong_bar * 200 <= total.presses
  expect total.miscounted_jumps * 10 <= total.restarts
}

test "on drawn tunes, one hand alone is mostly followed" {
  total = tally(Pupil { slips: 0.01, restarts: 0.03, hands: each(Hands.right, Hands.left) })
  expect total.in_wrong_bar * 10 <= total.presses
}

// Returns the percentages of notes in the wrong bar without slips and with them, and of jumps that
// are miscounted with them, each rounded up. The costs weren't tuned on these seeds.
fn misses(music: Music, hands: Hands, supplied: Hands) -> (Int, Int, Int) {
  careful = tally(Pupil { restarts: 0.03, hands }, music, supplied, first_seed: 1000, count: 50)
  slipping = tally(
    Pupil { slips: 0.07, restarts: 0.03, hands },
    music,
    supplied,
    first_seed: 2000,
    count: 50,
  )
  (
    (100 * careful.in_wrong_bar).ceil_div(careful.presses),
    (100 * slipping.in_wrong_bar).ceil_div(slipping.presses),
    (100 * slipping.miscounted_jumps).ceil_div(slipping.restarts),
  )
}

// README.md gives these figures, so change the two together.
test misses {
  :drawn, :both, :both        => (0, 1, 2)
  :drawn, :right, :both       => (4, 10, 52)
  :drawn, :left, :both        => (9, 10, 33)
  :drawn, :right, :right      => (1, 3, 22)
  :drawn, :left, :left        => (4, 3, 17)
  :minuet, :both, :both       => (0, 1, 6)
  :minuet, :right, :both      => (49, 45, 33)
  :minuet, :left, :both       => (9, 29, 79)
  :minuet, :right, :right     => (1, 2, 20)
  :minuet, :left, :left       => (2, 5, 50)
  :ode_to_joy, :both, :both   => (2, 3, 8)
  :ode_to_joy, :right, :both  => (6, 13, 53)
  :ode_to_joy, :left, :both   => (69, 77, 62)
  :ode_to_joy, :right, :right => (3, 7, 26)
  :ode_to_joy, :left, :left   => (34, 42, 61)
}
