// Measures how well simulated pupils are followed. Some slips have a likelier explanation than the
// true one, so these tests set a floor on the share that's right. Their seeds are fixed.

import random
import ../follower { Follower, default_settings }
import ../src/keys { Key }
import ../src/reports { BarReport }
import ../src/score { WrittenNote }

const bar_count = 16
const scale: List<Key> = [60, 62, 64, 65, 67, 69, 71, 72, 74, 76, 77, 79]
const triads: List<List<Key>> = [[48, 52, 55], [48, 53, 57], [47, 50, 55], [45, 48, 52]]

// A tune that moves by small steps, in quavers and crotchets, over block or broken chords.
fn compose(edit rng: random.Rng) -> List<WrittenNote> {
  var notes = List<WrittenNote>(), degree = 4
  for bar in 0..bar_count {
    triad = triads[rng.below(triads.size)]
    is_broken = rng.chance(0.5)
    for quaver in 0..8 {
      onset = 8 * bar + quaver
      if quaver % 2 == 0 or rng.chance(0.3) {
        degree = (degree + rng.below(5) - 2).clamp(0, scale.size - 1)
        notes.push(WrittenNote { bar, onset, key: scale[degree] })
      }

      if is_broken {
        notes.push(WrittenNote { bar, onset, key: triad[[0, 2, 1, 2][quaver % 4]] })
      } else if quaver % 4 == 0 {
        for key in triad { notes.push(WrittenNote { bar, onset, key }) }
      }
    }
  }

  notes
}

// The chance of each kind of slip at each note, and of going back at each quaver.
data Pupil { slips: F64 = 0.0, restarts: F64 = 0.0, lowest_key: Key = 0, highest_key: Key = 127 }

// A press, and the onset that the pupil meant it for.
data Intent { key: Key, time: Duration, onset: Int }

data Practice { presses: List<Intent> = [], restarts: Int = 0 }

fn practice(edit rng: random.Rng, piece: [WrittenNote], pupil: Pupil) -> Practice {
  var done = Practice {}, time = 0s, onset = 0
  while onset < 8 * bar_count {
    for index, key in strike(edit rng, piece.filter(note => note.onset == onset), pupil) {
      done.presses.push(Intent { key, time: time + 12ms * index, onset })
    }

    time += 1ms * (270 + rng.below(60))
    if onset % 8 >= 2 and rng.chance(pupil.restarts) {
      onset = 8 * max(onset / 8 - [0, 0, 1, 3][rng.below(4)], 0)
      time += 1ms * (300 + rng.below(2000))
      done.restarts += 1
    } else {
      onset += 1
    }
  }

  done
}

fn strike(edit rng: random.Rng, chord: [WrittenNote], pupil: Pupil) -> List<Key> {
  var keys = List<Key>()
  for note in chord {
    if not pupil.lowest_key <= note.key <= pupil.highest_key or rng.chance(pupil.slips) { continue }
    neighbor = Key(Int(note.key) + [-2, -1, 1, 2][rng.below(4)])
    keys.push(if rng.chance(pupil.slips) { neighbor } else { note.key })
    if rng.chance(pupil.slips) { keys.push(neighbor) }
  }

  rng.shuffle(edit keys)
  keys
}

data Tally { presses: Int = 0, in_wrong_bar: Int = 0, restarts: Int = 0, miscounted_jumps: Int = 0 }

fn tally(pupil: Pupil) -> Tally {
  var total = Tally {}
  for seed in 0..20 {
    var rng = random.new(seed)
    piece = compose(edit rng)
    Practice { presses, restarts } = practice(edit rng, piece, pupil)
    var follower = Follower.new(piece, default_settings()), reports = List<BarReport>()
    for press in presses {
      reports.append(follower.push([0x90, press.key, 80], press.time))
    }

    reports.append(follower.finish())

    bars = reports.flat_map(report => report.notes.map(_ => report.bar))
    for index, press in presses {
      if bars[index] != press.onset / 8 { total.in_wrong_bar += 1 }
    }

    jumps = reports.count(report => report.arrival is :jumped_back(_))
    total.presses += presses.size
    total.restarts += restarts
    total.miscounted_jumps += (jumps - restarts).abs()
  }

  total
}

test "a pupil who only restarts is followed exactly" {
  total = tally(Pupil { restarts: 0.03 })
  expect total.restarts > 50 and total.in_wrong_bar == 0 and total.miscounted_jumps == 0
}

test "a pupil who slips on one note in five is hardly ever lost" {
  total = tally(Pupil { slips: 0.07, restarts: 0.03 })
  expect total.in_wrong_bar * 200 <= total.presses
  expect total.miscounted_jumps * 10 <= total.restarts
}

test "one hand alone is mostly followed" {
  (lowest_key, highest_key) = each((Key(60), Key(127)), (Key(0), Key(59)))
  total = tally(Pupil { slips: 0.01, restarts: 0.03, lowest_key, highest_key })
  expect total.in_wrong_bar * 10 <= total.presses
}
