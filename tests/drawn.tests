// Draws pieces for the other tests, and follows a playing of one.

import random
import ../follower { Follower, default_settings }
import ../src/keys { Key }
import ../src/midi { Press }
import ../src/reports { BarReport }
import ../src/score { WrittenNote }

// With so few keys, chords and whole bars are often alike.
const few_keys: List<Key> = [0, 60, 63, 64, 127]

pub fn any_piece(edit rng: random.Rng) -> List<WrittenNote> {
  choices = rng.sample(few_keys, rng.below(few_keys.size) + 1)
  var notes = List<WrittenNote>(), bar = rng.below(2), onset = rng.below(3)
  for _ in 0..rng.below(30) + 1 {
    for key in rng.sample(choices, rng.below(choices.size) + 1) {
      notes.push(WrittenNote { bar, onset, key })
    }

    onset += rng.below(4) + 1
    if rng.chance(0.3) { bar += rng.below(2) + 1 }
  }

  notes
}

pub fn follow(piece: [WrittenNote], presses: [Press]) -> List<BarReport> {
  var follower = Follower.new(piece, default_settings()), reports = List<BarReport>()
  for press in presses {
    reports.append(follower.push([0x90, press.key, 80], press.time))
  }

  reports + follower.finish()
}
