// Draws pieces and playing for the tests.

import random
import ../../src/keys { Key }
import ../../src/midi { Press }
import ../../src/score { Hand, WrittenNote }
import ../../src/set_bars { SetBars }

// With so few keys, chords and whole bars are often alike.
const few_keys: List<Key> = [0, 60, 63, 64, 127]

pub fn any_piece(edit rng: random.Rng) -> List<WrittenNote> {
  choices = rng.sample(few_keys, rng.below(few_keys.size) + 1)
  var notes = List<WrittenNote>(), bar = rng.below(2), onset = rng.below(3)
  for _ in 0..rng.below(30) + 1 {
    for key in rng.sample(choices, rng.below(choices.size) + 1) {
      notes.push(WrittenNote { bar, onset, key })
    }

    onset += rng.below(4) + 1
    if rng.chance(0.3) { bar += rng.below(2) + 1 }
  }

  notes
}

// Some bars are one hand's alone, and some keys are in both hands.
pub fn any_marked_piece(edit rng: random.Rng) -> List<WrittenNote> {
  var notes = List<WrittenNote>()
  for bar in any_piece(edit rng).chunks_by(note => note.bar) {
    right_share = [0.0, 0.5, 0.5, 1.0][rng.below(4)]
    for note in bar {
      hand: Hand = if rng.chance(right_share) { :right } else { :left }
      hands: List<Hand> = if rng.chance(0.1) { Hand.all } else { [hand] }
      notes.append(hands.map(each => WrittenNote { ..note, hand: each }))
    }
  }

  notes
}

// Returns what's played while this hand rests, or while neither does, with no marks.
pub fn played_without(resting: Hand?, marked: [WrittenNote]) -> List<WrittenNote> {
  notes = marked.filter(note => note.hand != resting)
  Set.of(notes.map(note => WrittenNote { ..note, hand: none })).keys()
}

pub fn any_score(edit rng: random.Rng) -> List<WrittenNote> {
  if rng.chance(0.7) { any_marked_piece(edit rng) } else { any_piece(edit rng) }
}

pub fn in_bars(notes: [WrittenNote], bars: SetBars) -> List<WrittenNote> {
  notes.filter(note => bars.first <= note.bar <= bars.last)
}

// Returns the notes of both hands or of either, with no marks.
pub fn any_part(edit rng: random.Rng, piece: [WrittenNote]) -> List<WrittenNote> {
  if piece[0].hand is none { return copy piece }
  parts = [none, Hand.left, Hand.right].map(resting => played_without(resting, piece))
  rng.choice(parts.filter(part => not part.is_empty())) else panic("there are no notes")
}

pub fn any_bars(edit rng: random.Rng, notes: [WrittenNote]) -> SetBars {
  (a, b) = (notes[rng.below(notes.size)].bar, notes[rng.below(notes.size)].bar)
  SetBars { first: min(a, b), last: max(a, b) }
}

const gaps: List<Duration> = [0s, 5ms, 70ms, 71ms, 400ms, 2s, 29s]

pub fn any_gap(edit rng: random.Rng) -> Duration { gaps[rng.below(gaps.size)] }

// Plays the notes as they're listed, with any gap after each.
pub fn in_any_time(
  edit rng: random.Rng,
  notes: [WrittenNote],
  start: Duration = 0s,
) -> List<Press> {
  var presses = List<Press>(), time = start
  for note in notes {
    presses.push(Press { key: note.key, time })
    time += any_gap(edit rng)
  }

  presses
}

// Plays steadily at any tempo, but doesn't count out a rest that's long enough to begin a drill's
// pass, since a drill would come first.
pub fn without_long_rests(
  edit rng: random.Rng,
  notes: [WrittenNote],
  start: Duration = 0s,
) -> List<Press> {
  unit = [30ms, 100ms, 200ms, 400ms][rng.below(4)]
  var presses = List<Press>(), time = start
  for index, note in notes {
    if index > 0 {
      time += min(unit * (note.onset - notes[index - 1].onset), 1999ms)
    }

    presses.push(Press { key: note.key, time })
  }

  presses
}

// Plays runs of the piece from anywhere, with stray notes, dropped notes and breaks.
pub fn any_playing(edit rng: random.Rng, piece: [WrittenNote]) -> List<Press> {
  var presses = List<Press>(), time = 0s, at = 0
  for _ in 0..rng.below(60) {
    if rng.chance(0.15) { at = rng.below(piece.size) }
    time += if rng.chance(0.03) { 30s } else { any_gap(edit rng) }
    key = if rng.chance(0.2) { Key(rng.below(128)) } else { piece[at].key }
    presses.push(Press { key, time })
    at = (at + rng.below(3)) % piece.size
  }

  presses
}
