// One hand's short pass is often cheapest to follow as both hands', with the other's notes left
// out. Its reports then find that hand resting, so those notes mustn't count against the reading.

import ./keys { Key }
import ./parts { Parts }
import ./score { Chord, Hand }

// A hand that hasn't been heard since a jump back to the onset `since`, and how many notes of its
// own it has had, up to and including the latest chord.
pub data Silence { hand: Hand, since: Size, notes: Size = 0 }

// Returns none unless the first press after a jump back leaves a hand silent.
pub fn Silence.begun_by(parts: Parts, chord: Chord, key: Key) -> Silence? {
  hand = try Hand.all.first_where(
    each => parts.can_rest(each) and parts.without(each).has_key(chord.onset, key)
  )
  Silence { hand, since: chord.onset }.reaching(parts, chord)
}

// Returns none if this press is the silent hand's.
pub fn Silence.after(self, parts: Parts, chord: Chord, key: Key) -> Silence? {
  if chord.keys.has(key) and not parts.without(@hand).has_key(chord.onset, key) { return none }
  @reaching(parts, chord)
}

fn Silence.reaching(self, parts: Parts, chord: Chord) -> Silence {
  others = parts.without(@hand).notes_between(@since, chord.onset)
  notes = Size.of(parts.whole.notes_between(@since, chord.onset) - others)
    else panic("a part has no note that the whole lacks")
  Silence { ..self, notes }
}
