// Says which hand rested in an attempt, from the notes that were matched in it and beside it.

import ./parts { Parts }
import ./reports { BarReport }
import ./score { Hand }
import ./truth { are_one_hands_bars, matches_its_whole_bar }

// Returns the hands that have none of their own notes matched in this attempt.
pub fn silent_hands(parts: Parts, report: BarReport) -> List<Hand> {
  Hand.all.filter(hand => parts.can_rest(hand) and is_silent(parts, hand, report))
}

// A note is a hand's own if it's missing from the part that's left when that hand rests.
fn is_silent(parts: Parts, hand: Hand, report: BarReport) -> Bool {
  part = parts.without(hand)
  report.notes.all(note => note.verdict is :extra or part.has_key(note.onset, note.key))
}

// Whether this hand has notes of its own in the bar, and the other has something to play there.
fn can_rest_in(parts: Parts, hand: Hand, bar: Int) -> Bool {
  part = parts.without(hand)
  part.find_bar(bar) is not none and parts.whole.chords_in(bar).any(chord => {
    chord.keys.list().any(key => not part.has_key(chord.onset, key))
  })
}

pub spec fn has_part_in(parts: Parts, resting: Hand, bar: Int) -> Bool {
  parts.can_rest(resting) and any chord in parts.without(resting).chords { chord.bar == bar }
}

// Returns the hands that rest in this attempt if its neighbors allow it.
fn missing_hands(parts: Parts, report: BarReport) -> List<Hand> {
  claim every hand in result { has_part_in(parts, hand, report.bar) }
  claim if matches_its_whole_bar(report, parts.whole) { result.is_empty() }

  silent_hands(parts, report).filter(hand => can_rest_in(parts, hand, report.bar))
}

// `before` is the hands that were silent in the previous attempt, and `next` is the following one.
// Wrong notes can leave both hands silent, and then it's the tracker's `guess` that decides.
pub fn resting_hand(
  parts: Parts,
  before: [Hand],
  report: BarReport,
  next: BarReport?,
  guess: Hand?,
) -> Hand? {
  claim if result is some(hand) { has_part_in(parts, hand, report.bar) }
  claim if matches_its_whole_bar(report, parts.whole) { result is none }

  hands = missing_hands(parts, report).filter(hand => rests(parts, hand, before, report, next))
  if guess is some(hand) and hands.has(hand) { hand } else { hands.first() }
}

fn rests(parts: Parts, hand: Hand, before: [Hand], report: BarReport, next: BarReport?) -> Bool {
  if was_silent(hand, before, report) { return true }
  if next is some(after) and after.arrival is :onward { return is_silent(parts, hand, after) }

  // The run ends here, so this is all of it unless it came onward.
  report.arrival is not :onward
}

fn was_silent(hand: Hand, before: [Hand], report: BarReport) -> Bool {
  report.arrival is :onward and before.has(hand)
}

// Whether `next` skips only bars that belong to a hand which is silent on both sides of them.
pub fn passes_bars(parts: Parts, report: BarReport, next: BarReport) -> Bool {
  claim if result {
    next.arrival is :skipped_ahead(_) and are_one_hands_bars(report.bar, next.bar, parts)
  }

  next.arrival is :skipped_ahead(_) and silent_hands(parts, report).any(hand => {
    is_silent(parts, hand, next) and not parts.without(hand).has_notes_between(report.bar, next.bar)
  })
}

// Whether this attempt's report depends on the rest of `next`, which is still under way.
pub fn are_in_doubt(parts: Parts, before: [Hand], report: BarReport, next: BarReport) -> Bool {
  claim if next.arrival is :onward and matches_its_whole_bar(report, parts.whole) { not result }

  if next.arrival is not :onward { return passes_bars(parts, report, next) }
  missing_hands(parts, report).any(hand => {
    is_silent(parts, hand, next) and not was_silent(hand, before, report)
  })
}
