// The piece as it's written, and what's left of it when either hand rests.

import ./keys { Key }
import ./score { BadScore, Hand, Score, WrittenNote, can_be_followed }

// A hand has no part if none of the notes is marked as its.
pub type Parts { pub readonly whole: Score, left: Score?, right: Score? }
  claim lies_within(@left, @whole) and lies_within(@right, @whole)

spec fn lies_within(part: Score?, whole: Score) -> Bool {
  if part is some(score) {
    every chord in score.chords { whole.has_chord(chord.bar, chord.onset) }
  }
}

pub spec fn are_marked_alike(notes: [WrittenNote]) -> Bool {
  (every note in notes { note.hand is none }) or every note in notes { note.hand is not none }
}

// Whether the whole has just these notes, and each part has just those that are marked for it.
pub spec fn Parts.has_just(self, notes: [WrittenNote]) -> Bool {
  @whole.has_just(notes) and is_part_of(@left, notes, :left) and is_part_of(@right, notes, :right)
}

spec fn is_part_of(part: Score?, notes: [WrittenNote], hand: Hand) -> Bool {
  (part is none) == (every note in notes { note.hand != hand })
    and if part is some(score) {
      every note: WrittenNote { score.has_note(note) == is_marked_for(hand, note, notes) }
    }
}

pub spec fn is_marked_for(hand: Hand, note: WrittenNote, notes: [WrittenNote]) -> Bool {
  any each in notes { each == WrittenNote { ..note, hand } }
}

pub fn Parts.new(notes: [WrittenNote]) -> Parts fails BadScore {
  claim succeeds == (can_be_followed(notes) and are_marked_alike(notes))
  claim if succeeds { result.has_just(notes) }

  if notes.any(note => note.hand is not none)
      and notes.first_where(note => note.hand is none) is some(unmarked) {
    fail :partly_marked(unmarked.onset)
  }

  (whole, left, right) = (Score.new(notes), part_of(notes, :left), part_of(notes, :right))

  // Each chord of a part has a key, which the whole has too.
  proof part_lies_within(left, whole, notes, :left)
  proof part_lies_within(right, whole, notes, :right)  // So it is for this hand.
  Parts { whole, left, right }
}

proof fn part_lies_within(part: Score?, whole: Score, notes: [WrittenNote], hand: Hand) {
  require whole.has_just(notes) and is_part_of(part, notes, hand)
  claim lies_within(part, whole)

  if part is some(score) {
    prove every chord in score.chords { whole.has_chord(chord.bar, chord.onset) } by {
      prove every key: Key {
        note = WrittenNote { bar: chord.bar, onset: chord.onset, key }
        if chord.keys.has(key) { score.has_note(note) and whole.has_note(note) }
      }
    }
  }
}

fn part_of(notes: [WrittenNote], hand: Hand) -> Score? fails BadScore {
  claim if can_be_followed(notes) { succeeds }
  claim if succeeds { is_part_of(result, notes, hand) }

  marked = notes.filter(note => note.hand == hand)
  if marked.is_empty() { none } else { Score.new(marked) }
}

// Whether the other hand has a part to play while this one rests.
pub fn Parts.can_rest(self, hand: Hand) -> Bool {
  match hand {
    :left => @right is not none
    :right => @left is not none
  }
}

// Returns the other hands that could rest in place of this one. A none stands for neither.
pub fn Parts.others(self, resting: Hand?) -> List<Hand?> {
  claim not result.has(resting)

  var others = List<Hand?>()
  if resting is not none { others.push(none) }
  for hand in Hand.all {
    if resting != hand and @can_rest(hand) { others.push(hand) }
  }

  others
}

// Returns what there is to play while this hand rests, or while neither does.
pub fn Parts.without(self, resting: Hand?) -> read Score {
  if resting == :left and @right is some(part) { return part }
  if resting == :right and @left is some(part) { return part }
  @whole
}

// Returns where a chord of what's played is in the whole score.
pub fn Parts.in_whole(self, resting: Hand?, index: Size) -> Size {
  require index < @without(resting).chords.size
  claim result < @whole.chords.size and if resting is none { result == index }

  if resting is none { index } else { @whole.first_from(@without(resting).chords[index].onset) }
}

// Returns the onset from which any hands would carry on, once the chords before `next` have been
// played. If those end their bar, so does whatever the resting hand has left in it.
pub fn Parts.next_onset(self, resting: Hand?, next: Size) -> Int {
  require next <= @without(resting).chords.size

  part = @without(resting)
  last = Size.of(next - 1) else return 0
  if not part.ends_bar(last) { return part.chords[next].onset }
  @whole.chords[@whole.bar_end(@in_whole(resting, last))].onset + 1
}

pub fn Parts.chord_count(self) -> Int {
  @whole.chords.size + (@left?.chords.size else 0) + (@right?.chords.size else 0)
}
