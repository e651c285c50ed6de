// The written piece, as a row of chords.

import ./keys { Key, KeySet, no_keys }

pub type Hand = left | right

pub fn Hand.other(self) -> Hand {
  if self is :left { :right } else { :left }
}

// One key press that the score asks for. A tied note is written once.
pub data WrittenNote {
  // Bar numbers may have gaps, but can't fall as the piece goes on, so write any repeats out.
  bar: Int,
  // When the note is due, from the start of the piece, in any unit that's proportional to time.
  onset: Size,
  key: Key,
  // Mark every note, or none. A key that both hands have at one onset is written once for each.
  hand: Hand? = none,
}

// Why a score was refused. `bars_out_of_order` holds an onset at which the bar number falls, or
// that's in two bars. `partly_marked` holds the onset of a note that has no hand, though others do.
// `bad_set_bars` means that the first set bar is after the last, or that none of them has notes.
pub type BadScore = no_notes | bars_out_of_order(Size) | partly_marked(Size) | bad_set_bars

// All of the notes that are due at one time, even if there's only one.
pub data Chord {
  bar: Int,
  // How many bars with notes in them come before this one.
  bar_index: Size,
  starts_bar: Bool,
  // How many notes the chords before this one have.
  notes_before: Size,
  onset: Size,
  keys: KeySet,
}

pub type Score { pub readonly chords: List<Chord> }
  claim @chords.size > 0 and are_in_order(@chords)

spec fn are_in_order(chords: [Chord]) -> Bool {
  every index, chord in chords {
    chord.bar_index <= index
      and not chord.keys.is_empty()
      and (every earlier in chords[..index] { comes_before(earlier, chord) })
      and if index == 0 {
        chord.starts_bar and chord.bar_index == 0
      } else {
        follows(chords[index - 1], chord)
      }
  }
}

spec fn comes_before(earlier: Chord, chord: Chord) -> Bool {
  earlier.onset < chord.onset
    and if earlier.bar == chord.bar {
      earlier.bar_index == chord.bar_index and not chord.starts_bar
    } else {
      earlier.bar < chord.bar and earlier.bar_index < chord.bar_index
    }
}

spec fn follows(before: Chord, chord: Chord) -> Bool {
  chord.starts_bar == (chord.bar != before.bar)
    and chord.bar_index == before.bar_index + if chord.starts_bar { 1 } else { 0 }
}

spec fn has_note(chords: [Chord], note: WrittenNote) -> Bool {
  any chord in chords {
    chord.bar == note.bar and chord.onset == note.onset and chord.keys.has(note.key)
  }
}

pub spec fn Score.has_note(self, note: WrittenNote) -> Bool { has_note(@chords, note) }

pub spec fn Score.has_chord(self, bar: Int, onset: Int) -> Bool {
  any chord in @chords { chord.bar == bar and chord.onset == onset }
}

// Whether these are the same note, whichever hands they're marked for.
spec fn are_alike(a: WrittenNote, b: WrittenNote) -> Bool {
  a.bar == b.bar and a.onset == b.onset and a.key == b.key
}

pub spec fn is_among(note: WrittenNote, notes: [WrittenNote]) -> Bool {
  any each in notes { are_alike(each, note) }
}

// Whether the score has each of these notes, in its own bar, and no others.
pub spec fn Score.has_just(self, notes: [WrittenNote]) -> Bool {
  every note: WrittenNote { @has_note(note) == is_among(note, notes) }
}

// Whether there are notes, and none is due at or before one that's in an earlier bar.
pub spec fn can_be_followed(notes: [WrittenNote]) -> Bool {
  not notes.is_empty() and every note in notes {
    every other in notes {
      if other.bar < note.bar { other.onset < note.onset }
    }
  }
}

// The notes may be in any order. A key that two voices share at one onset is one note.
pub fn Score.new(notes: [WrittenNote]) -> Score fails BadScore {
  claim succeeds == can_be_followed(notes)
  claim if succeeds { result.has_just(notes) }

  var chords = List<Chord>()
  sorted = notes.sorted_by(each => each.onset)
  for index, note in sorted {
    invariant every each: WrittenNote { has_note(chords, each) == is_among(each, sorted[..index]) }
    invariant if index > 0 { chords.last()?.bar == sorted[index - 1].bar }

    add_note(edit chords, note)
  }

  if chords.is_empty() { fail :no_notes }
  Score { chords }
}

// Returns the first chord of the bar that this one is in.
pub fn Score.bar_start(self, index: Size) -> Size {
  require index < @chords.size
  claim result <= index and @chords[result].starts_bar and @chords[result].bar == @chords[index].bar

  var first = index
  while first > 0 and not @chords[first].starts_bar { first -= 1 }
  first
}

pub fn Score.ends_bar(self, index: Size) -> Bool {
  require index < @chords.size

  index + 1 == @chords.size or @chords[index + 1].starts_bar
}

// Returns the last chord of the bar that this one is in.
pub fn Score.bar_end(self, index: Size) -> Size {
  require index < @chords.size
  claim index <= result < @chords.size
  claim @ends_bar(result) and @chords[result].bar == @chords[index].bar

  @first_after_bar(@chords[index].bar) - 1
}

// Returns the first chord that's in a later bar than this, or else the number of chords.
pub fn Score.first_after_bar(self, bar: Int) -> Size {
  claim result <= @chords.size
  claim every index, chord in @chords { (index < result) == (chord.bar <= bar) }

  @chords.partition_point(chord => chord.bar <= bar)
}

// Returns how many notes come after this chord in its bar.
pub fn Score.rest_of_bar(self, index: Size) -> Size {
  require index < @chords.size

  last = @chords[@bar_end(index)]
  Size.of(last.notes_through() - @chords[index].notes_through())
    else panic("no score has 2^56 notes")
}

// Returns how many notes are due from the onset `first` to the onset `last`, including both.
pub fn Score.notes_between(self, first: Size, last: Size) -> Int {
  @notes_before(last + 1) - @notes_before(first)
}

fn Score.notes_before(self, onset: Int) -> Int {
  @chords.get(@first_from(onset) - 1)?.notes_through() else 0
}

fn Chord.notes_through(self) -> Int { @notes_before + @keys.count() }

// Returns the first chord of the bar with this number, or none if it has no notes.
pub fn Score.find_bar(self, bar: Int) -> Size? {
  claim match result {
    some(first) => first < @chords.size and @chords[first].bar == bar and @chords[first].starts_bar
    none => every chord in @chords { chord.bar != bar }
  }

  first = @chords.partition_point(chord => chord.bar < bar)
  if @chords.get(first)?.bar == bar { first } else { none }
}

pub fn Score.chords_in(self, bar: Int) -> [Chord] {
  claim every chord in result { @chords.has(chord) and chord.bar == bar }

  first = @find_bar(bar) else return []
  @chords[first..@bar_end(first) + 1]
}

// Whether a bar that's after `from` and before `to` has notes.
pub fn Score.has_notes_between(self, from: Int, to: Int) -> Bool {
  claim result == any chord in @chords { from < chord.bar < to }

  @chords.get(@first_after_bar(from)) is some(next) and next.bar < to
}

// Returns the first chord that's due at this onset or later, or else the number of chords.
pub fn Score.first_from(self, onset: Int) -> Size {
  claim result <= @chords.size
  claim every index, chord in @chords { (index < result) == (chord.onset < onset) }

  @chords.partition_point(chord => chord.onset < onset)
}

pub fn Score.has_key(self, onset: Size, key: Key) -> Bool {
  chord = @chords.get(@first_from(onset)) else return false
  chord.onset == onset and chord.keys.has(key)
}

// The bar indexes have no gaps.
pub proof fn has_bar_between(score: Score, first: Int, last: Int) {
  require 0 <= first <= last < score.chords.size
  require score.chords[last].bar_index - score.chords[first].bar_index > 1
  claim any chord in score.chords { score.chords[first].bar < chord.bar < score.chords[last].bar }

  if not score.chords[last].starts_bar { has_bar_between(score, first, last - 1) }
}

fn add_note(edit chords: List<Chord>, note: WrittenNote) fails BadScore {
  proved require are_in_order(chords)
    and if chords.last() is some(last) { last.onset <= note.onset }
  claim if succeeds { are_in_order(chords) and chords.last()?.onset == note.onset }
  claim if succeeds {
    every each: WrittenNote {
      has_note(chords, each) == (has_note(old chords, each) or are_alike(each, note))
    }
  }

  claim if succeeds { chords.last()?.bar == note.bar }
  claim fails
    == ((old chords).last() is some(last)
      and (note.bar < last.bar or (note.bar > last.bar and note.onset == last.onset)))

  WrittenNote { bar, onset, key, .. } = note
  keys = no_keys.plus(key)
  edit last = chords.last() else {
    chords.push(Chord { bar, bar_index: 0, starts_bar: true, notes_before: 0, onset, keys })
    return
  }

  if bar < last.bar or (onset == last.onset and bar != last.bar) { fail :bars_out_of_order(onset) }

  if onset == last.onset {
    last.keys = last.keys.plus(key)
    return
  }

  starts_bar = bar != last.bar
  bar_index = if starts_bar { last.bar_index + 1 } else { last.bar_index }
  notes_before =
    Size.of(last.notes_before + last.keys.count()) else panic("no score has 2^56 notes")
  chords.push(Chord { bar, bar_index, starts_bar, notes_before, onset, keys })
}
