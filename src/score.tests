fn note(bar: Int, onset: Size, key: Key) -> WrittenNote { WrittenNote { bar, onset, key } }

test "notes are gathered into chords, from any order" {
  score = Score.new([note(1, 0, 72), note(1, 4, 74), note(3, 32, 76), note(1, 0, 48)])
  expect score.chords.map(chord => chord.keys.list()) == [[48, 72], [74], [76]]
  expect score.chords.map(chord => (chord.bar, chord.bar_index, chord.starts_bar))
    == [(1, 0, true), (1, 0, false), (3, 1, true)]
}

test "a unison is one note" {
  expect Score.new([note(0, 0, 60), note(0, 0, 60)]).chords.map(chord => chord.keys.count()) == [1]
}

test "a score that can't be followed is refused" {
  expect Score.new([]) fails :no_notes
  expect Score.new([note(2, 0, 60), note(1, 4, 62)]) fails :bars_out_of_order(4)
  expect Score.new([note(1, 4, 60), note(2, 4, 62)]) fails :bars_out_of_order(4)
}
