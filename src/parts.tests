import ../tests/helpers/samples { letter_of, marked, written }

fn spelled(score: Score) -> Text {
  score.chords.map(chord => chord.keys.list().map(key => "{letter_of(key)}").join("")).join(" ")
}

test "a key that both hands have is one note, and is in both parts" {
  parts = Parts.new(marked(right: "e f | G", left: "C - | G"))
  expect spelled(parts.without(none)) == "Ce f G"
  expect spelled(parts.without(:left)) == "e f G"
  expect spelled(parts.without(:right)) == "C G"
}

test "a hand can only rest if the other has a part" {
  plain = Parts.new(written("Ce f"))
  expect not plain.can_rest(:left) and not plain.can_rest(:right)
  expect not Parts.new(marked(right: "e f", left: "")).can_rest(:right)
}

test "a score with only some notes marked is refused" {
  expect Parts.new(marked(right: "e f", left: "") + written("- D")) fails :partly_marked(1)
}

test "a marked score is refused if its hands disagree about the bars" {
  expect Parts.new(marked(right: "e | f", left: "C D")) fails :bars_out_of_order(1)
}

test "other hands carry on from the playing hand's next note, or else from the next bar" {
  parts = Parts.new(marked(right: "c - d - | - - | e", left: "C D - E | F - | G"))
  expect parts.next_onset(:left, 1) == 2 and parts.next_onset(:left, 2) == 4
  expect parts.next_onset(none, 1) == 1
}
