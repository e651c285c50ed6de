import ./reports { Verdict }

test is_wait {
  399_999us => false
  400ms     => true
}

test "a chord's waits are added up, and its shorter gaps aren't" {
  expect total_wait([]) == 0s and total_wait([5s]) == 0s
  expect total_wait([0ms, 400ms, 799ms, 1799ms]) == 1400ms
}

test "the two ways of finding waits agree" (presses: List<(Verdict, u8)>, has_omission: Bool) {
  var finder = WaitFinder.new(), chord = List<PlayedNote>(), time = 0s
  for (verdict, gap) in presses {
    time += 100ms * (gap % 6)
    chord.push(PlayedNote { key: 60, time, onset: 0, verdict })
    if verdict is :matched { finder.add_match(time) } else { finder.add_extra(time) }
  }

  finder.leave_chord(has_omission)
  omissions: List<Omission> = if has_omission { [Omission { onset: 0, key: 64 }] } else { [] }
  expect finder.has_wait == (waits_in(chord, omissions) > 0s)
}
