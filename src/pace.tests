// Each beat is an onset and a time in milliseconds, and so is each hesitation.
fn add(edit pace: Pace, beats: [(Int, Int)]) -> List<(Int, Int)> {
  played = pace.add_bar(beats.map(((onset, ms)) => Beat { onset, time: 1ms * ms }))
  pace.hesitations_in(played).map(hesitation => (Int(hesitation.onset), hesitation.delay.ms()))
}

fn in_first_bar(beats: [(Int, Int)]) -> List<(Int, Int)> {
  var pace = Pace.new()
  add(edit pace, beats)
}

test "a hesitation is at least 400 ms" {
  expect in_first_bar([(0, 0), (1, 500), (2, 1399), (3, 1899)]) == []
  expect in_first_bar([(0, 0), (1, 500), (2, 1400), (3, 1900)]) == [(2, 400)]
}

test "a hesitation is at least half of the time that was due" {
  expect in_first_bar([(0, 0), (1, 2000), (2, 4999), (3, 6999)]) == []
  expect in_first_bar([(0, 0), (1, 2000), (2, 5000), (3, 7000)]) == [(2, 1000)]
}

test "a stop at a bar line belongs to the later bar" {
  var pace = Pace.new()
  expect add(edit pace, [(0, 0), (1, 500), (2, 1000)]) == []
  expect add(edit pace, [(3, 3500)]) == [(3, 2000)]
}

test "a hurried ornament doesn't make a long note look late" {
  expect in_first_bar([(0, 0), (1, 30), (2, 60), (3, 90), (16, 2000)]) == []
}

test "a stride that would set its own tempo is late if it takes twice its time" {
  expect in_first_bar([(0, 0), (1, 500), (2, 1499)]) == []
  expect in_first_bar([(0, 0), (1, 500), (2, 1500)]) == [(2, 500)]
}

test "a stride that would set its own tempo is only judged by a quarter of its length or more" {
  expect in_first_bar([(0, 0), (1, 500), (5, 9500)]) == [(5, 7000)]
  expect in_first_bar([(0, 0), (1, 500), (6, 9500)]) == []
}

test "a slower tempo is accepted after one bar" {
  var pace = Pace.new()
  _ = add(edit pace, [(0, 0), (1, 500), (2, 1000)])
  _ = add(edit pace, [(3, 1500), (4, 2000)])
  expect add(edit pace, [(5, 3000), (6, 4000)]) == [(5, 500), (6, 500)]
  expect add(edit pace, [(7, 5000), (8, 6000)]) == []
}

// Each beat also has its waits, and all of the bars' hesitations are returned.
fn with_waits(bars: [List<(Int, Int, Int)>]) -> List<(Int, Int)> {
  var pace = Pace.new(), found = List<Hesitation>()
  for bar in bars {
    beats = bar.map(((onset, ms, wait)) => Beat { onset, time: 1ms * ms, waited: 1ms * wait })
    played = pace.add_bar(beats)
    found.append(pace.hesitations_in(played))
  }

  found.map(hesitation => (Int(hesitation.onset), hesitation.delay.ms()))
}

test "a late start that's too small to report isn't added to a wait" {
  expect with_waits([[(0, 0, 0), (1, 500, 0), (2, 1000, 0), (3, 1899, 700)]]) == [(3, 700)]
  expect with_waits([[(0, 0, 0), (1, 500, 0), (2, 1000, 0), (3, 1900, 700)]]) == [(3, 1100)]
}

test "the stretch after a wait doesn't set the tempo, however quick or slow it is" {
  expect with_waits([[(0, 0, 900), (4, 1000, 0), (5, 1500, 0)]]) == [(0, 900)]
  expect with_waits([[(0, 0, 900), (4, 8900, 0), (5, 9400, 0)]]) == [(0, 900), (4, 6000)]
}

test "bars with a wait in every chord still count toward forgetting the tempo" {
  expect with_waits([
    [(0, 0, 0), (1, 500, 900)],
    [(2, 1900, 900)],
    [(3, 4300, 900)],
    [(4, 6700, 900)],
  ]) == [(1, 900), (2, 900), (3, 1900), (4, 900)]
}

test "a stretch that passes bars doesn't set the tempo, but can be late" {
  (arrival, late) = each((1500, 0), (10_000, 0), (14_499, 0), (14_500, 4500))
  var pace = Pace.new()
  _ = add(edit pace, [(0, 0), (1, 500), (2, 1000)])
  pace.pass_bars()
  expect add(edit pace, [(20, arrival), (21, arrival + 500), (22, arrival + 2000)])
    == [(20, late), (22, 1000)].filter(hesitation => hesitation.1 > 0)
}

test "a steady tempo has no hesitations, in any rhythm" (bars: List<List<u8>>, tempo: u16) {
  var pace = Pace.new(), onset = 0
  for lengths in bars {
    var beats = List<(Int, Int)>()
    for length in lengths {
      beats.push((onset, onset * tempo))
      onset += Int(length) + 1
    }

    expect add(edit pace, beats) == []
  }
}
