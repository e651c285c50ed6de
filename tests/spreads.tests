// Playing that can be read two ways, one of which spreads a played chord over two written ones.

import ../src/midi { Press }
import ../src/reports { BarReport, Omission }
import ./drawn { follow }
import ./pieces { key_named, ode_to_joy }

// Plays the Ode steadily as far as the onset `last`, without the G4 that ends its first bar, and
// with these keys for the chord that begins its second.
fn without_the_g(chord: [Str], last: Int) -> List<BarReport> {
  ode = ode_to_joy().right + ode_to_joy().left
  var presses = ode
    .filter(note => note.onset != 6 and note.onset != 8 and note.onset <= last)
    .map(note => Press { key: note.key, time: 300ms * note.onset })
  for index, name in chord {
    presses.push(Press { key: key_named(name), time: 2400ms + 10ms * index })
  }

  follow(ode, presses.sorted_by(press => press.time))
}

fn expect_only_omissions(reports: [BarReport], bar_count: Int, omissions: [(Str, Size)]) {
  expect reports.flat_map(report => report.omissions)
    == omissions.map(((name, onset)) => Omission { onset, key: key_named(name) })
  expect reports.map(report => report.bar) == List.filled_by(bar_count, bar => bar)
  for report in reports {
    expect report.hesitations == [] and report.notes.all(note => note.verdict is :matched)
  }
}

fn in_each_order(take keys: List<Str>) -> List<Str> {
  for index in 0..keys.size { keys.swap(index, each(index..keys.size)) }
  keys
}

test "a note that's dropped before a bar line is missed in its own bar" {
  chord = in_each_order(["G4", "B2", "D3", "G3"])
  expect_only_omissions(without_the_g(chord, last: 127), 16, [("G4", 6)])
}

test "so it is if the playing ends on the next chord" {
  chord = in_each_order(["G4", "B2", "D3", "G3"])
  expect_only_omissions(without_the_g(chord, last: 8), 2, [("G4", 6)])
}

test "so it is if the next chord lacks a note too" {
  chord = in_each_order(["G4", "B2", "G3"])
  expect_only_omissions(without_the_g(chord, last: 127), 16, [("G4", 6), ("D3", 8)])
}
