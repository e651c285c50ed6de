// Stops inside and between chords, in a piece of six bars with one chord each.

import ../src/midi { Press }
import ../src/reports { BarReport }
import ../src/score { WrittenNote }
import ./helpers/following { follow }
import ./helpers/pieces { key_named }

const piece = ["C3 E4 G4", "F3 F4 A4", "G3 D4 B4", "C3 E4 C5", "F3 F4 A4", "C3 E4 G4"]

// Plays words such as "1600 F3 F4", in which a number is the time of the notes after it, in ms.
fn play(playing: Str) -> List<BarReport> {
  var notes = List<WrittenNote>()
  for index, chord in piece {
    for name in chord.words() {
      notes.push(WrittenNote { bar: index + 1, onset: 4 * index, key: key_named(name) })
    }
  }

  var presses = List<Press>(), time = 0s
  for word in playing.words() {
    match word.to_int() {
      some(ms) => time = 1ms * ms
      none => presses.push(Press { key: key_named(word), time })
    }
  }

  follow(notes, presses)
}

// Expects one attempt at the whole of each bar, and lists the faults.
fn faults(playing: Str) -> Text {
  reports = play(playing)
  expect reports.map(report => (report.bar, report.attempt))
    == [(1, 1), (2, 1), (3, 1), (4, 1), (5, 1), (6, 1)]

  var found = List<Text>()
  for report in reports {
    expect report.arrival == if report.bar == 1 { :start } else { :onward }
    expect report.covers_start and report.covers_end
    expect report.notes.count(note => note.verdict is :matched) == 3 - report.omissions.size
    for note in report.notes {
      if note.verdict is :extra {
        found.push("bar {report.bar}: key {note.key} at {note.onset}")
      }
    }

    for note in report.omissions {
      found.push("bar {report.bar}: no {note.key} at {note.onset}")
    }

    for pause in report.hesitations {
      found.push("bar {report.bar}: {pause.delay} at {pause.onset}")
    }
  }

  found.join(", ")
}

const first_three = "0 C3 E4 G4 1600 F3 F4 A4 3200 G3 D4 B4"
const last_two = "6400 F3 F4 A4 8000 C3 E4 G4"

test "a stop inside a chord is blamed on that chord, and not on the next" {
  expect faults("{first_three} 4800 E4 C5 7800 C3 9400 F3 F4 A4 11000 C3 E4 G4")
    == "bar 4: 3s at 12"
}

test "a stop inside the last chord is reported" {
  expect faults("{first_three} 4800 C3 E4 C5 6400 F3 F4 A4 8000 E4 G4 10000 C3")
    == "bar 6: 2s at 20"
}

test "a stop inside the first chord needs no tempo" {
  expect faults("0 E4 G4 1000 C3 1600 F3 F4 A4 3200 G3 D4 B4 4800 C3 E4 C5 {last_two}")
    == "bar 1: 1s at 0"
}

test "a wait is at least 400 ms" {
  expect faults("{first_three} 4800 E4 C5 5200 C3 {last_two}") == "bar 4: 400ms at 12"
  expect faults("{first_three} 4800 E4 C5 5199 C3 {last_two}") == ""
}

test "a rolled chord has no wait" {
  expect faults("{first_three} 4800 C3 5100 E4 5400 C5 {last_two}") == ""
}

test "a late start and a wait are one hesitation" {
  expect faults("{first_three} 5800 E4 C5 7800 C3 9400 F3 F4 A4 11000 C3 E4 G4")
    == "bar 4: 3s at 12"
}

test "the chord after a wait can still be late" {
  expect faults("{first_three} 4800 E4 C5 7800 C3 10400 F3 F4 A4 12000 C3 E4 G4")
    == "bar 4: 3s at 12, bar 5: 1s at 16"
}

test "a stray note doesn't end a wait" {
  expect faults("{first_three} 4800 E4 C5 6000 D3 7800 C3 9400 F3 F4 A4 11000 C3 E4 G4")
    == "bar 4: key {key_named("D3")} at 12, bar 4: 3s at 12"
}

test "a stop before the second or third chord is reported" {
  rest = "14800 C3 E4 C5 16400 F3 F4 A4 18000 C3 E4 G4"
  expect faults("0 C3 E4 G4 11600 F3 F4 A4 13200 G3 D4 B4 {rest}") == "bar 2: 10s at 4"
  expect faults("0 C3 E4 G4 1600 F3 F4 A4 13200 G3 D4 B4 {rest}") == "bar 3: 10s at 8"
}

const b2 = key_named("B2")
const c3 = key_named("C3")
const d3 = key_named("D3")

test "a hunt that ends in a wrong note is blamed on its own chord" {
  expect faults("{first_three} 4800 E4 C5 7800 D3 9400 F3 F4 A4 11000 C3 E4 G4")
    == "bar 4: key {d3} at 12, bar 4: no {c3} at 12, bar 4: 3s at 12"
}

test "a hunt in the last chord lasts until its last try, and is added to the other waits" {
  expect faults("{first_three} 4800 C3 E4 C5 6400 F3 F4 A4 8000 E4 8500 G4 9000 B2 10000 D3")
    == "bar 6: key {b2} at 20, bar 6: key {d3} at 20, bar 6: no {c3} at 20, bar 6: 2s at 20"
}

test "a hunt is at least 400 ms" {
  slip = "bar 4: key {d3} at 12, bar 4: no {c3} at 12"
  expect faults("{first_three} 4800 E4 C5 5200 D3 {last_two}") == "{slip}, bar 4: 400ms at 12"
  expect faults("{first_three} 4800 E4 C5 5199 D3 {last_two}") == slip
}

test "a hunt that's given up with no key pressed makes the next chord late" {
  expect faults("{first_three} 4800 E4 C5 9400 F3 F4 A4 11000 C3 E4 G4")
    == "bar 4: no {c3} at 12, bar 5: 3s at 16"
}

test "a stray note after a complete chord makes no wait" {
  expect faults("{first_three} 4800 C3 E4 C5 {last_two} 10000 D3") == "bar 6: key {d3} at 20"
}
