// Turns notes into presses, and pushes those to a follower as a C program would.

import ../../follower { Follower, Settings }
import ../../src/midi { Press }
import ../../src/reports { BarReport }
import ../../src/score { WrittenNote }
import ../../src/set_bars { SetBars }

// Plays notes that are in order, with `unit` for each step of the onsets and the first at `start`.
pub fn steadily(notes: [WrittenNote], unit: Duration, start: Duration = 0s) -> List<Press> {
  notes.map(note => Press { key: note.key, time: start + unit * (note.onset - notes[0].onset) })
}

// Pushes each press by itself, and returns the reports that those pushes deliver.
pub fn push_all(edit follower: Follower, presses: [Press]) -> List<BarReport> {
  var reports = List<BarReport>()
  for press in presses {
    reports.append(follower.push([0x90, press.key, 80], press.time))
  }

  reports
}

// Returns every report that a new follower gives for these presses.
pub fn follow(
  piece: [WrittenNote],
  presses: [Press],
  set_bars: SetBars? = none,
) -> List<BarReport> {
  var follower = Follower.new(piece, Settings { set_bars })
  reports = push_all(edit follower, presses)
  reports + follower.finish()
}
