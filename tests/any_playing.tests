// What holds whatever is played, and however it's pushed (rules 1, 5 and 6).

import random
import ../follower { Follower, Settings, default_settings }
import ../src/reports { BarReport }
import ../src/score { WrittenNote }
import ./helpers/checks { expect_bar_is_accounted_for }
import ./helpers/drawn { any_piece, any_playing }
import ./helpers/following { follow }

test "each press is reported once, and each written note that's passed is too" (seed: u64) {
  var rng = random.new(seed)
  piece = any_piece(edit rng)
  presses = any_playing(edit rng, piece)
  reports = follow(piece, presses)
  expect reports.flat_map(report => report.notes.map(note => (note.key, note.time)))
    == presses.map(press => (press.key, press.time))

  for index, report in reports {
    expect report.attempt == reports[..index].count(other => other.bar == report.bar) + 1
    expect_bar_is_accounted_for(piece.filter(note => note.bar == report.bar), report)
  }
}

test "a report is a start just at first and after a break" (seed: u64) {
  var rng = random.new(seed), latest: Duration? = none
  piece = any_piece(edit rng)
  for report in follow(piece, any_playing(edit rng, piece)) {
    for index, note in report.notes {
      is_fresh = if latest is some(time) { note.time - time >= 30s } else { true }
      expect is_fresh == (index == 0 and report.arrival is :start)
      latest = note.time
    }
  }
}

test "splitting the bytes and pushing silence change no report" (seed: u64) {
  var rng = random.new(seed)
  piece = any_piece(edit rng)
  presses = any_playing(edit rng, piece)

  var follower = Follower.new(piece, default_settings()), reports = List<BarReport>(), time = 0s
  for press in presses {
    reports.append(follower.push([], time + (press.time - time) / 2))
    time = press.time
    bytes: List<u8> = [0x90, press.key, 0xfe, 80, press.key, 0]
    for part in bytes.chunks(rng.below(6) + 1) { reports.append(follower.push(part, time)) }
  }

  expect reports + follower.push([], time + 30s) == follow(piece, presses)
}

test "any bytes at any times are taken" (seed: u64, pushes: List<(List<u8>, Duration)>) {
  var rng = random.new(seed)
  piece = any_piece(edit rng).map(note => WrittenNote { ..note, onset: note.onset << 48 })
  var follower = Follower.new(piece, Settings { break_after: Duration.from_seconds(1 << 60) })
  for (bytes, time) in pushes.sorted_by(push => push.1) {
    expect follower.push([u8(0x90)] + bytes, time) succeeds
  }

  expect follower.finish().all(report => not report.notes.is_empty())
}
