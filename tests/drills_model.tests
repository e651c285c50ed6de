// Tries the rule for drills on drawn pieces and playing. The model finds the drills by trying every
// passage at every press, and calls nothing in src/.

import random
import ../src/keys { Key }
import ../src/midi { Press }
import ../src/reports { BarReport }
import ../src/score { Hand, WrittenNote }
import ./helpers/drawn { any_bars, any_marked_piece, played_without }
import ./helpers/following { follow }

// The notes that one pass has to play, and any hand that rests in it.
data PassNotes { resting: Hand?, notes: List<WrittenNote> }

// Returns the three passes of every drill that the piece has.
fn all_drills(piece: [WrittenNote]) -> List<List<PassNotes>> {
  bars = piece.chunks_by(note => note.bar)
  var drills = List<List<PassNotes>>()
  for first in 0..bars.size {
    for count in 1..=min(4, bars.size - first) {
      passage = bars[first..first + count].flat_map(bar => copy bar)
      for side in 0..2 {
        order: List<Hand?> = [Hand.all[side], Hand.all[1 - side], none]
        drills.push(order.map(resting => PassNotes {
          resting,
          notes: played_without(resting, passage),
        }))
      }
    }
  }

  drills.filter(passes => passes.all(pass => not pass.notes.is_empty()))
}

fn follows_a_pause(presses: [Press], index: Size) -> Bool {
  index == 0 or index == presses.size or presses[index].time - presses[index - 1].time >= 2s
}

// A drill that the presses from `start` up to `end` fit.
data Fit { start: Size, end: Size, passes: List<PassNotes> }

fn fit_at(presses: [Press], start: Size, passes: [PassNotes]) -> Fit? {
  var end = start
  for pass in passes {
    if not follows_a_pause(presses, end) { return none }
    for chord in pass.notes.chunks_by(note => note.onset) {
      if end + chord.size > presses.size { return none }
      played = presses[end..end + chord.size].map(press => press.key)
      if played.sorted() != chord.map(note => note.key).sorted() { return none }
      end += chord.size
    }
  }

  Fit { start, end, passes }
}

// Returns the reports whose first presses are from `start` up to `end`.
fn reports_from(reports: [BarReport], start: Size, end: Size) -> List<BarReport> {
  var found = List<BarReport>(), at = 0
  for report in reports {
    if start <= at < end { found.push(report) }
    at += report.notes.size
  }

  found
}

fn is_reported(fit: Fit, piece: [WrittenNote], presses: [Press], all: [BarReport]) -> Bool {
  var start = fit.start, previous: Int? = none
  for pass in fit.passes {
    end = start + pass.notes.size
    reports = reports_from(all, start, end)
    if not is_shown(pass, reports, piece, is_first: previous is none) { return false }

    // A wrong note that comes straight after the last pass may be put in it.
    is_whole = reports.sum(report => report.notes.size) == pass.notes.size
    if follows_a_pause(presses, end) and not is_whole { return false }
    if previous is some(bar) and reports[0].bar <= bar and reports[0].arrival != :jumped_back(bar) {
      return false
    }

    start = end
    previous = reports[reports.size - 1].bar
  }

  true
}

fn is_shown(pass: PassNotes, reports: [BarReport], piece: [WrittenNote], is_first: Bool) -> Bool {
  bars = pass.notes.chunks_by(note => note.bar)
  if reports.size != bars.size { return false }
  for index, report in reports {
    matched = report.notes.first_items(bars[index].size)
      .filter(note => note.verdict is :matched)
      .map(note => WrittenNote { bar: report.bar, onset: note.onset, key: note.key })
    if Set.of(matched) != Set.of(bars[index]) { return false }
    if index > 0 and report.arrival is not :onward { return false }

    // A hand that misses just one bar on the way still has omissions.
    if is_first and reports.size == 1 and report.arrival is :onward { continue }
    has_own_notes =
      played_without(none, piece).count(note => note.bar == report.bar) > bars[index].size
    if report.resting != if has_own_notes { pass.resting } else { none } { return false }
    if not (report.omissions.is_empty() and report.covers_start and report.covers_end) {
      return false
    }
  }

  true
}

const gaps: List<Duration> = [0s, 70ms, 300ms, 300ms, 1s, 1_999_999us, 2s]

fn add(edit presses: List<Press>, key: Key, gap: Duration) {
  presses.push(Press { key, time: (presses.last()?.time else 0s) + gap })
}

// Plays drills in any time and with each chord in any order, and between them, stray notes and odd
// passes.
fn any_drilling(
  edit rng: random.Rng,
  piece: [WrittenNote],
  drills: [List<PassNotes>],
  opening: [Press],
) -> List<Press> {
  var presses = copy opening
  for _ in 0..3 {
    for _ in 0..rng.below(4) {
      add(edit presses, piece[rng.below(piece.size)].key, gaps[rng.below(gaps.size)])
    }

    for pass in drills[rng.below(drills.size)] {
      if rng.chance(0.1) { continue }
      var gap = [2s, 3s, 29s][rng.below(3)]
      for chord in pass.notes.chunks_by(note => note.onset) {
        for note in rng.sample(chord, chord.size) {
          add(edit presses, note.key, gap)
          gap = gaps[rng.below(gaps.size)]
        }
      }
    }
  }

  presses
}

// Whether the presses are correct from the part's beginning, until they end or it does.
fn begin_correctly(presses: [Press], part: [WrittenNote]) -> Bool {
  var at = 0
  for chord in part.chunks_by(note => note.onset) {
    played = presses[at..].first_items(chord.size).map(press => press.key)
    if chord.count(note => played.has(note.key)) != played.size { return false }
    at += played.size
  }

  true
}

// With so few keys, the same presses often fit several drills. It's one of those that end first.
test "playing that fits a drill is reported as one, whatever else is played or set" (seed: u64) {
  var rng = random.new(seed)
  piece = any_marked_piece(edit rng)
  drills = all_drills(piece)
  if drills.is_empty() { return }

  // Playing that's correct from the beginning comes first. A key that isn't written rules that out.
  opening: List<Press> = if rng.chance(0.5) { [Press { key: 1, time: 0s }] } else { [] }
  presses = any_drilling(edit rng, piece, drills, opening)
  readings = [follow(piece, presses), follow(piece, presses, any_bars(edit rng, piece))]
  var fits = List<Fit>()
  for start in 0..presses.size {
    fits.append(drills.filter_map(passes => fit_at(presses, start, passes)))
  }

  parts = [none, Hand.left, Hand.right].map(resting => played_without(resting, piece))
  if fits.map(fit => fit.end).min() is some(end)
      and parts.any(part => begin_correctly(presses[..end], part)) {
    return
  }

  while fits.map(fit => fit.end).min() is some(end) {
    for reports in readings {
      expect fits.any(fit => fit.end == end and is_reported(fit, piece, presses, reports))
    }

    fits.retain(fit => fit.start >= end)
  }
}
