// Follows a pupil through a known piece, and reports each attempt at each bar.

must only panic explicitly

part proofs/session

import ./src/correct {
  Progress, after_key, after_presses, all_bars, bars_left, bars_timed, beginning,
  presses_in_two_parts,
}
import ./src/delays { have_fair_hesitations, show_their_waits }
import ./src/messages { presses_after }
import ./src/midi { Press, Reader }
import ./src/moves { Spacing, spacing_of }
import ./src/parts { Parts, are_marked_alike, is_marked_for }
import ./src/reporter { Reporter }
import ./src/reports { BarReport, are_flawless, bars_of, presses_in_all }
import ./src/score { BadScore, Hand, Score, WrittenNote, can_be_followed }
import ./src/set_bars { SetBars, can_be_set }
import ./src/tracker { Placed, Tracker, after_placed, are_inside, placed_in_two_parts, presses_of }
import ./src/truth { are_in_sequence, are_true, is_true_to_its_part }
import ./src/watch { Watch }

pub data Settings {
  // Bit n says whether to listen to MIDI channel n + 1. Leave out a channel on which the piano
  // sends its metronome, or a second voice that doubles each note.
  channels: u16 = 0xffff,
  // A silence this long ends the playing as `finish` does, but remembers the place. Make it longer
  // than any written rest.
  // To have no breaks, pass 2^60 microseconds, since a longer Duration stops the program.
  break_after: Duration = 30s,
  // The bars that the pupil has been set. Where passages fit the playing equally well, one that
  // begins in these is taken.
  set_bars: SetBars? = none,
} where channels != 0 and break_after > 0s

// Every channel is heard, a break is 30 seconds, and no bars are set.
export fn default_settings() -> Settings { Settings {} }

// A push was earlier than the one before it, which was at `latest`.
pub data TimeWentBack { latest: Duration }

// One pupil's practice of one piece.
pub type Follower {
  parts: Parts,
  break_after: Duration,
  set_bars: SetBars?,
  reader: Reader,
  tracker: Tracker,
  watch: Watch = Watch.new(),
  reporter: Reporter = Reporter.new(),
  latest_push: Duration? = none,
  // This is none at first, and after a break.
  latest_press: Duration? = none,
}
  claim @tracker.fits(@parts) and @watch.fits(@parts) and @reporter.fits(@parts)
  claim are_in_sequence(@reporter.timer.delivered, @parts)
    and have_fair_hesitations(@reporter.timer.delivered)

// Whether the score and the settings are as they were in `earlier`. Each method claims this itself,
// since the C header lists a `claim every method` as not proved.
spec fn Follower.is_set_up_as(self, earlier: Follower) -> Bool {
  @parts == earlier.parts
    and @break_after == earlier.break_after
    and @set_bars == earlier.set_bars
    and @reader.channels == earlier.reader.channels
}

// The presses that have been heard but aren't in a report yet, oldest first.
spec fn Follower.unreported(self) -> [Press] {
  @reporter.held() + presses_of(@watch.held) + @tracker.pending
}

spec fn Follower.has_been_silent_until(self, time: Duration) -> Bool {
  @latest_press is some(latest) and time - latest >= @break_after
}

// Whether the playing has been correct from the beginning as far as `progress`, and is being
// followed as such. At the end, no note is in doubt, so later playing can't move one.
spec fn Follower.is_correct_to(self, progress: Progress) -> Bool {
  @tracker.is_flawless()
    and @tracker.progress() == progress
    and @reporter.has_no_slips(@parts.whole)
    and after_placed(@parts.whole, @reporter.progress(), @watch.held + @tracker.guessed())
      == progress
    and if progress.is_at_end(@parts.whole) {
      @watch.held.is_empty() and @tracker.pending.is_empty()
    }
}

// The bars that a correct performance has had its reports for, since it began.
spec fn Follower.bars_reported(self) -> [Int] {
  bars_timed(bars_left(@parts.whole, @reporter.progress().next))
}

// Begins to follow a piece. Its notes may be in any order, and are copied. If they're marked with
// their hands, either hand may practice alone.
export fn Follower.new(notes: [WrittenNote], settings: Settings) -> Follower fails BadScore {
  claim succeeds
    == (can_be_followed(notes) and are_marked_alike(notes) and can_be_set(settings.set_bars, notes))
  claim if succeeds {
    result.unreported() == [] and result.is_correct_to(beginning()) and result.bars_reported() == []
  }

  claim if succeeds {
    result.parts.has_just(notes)
      and result.break_after == settings.break_after
      and result.set_bars == settings.set_bars
  }

  claim if succeeds {
    result.reader.channels == settings.channels and result.reader.stream == []
  }

  claim if succeeds {
    result.latest_push is none
      and result.latest_press is none
      and result.reporter.timer.delivered == []
  }

  Settings { channels, break_after, set_bars } = settings
  parts = Parts.new(notes)
  if set_bars is some(bars) and not notes.any(note => bars.has(note.bar)) { fail :bad_set_bars }
  Follower {
    parts,
    break_after,
    set_bars,
    reader: Reader.new(channels),
    tracker: Tracker.new(set_bars),
  }
}

// Takes the bytes that the piano sent at `time`, which is measured from any fixed moment, and
// returns the reports that have become firm. A message may be split over several pushes. While the
// piano is silent, push no bytes now and then, so that a break is noticed.
export fn Follower.push(edit self, bytes: [u8], time: Duration) -> List<BarReport>
    fails TimeWentBack {
  claim @is_set_up_as(old self)
  claim if succeeds { @reader.stream == old @reader.stream + bytes }
  claim if succeeds {
    @reporter.timer.delivered == old @reporter.timer.delivered + result
  }

  spec heard = (old @reader).would_read(bytes, time)
  spec is_after_break = old @has_been_silent_until(time)

  // Presses leave in the order they came, and each leaves once. So none is lost, and none that has
  // been reported is ever judged again.
  claim if succeeds {
    presses_in_all(result) + @unreported() == (old self).unreported() + heard
  }

  claim if succeeds { are_true(result, @parts) }

  // Right notes are never blamed, whatever their timing, so long as any break comes at the end.
  // Each bar gets one report, in order.
  spec reached = old @tracker.progress()
  spec bars_ended = if is_after_break { all_bars(old @parts.whole) } else { [] }
  spec from = if is_after_break { beginning() } else { reached }
  spec goes_on_correctly = (old self).is_correct_to(reached)
    and (not is_after_break or reached.is_at_end(old @parts.whole))
  claim if succeeds and goes_on_correctly and after_presses(@parts.whole, from, heard) is some(to) {
    @is_correct_to(to)
      and are_flawless(result)
      and (old self).bars_reported() + bars_of(result) == bars_ended + @bars_reported()
  }

  // A break that comes with no presses clears the way for a correct performance, as `finish` does.
  claim if succeeds and is_after_break and heard == [] {
    @is_correct_to(beginning()) and @bars_reported() == []
  }

  // A break delivers all that was played before it, and a shorter silence delivers nothing.
  claim if succeeds and is_after_break { @unreported().size <= heard.size }
  claim if succeeds and not is_after_break and heard == [] { result == [] }
  claim if succeeds {
    @latest_press
      == if heard != [] { time } else if is_after_break { none } else { old @latest_press }
  }

  claim if succeeds { @latest_push == time }
  claim fails == (old @latest_push is some(latest) and time < latest)
  claim if fails { identical(self, old self) }

  if @latest_push is some(latest) and time < latest { fail TimeWentBack { latest } }
  @latest_push = time

  var reports = List<BarReport>()
  if @is_break(time) {
    resumed = @tracker.after_break(@parts)
    reports = @finish()
    @tracker = resumed
  }

  presses = @reader.read(bytes, time)
  for index, press in presses {
    // Each press so far is either in a report or waiting for one.
    invariant presses_in_all(reports) + @unreported() == (old self).unreported() + presses[..index]
    invariant if goes_on_correctly
        and after_presses(@parts.whole, from, presses[..index]) is some(to) {
      @is_correct_to(to)
        and are_flawless(reports)
        and (old self).bars_reported() + bars_of(reports) == bars_ended + @bars_reported()
    }

    invariant if is_after_break { @unreported().size <= index }

    reports.append(@hear(press))
  }

  reports
}

// Ends the playing, and returns every report that's left. Any later playing is a fresh start, with
// no memory of the place, whose attempts are numbered on from these.
export fn Follower.finish(edit self) -> List<BarReport> {
  claim @is_set_up_as(old self) and @reader.stream == old @reader.stream
  claim presses_in_all(result) == (old self).unreported() and @unreported() == []
  claim @reporter.timer.delivered == old @reporter.timer.delivered + result
  claim are_true(result, @parts)
  claim @latest_press is none and @latest_push == old @latest_push
  claim @is_correct_to(beginning()) and @bars_reported() == []
  claim if old (@is_correct_to(@tracker.progress())
      and @tracker.progress().is_at_end(@parts.whole)) {
    are_flawless(result) and (old self).bars_reported() + bars_of(result) == all_bars(@parts.whole)
  }

  held = replace(edit @watch, Watch.new()).held
  var reports = @judge(held + replace(edit @tracker, Tracker.new(@set_bars)).settle(@parts))
  reports.append(@reporter.stop(@parts))
  @latest_press = none
  reports
}

// Returns the bar that the pupil is most likely in now, or none if they aren't playing. Unlike a
// report, this is only a guess, and later notes may show that it was wrong.
export fn Follower.likely_bar(self) -> Int? {
  @parts.whole.chords[try @tracker.likely_chord(@parts)].bar
}

fn Follower.is_break(self, time: Duration) -> Bool {
  @latest_press is some(latest) and time - latest >= @break_after
}

fn Follower.hear(edit self, press: Press) -> List<BarReport> {
  claim @is_set_up_as(old self) and @reader.stream == old @reader.stream
  claim @reporter.timer.delivered == old @reporter.timer.delivered + result
  claim are_true(result, @parts)
  claim presses_in_all(result) + @unreported() == (old self).unreported() + [press]
  claim @latest_press == press.time and @latest_push == old @latest_push
  spec from = old @tracker.progress()
  claim if (old self).is_correct_to(from) and after_key(@parts.whole, from, press.key) is some(to) {
    @is_correct_to(to)
      and are_flawless(result)
      and (old self).bars_reported() + bars_of(result) == @bars_reported()
  }

  spacing: Spacing = match @latest_press {
    some(latest) => spacing_of(press.time - latest)
    none => :after_long_pause
  }

  @latest_press = press.time
  firm = @watch.hear(edit @tracker, @parts, press, spacing)
  proof placed_in_two_parts(
    @parts.whole,
    @reporter.progress(),
    firm,
    @watch.held + @tracker.guessed(),
  )
  @judge(firm)
}

fn Follower.judge(edit self, firm: [Placed]) -> List<BarReport> {
  proved require are_inside(firm, @parts.whole)
  claim @is_set_up_as(old self)
  claim @reporter.timer.delivered == old @reporter.timer.delivered + result
  claim are_true(result, @parts)
  claim presses_in_all(result) + @reporter.held() == (old @reporter).held() + presses_of(firm)
  spec from = (old @reporter).progress()
  claim if (old @reporter).has_no_slips(@parts.whole)
      and after_placed(@parts.whole, from, firm) is some(to) {
    @reporter.has_no_slips(@parts.whole)
      and @reporter.progress() == to
      and are_flawless(result)
      and (old self).bars_reported() + bars_of(result) == @bars_reported()
  }

  var reports = List<BarReport>()
  for index, placed in firm {
    invariant if (old @reporter).has_no_slips(@parts.whole)
        and after_placed(@parts.whole, from, firm[..index]) is some(to) {
      @reporter.has_no_slips(@parts.whole)
        and @reporter.progress() == to
        and are_flawless(reports)
        and (old self).bars_reported() + bars_of(reports) == @bars_reported()
    }

    reports.append(@reporter.add(@parts, placed))
  }

  reports
}
