// The rules for a whole session, from `new` to `finish`, in terms of what the caller passed in. The
// claims on each call mention the follower's private state, and this shows that they fit together.

part of follower

data Push { bytes: List<u8>, time: Duration }

spec fn stream_of(pushes: [Push]) -> [u8] { pushes.flat_map(push => push.bytes) }

spec fn presses_sent(pushes: [Push], channels: u16) -> [Press] {
  last = pushes.last() else return []
  earlier = pushes[..pushes.size - 1]
  presses_sent(earlier, channels)
    + presses_after(stream_of(earlier), last.bytes, channels, last.time)
}

spec fn are_in_time_order(pushes: [Push]) -> Bool {
  every index in 1..pushes.size { pushes[index - 1].time <= pushes[index].time }
}

spec fn have_no_break(pushes: [Push], settings: Settings) -> Bool {
  last = pushes.last() else return true
  earlier = pushes[..pushes.size - 1]
  have_no_break(earlier, settings)
    and if presses_sent(earlier, settings.channels).last() is some(press) {
      last.time - press.time < settings.break_after
    }
}

// Returns how far the pushes get through a correct performance, or none after a slip or a break.
spec fn progress_of(pushes: [Push], score: Score, settings: Settings) -> Progress? {
  if not have_no_break(pushes, settings) { return none }
  after_presses(score, beginning(), presses_sent(pushes, settings.channels))
}

// Whether every note that the report omits or matches is marked for the hand that's playing.
spec fn spares_the_resting_hand(report: BarReport, notes: [WrittenNote]) -> Bool {
  resting = report.resting else return true
  playing: Hand = if resting is :left { :right } else { :left }
  bar = report.bar
  (every each in report.omissions {
    is_marked_for(playing, WrittenNote { bar, onset: each.onset, key: each.key }, notes)
  })
    and every each in report.notes {
      each.verdict is :extra
        or is_marked_for(playing, WrittenNote { bar, onset: each.onset, key: each.key }, notes)
    }
}

proof fn true_reports_spare_it(report: BarReport, parts: Parts, notes: [WrittenNote]) {
  require parts.has_just(notes) and is_true_to_its_part(report, parts)
  claim spares_the_resting_hand(report, notes)
  claim if every note in notes { note.hand is none } { report.resting is none }
}

// `from_finish` is how many of the reports were left for `finish` to deliver.
data Outcome { parts: Parts, reports: List<BarReport>, from_finish: Size }

// Makes the calls that a C program would. Only the prover uses this.
fn run_session(notes: [WrittenNote], settings: Settings, pushes: [Push]) -> Outcome {
  claim succeeds
    == (can_be_followed(notes)
      and are_marked_alike(notes)
      and can_be_set(settings.set_bars, notes)
      and are_in_time_order(pushes))
  claim if succeeds { result.parts.has_just(notes) }
  claim if succeeds {
    presses_in_all(result.reports) == presses_sent(pushes, settings.channels)
  }

  claim if succeeds {
    are_true(result.reports, result.parts)
      and are_in_sequence(result.reports, result.parts)
      and show_their_waits(result.reports)
      and have_fair_hesitations(result.reports)
  }

  claim if succeeds {
    every report in result.reports { spares_the_resting_hand(report, notes) }
  }

  claim if succeeds and every note in notes { note.hand is none } {
    every report in result.reports { report.resting is none }
  }

  // Only the last bar of a correct performance waits for `finish`. So the other reports would be
  // the same if the pupil played on. In a piece of up to three bars, they all wait for its tempo.
  claim if succeeds
      and progress_of(pushes, result.parts.whole, settings) is some(to)
      and to.is_at_end(result.parts.whole) {
    are_flawless(result.reports)
      and bars_of(result.reports) == all_bars(result.parts.whole)
      and result.from_finish == if result.reports.size > 3 { 1 } else { result.reports.size }
  }

  var follower = Follower.new(notes, settings), reports = List<BarReport>()
  spec fresh = follower
  for index, push in pushes {
    invariant follower.is_set_up_as(fresh) and follower.reporter.timer.delivered == reports
    invariant follower.reader.stream == stream_of(pushes[..index])
    invariant are_in_time_order(pushes[..index])
      and follower.latest_push == pushes[..index].last()?.time
    invariant presses_in_all(reports) + follower.unreported()
      == presses_sent(pushes[..index], settings.channels)
    invariant are_true(reports, fresh.parts)
    invariant if have_no_break(pushes[..index], settings) {
      follower.latest_press == presses_sent(pushes[..index], settings.channels).last()?.time
    }

    invariant if progress_of(pushes[..index], fresh.parts.whole, settings) is some(to) {
      follower.is_correct_to(to)
        and are_flawless(reports)
        and bars_of(reports) == follower.bars_reported()
    }

    proof presses_in_two_parts(
      fresh.parts.whole,
      beginning(),
      presses_sent(pushes[..index], settings.channels),
      follower.reader.would_read(push.bytes, push.time),
    )
    reports.append(follower.push(push.bytes, push.time))
  }

  rest = follower.finish()
  prove every report in reports + rest {
    spares_the_resting_hand(report, notes)
      and if every note in notes { note.hand is none } { report.resting is none }
  } by {
    true_reports_spare_it(report, follower.parts, notes)
  }

  Outcome { parts: follower.parts, reports: reports + rest, from_finish: rest.size }
}
