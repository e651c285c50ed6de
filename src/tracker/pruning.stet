// Cuts the candidates down to those that are worth making into guesses, by the limits in
// limits.stet.

part of tracker

// The cheapest come first, but none comes before playing that's correct for both hands.
fn Candidate.rank(self) -> (Int, Size) {
  (if @is_flawless_with_both() { -1 } else { @cost.penalty }, @cost.tie_break)
}

// Returns the candidates that aren't given up for their cost, from the cheapest to the dearest.
fn Tracker.within_reach(self, parts: Parts, press: Press, spacing: Spacing) -> List<Candidate> {
  proved require @fits(parts)
  claim not result.is_empty() and @are_sound(parts, press.key, result)
  claim if @is_flawless() and after_key(parts.whole, @progress(), press.key) is not none {
    result[0].is_flawless_with_both()
  }

  candidates = @candidates(parts, press, spacing)
  best = candidates.min_by(each => each.cost.rank()) else never
  close = candidates.filter(each => each.is_within_reach(best.cost, @guess(each.parent)))
  prove close.has(best) and every each in candidates {
    if each.is_flawless_with_both() { close.has(each) }
  }

  sorted = close.sorted_by(each => each.rank())
  prove every each in candidates {
    if each.is_flawless_with_both() { sorted.has(each) and sorted[0].rank() <= each.rank() }
  }

  sorted
}

// Returns the best way to each place that's still within reach, cheapest first, and then any
// spares.
fn Tracker.contenders(self, parts: Parts, press: Press, spacing: Spacing) -> List<Contender> {
  proved require @fits(parts)
  claim not result.is_empty()
  claim every each in result { @can_make(parts, each.candidate) }
  claim if @is_flawless() and after_key(parts.whole, @progress(), press.key) is not none {
    @goes_on_correctly(parts.whole, press.key, result[0].candidate)
      and every index in 1..result.size { not result[index].candidate.is_flawless_with_both() }
  }

  sorted = @within_reach(parts, press, spacing)
  var kept = List<Contender>(), positions = Map<(Hand?, Place), Size>(), room = @max_rivals(parts)
  var spares = Spares {}
  rounds = rounds_for(@set_bars)
  kept.reserve(min(sorted.size, room))
  for index, each in sorted {
    invariant if index > 0 {
      kept.size > 0 and kept[0].candidate.rank() == sorted[0].rank()
    }

    invariant every at, held in kept {
      positions.get(held.candidate.goal()) == at
        and @can_make(parts, held.candidate)
        and if held.candidate.cost.penalty == 0 { sorted.has(held.candidate) }
    }

    invariant every goal: (Hand?, Place) {
      if positions.get(goal) is some(at) { at < kept.size and kept[at].candidate.goal() == goal }
    }

    invariant every spare in spares.ways {
      @can_make(parts, spare.candidate) and spare.candidate.cost.penalty > 0
    }

    way = Contender { candidate: each, tally: @tally_of(parts, press, spacing, each) }
    if positions.get(each.goal()) is some(at) {
      // The cheapest way's cost stays, so that the place is as likely as it was. One with no
      // penalty is never replaced, since it may be a correct performance.
      cost = kept[at].candidate.cost
      if cost.penalty > 0 and is_replaced_by(kept[at].tally, way.tally, rounds) {
        spares.offer(kept[at], way.tally)
        kept[at] = Contender { ..way, candidate: Candidate { ..each, cost } }
      } else {
        spares.offer(way, kept[at].tally)
      }
    } else if kept.size <= room or @is_exempt_from_room(way.tally) {
      positions[each.goal()] = kept.size
      kept.push(way)
    }
  }

  kept.append(take spares.ways)
  kept
}
