// Decides which presses are firm, and gives them up.

part of tracker

// Gives up the presses that are no longer in doubt, or can't wait any longer.
pub fn Tracker.release_firm(edit self, parts: Parts) -> List<Placed> {
  proved require @fits(parts)
  claim @fits(parts) and are_inside(result, parts.whole)
  claim presses_of(result) + @pending == old @pending
  claim result + @guessed() == (old self).guessed() and @progress() == (old self).progress()
  claim if (old self).is_flawless() {
    @is_flawless() and if @progress().is_at_end(parts.whole) { @pending.is_empty() }
  }

  // A rival could otherwise save a jump later on, by putting it inside a correct performance.
  has_ended = @leader.has_played_it_all(parts)
  if has_ended and @leader.resting is none { return @release(@pending.size) }

  overdue = if has_ended { @pending.size } else { @pending.size - max_pending }
  @release(max(@agreed_count(), min(overdue, @harmless_count(has_ended))))
}

// Returns how many of the oldest pending presses every guess puts in the same place. A spare at the
// leader's own place is left out, since no later press could tell the two apart.
fn Tracker.agreed_count(self) -> Size {
  claim result <= @pending.size

  for index, step in @leader.trail {
    if @rivals.any(
      rival => not rival.trail[index].agrees_with(step) and not rival.is_beside(@leader)
    ) {
      return index
    }
  }

  @pending.size
}

fn Guess.is_beside(self, other: Guess) -> Bool {
  @resting == other.resting and @place == other.place
}

// Returns how many of the oldest pending presses can be made firm without dropping a rival that's
// exempt from the limit on waiting.
fn Tracker.harmless_count(self, has_ended: Bool) -> Size {
  claim result <= @pending.size

  var count = @pending.size
  for rival in @rivals {
    if rival.is_worth_waiting_for(@leader, has_ended) { count = rival.agreed_count(@leader, count) }
  }

  count
}

// Returns how many of the oldest presses, up to `limit`, the two guesses put in the same place.
fn Guess.agreed_count(self, other: Guess, limit: Size) -> Size {
  require limit <= @trail.size, limit <= other.trail.size
  claim result <= limit

  for index in 0..limit {
    if not @trail[index].agrees_with(other.trail[index]) { return index }
  }

  limit
}

// Makes the oldest presses firm, as the leader has them, and drops the rivals that disagree.
fn Tracker.release(edit self, count: Size) -> List<Placed> {
  require count <= @pending.size
  claim presses_of(result) + @pending == old @pending and result.size == count
  claim result + @guessed() == (old self).guessed() and @progress() == (old self).progress()
  claim if (old self).is_flawless() { @is_flawless() }
  claim every parts: Parts {
    if (old self).fits(parts) { @fits(parts) }
  }

  if count == 0 { return [] }
  firm = placed(@pending[..count], @leader.trail[..count])
  rivals = @rivals.filter_map(rival => {
    if rival.agreed_count(@leader, count) == count { rival.without_oldest(count) } else { none }
  })

  @pending = copy @pending[count..]
  @leader = @leader.without_oldest(count)
  @rivals = rivals
  firm
}

fn Guess.without_oldest(self, count: Size) -> Guess {
  require count <= @trail.size

  Guess { ..self, trail: @trail[count..] }
}

fn placed(presses: [Press], steps: [Step]) -> List<Placed> {
  require presses.size == steps.size

  List.filled_by(presses.size, index => Placed { press: presses[index], step: steps[index] })
}
