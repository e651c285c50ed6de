// Finds hesitations: waits inside a chord, and chords that come late for the pupil's own tempo.

import ./delays { are_fair, have_all_waits, waits_between }

// The pupil lost `delay` at the chord at `onset`. That's their waits between its notes, plus any
// time by which they began it later than their own tempo would have.
pub data Hesitation { onset: Size, delay: Duration }

// When a written chord was begun, and how long the pupil then waited between its notes.
pub data Beat { onset: Size, time: Duration, waited: Duration = 0s }

// The way from one chord to the next. `length` is how long it's written, and `elapsed` leaves out
// any waits in the first chord. It doesn't set the tempo if it had those, or if it passed bars.
type Stride { length: Int, elapsed: Duration, sets_tempo: Bool }
  claim @length > 0 and @elapsed >= 0s

// A shorter delay may be no more than a rolled chord or a breath.
const min_delay = 400ms

// Takes the times of notes in one chord, and adds up the gaps that are waits.
pub fn total_wait(times: [Duration]) -> Duration {
  claim result == waits_between(times)
  claim every index in 1..times.size {
    gap = times[index] - times[index - 1]
    if gap >= min_delay { result >= gap }
  }

  var total = 0s
  for index in 1..times.size {
    invariant total == waits_between(times.first_items(index))

    gap = times[index] - times[index - 1]
    if gap >= min_delay { total += gap }
  }

  total
}

// The tempo of the last two bars. Make a new one after a jump, since pupils often go back to try a
// passage more slowly.
pub type Pace {
  pub readonly latest: Beat? = none,
  bar_before: List<Stride> = [],
  last_bar: List<Stride> = [],
  has_passed_bars: Bool = false,
}

pub fn Pace.new() -> Pace { Pace {} }

// Says that the pupil passes the other hand's bars on the way to the next beat. They seldom count
// those out.
pub fn Pace.pass_bars(edit self) { @has_passed_bars = true }

pub spec fn are_in_order(beats: [Beat]) -> Bool {
  every index, beat in beats {
    beat.waited >= 0s and every earlier in beats[..index] { earlier.onset < beat.onset }
  }
}

// Takes the beats of the next bar, and returns its hesitations. `next` is the beat after that bar,
// if it's known.
pub fn Pace.add_bar(edit self, beats: [Beat], next: Beat? = none) -> List<Hesitation> {
  proved require are_in_order(beats)
  claim have_all_waits(result, beats) and are_fair(result, old @latest, beats)
  claim if not beats.is_empty() { @latest == beats.last() }

  // Each beat has the stride that leads to it, unless it's the first after a start or a jump.
  var strides = List<Stride?>()
  for index, beat in beats {
    invariant strides.size == index and every at in 0..index {
      before = if at == 0 { old @latest } else { beats[at - 1] }
      strides[at] == stride_between(before, beats[at], at == 0 and old @has_passed_bars)
    }

    strides.push(stride_between(@latest, beat, @has_passed_bars))
    @latest = beat
    @has_passed_bars = false
  }

  // The bar's own strides count too, so that there's a tempo even for the first bar.
  unbroken = strides.filter_map(stride => stride).filter(stride => stride.sets_tempo)
  recent = @bar_before + @last_bar + unbroken
  usual = usual_stride(recent)
  half = length_of(recent) / 2.0
  @bar_before = replace(edit @last_bar, unbroken)

  var hesitations = List<Hesitation>()
  for index, beat in beats {
    invariant have_all_waits(hesitations, beats[..index])
      and are_fair(hesitations, old @latest, beats[..index])

    late = match strides[index] {
      none => none
      some(stride) if stride.sets_tempo and F64(stride.length) >= half =>
        lateness_by_the_others(stride, recent, stride_between(@latest, next))
      some(stride) => lateness(stride, usual)
    }

    delay = (late else 0s) + beat.waited
    if delay > 0s { hesitations.push(Hesitation { onset: beat.onset, delay }) }
  }

  hesitations
}

fn stride_between(latest: Beat?, next: Beat?, passes_bars: Bool = false) -> Stride? {
  from = try latest
  to = try next
  elapsed = to.time - from.time - from.waited
  if to.onset <= from.onset or elapsed < 0s { return none }
  sets_tempo = from.waited <= 0s and not passes_bars
  Stride { length: to.onset - from.onset, elapsed, sets_tempo }
}

// Returns the stride with the median tempo, or the slower of two. Each counts by its written
// length, so that a hurried ornament doesn't set the tempo.
fn usual_stride(strides: [Stride]) -> Stride? {
  half = length_of(strides) / 2.0
  var passed = 0.0
  for stride in strides.sorted_by(each => each.seconds_per_unit()) {
    passed += F64(stride.length)
    if passed > half { return stride }
  }

  none
}

fn length_of(strides: [Stride]) -> F64 { strides.sum(stride => F64(stride.length)) }

fn Stride.seconds_per_unit(self) -> F64 { @elapsed.float_seconds() / F64(@length) }

// Returns how late the stride ends, or none if it's in time or there's nothing to judge it by.
fn lateness(stride: Stride, usual: Stride?) -> Duration? {
  claim if result is some(delay) { min_delay <= delay <= stride.elapsed }

  tempo = (try usual).seconds_per_unit()

  // If the expected time is too long for a Duration, the pupil can't have taken longer.
  expected = try Duration.from_float_seconds(tempo * F64(stride.length))
  delay = stride.elapsed - expected
  if delay >= min_delay and delay >= expected / 2 { delay } else { none }
}

// A stride that's half of the recent playing sets the tempo, which would hide a stop in it. So it's
// judged by the others, and by the one that leads on from the bar. They may be few, so it has to
// take twice its time.
fn lateness_by_the_others(stride: Stride, recent: [Stride], ahead: Stride?) -> Duration? {
  proved require recent.has(stride)
  claim if result is some(delay) { min_delay <= delay <= stride.elapsed }

  var others = copy recent
  _ = others.remove(recent.find(stride) else never)
  if ahead is some(onward) and onward.sets_tempo { others.push(onward) }

  // A hurried ornament says too little about a long note.
  if 4.0 * length_of(others) < F64(stride.length) { return none }
  delay = try lateness(stride, usual_stride(others))
  if 2 * delay >= stride.elapsed { delay } else { none }
}
