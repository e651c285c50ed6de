// Finds the chords that come late for the pupil's own tempo, and adds that time to their waits.

import ./delays { are_fair, have_all_waits }
import ./reports { Hesitation }
import ./waits { min_delay }

// When a written chord was begun, and how long the pupil then waited between its notes.
pub data Beat { onset: Size, time: Duration, waited: Duration = 0s }

// The way from one chord to the next. `length` is how long it's written, and `elapsed` leaves out
// any waits in the first chord. It doesn't set the tempo if it had those, or if it passed bars.
type Stride { length: Int, elapsed: Duration, sets_tempo: Bool }
  claim @length > 0 and @elapsed >= 0s

// The tempo is taken from this many bars.
pub const tempo_bars = 3

// The tempo of the latest bars. Make a new one after a jump, since pupils often go back to try a
// passage more slowly.
pub type Pace {
  pub readonly latest: Beat? = none,
  bars: List<List<Stride>> = [],
  has_passed_bars: Bool = false,
}

pub fn Pace.new() -> Pace { Pace {} }

pub fn Pace.bar_count(self) -> Size { @bars.size }

// Says that the pupil passes the other hand's bars on the way to the next beat. They seldom count
// those out.
pub fn Pace.pass_bars(edit self) { @has_passed_bars = true }

pub spec fn are_in_order(beats: [Beat]) -> Bool {
  every index, beat in beats {
    beat.waited >= 0s and every earlier in beats[..index] { earlier.onset < beat.onset }
  }
}

// The beats of one bar, and the one before them. Each has the stride that leads to it, unless it's
// the first after a start or a jump.
pub type PlayedBar { pub readonly before: Beat?, pub readonly beats: List<Beat>, passes_bars: Bool }
  claim are_in_order(@beats)

fn PlayedBar.stride_to(self, index: Size) -> Stride? {
  require index < @beats.size

  if index == 0 { return stride_between(@before, @beats[0], @passes_bars) }
  stride_between(@beats[index - 1], @beats[index])
}

// Takes the beats of the next bar into the tempo.
pub fn Pace.add_bar(edit self, beats: [Beat]) -> PlayedBar {
  proved require are_in_order(beats)
  claim result.before == old @latest and result.beats == beats
  claim if not beats.is_empty() { @latest == beats.last() }
  claim @bar_count() == min((old self).bar_count() + 1, tempo_bars)

  played = PlayedBar { before: @latest, beats, passes_bars: replace(edit @has_passed_bars, false) }
  strides = List.filled_by(beats.size, index => played.stride_to(index)).filter_map(each => each)
  @bars = copy @bars.last_items(tempo_bars - 1) + [strides.filter(stride => stride.sets_tempo)]
  @latest = beats.last() else @latest
  played
}

// Judges one of the latest bars by the tempo of them all. `next` is the beat after the last of
// them, if it's known.
pub fn Pace.hesitations_in(self, played: PlayedBar, next: Beat? = none) -> List<Hesitation> {
  claim have_all_waits(result, played.beats) and are_fair(result, played.before, played.beats)

  recent = @bars.flat_map(bar => bar)
  usual = usual_stride(recent)
  half = length_of(recent) / 2.0

  var hesitations = List<Hesitation>()
  for index, beat in played.beats {
    invariant have_all_waits(hesitations, played.beats[..index])
      and are_fair(hesitations, played.before, played.beats[..index])

    late = match played.stride_to(index) {
      none => none
      some(stride) if stride.sets_tempo and F64(stride.length) >= half =>
        lateness_by_the_others(stride, recent, stride_between(@latest, next, @has_passed_bars))
      some(stride) => lateness(stride, usual)
    }

    delay = (late else 0s) + beat.waited
    if delay > 0s { hesitations.push(Hesitation { onset: beat.onset, delay }) }
  }

  hesitations
}

fn stride_between(latest: Beat?, next: Beat?, passes_bars: Bool = false) -> Stride? {
  from = try latest
  to = try next
  elapsed = to.time - from.time - from.waited
  if to.onset <= from.onset or elapsed < 0s { return none }
  sets_tempo = from.waited <= 0s and not passes_bars
  Stride { length: to.onset - from.onset, elapsed, sets_tempo }
}

// Returns the stride with the median tempo, or the slower of two. Each counts by its written
// length, so that a hurried ornament doesn't set the tempo.
fn usual_stride(strides: [Stride]) -> Stride? {
  half = length_of(strides) / 2.0
  var passed = 0.0
  for stride in strides.sorted_by(each => each.seconds_per_unit()) {
    passed += F64(stride.length)
    if passed > half { return stride }
  }

  none
}

fn length_of(strides: [Stride]) -> F64 { strides.sum(stride => F64(stride.length)) }

fn Stride.seconds_per_unit(self) -> F64 { @elapsed.float_seconds() / F64(@length) }

// Returns how late the stride ends, or none if it's in time or there's nothing to judge it by.
fn lateness(stride: Stride, usual: Stride?) -> Duration? {
  claim if result is some(delay) { min_delay <= delay <= stride.elapsed }

  tempo = (try usual).seconds_per_unit()

  // If the expected time is too long for a Duration, the pupil can't have taken longer.
  expected = try Duration.from_float_seconds(tempo * F64(stride.length))
  delay = stride.elapsed - expected
  if delay >= min_delay and delay >= expected / 2 { delay } else { none }
}

// A stride that's half of the recent playing sets the tempo, which would hide a stop in it. So it's
// judged by the others, and by the one that leads on from the bar. They may be few, so it has to
// take twice its time.
fn lateness_by_the_others(stride: Stride, recent: [Stride], ahead: Stride?) -> Duration? {
  claim if result is some(delay) { min_delay <= delay <= stride.elapsed }

  var others = copy recent
  if recent.find(stride) is some(own) { _ = others.remove(own) }
  if ahead is some(onward) and onward.sets_tempo { others.push(onward) }

  // A hurried ornament says too little about a long note.
  if 4.0 * length_of(others) < F64(stride.length) { return none }
  delay = try lateness(stride, usual_stride(others))
  if 2 * delay >= stride.elapsed { delay } else { none }
}
