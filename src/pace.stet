// Finds hesitations, by comparing the time between chords with the pupil's own tempo.

// The pupil reached the chord at `onset` later, by `delay`, than their own tempo would have.
pub data Hesitation { onset: Size, delay: Duration }

// When a written chord was played.
pub data Beat { onset: Size, time: Duration }

// The way from one chord to the next, which is at `onset`. `length` is how long it's written.
type Stride { onset: Size, length: Int, elapsed: Duration }

// A shorter delay may be no more than a rolled chord or a breath.
const min_delay = 400ms

// The tempo of the last two bars. Make a new one after a jump, since pupils often go back to try a
// passage more slowly.
pub type Pace { latest: Beat? = none, bar_before: List<Stride> = [], last_bar: List<Stride> = [] }

pub fn Pace.new() -> Pace { Pace {} }

// Takes the beats of the next bar, and returns its hesitations.
pub fn Pace.add_bar(edit self, beats: [Beat]) -> List<Hesitation> {
  var strides = List<Stride>()
  for beat in beats {
    if @latest is some(from) and from.onset < beat.onset {
      length = beat.onset - from.onset
      strides.push(Stride { onset: beat.onset, length, elapsed: beat.time - from.time })
    }

    @latest = beat
  }

  // The bar's own strides count too, so that there's a tempo even for the first bar.
  usual = usual_stride(@bar_before + @last_bar + strides) else return []
  hesitations = strides.filter_map(stride => hesitation_in(stride, usual))
  @bar_before = replace(edit @last_bar, strides)
  hesitations
}

// Returns the stride with the median tempo, or the slower of two. Each counts by its written
// length, so that a hurried ornament doesn't set the tempo.
fn usual_stride(strides: [Stride]) -> Stride? {
  half = strides.sum(stride => F64(stride.length)) / 2.0
  var passed = 0.0
  for stride in strides.sorted_by(each => each.seconds_per_unit()) {
    passed += F64(stride.length)
    if passed > half { return stride }
  }

  none
}

fn Stride.seconds_per_unit(self) -> F64 { @elapsed.float_seconds() / F64(@length) }

fn hesitation_in(stride: Stride, usual: Stride) -> Hesitation? {
  // If the expected time is too long for a Duration, the pupil can't have taken longer.
  expected = try Duration.from_float_seconds(usual.seconds_per_unit() * F64(stride.length))
  delay = stride.elapsed - expected
  if delay >= min_delay and delay >= expected / 2 {
    Hesitation { onset: stride.onset, delay }
  } else {
    none
  }
}
