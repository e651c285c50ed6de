import ./tests/helpers/music { describe_all }
import ./tests/helpers/pieces { key_named, the_minuet }
import ./tests/helpers/samples { key_of, summary, written }

const tune = "CE D E F | EG A B c | Gd e f g | CEGc - - -"

type Session { follower: Follower, now: Duration = 0s, reports: List<BarReport> = [] }

fn Session.new(piece: Str) -> Session {
  Session { follower: Follower.new(written(piece), default_settings()) }
}

// Plays each word as a chord that lasts half a second. A "-" is half a second with no notes.
fn Session.play(edit self, playing: Str) {
  for word in playing.words() {
    for index, letter in word.trim_prefix("-").bytes {
      @reports.append(@follower.push([0x90, key_of(letter), 80], @now + 10ms * index))
    }

    @now += 500ms
  }
}

fn Session.wait(edit self, silence: Duration) {
  @now += silence
  @reports.append(@follower.push([], @now))
}

fn practice(piece: Str, playing: Str) -> Text {
  var session = Session(piece)
  session.play(playing)
  summary(session.reports + session.follower.finish())
}

test "a correct performance has no errors" {
  last = each("CEGc", "cGEC", "GCcE")
  expect practice(tune, "EC D E F EG A B c dG e f g {last}") == "1 | 2 | 3 | 4"
}

test "each slip is blamed on its own bar" {
  expect practice(tune, "CE D E a FG A B c Gd e - g CEGcd")
    == "1 +a3 -F3 | 2 +F4 -E4 | 3 -f10 | 4 +d12"
}

test "a wrong note that's put right is an extra one, and costs time" {
  expect practice(tune, "CE D E F EG b A B c") == "1 | 2 +b5 ~5"
}

test "a stop is a hesitation, unless the score has a long note there" {
  expect practice(tune, "CE D - - E F - EG A B c") == "1 ~2 | 2 ~4"
  expect practice("C D - - | E F - G", "C D - - E F - G") == "1 | 2"
}

test "a stop is a hesitation in the first bar after a jump too" {
  expect practice("C D E | F G A | B c d", "C D E F G A - - F G - - - - - - A - - F G A B")
    == "1 | 2 | <2 ~5 | <2 | 3 ..."
}

test "a wait counts in the first chord after a jump, and the pause before the jump doesn't" {
  expect practice(tune, "CE D E F EG A B c - - E - G A B c") == "1 | 2 | <2 ~4"
}

test "a wait isn't counted from one attempt to the next" {
  expect practice("CEG D | F A", "CE - - CEG D F A") == "1 -G0 ... | <1 | 2"
}

test "going back to play a passage more slowly is no hesitation" {
  expect practice(tune, "CE D E F EG A B c - - EG - A - B - c") == "1 | 2 | <2"
}

test "a chord with a slip gets the same report in any order" {
  chord = each("bEG", "EbG", "GEb")
  expect practice(tune, "CE D E F {chord} A B c") == "1 | 2 +b4"
}

test "an earlier slip doesn't make a fast run or a rolled chord wrong" {
  // The run's notes are written a fiftieth as long as the others, which is how they're played.
  // The last chord is rolled so slowly that its gaps are waits.
  held = " -".repeat(49)
  piece = "C{held} D{held} E{held} F{held} | G A B c d e f g{" -".repeat(42)} | CEGc"
  expect practice(piece, "C a E F GABcdefg C E G c") == "1 +a50 -D50 | 2 | 3 ~250"
}

test "a repeat that's written out is followed through both times" {
  expect practice("C D | E F | C D | E F | G", "C D E F C b E F G") == "1 | 2 | 3 +b5 -D5 | 4 | 5"
}

test "each restart is a new attempt" {
  expect practice(tune, "CE D E F EG A a - - EG A - - CE D E F EG A B c")
    == "1 | 2 +a6 -B6 ... | <2 ... | <1 | 2"
}

test "a second run through the piece is one jump back" {
  expect practice("C D | E F", "C D E F - - C D E F") == "1 | 2 | <1 | 2"
}

test "a piece of one note can be followed" {
  expect practice("C", "C") == "1"
  expect practice("C", "D") == "1 +D0 -C0"
}

test "reports come during the playing, and the rest come at a break" {
  var session = Session("CE D E F | EG A B c | Gd e f g | Fa b a g | CEGc")
  expect session.follower.likely_bar() is none
  session.play("CE D E F EG A B c Gd e f g")
  expect session.reports == [] and session.follower.likely_bar() == 3
  session.play("Fa b a g")
  expect summary(session.reports) == "1 | 2 | 3" and session.follower.likely_bar() == 4

  session.wait(29.499s)
  expect summary(session.reports) == "1 | 2 | 3"
  session.wait(1ms)
  expect summary(session.reports) == "1 | 2 | 3 | 4" and session.follower.likely_bar() is none
  expect session.follower.finish().is_empty()

  session.play("EG A B c")
  expect session.follower.finish().map(report => (report.bar, report.attempt, report.arrival))
    == [(2, 2, :start)]
}

test "a push from the past is refused, and its bytes aren't read" {
  var follower = Follower.new(written("C"), default_settings())
  _ = follower.push([0x90, 60], 2s)
  expect follower.push([0xb0], 1s) fails TimeWentBack { latest: 2s }
  _ = follower.push([80], 2s)
  expect summary(follower.finish()) == "1"
}

test "a second voice on another channel can be left out" {
  var follower = Follower.new(written("C"), Settings { channels: 1 })
  _ = follower.push([0x90, 60, 80, 0x91, 60, 80], 0s)
  expect summary(follower.finish()) == "1"
}

test "`finish` doesn't let the time go back" {
  var follower = Follower.new(written("C"), default_settings())
  _ = follower.push([0x90, 60, 80], 5s)
  expect describe_all(follower.finish()) == "*1"
  expect follower.push([0x90, 60, 80], 4s) fails TimeWentBack { latest: 5s }
  expect follower.push([0x90, 60, 80], 5s) == []
  reports = follower.finish()
  expect describe_all(reports) == "*1.2" and reports[0].notes.size == 1
}

test "a second voice that isn't left out makes extra notes" {
  music = the_minuet()
  var follower = Follower.new(music.notes, default_settings()), reports = List<BarReport>()
  for Press { key, time } in music.play(:right, 1, 1) {
    reports.append(follower.push([0x90, key, 80, 0x91, key, 80], time))
  }

  reports.append(follower.finish())
  extras = [("D5", 0), ("G4", 2), ("A4", 3), ("B4", 4), ("C5", 5)]
  expect describe_all(reports)
    == "*1R{extras.map(((name, onset)) => "+{key_named(name)}@{onset}").join("")}"
  expect reports[0].notes.count(note => note.verdict is :matched) == 5
}

test "a metronome on a channel that's left out doesn't put off a break" {
  music = the_minuet()
  var follower = Follower.new(music.notes, Settings { channels: ~(u16(1) << 9) })
  notes = music.play(:both, 1, 2).map(press => (u8(0x90), press))
  clicks = List.filled_by(67, beat => (u8(0x99), Press { key: 76, time: 600ms * beat }))
  for (status, press) in (notes + clicks).sorted_by(sent => sent.1.time) {
    reports = follower.push([status, press.key, 80], press.time)
    expect describe_all(reports) == if press.time == 33s { "*1 2" } else { "" }
  }

  expect follower.finish() == []
}
