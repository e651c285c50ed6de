import ../tests/helpers/samples { key_of, marked, summary, written }
import ./score { WrittenNote }

// Reports on steps such as "C0 D1 <C0", each of which is a key and its chord, with "<" before a
// jump back.
fn judged(piece: [WrittenNote], steps: Str) -> List<BarReport> {
  parts = Parts.new(piece)
  var reporter = Reporter.new(), reports = List<BarReport>()
  for word in steps.words() {
    note = word.trim_prefix("<")
    step = Step { chord: Int(note[1] - '0'), is_jump_back: word.starts_with("<") }
    placed = Placed { press: Press { key: key_of(note[0]), time: 0s }, step }
    reports.append(reporter.add(parts, placed))
  }

  reports + reporter.stop(parts)
}

const tune = "CE D E | F G A | B c d"

fn judge(steps: Str) -> Text { summary(judged(written(tune), steps)) }

test judge {
  ""                      => ""
  "E0 C0 D1 E2 F3 G4 A5"  => "1 | 2"
  "C0 F0 D1 E2"           => "1 +F0 -E0"
  "C0 C0 E0 D1 E2"        => "1 +C0"
  "C0 E0 G4 A5"           => "1 -D1 -E2 | 2 -F3"
  "D1 E2"                 => "1 -C0 -E0"
  "G4 A5"                 => "2..."
  "C0 <C0 E0 D1"          => "1 -E0 ... | <1 ..."
  "C0 E0 D1 E2 F3 <D1 E2" => "1 | 2 ... | <1..."
  "C0 E0 c7 d8"           => "1 ... | >3..."
}

test "attempts are counted for each bar, and a jump says where it came from" {
  reports = judged(written(tune), "E2 F3 <E2 F3 <F3 <E2 B6")
  expect reports.map(report => (report.bar, report.attempt))
    == [(1, 1), (2, 1), (1, 2), (2, 2), (2, 3), (1, 3), (3, 1)]
  expect reports[2].arrival == :jumped_back(2) and reports[6].arrival == :skipped_ahead(1)
}

// The chords are C, c, d | De, E | Ff, g | G. Both hands have the G.
fn judge_hands(steps: Str) -> Text {
  piece = marked(right: "- c d | e - | f g | G", left: "C - - | D E | F - | G")
  summary(judged(piece, steps))
}

test "a hand rests if it's silent in a whole run, or in two attempts of one" {
  expect judge_hands("c1 d2") == "1R"
  expect judge_hands("c1 d2 e3 f5 g6 G7") == "1R | 2R | 3R | 4"
  expect judge_hands("C0 D3 E4 F5 f5 g6") == "1L | 2L | 3"
  expect judge_hands("C0 c1 d2 D3 e3 E4 f5 g6 G7") == "1 | 2 | 3R | 4"
}

test "a hand that misses a single bar has omissions" {
  expect judge_hands("c1 d2 e3 D3 E4") == "1 -C0 | 2"
  expect judge_hands("C0 c1 d2 e3 F5 f5 g6") == "1 | 2 -D3 -E4 | 3"
}

test "silence in another run doesn't count" {
  expect judge_hands("C0 c1 d2 e3 <c1 d2 D3 e3 E4") == "1 | 2 -D3 ... | <1... | 2"
}

test "an attempt in which a hand rests covers its bar as far as the other's part goes" {
  expect judge_hands("e3 <c1 d2 <d2 <c1") == "2R | <1R | <1R... | <1R ..."
  expect judge_hands("d2 g6 <e3 g6") == "1R -c1 | >3R... | <2R | 3R -f5"
}

test "a wrong note is put at a chord of the hand that's playing" {
  expect judge_hands("A0 c1 d2 e3 B4 f5 g6") == "1R +A1 | 2R +B3 | 3R"
}

test "no hand rests in a bar where the other has nothing to play" {
  expect summary(judged(marked(right: "c | -", left: "C | D"), "A1")) == "2 +A1 -D1"
}

// The chords are Cc, d | D | E | e, Ff | g | Gb.
fn judge_solos(steps: Str) -> Text {
  piece = marked(right: "c d | - | - | e f | g | b", left: "C - | D | E | - F | - | G")
  summary(judged(piece, steps))
}

test "passing one hand's bars is going onward if it's silent on both sides" {
  expect judge_solos("c0 d1 e4 f5 g6") == "1R | 4R | 5"
  expect judge_solos("c0 f5") == "1R -d1 | 4R -e4"
  expect judge_solos("F5 G7") == "4L | 6L"
}

test "passing bars is a skip if their hand plays on either side, or the other has notes there" {
  expect judge_solos("C0 c0 d1 e4 f5") == "1 | >4R"
  expect judge_solos("c0 d1 e4 f5 F5") == "1R | >4"
  expect judge_solos("c0 d1 g6") == "1R | >5"
}

test "a report waits for the next attempt only until the silent hand is heard in it" {
  parts = Parts.new(marked(right: "c | c | c | d e f", left: "- | C | C | - D -"))
  var reporter = Reporter.new(), delivered = List<Text>()
  for (chord, word) in [(0, "c"), (1, "c"), (1, "C"), (2, "c"), (3, "d"), (4, "D"), (5, "f")] {
    step = Step { chord, is_jump_back: false }
    placed = Placed { press: Press { key: key_of(word[0]), time: 0s }, step }
    delivered.push(summary(reporter.add(parts, placed)))
  }

  // The first two reports wait for the third, whose tempo they share.
  expect delivered == ["", "", "", "", "", "1 | 2 | 3 -C2", ""]
}
