import ./samples { key_of, summary, written }

// Reports on steps such as "C0 D1 <C0", each of which is a key and its chord, with "<" before a
// jump back.
fn judged(steps: Str) -> List<BarReport> {
  score = Score.new(written("CE D E | F G A | B c d"))
  var reporter = Reporter.new(), reports = List<BarReport>()
  for word in steps.words() {
    note = word.trim_prefix("<")
    step = Step { chord: Int(note[1] - '0'), is_jump_back: word.starts_with("<") }
    placed = Placed { press: Press { key: key_of(note[0]), time: 0s }, step }
    if reporter.add(score, placed) is some(report) { reports.push(report) }
  }

  if reporter.stop(score) is some(report) { reports.push(report) }
  reports
}

fn judge(steps: Str) -> Text { summary(judged(steps)) }

test judge {
  ""                      => ""
  "E0 C0 D1 E2 F3 G4 A5"  => "1 | 2"
  "C0 F0 D1 E2"           => "1 +F0 -E0"
  "C0 C0 E0 D1 E2"        => "1 +C0"
  "C0 E0 G4 A5"           => "1 -D1 -E2 | 2 -F3"
  "D1 E2"                 => "1 -C0 -E0"
  "G4 A5"                 => "2..."
  "C0 <C0 E0 D1"          => "1 -E0 ... | <1 ..."
  "C0 E0 D1 E2 F3 <D1 E2" => "1 | 2 ... | <1..."
  "C0 E0 c7 d8"           => "1 ... | >3..."
}

test "attempts are counted for each bar, and a jump says where it came from" {
  reports = judged("E2 F3 <E2 F3 <F3 <E2 B6")
  expect reports.map(report => (report.bar, report.attempt))
    == [(1, 1), (2, 1), (1, 2), (2, 2), (2, 3), (1, 3), (3, 1)]
  expect reports[2].arrival == :jumped_back(2) and reports[6].arrival == :skipped_ahead(1)
}
