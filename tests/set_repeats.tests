// Set bars that are played several times with the right notes, by any hands.

import ../src/reports { BarReport }
import ./helpers/music { Hands, Pass, clean_report, describe_all, expect_clean, pass, passes_at }
import ./helpers/pieces { the_minuet, the_ode }

test "one hand's last note isn't made into a jump back with omissions" {
  expect_clean(the_ode().with_set(1, 4), passes_at(2, 3, [:both, :right, :both]))
  expect_clean(the_minuet().with_set(13, 16), passes_at(13, 14, [:both, :both, :right, :both]))
}

test "going back to the set bars isn't taken for a skip to their twin" {
  expect_clean(the_ode().with_set(5, 8), passes_at(5, 8, [:right, :left, :right]))
  expect_clean(the_ode().with_set(1, 4), passes_at(1, 2, [:right, :right]))
}

test "setting a line gives no omission or skip to three passes that are reported exactly without" {
  music = each(the_minuet(), the_ode())
  line = each(1, 5, 9, 13)
  first = each(line..line + 3)
  last = each(first + 1..line + 4)
  for order in 0..27 {
    passes = passes_at(first, last, [1, 3, 9].map(place => Hands.all[order / place % 3]))
    presses = music.practice(passes)
    reports = music.with_set(line, line + 3).follow(presses)
    expect reports.all(report => report.omissions == [] and report.arrival is not :skipped_ahead(_))
      or not is_exact(music.follow(presses), passes)
  }
}

fn is_exact(reports: [BarReport], passes: [Pass]) -> Bool {
  reports.all(report => report.covers_start and report.covers_end)
    and describe_all(reports) == clean_report(passes)
}

test "nor does it when the left hand's few notes could be slips in the right hand's pass" {
  expect_clean(the_minuet().with_set(1, 4), passes_at(2, 4, [:right, :right, :left, :right]))
}

test "the jump back only comes before a skip after a pause of two seconds" {
  music = the_ode().with_set(1, 4)
  (pause, expected) = each((2s, "*1R 2R <2:1.2R 2.2R"), (1999ms, "*1R 2R >2:5R 6R"))
  expect music.report(music.play(:right, 1, 2) + music.play(:right, 1, 2, 4200ms + pause))
    == expected
}

test "a skip stays if it's within the set bars, or fits better" {
  expect_clean(the_ode().with_set(1, 8), [pass(:right, 1, 2), pass(:right, 5, 6)])
  expect_clean(the_ode().with_set(1, 4), [pass(:right, 1, 2), pass(:right, 5, 8)])
}
