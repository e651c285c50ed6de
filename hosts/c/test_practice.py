"""Tests the C caller, whose path is the one argument, and the built library through it."""

import pathlib
import random
import subprocess
import sys
import tempfile
import unittest

PROGRAM = sys.argv.pop()
DEMO = pathlib.Path(__file__).parents[2] / "demo"
HANDS_TOGETHER = [
    "bar 1, try 1: 9 right",
    "bar 2, try 1: 4 right",
    "bar 3, try 1: 5 right, wrong F5 at 17, missed F#5 at 17",
    "bar 4, try 1: 2 right, broke off",
    "bar 3, try 2 (back from bar 4): 6 right",
    "bar 4, try 2: 4 right",
    "bar 5, try 1: 6 right, hesitated 1.2 s at 24",
    "bar 6, try 1: 5 right, missed G3 at 30",
    "bar 7, try 1: 8 right",
    "bar 8, try 1: 6 right",
]


def practice(score, log, *bars):
    with tempfile.TemporaryDirectory() as folder:
        path = pathlib.Path(folder, "score")
        path.write_text(score)
        return subprocess.run([PROGRAM, path, *map(str, bars)], input=log, capture_output=True, text=True, timeout=300)


class PracticeTest(unittest.TestCase):
    def reports(self, score, log, *bars):
        run = practice(score, log, *bars)
        self.assertEqual((run.returncode, run.stderr), (0, ""))
        return run.stdout.splitlines()

    def test_the_demo(self):
        lines = self.reports((DEMO / "minuet.score").read_text(), (DEMO / "practice.log").read_text())
        self.assertEqual(lines, HANDS_TOGETHER + [
            "bar 7, try 2 (back from bar 8), right hand alone: 5 right",
            "bar 8, try 2, right hand alone: 1 right",
            "bar 7, try 3 (back from bar 8), left hand alone: 3 right",
            "bar 8, try 3, left hand alone: 5 right",
        ])
        self.assertIn("\n".join(["```text", *lines, "```"]), (DEMO.parent / "README.md").read_text())

    def test_a_score_with_no_marks(self):
        score = (DEMO / "minuet.score").read_text().replace(" L ", " ").replace(" R ", " ")
        log = (DEMO / "practice.log").read_text().partition("# Bars 7 and 8 again")[0]
        self.assertEqual(self.reports(score, log), HANDS_TOGETHER)

    def test_sharps_and_flats(self):
        self.assertEqual(self.reports("1 0 Bb3 D#4", "0 90 39 50 3f 50"), ["bar 1, try 1: 1 right, wrong A3 at 0, missed Bb3 at 0"])

    def test_a_long_line_is_pushed_in_parts(self):
        log = "0 f0 " + "01 " * 60 + "f7 90 3c 50 40 50"
        self.assertEqual(self.reports("1 0 C4 E4", log), ["bar 1, try 1: 2 right"])

    def test_a_break_ends_the_playing(self):
        log = "0 90 3c 50\n30000\n31000 3c 50"
        self.assertEqual(self.reports("1 0 C4", log), ["bar 1, try 1: 1 right", "bar 1, try 2: 1 right"])

    def test_a_long_piece_whose_bass_is_always_hunted_for(self):
        bars = range(1000)
        score = "".join(f"{i} {4 * i} C3 E4 G4\n" for i in bars)
        log = "".join(f"{4600 * i} 90 40 50 43 50\n{4600 * i + 3000} 30 50\n" for i in bars)
        expected = [f"bar {i}, try 1: 3 right, hesitated 3.0 s at {4 * i}" for i in bars]
        self.assertEqual(self.reports(score, log), expected)

    def play(self, chords, passages, *bars):
        """Takes chords of white keys, each a number from 0 to 27, at eight to a bar. Plays each
        range of them in `passages`, with a pause between, and returns the reports."""
        def name(key):
            return "CDEFGAB"[key % 7] + str(2 + key // 7)

        def press(key):
            return f"{36 + 12 * (key // 7) + [0, 2, 4, 5, 7, 9, 11][key % 7]:x} 50"

        score = "".join(f"{i // 8} {i} {' '.join(map(name, chord))}\n" for i, chord in enumerate(chords))
        log, time = "", 0
        for passage in passages:
            for i in passage:
                log += f"{time} 90 {' '.join(map(press, chords[i]))}\n"
                time += 200
            time += 3000
        return self.reports(score, log, *bars)

    def expect_flawless(self, chords):
        sizes = [sum(map(len, chords[i:i + 8])) for i in range(0, len(chords), 8)]
        expected = [f"bar {i}, try 1: {n} right" for i, n in enumerate(sizes)]
        self.assertEqual(self.play(chords, [range(len(chords))]), expected)

    def test_a_piece_as_long_as_a_whole_sonata(self):
        rng = random.Random(1)
        self.expect_flawless([rng.sample(range(28), rng.randint(1, 4)) for _ in range(8 * 1000)])

    def test_far_passages_of_2000_bars_are_found_in_mid_bar(self):
        rng = random.Random(1)
        chords = [rng.sample(range(28), 2) for _ in range(8 * 2000)]
        passages = [range(8 * bar + 3, 8 * bar + 16) for bar in (1900, 100, 1500)]
        self.assertEqual(self.play(chords, passages), [
            "bar 1900, try 1: 10 right, began mid-bar",
            "bar 1901, try 1: 16 right",
            "bar 100, try 1 (back from bar 1901): 10 right, began mid-bar",
            "bar 101, try 1: 16 right",
            "bar 1500, try 1 (skipped from bar 101): 10 right, began mid-bar",
            "bar 1501, try 1: 16 right",
        ])

    def test_the_set_half_of_2000_bars_that_repeat(self):
        rng = random.Random(1)
        chords = 2 * [rng.sample(range(28), 2) for _ in range(8 * 1000)]
        # Both passages are in doubt to their ends, which are far beyond 128 notes.
        self.assertEqual(self.play(chords, [range(8 * 1000, 8 * 1100), range(8 * 1000, 8 * 1020)], 1000, 1999),
            [f"bar {i}, try 1: 16 right" for i in range(1000, 1100)]
            + ["bar 1000, try 2 (back from bar 1099): 16 right"]
            + [f"bar {i}, try 2: 16 right" for i in range(1001, 1020)])

    def test_a_long_piece_whose_chords_are_all_alike(self):
        self.expect_flawless([[0, 2, 4]] * 8 * 200)

    def test_each_hand_in_a_long_marked_piece(self):
        rng = random.Random(1)
        names = "CDEFGAB"
        for mark, hand, octave in ("L", "left", 3), ("R", "right", 5):
            tune = [(rng.randrange(7), rng.randrange(7)) for _ in range(8 * 2000)]
            score = "".join(f"{i // 8} {i} L {names[low]}3 R {names[high]}5\n" for i, (low, high) in enumerate(tune))
            keys = [12 * (octave + 1) + [0, 2, 4, 5, 7, 9, 11][chord[mark == "R"]] for chord in tune]
            log = "".join(f"{200 * i} 90 {keys[i]:x} 50\n" for i in range(8 * 1900, 8 * 1920))
            self.assertEqual(self.reports(score, log), [f"bar {i}, try 1, {hand} hand alone: 8 right" for i in range(1900, 1920)])

    def test_a_drill_far_into_a_long_marked_piece(self):
        rng = random.Random(1)
        names, steps = "CDEFGAB", [0, 2, 4, 5, 7, 9, 11]
        tune = [(rng.randrange(7), rng.randrange(7)) for _ in range(8 * 2000)]
        # The left hand has one note in each bar, which by itself could be almost anywhere.
        score = "".join(f"{i // 8} {i} R {names[high]}5\n" for i, (_, high) in enumerate(tune))
        score += "".join(f"{i // 8} {i} L {names[tune[i][0]]}3\n" for i in range(0, len(tune), 8))
        log = ""
        for number, hands in enumerate(["L", "R", "LR"]):
            for i in range(8 * 1900, 8 * 1902):
                keys = [48 + steps[tune[i][0]]] * ("L" in hands and i % 8 == 0) + [72 + steps[tune[i][1]]] * ("R" in hands)
                log += "".join(f"{6000 * number + 200 * (i % 16)} 90 {key:x} 50\n" for key in keys)
        self.assertEqual(self.reports(score, log), [
            "bar 1900, try 1, left hand alone: 1 right",
            "bar 1901, try 1, left hand alone: 1 right",
            "bar 1900, try 2 (back from bar 1901), right hand alone: 8 right",
            "bar 1901, try 2, right hand alone: 8 right",
            "bar 1900, try 3 (back from bar 1901): 9 right",
            "bar 1901, try 3: 9 right",
        ])

    def test_bad_input_is_refused(self):
        for score, log, why in [
            ("# empty", "", "score: there are no notes"),
            ("2 0 C4\n1 1 C4", "", "score: the bars are out of order at onset 1"),
            ("1 0 L C4\n1 1 D4 R E4", "", "score: a note at onset 1 has no hand, though others do"),
            ("1 0 H4", "", "score:1: a note begins with a letter from A to G"),
            ("1 0 B9", "", "score:1: MIDI has no such note"),
            ("1 -1 C4", "", "score:1: a number is out of range"),
            ("1", "", "score:1: a number is missing"),
            ("1 0 C4", "0 zz", "log:1: that's not a number"),
            ("1 0 C4", "5 fe\n4 fe", "log:2: the time went back"),
        ]:
            with self.subTest(why):
                run = practice(score, log)
                self.assertEqual((run.returncode, run.stdout), (1, ""))
                self.assertTrue(run.stderr.endswith(why + "\n"), run.stderr)

    def test_like_passages_are_put_in_the_set_bars(self):
        score, log = "1 0 C4\n2 1 D4\n3 2 C4", "0 90 3c 50"
        self.assertEqual(self.reports(score, log), ["bar 1, try 1: 1 right"])
        self.assertEqual(self.reports(score, log, 3, 9), ["bar 3, try 1: 1 right"])

    def test_set_bars_with_no_notes_are_refused(self):
        for first, last in (3, 5), (2, 1), (-2**63, 0):
            run = practice("1 0 C4\n2 1 D4", "", first, last)
            self.assertEqual((run.returncode, run.stdout), (1, ""))
            self.assertTrue(run.stderr.endswith(f"score: there are no notes from bar {first} to bar {last}\n"), run.stderr)

    def test_the_set_bars_are_two_numbers(self):
        for bars in [1], [1, 2, 3], ["x", 1], [1, "2x"], ["", 1], [1, 2**63]:
            run = practice("1 0 C4", "", *bars)
            self.assertEqual((run.returncode, run.stdout), (2, ""))
            self.assertEqual(run.stderr, "usage: practice SCORE [FIRST_BAR LAST_BAR] < MIDI_LOG\n")


unittest.main()
