#!/usr/bin/env python3
"""Runs the built program, $PROGRAM, against a rig on TCP."""
import math
import os
import subprocess
import sys
import time

sys.dont_write_bytecode = True
from controller import (
    QUICKEST_PEG,
    STRINGS,
    Guitar,
    breaking_newtons,
    command,
    most_semitones_up,
    newtons_at,
    run_tests,
    tune,
)


def test_strings_trade_tension_in_a_narrow_range():
    guitar = Guitar([2, 1, 2, -2, -2, -2])
    code, _, messages = tune(guitar, 102, 106)
    assert (code, messages) == (0, "")
    assert all(abs(guitar.cents_off(n)) <= 3 for n in STRINGS)
    assert guitar.most_turning == 6


def test_a_note_that_would_break_a_string_is_refused():
    for string in STRINGS:
        guitar = Guitar([0] * 6)
        target = [most_semitones_up(n) + 1 if n == string else 0 for n in STRINGS]
        code, _, messages = tune(guitar, 0, 1000, target)
        assert (code, guitar.turns) == (2, 0)
        assert f"on string {string}, which may break" in messages


def test_wound_strings_are_not_taken_for_plain_ones():
    # The first tuning is too slack for this neck, and the second would break string 6.
    for low, high, target in [(90, 120, [-2] * 6), (60, 200, [13, 0, 0, 0, 0, 0])]:
        guitar = Guitar([0] * 6)
        code, _, _ = tune(guitar, low, high, target, gauges="46,36,26,17,13,10")
        assert (code, guitar.turns) == (2, 0)


def test_the_quickest_pegs_take_strings_close_to_breaking():
    # A wound string's core is a guess, so the tuner may stop it a semitone or two short.
    target = [most_semitones_up(n) - (2 if n > 3 else 0) for n in STRINGS]
    guitar = Guitar([off - 1 for off in target], peg=QUICKEST_PEG)
    code, _, messages = tune(guitar, 0, 1000, target)
    assert (code, messages) == (0, "")
    assert all(abs(guitar.cents_off(n) - 100 * off) <= 3 for n, off in zip(STRINGS, target))
    assert all(guitar.peaks[n] > 0.89 * breaking_newtons(n) for n in [1, 2, 3])


def test_nothing_turns_beside_a_string_that_is_about_to_break():
    # Letting the others down would spring the neck back, and could snap it.
    guitar = Guitar([3, 3, 3, 3, 3, 6 * math.log2(0.99 * breaking_newtons(1) / newtons_at(1, 0))])
    code, _, messages = tune(guitar, 0, 1000)
    assert (code, guitar.turns) == (3, 0)
    assert "on string 1, which may break" in messages


def test_a_pickup_that_reads_an_octave_low_stops_them_all():
    class OctaveLow(Guitar):
        def listen(self, n):
            return float(super().listen(n)) / (2 if n == 1 else 1)

    guitar = OctaveLow([0] * 6)
    code, rows, messages = tune(guitar, 60, 120)
    assert (code, guitar.turns) == (3, 0)
    assert "string 1 is over 650 cents flat" in messages
    assert all(row.endswith("UNFINISHED") for row in rows.values())


def test_a_backward_motor_is_stopped_before_it_does_harm():
    # The first is near the neck's maximum, and the second near string 1's breaking load.
    for string, start, high, target in [
        (6, [0] * 6, 104.5, [-2, 0, 0, 0, 0, 0]),
        (1, [0, 0, 0, 0, 0, 3.35], 120, [0] * 6),
    ]:
        guitar = Guitar(start, peg=QUICKEST_PEG, backward=[string])
        code, _, messages = tune(guitar, 60, high, target)
        assert code == 3 and f"string {string} moved in a way that its step" in messages


def test_a_slipping_peg_is_reported_with_its_pitch():
    guitar = Guitar([-1] * 6, slipping=3)
    code, rows, _ = tune(guitar, 60, 120)
    assert code == 1
    assert [n for n in STRINGS if not rows[n].endswith("in tune")] == [3]
    assert rows[3].endswith("WON'T SETTLE")
    assert abs(float(rows[3].split()[2]) - guitar.hertz(3)) < 0.1


def test_new_strings_are_stretched_and_one_that_keeps_sagging_is_reported():
    class NewStrings(Guitar):
        """String 2 sags 20 cents in every wait, and string 4 only in the first hold and rest."""

        def __init__(self):
            super().__init__([-7] * 6)
            self.sags = {2: [20] * 6, 4: [20, 20]}
            self.heard_at, self.last_ticks, self.holds = {}, {}, dict.fromkeys(STRINGS, 0)

        def listen(self, n):
            with self.lock:
                if time.monotonic() - self.heard_at.get(n, math.inf) >= 1:
                    self.holds[n] += self.cents_off(n) > 45
                    if self.sags.get(n):
                        self.newtons[n] *= 2 ** (-self.sags[n].pop() / 600)
                self.heard_at[n] = time.monotonic()
            return super().listen(n)

        def turn(self, n, ticks):
            self.last_ticks[n] = ticks
            self.heard_at.clear()  # However slow a round is, it isn't a wait.
            return super().turn(n, ticks)

    guitar = NewStrings()
    code, rows, messages = tune(guitar, 90, 120, options="--stretch 50 --slack 1,2,3,4,5,6")
    assert (code, messages) == (1, "")
    assert [n for n in STRINGS if not rows[n].endswith("+50  in tune")] == [2]
    assert rows[2].endswith("+50  WON'T HOLD")
    assert guitar.holds == {6: 1, 5: 1, 4: 2, 3: 1, 2: 3, 1: 1}
    assert all(ticks > 0 for ticks in guitar.last_ticks.values())
    assert all(guitar.peaks[n] <= newtons_at(n, 0.5) for n in STRINGS)


def test_only_the_listed_motors_get_commands():
    for options in ["--only 1,6", "--only 1,6 --stretch 20"]:
        guitar = Guitar([1, -1, 0.5, 0, 1, -1])
        code, rows, messages = tune(guitar, 60, 120, options=options)
        assert (code, messages, guitar.turned) == (0, "", {6, 1})
        assert all(abs(guitar.cents_off(n)) <= 3.5 for n in [6, 1])  # The pickups are noisy.
        assert [n for n in STRINGS if rows[n].endswith("left alone")] == [5, 4, 3, 2]


def test_a_motor_that_jams_hangs_or_is_cut_off_stops_them_all():
    for answer in ["jammed", "done 40%", None, b"", b"done"]:
        guitar = Guitar([-2] * 6, turn_answers={4: answer})
        code, rows, messages = tune(guitar, 60, 120)
        assert (code, guitar.turns) == (3, 6)
        assert messages.endswith("tuner: stopped: motor 4 didn't confirm its step\n")
        assert all(row.endswith("UNFINISHED") for row in rows.values())


def test_a_pitch_that_is_cut_off_is_not_believed():
    class CutOff(Guitar):
        def listen(self, n):
            return super().listen(n).encode()[:2] if n == 1 else super().listen(n)

    guitar = CutOff([0] * 6)
    code, rows, messages = tune(guitar, 0, 120)
    assert (code, guitar.turns) == (3, 0)
    assert rows[1].endswith("NOT HEARD")
    assert messages.endswith("tuner: stopped: string 1 can't be heard\n")


def test_a_rig_that_is_off():
    ended = subprocess.run(
        command(os.environ["PORT"], 60, 120), capture_output=True, text=True, timeout=50
    )
    print(ended.stdout, ended.stderr)
    assert (ended.returncode, ended.stdout.count("NOT HEARD")) == (3, 6)


run_tests(globals())
