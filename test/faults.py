#!/usr/bin/env python3
"""Runs the built program, $PROGRAM, on restrings with a faulty peg or pickup, in real time."""
import sys
import time

sys.dont_write_bytecode = True
from controller import STRINGS, Guitar, run_tests, tune


def test_a_frozen_pickup_gets_its_peg_held_back():
    class Frozen(Guitar):
        answer, ticks = None, 0

        def listen(self, n):
            if n != 3:
                return super().listen(n)
            self.answer = self.answer or super().listen(n)
            return self.answer

        def turn(self, n, ticks):
            if n == 3:
                self.ticks += ticks
            return super().turn(n, ticks)

    guitar = Frozen([-2] * 6)
    code, rows, messages = tune(guitar, 60, 120, options="--stretch 50")
    assert (code, guitar.ticks) == (1, 9000)
    assert [n for n in STRINGS if not rows[n].endswith("in tune")] == [3]
    assert messages == (
        "tuner: string 3 wasn't heard to move in 90 degrees of turning; check its peg and pickup\n"
    )


def test_a_slipping_peg_that_leaves_no_room_for_the_dips():
    guitar = Guitar([-7] * 6, slipping=5)
    began = time.monotonic()
    code, rows, messages = tune(guitar, 94, 120, options="--stretch 50 --slack 1,2,3,4,5,6")
    seconds = time.monotonic() - began
    print(f"{seconds:.1f} s")
    assert code == 1 and seconds < 40 and guitar.total_pounds() < 95
    assert rows[5].endswith("WON'T SETTLE") and "string 5 wasn't heard to move" in messages


run_tests(globals())
