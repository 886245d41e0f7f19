#!/usr/bin/env python3
"""Runs the built program, $PROGRAM, against a rig on TCP.

The guitar here shares no code with the program. It has a string maker's own
weights, works in metric units, and records the extremes that its neck and strings go through.
"""
import contextlib
import itertools
import math
import os
import random
import socketserver
import subprocess
import threading
import time

NEWTONS_PER_POUND = 4.44822
SCALE = 0.6477  # meters
# By string number: kilograms per meter, the core's diameter in meters, and the target in hertz.
STRINGS = {
    6: (6.825e-3, 0.46e-3, 82.407),
    5: (4.279e-3, 0.43e-3, 110.0),
    4: (2.263e-3, 0.36e-3, 146.832),
    3: (1.143e-3, 0.432e-3, 195.998),
    2: (0.668e-3, 0.330e-3, 246.942),
    1: (0.396e-3, 0.254e-3, 329.628),
}
GAUGES = "46w,36w,26w,17,13,10"
NOTES = "C C# D D# E F F# G G# A A# B".split()
# A peg's gear ratio, its post's diameter, and the length of string beyond the nut, in meters.
USUAL_PEG = (15, 0.006, 0.15)
QUICKEST_PEG = (12, 0.00635, 0)


def newtons_at(n, semitones_off):
    mass, _, hertz = STRINGS[n]
    return mass * (2 * SCALE * hertz * 2 ** (semitones_off / 12)) ** 2


def breaking_newtons(n):
    """Music wire has about 2,700 MPa at 0.25 mm and 2,480 at 0.45, and a bend takes a fifth."""
    core = STRINGS[n][1]
    strength = 2700e6 - 220e6 * (core - 0.25e-3) / 0.2e-3
    return 0.8 * strength * math.pi * core**2 / 4


def most_semitones_up(n):
    """How far above standard tuning a string can go without breaking."""
    return math.floor(6 * math.log2(breaking_newtons(n) / newtons_at(n, 0)))


def tuning(semitones_off):
    notes = [standard + off for standard, off in zip([28, 33, 38, 43, 47, 52], semitones_off)]
    return ",".join(f"{NOTES[note % 12]}{note // 12}" for note in notes)


class Guitar:
    def __init__(self, semitones_off, slipping=None, turn_answers=None, peg=USUAL_PEG, backward=()):
        self.lock = threading.Lock()
        self.peg = peg
        self.slipping = slipping
        self.backward = backward
        self.turn_answers = turn_answers or {}
        self.noise = {n: random.Random(n) for n in STRINGS}
        self.newtons = {n: newtons_at(n, off) for n, off in zip(STRINGS, semitones_off)}
        self.peaks = dict(self.newtons)
        self.totals = [self.total_pounds()]
        self.turns = self.turning = self.most_turning = 0
        self.turned = set()

    def total_pounds(self):
        return sum(self.newtons.values()) / NEWTONS_PER_POUND

    def hertz(self, n):
        return math.sqrt(self.newtons[n] / STRINGS[n][0]) / (2 * SCALE)

    def cents_off(self, n):
        return 1200 * math.log2(self.hertz(n) / STRINGS[n][2])

    def listen(self, n):
        with self.lock:
            return f"{self.hertz(n) * 2 ** (self.noise[n].uniform(-0.5, 0.5) / 1200):.3f}"

    def turn(self, n, ticks):
        with self.lock:
            self.turns += 1
            self.turned.add(n)
            self.turning += 1
            self.most_turning = max(self.most_turning, self.turning)
        time.sleep(0.2 if self.turns <= 6 else 0.005 * n)
        with self.lock:
            gears, post, beyond_nut = self.peg
            ticks = -ticks if n in self.backward else ticks
            stretch = 0 if n == self.slipping else ticks / 36000 / gears * math.pi * post
            gain = 200e9 * math.pi * STRINGS[n][1] ** 2 / 4 * stretch / (SCALE + beyond_nut)
            for other in STRINGS:
                self.newtons[other] += gain if other == n else -0.02 * gain
                self.peaks[other] = max(self.peaks[other], self.newtons[other])
            self.totals.append(self.total_pounds())
            self.turning -= 1
        return self.turn_answers.get(n, "done")


class Handler(socketserver.StreamRequestHandler):
    def handle(self):
        verb, *numbers = self.rfile.readline().decode().split()
        act = {"turn": self.server.guitar.turn, "listen": self.server.guitar.listen}[verb]
        answer = act(*map(int, numbers))
        if answer is None:
            with contextlib.suppress(ConnectionResetError):
                self.rfile.read()  # Say nothing until the tuner gives up.
        elif isinstance(answer, bytes):
            self.wfile.write(answer)  # Hang up before the line's end.
        else:
            self.wfile.write(f"{answer}\r\n".encode())


class Server(socketserver.ThreadingTCPServer):
    daemon_threads = True
    request_queue_size = 16


def command(port, low, high, target=(0,) * 6, gauges=GAUGES, options=""):
    return [os.environ["PROGRAM"]] + (
        f"--scale 25.5 --gauges {gauges} --tuning {tuning(target)} "
        f"--min-tension {low} --max-tension {high} --rig 127.0.0.1:{port} {options}"
    ).split()


def tune(guitar, low, high, target=(0,) * 6, gauges=GAUGES, options=""):
    """Returns the exit code, the report's rows by string number, and the messages."""
    with Server(("127.0.0.1", 0), Handler) as server:
        server.guitar = guitar
        threading.Thread(target=server.serve_forever, args=[0.01], daemon=True).start()
        arguments = command(server.server_address[1], low, high, target, gauges, options)
        ended = subprocess.run(arguments, capture_output=True, text=True, timeout=50)
        server.shutdown()
    print(ended.stdout, ended.stderr)
    totals = guitar.totals
    if "--stretch" in options:
        totals = list(itertools.dropwhile(lambda total: total < low, totals))
    assert low <= min(totals) and max(totals) <= high, totals
    assert all(guitar.peaks[n] <= breaking_newtons(n) for n in STRINGS), guitar.peaks
    rows = {int(line[0]): line for line in ended.stdout.splitlines()[1:]}
    return ended.returncode, rows, ended.stderr


def test_strings_trade_tension_in_a_narrow_range():
    guitar = Guitar([2, 1, 2, -2, -2, -2])
    code, _, messages = tune(guitar, 102, 106)
    assert (code, messages) == (0, "")
    assert all(abs(guitar.cents_off(n)) <= 3 for n in STRINGS)
    assert guitar.most_turning == 6


def test_a_note_that_would_break_a_string_is_refused():
    for string in STRINGS:
        guitar = Guitar([0] * 6)
        target = [most_semitones_up(n) + 1 if n == string else 0 for n in STRINGS]
        code, _, messages = tune(guitar, 0, 1000, target)
        assert (code, guitar.turns) == (2, 0)
        assert f"on string {string}, which may break" in messages


def test_wound_strings_are_not_taken_for_plain_ones():
    # The first tuning is too slack for this neck, and the second would break string 6.
    for low, high, target in [(90, 120, [-2] * 6), (60, 200, [13, 0, 0, 0, 0, 0])]:
        guitar = Guitar([0] * 6)
        code, _, _ = tune(guitar, low, high, target, gauges="46,36,26,17,13,10")
        assert (code, guitar.turns) == (2, 0)


def test_the_quickest_pegs_take_strings_close_to_breaking():
    # A wound string's core is a guess, so the tuner may stop it a semitone or two short.
    target = [most_semitones_up(n) - (2 if n > 3 else 0) for n in STRINGS]
    guitar = Guitar([off - 1 for off in target], peg=QUICKEST_PEG)
    code, _, messages = tune(guitar, 0, 1000, target)
    assert (code, messages) == (0, "")
    assert all(abs(guitar.cents_off(n) - 100 * off) <= 3 for n, off in zip(STRINGS, target))
    assert all(guitar.peaks[n] > 0.89 * breaking_newtons(n) for n in [1, 2, 3])


def test_nothing_turns_beside_a_string_that_is_about_to_break():
    # Letting the others down would spring the neck back, and could snap it.
    guitar = Guitar([3, 3, 3, 3, 3, 6 * math.log2(0.99 * breaking_newtons(1) / newtons_at(1, 0))])
    code, _, messages = tune(guitar, 0, 1000)
    assert (code, guitar.turns) == (3, 0)
    assert "on string 1, which may break" in messages


def test_a_pickup_that_reads_an_octave_low_stops_them_all():
    class OctaveLow(Guitar):
        def listen(self, n):
            return float(super().listen(n)) / (2 if n == 1 else 1)

    guitar = OctaveLow([0] * 6)
    code, rows, messages = tune(guitar, 60, 120)
    assert (code, guitar.turns) == (3, 0)
    assert "string 1 is over 650 cents flat" in messages
    assert all(row.endswith("UNFINISHED") for row in rows.values())


def test_a_backward_motor_is_stopped_before_it_does_harm():
    # The first is near the neck's maximum, and the second near string 1's breaking load.
    for string, start, high, target in [
        (6, [0] * 6, 104.5, [-2, 0, 0, 0, 0, 0]),
        (1, [0, 0, 0, 0, 0, 3.35], 120, [0] * 6),
    ]:
        guitar = Guitar(start, peg=QUICKEST_PEG, backward=[string])
        code, _, messages = tune(guitar, 60, high, target)
        assert code == 3 and f"string {string} moved in a way that its step" in messages


def test_a_slipping_peg_is_reported_with_its_pitch():
    guitar = Guitar([-1] * 6, slipping=3)
    code, rows, _ = tune(guitar, 60, 120)
    assert code == 1
    assert [n for n in STRINGS if not rows[n].endswith("in tune")] == [3]
    assert rows[3].endswith("WON'T SETTLE")
    assert abs(float(rows[3].split()[2]) - guitar.hertz(3)) < 0.1


def test_new_strings_are_stretched_and_one_that_keeps_sagging_is_reported():
    class NewStrings(Guitar):
        """String 2 sags 20 cents in every wait, and string 4 only in the first hold and rest."""

        def __init__(self):
            super().__init__([-7] * 6)
            self.sags = {2: [20] * 6, 4: [20, 20]}
            self.heard_at, self.last_ticks, self.holds = {}, {}, dict.fromkeys(STRINGS, 0)

        def listen(self, n):
            with self.lock:
                if time.monotonic() - self.heard_at.get(n, math.inf) >= 1:
                    self.holds[n] += self.cents_off(n) > 45
                    if self.sags.get(n):
                        self.newtons[n] *= 2 ** (-self.sags[n].pop() / 600)
                self.heard_at[n] = time.monotonic()
            return super().listen(n)

        def turn(self, n, ticks):
            self.last_ticks[n] = ticks
            self.heard_at.clear()  # However slow a round is, it isn't a wait.
            return super().turn(n, ticks)

    guitar = NewStrings()
    code, rows, messages = tune(guitar, 90, 120, options="--stretch 50 --slack 1,2,3,4,5,6")
    assert (code, messages) == (1, "")
    assert [n for n in STRINGS if not rows[n].endswith("+50  in tune")] == [2]
    assert rows[2].endswith("+50  WON'T HOLD")
    assert guitar.holds == {6: 1, 5: 1, 4: 2, 3: 1, 2: 3, 1: 1}
    assert all(ticks > 0 for ticks in guitar.last_ticks.values())
    assert all(guitar.peaks[n] <= newtons_at(n, 0.5) for n in STRINGS)


def test_only_the_listed_motors_get_commands():
    for options in ["--only 1,6", "--only 1,6 --stretch 20"]:
        guitar = Guitar([1, -1, 0.5, 0, 1, -1])
        code, rows, messages = tune(guitar, 60, 120, options=options)
        assert (code, messages, guitar.turned) == (0, "", {6, 1})
        assert all(abs(guitar.cents_off(n)) <= 3.5 for n in [6, 1])  # The pickups are noisy.
        assert [n for n in STRINGS if rows[n].endswith("left alone")] == [5, 4, 3, 2]


def test_a_motor_that_jams_hangs_or_is_cut_off_stops_them_all():
    for answer in ["jammed", "done 40%", None, b"", b"done"]:
        guitar = Guitar([-2] * 6, turn_answers={4: answer})
        code, rows, messages = tune(guitar, 60, 120)
        assert (code, guitar.turns) == (3, 6)
        assert messages.endswith("tuner: stopped: motor 4 didn't confirm its step\n")
        assert all(row.endswith("UNFINISHED") for row in rows.values())


def test_a_pitch_that_is_cut_off_is_not_believed():
    class CutOff(Guitar):
        def listen(self, n):
            return super().listen(n).encode()[:2] if n == 1 else super().listen(n)

    guitar = CutOff([0] * 6)
    code, rows, messages = tune(guitar, 0, 120)
    assert (code, guitar.turns) == (3, 0)
    assert rows[1].endswith("NOT HEARD")
    assert messages.endswith("tuner: stopped: string 1 can't be heard\n")


def test_a_rig_that_is_off():
    ended = subprocess.run(
        command(os.environ["PORT"], 60, 120), capture_output=True, text=True, timeout=50
    )
    print(ended.stdout, ended.stderr)
    assert (ended.returncode, ended.stdout.count("NOT HEARD")) == (3, 6)


def run_tests(names):
    for name, test in list(names.items()):
        if name.startswith("test_"):
            print(name)
            test()


if __name__ == "__main__":
    run_tests(globals())
