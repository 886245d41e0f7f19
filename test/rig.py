#!/usr/bin/env python3
"""Runs the built program, $PROGRAM, against a rig on TCP.

The guitar here shares no code with the program. It has a string maker's own
weights, works in metric units, and records the extremes that its neck goes through.
"""
import contextlib
import math
import os
import random
import socketserver
import subprocess
import threading
import time

NEWTONS_PER_POUND = 4.44822
SCALE = 0.6477  # meters
# By string number: kilograms per meter, the core's diameter in meters, and the target in hertz.
STRINGS = {
    6: (6.825e-3, 0.46e-3, 82.407),
    5: (4.279e-3, 0.43e-3, 110.0),
    4: (2.263e-3, 0.36e-3, 146.832),
    3: (1.143e-3, 0.432e-3, 195.998),
    2: (0.668e-3, 0.330e-3, 246.942),
    1: (0.396e-3, 0.254e-3, 329.628),
}


class Guitar:
    def __init__(self, semitones_off, slipping=None, turn_answers=None):
        self.lock = threading.Lock()
        self.slipping = slipping
        self.turn_answers = turn_answers or {}
        self.noise = {n: random.Random(n) for n in STRINGS}
        self.newtons = {
            n: mass * (2 * SCALE * hertz * 2 ** (off / 12)) ** 2
            for (n, (mass, _, hertz)), off in zip(STRINGS.items(), semitones_off)
        }
        self.totals = [self.total_pounds()]
        self.turns = self.turning = self.most_turning = 0

    def total_pounds(self):
        return sum(self.newtons.values()) / NEWTONS_PER_POUND

    def hertz(self, n):
        return math.sqrt(self.newtons[n] / STRINGS[n][0]) / (2 * SCALE)

    def cents_off(self, n):
        return 1200 * math.log2(self.hertz(n) / STRINGS[n][2])

    def listen(self, n):
        with self.lock:
            return f"{self.hertz(n) * 2 ** (self.noise[n].uniform(-0.5, 0.5) / 1200):.3f}"

    def turn(self, n, ticks):
        with self.lock:
            self.turns += 1
            self.turning += 1
            self.most_turning = max(self.most_turning, self.turning)
        time.sleep(0.2 if self.turns <= 6 else 0.005 * n)
        with self.lock:
            # 15:1 gears on a 6 mm post, with 15 cm of string beyond the nut.
            stretch = 0 if n == self.slipping else ticks / 36000 / 15 * math.pi * 0.006
            gain = 200e9 * math.pi * STRINGS[n][1] ** 2 / 4 * stretch / (SCALE + 0.15)
            for other in STRINGS:
                self.newtons[other] += gain if other == n else -0.02 * gain
            self.totals.append(self.total_pounds())
            self.turning -= 1
        return self.turn_answers.get(n, "done")


class Handler(socketserver.StreamRequestHandler):
    def handle(self):
        verb, *numbers = self.rfile.readline().decode().split()
        act = {"turn": self.server.guitar.turn, "listen": self.server.guitar.listen}[verb]
        answer = act(*map(int, numbers))
        if answer is None:
            with contextlib.suppress(ConnectionResetError):
                self.rfile.read()  # Say nothing until the tuner gives up.
        else:
            self.wfile.write(f"{answer}\r\n".encode())


class Server(socketserver.ThreadingTCPServer):
    daemon_threads = True
    request_queue_size = 16


def command(port, low, high):
    return [os.environ["PROGRAM"]] + (
        "--scale 25.5 --gauges 46w,36w,26w,17,13,10 --tuning E2,A2,D3,G3,B3,E4 "
        f"--min-tension {low} --max-tension {high} --rig 127.0.0.1:{port}"
    ).split()


def tune(guitar, low, high):
    """Returns the exit code, the report's rows by string number, and the messages."""
    with Server(("127.0.0.1", 0), Handler) as server:
        server.guitar = guitar
        threading.Thread(target=server.serve_forever, daemon=True).start()
        ended = subprocess.run(
            command(server.server_address[1], low, high), capture_output=True, text=True, timeout=50
        )
        server.shutdown()
    print(ended.stdout, ended.stderr)
    assert low <= min(guitar.totals) and max(guitar.totals) <= high, guitar.totals
    rows = {int(line[0]): line for line in ended.stdout.splitlines()[1:]}
    return ended.returncode, rows, ended.stderr


def test_strings_trade_tension_in_a_narrow_range():
    guitar = Guitar([2, 1, 2, -2, -2, -2])
    code, _, messages = tune(guitar, 102, 106)
    assert (code, messages) == (0, "")
    assert all(abs(guitar.cents_off(n)) <= 3 for n in STRINGS)
    assert guitar.most_turning == 6


def test_a_slipping_peg_is_reported_with_its_pitch():
    guitar = Guitar([-1] * 6, slipping=3)
    code, rows, _ = tune(guitar, 60, 120)
    assert code == 1
    assert [n for n in STRINGS if not rows[n].endswith("in tune")] == [3]
    assert rows[3].endswith("WON'T SETTLE")
    assert abs(float(rows[3].split()[2]) - guitar.hertz(3)) < 0.1


def test_a_motor_that_jams_or_hangs_stops_them_all():
    for answer in ["jammed", None]:
        guitar = Guitar([-2] * 6, turn_answers={4: answer})
        code, rows, messages = tune(guitar, 60, 120)
        assert (code, guitar.turns) == (3, 6)
        assert messages.endswith("tuner: stopped: motor 4 didn't confirm its step\n")
        assert all(row.endswith("UNFINISHED") for row in rows.values())


def test_a_rig_that_is_off():
    ended = subprocess.run(
        command(os.environ["PORT"], 60, 120), capture_output=True, text=True, timeout=50
    )
    print(ended.stdout, ended.stderr)
    assert (ended.returncode, ended.stdout.count("NOT HEARD")) == (3, 6)


for name, test in list(globals().items()):
    if name.startswith("test_"):
        print(name)
        test()
