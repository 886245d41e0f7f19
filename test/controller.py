"""A rig on TCP, which the test scripts share, and a way to run $PROGRAM against it.

The guitar here shares no code with the program. It has a string maker's own
weights, works in metric units, and records the extremes that its neck and strings go through.
"""
import contextlib
import itertools
import math
import os
import random
import socketserver
import subprocess
import threading
import time

NEWTONS_PER_POUND = 4.44822
SCALE = 0.6477  # meters
# By string number: kilograms per meter, the core's diameter in meters, and the target in hertz.
STRINGS = {
    6: (6.825e-3, 0.46e-3, 82.407),
    5: (4.279e-3, 0.43e-3, 110.0),
    4: (2.263e-3, 0.36e-3, 146.832),
    3: (1.143e-3, 0.432e-3, 195.998),
    2: (0.668e-3, 0.330e-3, 246.942),
    1: (0.396e-3, 0.254e-3, 329.628),
}
GAUGES = "46w,36w,26w,17,13,10"
NOTES = "C C# D D# E F F# G G# A A# B".split()
# A peg's gear ratio, its post's diameter, and the length of string beyond the nut, in meters.
USUAL_PEG = (15, 0.006, 0.15)
QUICKEST_PEG = (12, 0.00635, 0)


def newtons_at(n, semitones_off):
    mass, _, hertz = STRINGS[n]
    return mass * (2 * SCALE * hertz * 2 ** (semitones_off / 12)) ** 2


def breaking_newtons(n):
    """Music wire has about 2,700 MPa at 0.25 mm and 2,480 at 0.45, and a bend takes a fifth."""
    core = STRINGS[n][1]
    strength = 2700e6 - 220e6 * (core - 0.25e-3) / 0.2e-3
    return 0.8 * strength * math.pi * core**2 / 4


def most_semitones_up(n):
    """How far above standard tuning a string can go without breaking."""
    return math.floor(6 * math.log2(breaking_newtons(n) / newtons_at(n, 0)))


def tuning(semitones_off):
    notes = [standard + off for standard, off in zip([28, 33, 38, 43, 47, 52], semitones_off)]
    return ",".join(f"{NOTES[note % 12]}{note // 12}" for note in notes)


class Guitar:
    def __init__(self, semitones_off, slipping=None, turn_answers=None, peg=USUAL_PEG, backward=()):
        self.lock = threading.Lock()
        self.peg = peg
        self.slipping = slipping
        self.backward = backward
        self.turn_answers = turn_answers or {}
        self.noise = {n: random.Random(n) for n in STRINGS}
        self.newtons = {n: newtons_at(n, off) for n, off in zip(STRINGS, semitones_off)}
        self.peaks = dict(self.newtons)
        self.totals = [self.total_pounds()]
        self.turns = self.turning = self.most_turning = 0
        self.turned = set()

    def total_pounds(self):
        return sum(self.newtons.values()) / NEWTONS_PER_POUND

    def hertz(self, n):
        return math.sqrt(self.newtons[n] / STRINGS[n][0]) / (2 * SCALE)

    def cents_off(self, n):
        return 1200 * math.log2(self.hertz(n) / STRINGS[n][2])

    def listen(self, n):
        with self.lock:
            return f"{self.hertz(n) * 2 ** (self.noise[n].uniform(-0.5, 0.5) / 1200):.3f}"

    def turn(self, n, ticks):
        with self.lock:
            self.turns += 1
            self.turned.add(n)
            self.turning += 1
            self.most_turning = max(self.most_turning, self.turning)
        time.sleep(0.2 if self.turns <= 6 else 0.005 * n)
        with self.lock:
            gears, post, beyond_nut = self.peg
            ticks = -ticks if n in self.backward else ticks
            stretch = 0 if n == self.slipping else ticks / 36000 / gears * math.pi * post
            gain = 200e9 * math.pi * STRINGS[n][1] ** 2 / 4 * stretch / (SCALE + beyond_nut)
            for other in STRINGS:
                self.newtons[other] += gain if other == n else -0.02 * gain
                self.peaks[other] = max(self.peaks[other], self.newtons[other])
            self.totals.append(self.total_pounds())
            self.turning -= 1
        return self.turn_answers.get(n, "done")


class Handler(socketserver.StreamRequestHandler):
    def handle(self):
        verb, *numbers = self.rfile.readline().decode().split()
        act = {"turn": self.server.guitar.turn, "listen": self.server.guitar.listen}[verb]
        answer = act(*map(int, numbers))
        if answer is None:
            with contextlib.suppress(ConnectionResetError):
                self.rfile.read()  # Say nothing until the tuner gives up.
        elif isinstance(answer, bytes):
            self.wfile.write(answer)  # Hang up before the line's end.
        else:
            self.wfile.write(f"{answer}\r\n".encode())


class Server(socketserver.ThreadingTCPServer):
    daemon_threads = True
    request_queue_size = 16


def command(port, low, high, target=(0,) * 6, gauges=GAUGES, options=""):
    return [os.environ["PROGRAM"]] + (
        f"--scale 25.5 --gauges {gauges} --tuning {tuning(target)} "
        f"--min-tension {low} --max-tension {high} --rig 127.0.0.1:{port} {options}"
    ).split()


def tune(guitar, low, high, target=(0,) * 6, gauges=GAUGES, options=""):
    """Returns the exit code, the report's rows by string number, and the messages."""
    with Server(("127.0.0.1", 0), Handler) as server:
        server.guitar = guitar
        threading.Thread(target=server.serve_forever, args=[0.01], daemon=True).start()
        arguments = command(server.server_address[1], low, high, target, gauges, options)
        ended = subprocess.run(arguments, capture_output=True, text=True, timeout=50)
        server.shutdown()
    print(ended.stdout, ended.stderr)
    totals = guitar.totals
    if "--stretch" in options:
        totals = list(itertools.dropwhile(lambda total: total < low, totals))
    assert low <= min(totals) and max(totals) <= high, totals
    assert all(guitar.peaks[n] <= breaking_newtons(n) for n in STRINGS), guitar.peaks
    rows = {int(line[0]): line for line in ended.stdout.splitlines()[1:]}
    return ended.returncode, rows, ended.stderr


def run_tests(names):
    for name, test in list(names.items()):
        if name.startswith("test_"):
            print(name)
            test()
