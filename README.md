# Robotic guitar tuner

Turns all six pegs of a steel-string guitar at once, keeps the neck's total tension in its safe
range, and reports any string that won't settle. It works in rounds: hear every string, share out
the tension that the neck has room for, and turn every peg by its share.

## Running it
Build it with `stet build`. This tunes a simulated guitar that starts a whole step flat:

    tmp/main --scale 25.5 --gauges 46w,36w,26w,17,13,10 --tuning E2,A2,D3,G3,B3,E4 \
      --min-tension 60 --max-tension 120 --simulate D2,G2,C3,F3,A3,D4

    string  note      Hz  cents    lb
    6       E2     82.37   -0.8  17.9  in tune
    5       A2    109.95   -0.8  19.5  in tune
    4       D3    146.77   -0.8  18.1  in tune
    3       G3    195.91   -0.8  16.5  in tune
    2       B3    246.82   -0.8  15.4  in tune
    1       E4    329.47   -0.8  16.2  in tune

The scale is in inches and tensions are in pounds. Lists begin with the lowest string. A gauge is in
thousandths of an inch, with `w` if it's nickel wound or `b` if it's bronze wound. `--tolerance 2`
changes how many cents a string may be out, which is 3 by default. Ctrl-C finishes the current
round, and still prints the report.

| Exit code | Meaning |
|-|-|
| 0 | Every string is in tune. |
| 1 | Some string won't settle. |
| 2 | An option is wrong, or the tuning isn't safe for this guitar. Nothing was turned. |
| 3 | The motors were stopped early, and a message says why. |
| 4 | The report couldn't be written. |

## Real motors
Give `--rig HOST:PORT` in place of `--simulate`. For each command, the tuner opens a TCP connection,
sends one line and reads one line. Six may be open at once. test/rig.py has a small controller.

| Command | Meaning | Answer |
|-|-|-|
| `turn 6 -250` | Turn string 6's key by this many hundredths of a degree. Positive tightens. | `done` within 5 s, once the motor has stopped |
| `listen 6` | Sound string 6. | Its pitch in hertz, such as `82.41`, or `silent`, within 2 s |

It has only been run against simulated guitars.

## What its safety rests on
- Tensions are worked out from pitch and gauge, and can be 3% from a maker's chart, so leave that
  much margin in the range. Breaking tensions are cautious estimates for sound steel strings.
- Each pickup is right to a cent. One that's always an octave out can't be detected.
- Each motor turns the right way, through gears of 12:1 or slower, and nothing else turns the pegs.
- One string's change moves each other string by a tenth of it at most. Block a floating tremolo.

After every round, the tuner checks that each string moved no more than the steps can explain, and
stops if one did. By then, that round's step has been taken.

## What's proved
Given bounds on each string's tension, and on what a step can do to it:
- The steps that a round's budget grants never carry the total out of the safe range or move it by
  more than 5 lb, in whatever order the motors move and wherever they stop.
- They never take a string past its breaking tension, even as the neck springs back.
- The budget holds a motor back only when one more hundredth of a degree wouldn't fit.

Also, a motor is only ever sent the step that it was just granted, and only once. And a string is
judged in tune only if its last pitch was within the tolerance, with exit code 0 just when all are.

## What's only tested
- Working out those bounds, tensions and cents, and opening each round's budget from fresh pitches.
- That the strings arrive together, don't pass their notes and end in tune, and that tuning ends.
- Whole tunings, with the true tensions checked at every moment, under reordered motors, jams, lost
  and late commands, noisy pickups and worn pegs.
- The command line, the printed report and the rig's protocol.
