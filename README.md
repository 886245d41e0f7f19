# Robotic guitar tuner

Turns all six pegs of a steel-string guitar at once, keeps the neck's total tension in its safe
range, and reports any string that won't settle. It works in rounds: hear every string, share out
the tension that the neck has room for, and turn every peg by its share.

## Running it
Build it with `stet build`. This tunes a simulated guitar that starts a whole step flat:

    tmp/main --scale 25.5 --gauges 46w,36w,26w,17,13,10 --tuning E2,A2,D3,G3,B3,E4 \
      --min-tension 60 --max-tension 120 --simulate D2,G2,C3,F3,A3,D4

    string  note      Hz  cents    lb
    6       E2     82.37   -0.8  17.9  in tune
    5       A2    109.95   -0.8  19.5  in tune
    4       D3    146.77   -0.8  18.1  in tune
    3       G3    195.91   -0.8  16.5  in tune
    2       B3    246.82   -0.8  15.4  in tune
    1       E4    329.47   -0.8  16.2  in tune

The scale is in inches and tensions are in pounds. Lists begin with the lowest string. A gauge is in
thousandths of an inch, with `w` if it's nickel wound or `b` if it's bronze wound. `--tolerance 2`
changes how many cents a string may be out, which is 3 by default. No option may be given twice,
even with the same value.

Nothing turns if a string is first heard more than 650 cents flat, since its pickup may be reading
an octave low. If strings really are that flat, list their numbers, as in `--slack 6,1`.

Ctrl-C, a hangup or a `kill` finishes the current round and prints the report, and the tuner then
ends by that signal, with none of the codes below. A second Ctrl-C ends it at once, with no report.

| Exit code | Meaning |
|-|-|
| 0 | Every string is in tune, apart from any that `--only` leaves alone. |
| 1 | Some string won't settle, or won't hold. |
| 2 | An option is wrong, or the tuning or its stretch isn't safe for this guitar. Nothing was turned. |
| 3 | The motors were stopped early, and a message says why. |
| 4 | The report couldn't be written. A message still says why any motors were stopped early. |

## Restringing
`--stretch` takes a whole number of cents from 10 to 100. This brings up a fresh set, which starts
under the neck's minimum, stretches it and sees that it holds, in about ten seconds:

    tmp/main --scale 25.5 --gauges 46w,36w,26w,17,13,10 --tuning E2,A2,D3,G3,B3,E4 \
      --min-tension 60 --max-tension 120 --simulate A1,D2,G2,C3,E3,A3 \
      --slack 6,5,4,3,2,1 --stretch 50

    string  note      Hz  cents    lb  peak
    6       E2     82.36   -0.9  17.8   +50  in tune
    5       A2    109.95   -0.8  19.5   +50  in tune
    4       D3    146.76   -0.8  18.1   +50  in tune
    3       G3    195.89   -0.9  16.5   +50  in tune
    2       B3    246.82   -0.8  15.4   +50  in tune
    1       E4    329.48   -0.8  16.2   +50  in tune

1. Until the neck is first heard in its range, it has no minimum, and no peg is loosened.
2. Each string is brought to within 3 cents of its peak, and held there for a second.
3. It's let down to within 3 cents of its dip, which is the tolerance plus 10 cents under its note,
   and then brought up to its note.
4. Every motor rests for a second. A string that's then out of tune goes back to step 2, for three
   tries in all.

The strings take turns where the neck has no room for them all. A peak is lowered if it wouldn't
leave a pound to spare on its string, or on the neck with the other five on their notes. The stretch
is refused if that makes a peak under 10 cents, or if a dip wouldn't leave a pound over the minimum.

A string that was stretched and dipped, but left its note in the last rest, is `WON'T HOLD`. Any
other that isn't in tune is `WON'T SETTLE`. Leave the minimum about 4% under the tuning's total,
since the run stops if the strings sag until the neck is under it. A signal cuts a hold or a rest
short.

If a restring isn't stopped early, and the neck is last heard under its minimum, a message gives
that load and the minimum. It changes no verdict or exit code.

## Tuning only some strings
`--only` lists the strings to tune, as in `--only 6,1`, and no other peg turns. `--gauges` and
`--tuning` still give all six, and the whole tuning has to be safe. This drops the sixth string to
D, in under two seconds:

    tmp/main --scale 25.5 --gauges 46w,36w,26w,17,13,10 --tuning D2,A2,D3,G3,B3,E4 \
      --min-tension 60 --max-tension 120 --simulate E2,A2,D3,G3,B3,E4 --only 6

    string  note      Hz  cents    lb
    6       D2     73.45   +0.9  14.2  in tune
    5       A2    110.10   +1.6  19.5  left alone
    4       D3    146.98   +1.8  18.2  left alone
    3       G3    196.21   +1.9  16.6  left alone
    2       B3    247.24   +2.1  15.4  left alone
    1       E4    330.00   +2.0  16.2  left alone

With `--stretch`, just the listed strings are stretched, and just their peaks and dips can get it
refused. This brings up one new first string and stretches it, in about eight seconds:

    tmp/main --scale 25.5 --gauges 46w,36w,26w,17,13,10 --tuning E2,A2,D3,G3,B3,E4 \
      --min-tension 60 --max-tension 120 --simulate E2,A2,D3,G3,B3,A3 \
      --only 1 --slack 1 --stretch 50

    string  note      Hz  cents    lb  peak
    6       E2     82.20   -4.4  17.8     -  left alone
    5       A2    109.75   -4.0  19.4     -  left alone
    4       D3    146.47   -4.3  18.0     -  left alone
    3       G3    195.47   -4.7  16.5     -  left alone
    2       B3    246.22   -5.1  15.3     -  left alone
    1       E4    329.51   -0.6  16.2   +50  in tune

The other strings' pitches move a little, as they do here, because the neck flexes. They may be
sharp or flat, but they still load the neck. So each has to be heard, and to be in `--slack` if it's
over 650 cents flat. If they leave the neck no room for a listed string's note, peak or dip, that
string goes as far as is safe, and is `WON'T SETTLE`.

## Real motors
Give `--rig HOST:PORT` in place of `--simulate`. For each command, the tuner opens a TCP connection,
sends one line and reads one line. Six may be open at once. test/controller.py has a small controller.

| Command | Meaning | Answer |
|-|-|-|
| `turn 6 -250` | Turn string 6's key by this many hundredths of a degree. Positive tightens. | `done` within 5 s, once the motor has stopped |
| `listen 6` | Sound string 6. | Its pitch in hertz, such as `82.41`, or `silent`, within 2 s |

It has only been run against simulated guitars.

## What its safety rests on
The tuner can harm a guitar if one of these doesn't hold.
- The scale and gauges that you enter are the guitar's, with a `w` or `b` on every wound string. A
  mistake usually goes unnoticed.
- Tensions are worked out from pitch and gauge, and can be 3% from a maker's chart, so leave that
  much margin in the range. They're for round-wound strings, and flat-wound ones pull more. Breaking
  tensions are cautious estimates for sound steel strings.
- Each pickup is right to a cent. One that's an octave low stops the tuner before anything turns,
  but still goes unnoticed on a string that's listed in `--slack`, or is 550 cents or more sharp.
  That string would be tightened an octave too high, which snaps most strings. If it's left alone,
  the neck bears more than the tuner knows. For one that freezes, see "A peg that turns unheard".
- Each motor is on its own string's peg. Two that are swapped can take the neck out of its range, or
  turn a peg that `--only` leaves alone, before the tuner notices.
- Each motor turns through gears of 12:1 or slower, on a post of a quarter inch or less. Nothing
  else turns the pegs, so run one tuner at a time on a rig. A string creeps by three cents a round
  at most, and a new one sags by 30 in a second's wait.
- No motor is on backward while the neck is within half a pound of an end. See below.
- One string's change, by its peg or by sag, moves each other string by a tenth of it at most. Block
  a floating tremolo.

## A motor that's on backward
A motor is trusted once it's been heard to move its own string the right way. Until then, its steps
are kept safe whichever way it turns. There's one limit, so that a snug range can still be tuned.
Where the neck has less than half a pound of room toward an end, such steps may together risk half a
pound toward that end in a round. Nothing is ever risked past a string's breaking tension.

A backward motor stops the run once it's noticed. One that moves its string by five cents a round or
less isn't, so it can bring the neck near an end and then past it. The tuner stops when it hears the
neck outside its range, which is by half a pound and twice a pickup's error (0.24%) at most.

## A peg that turns unheard
A frozen pickup can't be told from a slipping peg, so both have one limit. Each peg has a *mark*:
where it stood when its string was first heard. The mark moves to where the peg stands whenever the
string is heard over five cents from its pitch at the mark. No peg is turned more than 90 degrees
either way from its mark, which leaves room for 40 degrees of backlash. If that holds a peg back and
its string ends `WON'T SETTLE`, a message names the string, and says to check its peg and pickup.

With a frozen pickup, those 90 degrees still add or take off load that the tuner doesn't hear, and
the report doesn't show. On the quickest pegs, with the light set above, that's at most:

| String | 6 | 5 | 4 | 3 | 2 | 1 |
|-|-|-|-|-|-|-|
| Pounds | 8.0 | 6.2 | 4.7 | 7.0 | 4.0 | 2.4 |

It's more with heavier strings or a shorter scale, and each frozen pickup adds its own. It can take
the neck out of its range, or break a string, if either has less room than that.

The limit can also stop a sound peg whose note is within about a pound of breaking, or two pounds on
a very weak peg, while the others come far down on a flexible neck. Slacken that string, and tune
the others first with `--only`. Very rarely, it stops a very weak peg that the others drag back on
the most flexible neck. Run the tuner again then.

## What's proved
The proofs take "What its safety rests on" as given. They also trust the code that finds each
string's gauge and note, works out its cents, tension, strength and stiffness, and adds up a total.

Each round has a *budget*: the tension that the neck and the strings have room for, which grants
each motor its step. The rules on steps are proved of the budget. That the six motors all draw on
the same one, and that a round records the steps that they were sent, is only tested.

**Before anything turns**
- The tuner works from just the scale, gauges, tuning, range, tolerance, slack strings, stretch and
  `--only` list that were read from the command line.
- It only starts on a tuning that's inside the range, and leaves each string half a pound to spare.
- No round begins if a string that isn't listed as slack is first heard over 650 cents flat.
- Each planned peak is the highest, from 10 cents up to the stretch, that leaves its string and the
  neck a pound to spare. A stretch is refused just if a string that's to be tuned has no such peak,
  or its dip doesn't leave the neck a pound. Both suppose that the other five are on their notes,
  which with `--only` they may not be.

**Each round**
- Its budget has the range that was entered and each string's own limits, rounded toward safety.
  With `--stretch`, until the neck is first heard at its minimum or over, the budget has no minimum
  and grants no step that loosens.
- It's opened from pitches that each string's own pickup gave after the last step, and allows for
  any true pitch within a cent of those.
- The steps that a budget grants never carry the total out of the safe range or move it by more than
  5 lb, in whatever order the motors move, wherever they stop and however the neck flexes. That's if
  the total began inside the range, and the motors turn the right way.
- If any of the motors that aren't trusted are on backward, the total still moves by 5 lb at most.
  It only passes an end that was less than half a pound away, having moved half a pound at most.
- Either way, the steps never take a string past its breaking tension, even as the neck springs
  back.
- No motor is trusted at first. One is only trusted after a round in which its own peg moved its
  string the way that it was commanded, whatever the backlash and the other motors did.
- The budget holds a motor back only when one more hundredth of a degree wouldn't fit.
- A motor is sent just the step that it was granted, and only once.
- The budget is never asked for a step that would leave a peg over 90 degrees from its mark. Keeping
  the marks is only tested.
- With `--only`, an unlisted string's motor is never sent a command to turn.
- No round begins after a string went unheard, a motor didn't answer `done`, a hold or a rest was
  cut short, or a check under "What's checked as it runs" failed.
- With `--stretch`, no step tightens a string past the limit that the tuner set for it, even as the
  neck springs back. That this limit is its peak or its note is only tested.

**The report**
- The table has a row for each string, with the pitch that was heard after the last step, or a dash
  if it wasn't heard. A motor that didn't confirm its step may have moved the string since.
- Unless a signal ends the tuner, the table is printed, or else the exit code is 4.
- A row says "left alone" just if `--only` was given, and doesn't list its string.
- Without `--stretch`, any other row says "in tune" just if that pitch is within the tolerance, and
  the motors weren't stopped early. The pitch is the pickup's, so the string may be a cent farther
  out.
- With `--stretch`, "in tune" needs all of that, and three more things:
  - The string was heard at its peak, and its peg then stayed still through a hold. It may have
    sagged or been dragged below its peak before the hold began.
  - It has been heard as low as its dip since it was last heard at its peak, and its peg hasn't been
    loosened since that dip.
  - No peg turned after the last rest.
- A tuning exits with 0 only if every row says "in tune" or "left alone". With `--stretch`, that
  doesn't show that the neck ever reached its minimum.

## What's checked as it runs
After every round, the tuner checks that each string moved no more than the steps can explain, and
that no peg moved its own string the wrong way. It stops if one did. By then, that round's step has
been taken, so a peg that's stronger than the tuner allows for can already have done harm. After a
hold or a rest, it checks that no string moved more than sag can explain, whether its own or the
neck's spring back from the others'.

## What's only tested
- The formulas for tension, breaking tension, a step's greatest effect, notes and cents. They're
  compared with published and hand-worked values, and the first three with the separate physics of
  the simulator and of test/controller.py. The constants in all of these were written down from memory, so
  check them against your string maker's.
- That six motors at once draw on the same budget. Each draw is proved, but the proofs don't follow
  what tasks share.
- That a safe tuning is accepted, that only an unlisted string over 650 cents flat is stopped as too
  flat, that a sound motor comes to be trusted, and that the check after each round notices what it
  should.
- That the strings arrive together and end in tune, even near the neck's limits, or near their own
  unless a peg is held back, that rounds are a tenth of a second apart, and that tuning ends.
- That with `--only`, the listed strings end in tune wherever the others leave the neck room.
- That no peg drives its own string past its note, or in a restring past its peak.
- That a restring's waits last a second, that its strings take turns, get three tries and end in
  tune, that sag doesn't stop it, and which strings are `WON'T HOLD`.
- That six fresh strings with one slipping peg take under 40 seconds, whatever the minimum, on a
  neck that flexes by a fiftieth at most. If a peg is stuck sharp under a snug maximum, the others
  take turns at their peaks in every try, which can take over a minute.
- Turning a peak's or a dip's cents into pounds, and that a round reports the steps that its motors
  were sent.
- Whole tunings, with the true tensions checked at every moment, under reordered motors, jams, lost
  and late commands, noisy or octave-low pickups, worn pegs and backward motors.
- That no peg turns over 90 degrees unheard, whichever pegs slip or pickups freeze, and that sound
  pegs with up to 40 degrees of backlash end in tune.
- Parsing the command line, signals, the table's layout and other columns, the messages, exit codes
  1 to 3, and the rest of the rig's protocol.
