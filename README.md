# Robotic guitar tuner

This command is for a guitar technician who has a motor clamped on each peg of a steel-string
guitar, and a pickup under each string. It turns all six pegs at once, keeps the total tension on
the neck in the range that you give, and tells you about any string that won't come into tune. It
can also stretch new strings, or tune just some of the six.

It works in *rounds*. In each round it listens to every string, works out how much tension the neck
and the strings have room for, and turns each peg by a small step that fits.

It has only been run on simulated guitars. Read [Limits](#limits) before you use it on a real one.

## Tuning a guitar
This builds the tuner, and tunes a simulated guitar that starts a whole step flat:

    stet build
    tmp/main --scale 25.5 --gauges 46w,36w,26w,17,13,10 --tuning E2,A2,D3,G3,B3,E4 \
      --min-tension 60 --max-tension 120 --simulate D2,G2,C3,F3,A3,D4

In about three seconds, it prints:

    string  note      Hz  cents    lb
    6       E2     82.37   -0.8  17.9  in tune
    5       A2    109.95   -0.8  19.5  in tune
    4       D3    146.77   -0.8  18.1  in tune
    3       G3    195.91   -0.8  16.5  in tune
    2       B3    246.82   -0.8  15.4  in tune
    1       E4    329.47   -0.8  16.2  in tune

The scale is in inches, tensions are in pounds, and lists begin with the lowest string. A gauge is
in thousandths of an inch, with `w` if it's nickel wound or `b` if it's bronze wound. No option may
be given twice, even with the same value.

A string is in tune if it's heard within 3 cents of its note, where a cent is a hundredth of a
semitone. Otherwise it's `WON'T SETTLE`. You can choose another tolerance, as in `--tolerance 2`.

Nothing turns if a string is first heard over 650 cents flat, since its pickup may be reading an
octave low. If strings really are that flat, list their numbers, as in `--slack 6,1`.

| Exit code | Meaning |
|-|-|
| 0 | Every string that was to be tuned is in tune. |
| 1 | Some string won't settle, or won't hold. |
| 2 | An option is wrong, or the tuning or its stretch isn't safe for this guitar. Nothing was turned. |
| 3 | The motors were stopped early, and a message says why. |
| 4 | The report couldn't be written. A message still says why any motors were stopped early. |

After Ctrl-C, a hangup or a `kill`, the tuner finishes its round or cuts a wait short, prints the
report and ends by that signal. A second Ctrl-C ends it at once, with no report.

## Stretching new strings
`--stretch` takes a whole number of cents from 10 to 100. This brings up a fresh set, stretches it
and sees that it holds, in about ten seconds:

    tmp/main --scale 25.5 --gauges 46w,36w,26w,17,13,10 --tuning E2,A2,D3,G3,B3,E4 \
      --min-tension 60 --max-tension 120 --simulate A1,D2,G2,C3,E3,A3 \
      --slack 6,5,4,3,2,1 --stretch 50

1. Each string is raised to its *peak*, that many cents sharp, and held there for a second.
2. It's let down to its *dip*, which is the tolerance plus 10 cents flat, and then brought up to its
   note. Coming within 3 cents of a peak or a dip counts as reaching it.
3. Every motor rests for a second. A string that's then out of tune starts again, for three tries in
   all. If it reached its peak and its dip, but left its note in the last rest, it's `WON'T HOLD`.

The strings take turns if the neck has no room for them all. A peak is lowered if that's needed to
leave its string and the neck a pound to spare, and the report shows each one. The stretch is
refused if a peak would then be under 10 cents, or a dip wouldn't leave a pound over the minimum.

The neck may start under its minimum, and no peg is loosened until it gets there. If the run
finishes with the neck still under it, a message says so, and changes no verdict or exit code.

## Tuning only some strings
`--only` lists the strings to tune, and no other peg turns. You still give all six gauges and notes,
and the whole tuning has to be safe. The first command here drops the sixth string to D, and the
second brings up one new first string and stretches it:

    tmp/main --scale 25.5 --gauges 46w,36w,26w,17,13,10 --tuning D2,A2,D3,G3,B3,E4 \
      --min-tension 60 --max-tension 120 --simulate E2,A2,D3,G3,B3,E4 --only 6

    tmp/main --scale 25.5 --gauges 46w,36w,26w,17,13,10 --tuning E2,A2,D3,G3,B3,E4 \
      --min-tension 60 --max-tension 120 --simulate E2,A2,D3,G3,B3,A3 \
      --only 1 --slack 1 --stretch 50

The other strings are reported as `left alone`, though their pitches move a little as the neck
flexes. They still load the neck, so each has to be heard, and to be in `--slack` if it's over 650
cents flat. If they leave no room for a listed string's note, peak or dip, that string goes as far
as is safe, and is `WON'T SETTLE`.

## Using real motors
Give `--rig HOST:PORT` in place of `--simulate`. For each command, the tuner opens a TCP connection,
sends one line and reads one line. Six may be open at once. test/controller.py is an example of the
other end.

| Command | Meaning | Answer |
|-|-|-|
| `turn 6 -250` | Turn string 6's key by this many hundredths of a degree. Positive tightens. | `done` within 5 s, once the motor has stopped |
| `listen 6` | Sound string 6. | Its pitch in hertz, such as `82.41`, or `silent`, within 2 s |

## Limits

### What you have to get right
The tuner can harm a guitar if one of these doesn't hold.
- The scale and gauges are the guitar's, with a `w` or `b` on every wound string. A mistake usually
  goes unnoticed.
- Your range has a margin of 3%, since the tuner's tensions can be that far from a maker's chart.
  They're for round-wound strings, and flat-wound ones pull more. Breaking tensions are cautious
  estimates for sound steel strings. The constants were written down from memory, so check them.
- Each pickup is right to a cent.
- Each motor is on its own string's peg. Two that are swapped can take the neck out of its range, or
  turn a peg that should be left alone, before the tuner notices.
- No motor is on backward while the neck is within half a pound of an end of its range.
- The gears are 12:1 or slower, on posts of a quarter inch or less. Nothing else turns the pegs, so
  run one tuner at a time on a rig.
- A string creeps by 3 cents a round at most, and a new one sags by 30 at most in a second's wait.
- A change in one string's tension, by its peg or by sag, flexes the neck enough to move each other
  string by a tenth of that at most. Block a floating tremolo.

### Faults that it only partly catches
- **A pickup that reads an octave low** goes unnoticed if its string is in `--slack`, or is 550
  cents or more sharp. That string would be tightened an octave too high, which snaps most strings.
  If it's left alone, the neck bears more than the tuner knows.
- **A motor that's on backward** stops the run once it's noticed. Rarely, that stop names a sound
  string, so check all six. Until a motor has been heard to turn the right way, its steps are kept
  safe in both directions, unless the neck is within half a pound of an end of its range. A backward
  motor that moves its string by five cents a round or less isn't noticed, and can bring the neck
  that near. The neck can then pass the end by half a pound plus 0.24% before the tuner stops.
- **A pickup that freezes** can't be told from a peg that slips. So no peg turns over 90 degrees
  from where its string was first heard, or last heard to move by more than five cents. If that
  leaves a string `WON'T SETTLE`, a message says to check its peg and pickup. With each frozen
  pickup, those degrees change a load that the tuner can't hear or report, which can break a string
  or take the neck out of its range. The table gives the most for the light set above. It's more
  with heavier strings or a shorter scale.

| String | 6 | 5 | 4 | 3 | 2 | 1 |
|-|-|-|-|-|-|-|
| Pounds | 8.0 | 6.2 | 4.7 | 7.0 | 4.0 | 2.4 |

### When it's slow, or doesn't finish
- The 90 degrees can stop a sound peg whose note is within about a pound of breaking, or about two
  on a very weak peg, while the others come far down on a flexible neck. The guitar then ends
  `WON'T SETTLE`. Slacken that string, and tune the others first with `--only`.
- Very rarely, the 90 degrees stop a weak peg that the others drag back on a flexible neck. Run the
  tuner again then.
- Without `--stretch`, on a neck whose flex is near a tenth, the others can drag a weak peg's slack
  string silent, which stops the run.
- Tuning down beside a string whose note is about half a pound from breaking can take three minutes.
- A run stops if the strings sag until the neck is under its minimum, so leave that about 4% under
  the tuning's total. Strings that never stop sagging can take minutes, end a semitone or more flat,
  or take the neck under even that minimum.
- Stretching can take over a minute if a peg is stuck sharp under a snug maximum, since the others
  then take turns at their peaks in every try.

## What's proved
`stet prove` proves these for every input. The proofs suppose all of "What you have to get right".
They also rely on the code that finds each string's gauge and note, works out its cents, tension,
strength and stiffness, and adds up a total, which is only tested.

**It only starts on a safe job.** The tuner works from just the options that were read. It only
starts on a tuning that's inside your range, and leaves each string half a pound short of breaking.
Nothing turns if a string that isn't in `--slack` is first heard over 650 cents flat. Each peak is
the highest that leaves a pound to spare, up to the stretch that you gave, and a stretch is refused
just as described above, for the strings that are to be tuned. Both suppose that the other five are
on their notes, which with `--only` they may not be.

**The steps that it allows are safe.** Each round's room is worked out from your range and from
pitches that were heard after the last step, allowing for a cent's error. The steps that fit that
room never break a string or move the total by over 5 lb, whichever motor moves first, wherever it
stops and however the neck flexes. If the motors turn the right way, they keep a neck that's in its
range inside it. The room only cuts a step short if more wouldn't fit. That the six motors all share
the same room is only tested.

**A backward motor does little harm.** A motor only counts as turning the right way after it has
truly moved its own string that way. Until then, even a backward step breaks no string, and keeps to
the 5 lb. It can only take the neck past an end that was under half a pound away, in a round that
moves the neck half a pound at most.

**Motors get only those steps.** A motor is sent just the step that it was allowed, and only once.
It's sent none if `--only` leaves its string alone. No step goes over 90 degrees from where the
tuner has recorded that its string last moved. With `--stretch`, no step that loosens is allowed
until the neck has been heard at its minimum, and no step tightens a string past the limit that the
tuner set for it. Keeping that record, and that this limit is the peak or the note, are only tested.

**It stops when something goes wrong.** No round begins after a string went unheard, a motor didn't
answer `done`, or a hold or a rest was cut short. Nor does one begin after the tuner finds that a
string moved the wrong way, or by more than the steps or sag can explain. It checks for that as it
runs, after the step has been taken, so a peg that's too strong can already have done harm.

**The report is true to what was heard.** Unless a signal ends the tuner, it prints the table or
exits with 4. Each row has the pitch that was heard after the last step, or a dash, though a motor
that didn't answer may have moved the string since. A row says `left alone` just if `--only` left it
out. Without `--stretch`, any other says `in tune` just if its pitch is within the tolerance, and
the motors weren't stopped early. A tuning exits with 0 only if every row says one of those two.

**With `--stretch`, `in tune` needs more.** The string was heard at its peak, and its peg then
stayed still through a hold, though it may have sagged or been dragged lower first. It was heard at
its dip after it was last at its peak, and hasn't been loosened since. No peg turned after the last
rest. None of this shows that the neck ever reached its minimum.

## What's only tested
`stet test --scripts` checks the rest on chosen and generated cases.

**The physics.** The formulas for tension, breaking, a step's greatest effect, notes and cents are
compared with published and hand-worked values. The first three are also compared with two simulated
guitars that have physics of their own.

**That whole runs are safe.** Tests watch the true tensions at every moment, with reordered and
backward motors, jams, lost and late commands, worn pegs, and noisy or octave-low pickups. They show
that a round records the steps that were sent, that the checks as it runs notice what they should,
and that no peg drives its own string past its note or its peak, or turns over 90 degrees unheard.

**That it gets the job done.** Nothing proves that a safe guitar is accepted, or that a run ends.
Tests show that, apart from the limits above, sound strings arrive together and in tune, in rounds a
tenth of a second apart. That includes snug ranges, `--only`, and gears with 40 degrees of backlash.

**The course of a stretch.** Tests cover its waits, its turns and its three tries, which strings are
`WON'T HOLD`, and that sag doesn't stop it. Six fresh strings with one slipping peg take under 40
seconds, whatever the minimum, on a neck that flexes by a fiftieth at most.

**The command itself.** Reading the options, signals, the table's layout and other columns, the
messages, exit codes 1 to 3, and the rest of the rig's protocol are all only tested.

## Changing it
SPEC.md is the owner's brief, and NOTES.md has the rules that must always hold and the finer ones.
Start reading at src/tuner.stet, which runs the rounds. It follows the plan in src/plain.stet or
src/restring.stet, src/choice.stet turns that into steps, and src/budget.stet keeps them safe. Tests
of whole runs are in src/runs/, by subject, and their guitars and faulty rigs are in src/bench/.
