# Reviews

## 2027-01-07, of commit 28ac1d6
I ran the built program on 2,000 random simulated guitars, and on 2,600 more behind a TCP rig of my
own. That had flex up to a tenth, backlash, noise, sag, and weak, slipping and backward pegs. I also
tried odd and extreme options, signals, a full or closed output, and the gaps that README.md names.
No run panicked. With sound pickups and motors, no string broke, no unlisted string's motor got a
step, and the neck only left its range in runs where strings sagged, as rule 8 allows. I cut off
three runs at 200 s, all with strings that never stop sagging.

Unless it says otherwise, each case below has
`--scale 25.5 --gauges 46w,36w,26w,17,13,10 --tuning E2,A2,D3,G3,B3,E4 --max-tension 120`.
`Guitar` is the one in test/rig.py, and "all slack" is `--slack 6,5,4,3,2,1`.

### Bugs, worst first
**1. A string that never went to its dip is called in tune, with exit code 0.**
- Input: `--min-tension 100 --simulate D2,G2,D3,G3,B3,B3 --only 1 --stretch 10 --tolerance 10`.
- Right answer: `WON'T SETTLE` and exit code 1. The two flat strings keep the neck under its
  minimum, so string 1 can't be let down from its peak. README.md says that a string with no room
  for its dip is `WON'T SETTLE`. Rule 9 has it come up to its note from below after its stretch.
- It printed `1  E4  330.98  +7.1  16.3  +10  in tune`, and exited with 0. The string was still at
  its peak, and the neck had 95.6 lb on it. Nothing said that this is under the minimum.
- The default tolerance does it too. Take `Guitar([-2, -2, 0, 0, 0, -5])`, with string 1 sagging 18
  cents in the hold, and `--min-tension 100 --only 1 --stretch 20`. The string only sags down onto
  its note, and is `in tune` with exit code 0.

**2. A restring with one slipping peg can take minutes.**
- Input: `Guitar([-7] * 6, slipping=5)`, all slack, with `--min-tension 94 --stretch 50`.
- Right answer: the same report in seconds. With `--min-tension 90` it takes 18 s.
- It took 131 s. On my rig, the same case sent the slipping peg 756 steps, against 38 with a minimum
  of 90. The slowest such run, with a heavier set, took 179 s.

**3. Without `--stretch`, a sound string can be dragged down until it's silent.**
- Input: all slack, with `--min-tension 40`, on a rig that starts at A1,D2,G2,C3,E3,A3. Its flex is
  a tenth, the most that README.md allows. In src/simulator.stet's terms, peg 1 has a `grip` of 0.3
  and the others 0.9, with 2 degrees of backlash. From an octave flat, a flex of 0.08 is enough.
- Right answer: the strings come to pitch together (rule 4), and all six end in tune. They do on
  this guitar with `--stretch 50`.
- Peg 1 got two steps and no more, while the other five got 18 each and pulled its string slack. The
  run stopped with `string 1 can't be heard`, and exit code 3.

### For the owner to decide
README.md or NOTES.md already names the first five, wholly or in part. Each could hurt a user.
- **A restring has no guard against an octave-low pickup,** since fresh strings have to be in
  `--slack`. In README.md's restring with pickup 1 an octave low, that string went to 68.5 lb, where
  it breaks at 24.6. The neck reached 160 lb, and the exit code was 0.
- **That pickup also hides load on a string that's left alone.** With `--only 6 --slack 1` and
  `--max-tension 115`, taking string 6 of `Guitar([0, 2, 2, 0, 0, 0])` up to G2 left 120 lb on the
  neck, with exit code 0.
- **A restring can end with the neck under its minimum and a string at its peak, with no message.**
  `Guitar([-2, -2, 0, 0, 0, -5])` with `--min-tension 100 --only 1 --stretch 100` ends at 97 lb,
  with string 1 left 99 cents sharp. Its row just says `WON'T SETTLE`. A slipping peg does the same.
- **Strings that keep sagging can be left far flat.** README.md's restring, with every string losing
  2 cents a round, took 104 s and left three of them 63 to 86 cents flat. The restring ticket asked
  for such a string to be brought as near to its note as it can be.
- **A wound string that's typed without its `w` passes if it's 30 or under.** With `26` for `26w`,
  `--min-tension 105 --stretch 20` exited with 0 and left 103.5 lb on the neck.
- **Two motors on each other's pegs do harm before they're noticed.** With motors 1 and 6 swapped on
  the quickest pegs, `--only 1 --max-tension 104.7 --tuning D#2,A2,D3,G3,B3,F4` turned peg 6 by 89
  cents, and took the neck from 103.6 to 105.3 lb. Then it stopped.
- **A string can be held well under its peak, and still be `in tune`.** Its peg stays still once
  it's heard there, but the others go on and drag it down. With a flex of 0.05 and one quick peg,
  `--stretch 20` held that string at +10. With a flex of a tenth, a string that began a semitone
  sharp was held 247 cents flat.

## 2027-01-07, a second review, of commit c3beab7
I looked where the review above didn't, and number my bugs on from its three.
- **The rig's protocol,** in 29 runs: slow, dripped, split, oversized and garbled answers, reset and
  lingering connections, a controller that serves one command at a time, pickups that drop out or
  jump an octave, a string that snaps, and signals in the slowest rounds. I found no bug there.
- **Over 80,000 random guitars,** on a scratch copy with its sleeps taken out. They had eleven sets
  of strings, odd scales and gauges, notes near breaking, up to 40 degrees of backlash, pegs that
  only turn one way, and sag that springs the neck back. Some were killed midway and run again. No
  run panicked, and none took the neck over its maximum.

I saw everything below on the program as it's committed. Unless it says otherwise, each case has the
scale, gauges, tuning and maximum that are given above, and `--min-tension 60`. "My rig" has
src/simulator.stet's physics and default pegs, over TCP. A fresh string starts 700 cents flat.

### Bugs, worst first
**4. Sag that's allowed stops a restring, and a sound string's motor is blamed.**
- Input: `--only 6,5,4 --slack 6,5,4 --stretch 50`, on my rig with a flex of 0.05. Those three
  strings are fresh, and each sags 30 cents, once, in the hold. The neck springs back from that as
  it does from a loosened peg, which neither the simulator nor test/rig.py models.
- Right answer: all three in tune, and exit code 0, as with a flex of 0.04. The restring ticket says
  that 30 cents of sag in a wait doesn't stop the run. README.md lets one string's change move each
  other by a tenth of it, and NOTES.md only has a string that's left alone stop the run if it moves
  by more than flex or sag can explain. NOTES.md's line that a rise of five cents in a hold stops
  the run is at odds with all three.
- It stopped after the hold, with exit code 3 and `string 3 moved in a way that its step can't
  explain; check its motor and gauge`. Motor 3 never got a step. The new strings were left 21 cents
  sharp.
- It happens without `--only` too: six fresh strings, all slack, with a flex of 0.04, where all but
  string 1 sag. String 1 is blamed, and left 54 cents sharp.

**5. One string that won't hold gets sound strings left flat, and called `WON'T SETTLE`.**
- Input: six fresh strings, all slack, with `--stretch 50`, on my rig with a flex of 0.03. String 3
  sags 20 cents in every hold and rest, as the simulator's `sag` does it, with no spring back. The
  other five never sag, and their pegs and pickups are perfect.
- Right answer: string 3 is `WON'T HOLD` and the other five are in tune, so that the technician
  knows which string to replace. The neck has 10 lb of room either way.
- Strings 6, 4 and 1 were `WON'T SETTLE` too, at -3.2, -3.1 and -3.3 cents. The run had 18 holds and
  rests where six would do, and took 44 s. A flex of 0.02 is enough, with string 2 sagging 30 cents.
  With a flex of 0.05 and string 3 sagging 30, a sound string was left 5.1 cents flat.
- If the neck does spring back from the sag, the first case comes out right.

**6. A sound guitar takes three minutes to tune down beside a string that's near its limit.**
- Input: `--scale 26 --gauges 49w,38w,28w,18,14,11 --tuning D2,G2,C3,F3,A3,G4 --min-tension 60
  --max-tension 160 --simulate E2,A2,D3,G3,B3,G4`.
- Right answer: the same report in seconds. It takes 7 s with `--scale 25.9`, and 3 s if string 1
  starts at E4. NOTES.md says that the others come down "more slowly" beside such a string, but
  this tuning is accepted, and SPEC.md's job is one of seconds.
- It took 175 s, printing nothing meanwhile, and ended in tune. It's a narrow case: string 1's note
  is 0.55 lb from breaking, and under half a pound is refused.

### For the owner to decide
- **A pickup that freezes is taken for a slipping peg, which is turned again and again.** README.md
  supposes that pickups are right, but only warns of the octave. Take `Guitar([-2] * 6)` with
  `--stretch 50`, and have pickup 3 repeat its first answer. That string went to 47.4 lb, where its
  note is 16.6, and the neck to 134 lb. The row said 13.1 lb and `WON'T SETTLE`, with exit code 1
  and no message. Without `--stretch`, the string only went to 19.1 lb.
- **README.md's 4% under the tuning's total isn't enough for strings that keep sagging.** On my rig,
  six fresh strings that each lose 2 cents a round, with `--min-tension 99.4 --stretch 50`, took the
  neck to 99.2 lb. The run stopped there, as rule 8 says, with three strings 58 to 78 cents flat.
- **If `--only` is given twice, the first is dropped with no message.** With `--only 6 --only 1
  --tuning D2,A2,D3,G3,B3,D4`, from standard tuning, string 6 was `left alone` at 202 cents sharp,
  and the exit code was 0.
