# Reviews

## 2027-01-07, of commit 28ac1d6
I ran the built program on 2,000 random simulated guitars, and on 2,600 more behind a TCP rig of my
own. That had flex up to a tenth, backlash, noise, sag, and weak, slipping and backward pegs. I also
tried odd and extreme options, signals, a full or closed output, and the gaps that README.md names.
No run panicked. With sound pickups and motors, no string broke, no unlisted string's motor got a
step, and the neck only left its range in runs where strings sagged, as rule 8 allows. I cut off
three runs at 200 s, all with strings that never stop sagging.

Unless it says otherwise, each case below has
`--scale 25.5 --gauges 46w,36w,26w,17,13,10 --tuning E2,A2,D3,G3,B3,E4 --max-tension 120`.
`Guitar` is the one in test/rig.py, and "all slack" is `--slack 6,5,4,3,2,1`.

### Bugs, worst first
**1. A string that never went to its dip is called in tune, with exit code 0.**
- Input: `--min-tension 100 --simulate D2,G2,D3,G3,B3,B3 --only 1 --stretch 10 --tolerance 10`.
- Right answer: `WON'T SETTLE` and exit code 1. The two flat strings keep the neck under its
  minimum, so string 1 can't be let down from its peak. README.md says that a string with no room
  for its dip is `WON'T SETTLE`. Rule 9 has it come up to its note from below after its stretch.
- It printed `1  E4  330.98  +7.1  16.3  +10  in tune`, and exited with 0. The string was still at
  its peak, and the neck had 95.6 lb on it. Nothing said that this is under the minimum.
- The default tolerance does it too. Take `Guitar([-2, -2, 0, 0, 0, -5])`, with string 1 sagging 18
  cents in the hold, and `--min-tension 100 --only 1 --stretch 20`. The string only sags down onto
  its note, and is `in tune` with exit code 0.

**2. A restring with one slipping peg can take minutes.**
- Input: `Guitar([-7] * 6, slipping=5)`, all slack, with `--min-tension 94 --stretch 50`.
- Right answer: the same report in seconds. With `--min-tension 90` it takes 18 s.
- It took 131 s. On my rig, the same case sent the slipping peg 756 steps, against 38 with a minimum
  of 90. The slowest such run, with a heavier set, took 179 s.

**3. Without `--stretch`, a sound string can be dragged down until it's silent.**
- Input: all slack, with `--min-tension 40`, on a rig that starts at A1,D2,G2,C3,E3,A3. Its flex is
  a tenth, the most that README.md allows. In src/simulator.stet's terms, peg 1 has a `grip` of 0.3
  and the others 0.9, with 2 degrees of backlash. From an octave flat, a flex of 0.08 is enough.
- Right answer: the strings come to pitch together (rule 4), and all six end in tune. They do on
  this guitar with `--stretch 50`.
- Peg 1 got two steps and no more, while the other five got 18 each and pulled its string slack. The
  run stopped with `string 1 can't be heard`, and exit code 3.

### For the owner to decide
README.md or NOTES.md already names the first five, wholly or in part. Each could hurt a user.
- **A restring has no guard against an octave-low pickup,** since fresh strings have to be in
  `--slack`. In README.md's restring with pickup 1 an octave low, that string went to 68.5 lb, where
  it breaks at 24.6. The neck reached 160 lb, and the exit code was 0.
- **That pickup also hides load on a string that's left alone.** With `--only 6 --slack 1` and
  `--max-tension 115`, taking string 6 of `Guitar([0, 2, 2, 0, 0, 0])` up to G2 left 120 lb on the
  neck, with exit code 0.
- **A restring can end with the neck under its minimum and a string at its peak, with no message.**
  `Guitar([-2, -2, 0, 0, 0, -5])` with `--min-tension 100 --only 1 --stretch 100` ends at 97 lb,
  with string 1 left 99 cents sharp. Its row just says `WON'T SETTLE`. A slipping peg does the same.
- **Strings that keep sagging can be left far flat.** README.md's restring, with every string losing
  2 cents a round, took 104 s and left three of them 63 to 86 cents flat. The restring ticket asked
  for such a string to be brought as near to its note as it can be.
- **A wound string that's typed without its `w` passes if it's 30 or under.** With `26` for `26w`,
  `--min-tension 105 --stretch 20` exited with 0 and left 103.5 lb on the neck.
- **Two motors on each other's pegs do harm before they're noticed.** With motors 1 and 6 swapped on
  the quickest pegs, `--only 1 --max-tension 104.7 --tuning D#2,A2,D3,G3,B3,F4` turned peg 6 by 89
  cents, and took the neck from 103.6 to 105.3 lb. Then it stopped.
- **A string can be held well under its peak, and still be `in tune`.** Its peg stays still once
  it's heard there, but the others go on and drag it down. With a flex of 0.05 and one quick peg,
  `--stretch 20` held that string at +10. With a flex of a tenth, a string that began a semitone
  sharp was held 247 cents flat.
