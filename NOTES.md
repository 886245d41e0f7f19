# Notes

## Open questions
- **May a string that's near breaking be let down a few cents past its note, so that it's heard to
  move?** While the others come down, its peg has to let off the neck's spring back. If its note is
  within about a pound of breaking, it has too little room to move five cents, so after 90 degrees
  rule 12 stops its peg, and the others wait for it. The ticket wants sound pegs to end in tune, but
  rule 4 forbids the way out. For now rule 4 wins, and the strings that are left are WON'T SETTLE.

## Rules that must always hold
1. The total tension on my neck stays in its safe range at every moment, whichever motor moves
   first. Rules 7 and 8 have the exceptions.
2. No string is ever driven past its breaking tension.
3. A motor only takes a step that the current tensions leave room for. If a tension isn't known, no
   motor takes another step.
4. The strings come to pitch together and gently, and none is driven past its note unless it's being
   stretched. Then no peg drives it past its peak, or past its note when coming up from its dip.
5. Every string finishes within the tolerance, or I'm told about it, with its final pitch.
6. No peg turns if a string that I haven't listed as slack is first heard more than 650 cents flat.
7. A backward motor never breaks a string, and never takes the neck past an end in a round that
   began with half a pound of room there. Any number of rounds may risk the half pound.
8. With `--stretch`, the neck may start under its minimum. No peg is commanded to loosen until it's
   first heard inside its range, and from then on the minimum holds. If sag alone takes the neck
   back under it, the run stops.
9. With `--stretch`, no string is called in tune unless it was stretched, reached its dip after its
   peak, came up to its note from below, and held through the rest.
10. With `--only`, the peg of a string that I haven't listed never turns.
11. A run with `--only` exits with 0 only if every listed string is in tune.
12. No peg turns more than 90 degrees from where its string was last heard to move. A frozen
    pickup can hide that much turning from rules 1 and 2.
13. Sag within README.md's limits never stops a run as unexplained.

## Other rules
- The gauges are trusted as they're entered.
- "In tune" goes by the pitch that's heard, with no allowance for the pickup's error.
- The motors speak the line protocol in README.md.
- Breaking tensions are estimated from the gauges, on the low side, and for steel strings alone.
- The neck's load moves by at most 5 lb in a round, and rounds are a tenth of a second apart. The
  tolerance is 3 cents unless the technician gives another.
- A neck that starts outside its safe range isn't turned, and a message says why, apart from rule 8.
  A neck that's within a pickup's error (0.12%) of an end may be on either side, so no step is
  commanded toward that end.
- A motor is trusted for the rest of the run once its string has moved the right way in one round by
  more than five cents, beyond what the neck's flex could explain. Until then, all six steps are
  shortened alike wherever it could do harm by turning backward.
- A target tuning that's outside the neck's range, or within half a pound of breaking a string, is
  refused before anything turns.
- Nothing turns while any string is within half a pound of breaking. Slacken that one by hand. If
  its note is within 0.1 lb of that line, a pickup's error can put it over and stop the tuning.
- Any other refusal or stop before the first step comes before one for a string that's too flat. Of
  several such strings, the first in the table is named. `--slack` lifts no other stop or limit.
- A string that can't be heard in three tries stops every motor, so wind fresh strings until they
  sound. So does a motor that doesn't answer `done`, once the others have taken that round's steps.
- After an early stop, no string is called in tune. Each is UNFINISHED, or NOT HEARD, unless it's
  left alone.
- A step is 45 degrees at most, and the tuner aims for a third of the tolerance. A string that's
  already that near is only turned if it's taking room that another needs, or is near its limit.
- The tuner keeps a pickup's error (0.12%) away from each end of the range. A tuning that's closer
  can leave a sound string out of tune, and it's reported as WON'T SETTLE.
- On a neck that flexes, the other strings can drag one past its note. It's then brought back.
- The others come down more slowly beside a string that's within 1.5 lb of breaking. If that one is
  nearer to its last half pound than to its note, it comes down first, and they wait even if it
  slips.
- A peg is rested after 45 degrees or 25 steps that bring its string no nearer, and the others go
  on. It's tried again when they're done, until two passes in a row gain less than a tenth of a
  pound. A step that's shortened in case a motor is on backward only counts toward the 45 degrees.
- A peg that's 45 degrees from its mark waits until the others are done, and then goes on by itself
  until its string is heard to move, or arrives. One that has stood at the limit of 90, or had a
  step cut short by it, counts as held back for the whole run.
- The scale is from 10 to 50 inches and a gauge from 5 to 200, which catches the wrong unit. A
  plain string's gauge is 30 at most, which catches a set that's typed without its `w` or `b`.
- Notes are from C0 to B9, with A4 at 440 Hz. The tolerance is from 1 to 50 cents.

With `--stretch`:
- Peaks, dips and the neck's entry into its range go by the pitches that are heard, as notes do.
- A hold or a rest stops every motor. A string that falls more than about 35 cents in one stops
  the run. So does one that rises by more than five cents, unless the sag that's heard on the others
  could have sprung the neck back that far.
- A string that starts above its peak is held where it is. One that was held in any try counts as
  stretched.
- A dip only counts if the string hasn't been heard at its peak since, even if the others dragged it
  there. One that it reaches by sagging counts.
- Each string's three tries are its own. One that's within the tolerance after a rest gets no
  further try then, even if it missed its peak or dip.
- Steps are never lengthened to make up for sag, since a strong peg could then pass the peak. So a
  string that keeps sagging by over a cent a round may miss its peak, and be WON'T SETTLE.
- Strings that wait for their turn make room if it's needed: down to 100 cents flat for another's
  peak, and up to their notes for its dip, or for the sag in its hold. While any string is coming
  up, the others are let down no nearer than half a pound to the minimum, which is for sag too.
- A string that the others drag too sharp, or that was let down to make room, goes by way of its dip
  again before the rest, up to four times. That isn't a try.
- A finished string that another's try drags flat is brought back up before the rest.
- No peg begins to loosen while the neck has under a tenth of a pound of room, unless that's all
  that its string needs. One that's already loosening goes on.
- A tightening step is shortened by the spring back that the round's loosening could cause. Such a
  round only counts toward a peg's 45 degrees.
- A peg that's being rested is tried again at once if its string loses 100 cents meanwhile.
- If a slipping peg keeps the neck under its minimum, the others can't be let down from their peaks.

With `--only`:
- A string that's left alone stops the run if it's first heard over 650 cents flat, and isn't in
  `--slack`.
- Where the strings that are left alone leave no room for a listed one's note, peak or dip, the
  neck's range wins. That string goes as far as the neck allows, and is WON'T SETTLE.
- A string that's left alone stops the run like any other if it can't be heard, is within half a
  pound of breaking, or moves by more than the neck's flex or sag can explain.
- Its row says `left alone` even if it can't be heard, and then has dashes for its measurements.
- It never makes room for a listed string, and never comes down first. If it's near breaking, the
  listed ones only come down until the neck's spring back has taken it to its last half pound.
- If the strings that are left alone keep the neck under its minimum in a restring, the listed ones
  can't be let down from their peaks.
