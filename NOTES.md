# Notes

There are no open questions.

## Rules that must always hold
1. The total tension on my neck stays in its safe range at every moment, whichever motor moves
   first. Rules 7, 8 and 11 have the exceptions.
2. No string is ever driven past its breaking tension, even by a motor that's on backward.
3. A motor only takes a step that the current tensions leave room for. If a tension isn't known, no
   motor takes another step.
4. The strings come to pitch together and gently, and none is driven past its note unless it's being
   stretched. Then no peg drives it past its peak, or past its note when coming up from its dip. A
   string that's near breaking isn't let down past its note to be heard, even if the guitar then
   ends WON'T SETTLE.
5. Every string that's to be tuned finishes within the tolerance, or I'm told about it, with its
   final pitch and an exit code that isn't 0.
6. No peg turns if any string that I haven't listed as slack is first heard over 650 cents flat.
7. A backward motor never takes the neck past an end in a round that began with half a pound of room
   there. Any number of rounds may risk the half pound.
8. With `--stretch`, the neck may start under its minimum. No peg is commanded to loosen until it's
   first heard inside its range, and from then on the minimum holds. If sag alone takes the neck
   back under it, the run stops.
9. With `--stretch`, no string is called in tune unless it was stretched, reached its dip after its
   peak, came up to its note from below, and held through the rest.
10. With `--only`, the peg of a string that I haven't listed never turns.
11. No peg turns more than 90 degrees from where its string was last heard to move. A frozen
    pickup can hide that much turning from rules 1 and 2.
12. Sag within README.md's limits never stops a run as unexplained.

## Other rules
What can be entered:
- The scale is from 10 to 50 inches and a gauge from 5 to 200, which catches the wrong unit. A
  plain string's gauge is 30 at most, which catches a set that's typed without its `w` or `b`.
- Notes are from C0 to B9, with A4 at 440 Hz. The tolerance is from 1 to 50 cents.

Stopping early, for which a string that's left alone counts like any other:
- A neck that starts outside its safe range isn't turned, and a message says why, apart from rule 8.
- Nothing turns while any string is within half a pound of breaking. Slacken that one by hand. If
  its note is within 0.1 lb of that line, a pickup's error can put it over and stop the tuning.
- Any other refusal or stop before the first step comes before one for a string that's too flat. Of
  several such strings, the first in the table is named. `--slack` lifts no other stop or limit.
- A string that can't be heard in three tries stops every motor, so wind fresh strings until they
  sound. So does a motor that doesn't answer `done`, once the others have taken that round's steps.
- After an early stop, each string is UNFINISHED, or NOT HEARD with dashes for its measurements. One
  that's left alone has the same measurements or dashes, and still says `left alone`.

Steps:
- A step is 45 degrees at most, and the tuner aims for a third of the tolerance. A string that's
  already that near is only turned if it's taking room that another needs, or is near its limit. One
  that the others drag past its note is brought back.
- No step is commanded toward an end of the range that's within a pickup's error (0.12%). A tuning
  that's closer than that can leave a sound string out of tune, and it's reported as WON'T SETTLE.
- A motor is trusted for the rest of the run once its string has moved the right way in one round by
  more than five cents, beyond what the neck's flex could explain. Until then, all six steps are
  shortened alike wherever it could do harm by turning backward.
- The others come down more slowly beside a string that's within 1.5 lb of breaking. If that one is
  nearer to its last half pound than to its note, it comes down first, and they wait even if it
  slips. If it's left alone, they only come down until the neck's spring back has taken it to its
  last half pound.
- A peg is rested after 45 degrees or 25 steps that bring its string no nearer, and the others go
  on. It's tried again when they're done, until two passes in a row gain less than a tenth of a
  pound. A round only counts toward the 45 degrees if any of its steps was shortened for a backward
  motor, for rule 11, or for the spring back in a restring.
- A peg that has turned 45 degrees unheard waits until the others are done, and then goes on by
  itself until its string is heard to move, or arrives. One that has stood at the limit of 90, or
  had a step cut short by it, counts as held back for the whole run.

With `--stretch`:
- Peaks, dips and the neck's entry into its range go by the pitches that are heard, whether a peg,
  sag or the other strings' drag took a string there.
- A hold or a rest stops every motor. A string that falls more than about 35 cents in one stops
  the run. So does one that rises by more than five cents, unless the sag that's heard on the others
  could have sprung the neck back that far.
- A string that starts above its peak is held where it is. One that was held in any try counts as
  stretched.
- Each string's three tries are its own. One that's within the tolerance after a rest gets no
  further try then, even if it missed its peak or dip.
- A tightening step is shortened by the spring back that the round's loosening could cause. It's
  never lengthened to make up for sag, since a strong peg could then pass the peak. So a string that
  keeps sagging by over a cent a round may miss its peak, and be WON'T SETTLE.
- Strings that wait for their turn make room if it's needed: down to 100 cents flat for another's
  peak, and up to their notes for its dip, or for the sag in its hold. While any string is coming
  up, the others are let down no nearer than half a pound to the minimum, which is for sag too.
- Before a rest, a string that the others have dragged too sharp, or that was let down to make room,
  goes by way of its dip again, up to four times. A finished one that another's try has dragged flat
  is brought back up. Neither is a try.
- No peg begins to loosen while the neck has under a tenth of a pound of room, unless that's all
  that its string needs. One that's already loosening goes on.
- A peg that's being rested is tried again at once if its string loses 100 cents meanwhile.
- If a slipping peg or the strings that are left alone keep the neck under its minimum, the others
  can't be let down from their peaks.
