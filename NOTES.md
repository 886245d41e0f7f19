# Notes

## Open questions
- **What do the motors speak?** SPEC.md names no hardware. The tuner has a small line protocol of its
  own, and a simulated guitar to try it on.
- **What if the neck starts outside its safe range?** Then no step can keep it inside, so the tuner
  turns nothing and says why. For fresh, slack strings, give a range that starts at 0.
- **Where does a breaking tension come from?** The technician enters only gauges, so it's estimated
  for steel strings, on the low side. Nylon strings aren't supported.
- **How fast is too fast, and how many cents are a few?** The neck's load moves by at most 5 lb in a
  tenth of a second, and the tolerance is 3 cents unless the technician gives another.

## Rules that must always hold
1. The total tension on my neck stays in its safe range at every moment, whichever motor moves first.
2. No string is ever driven past its breaking tension.
3. A motor only takes a step that the current tensions leave room for. If a tension isn't known, no
   motor takes another step.
4. The strings come to pitch together and gently, and none is driven past its note.
5. Every string finishes within the tolerance, or I'm told about it, with its final pitch.
