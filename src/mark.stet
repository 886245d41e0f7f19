// Limits how far a peg turns while its string isn't heard to move. The peg may be slipping, but the
// pickup may have frozen, and then every degree is load that the budget doesn't know of.
import ./budget { Budget, Step, StringIndex }
import ./cents { cents_between_pitches }
import ./note { Hertz }
import ./pace
import ./tensions { Tensions, per_string }

// How far a peg may stand from its mark, in hundredths of a degree.
pub const max_unheard = 9000
type Reach = Int where 0 < it <= max_unheard
type Offset = Int where -max_unheard <= it <= max_unheard

// The other strings can drag one back as fast as its peg brings it on, so a sound peg could use up
// its whole turn unheard. So the pegs only take the first half together. Each takes the second half
// by itself, once the others are done or waiting for it.
const max_unheard_together = max_unheard / 2

// A string has been heard to move once it's farther than this from its pitch at the mark.
const max_still_cents = 5.0

// Where a string was first heard, or last heard to move, and how far its peg has turned from there.
pub data Mark { pitch: Hertz, offset: Offset = 0 }

pub fn Mark.after(self, step: Step, heard: Hertz) -> Mark {
  has_moved = cents_between_pitches(@pitch, heard).abs() > max_still_cents
  if has_moved { Mark { pitch: heard } } else { Mark { ..self, offset: @offset + step } }
}

// As much of a step as the limit allows.
pub fn Mark.limit(self, step: Step) -> Step { @shorten(step, max_unheard) }

// Whether the limit held a peg back in a round that wanted this step, and left it at `next`.
pub fn Mark.has_held_back(self, wanted: Step, next: Mark) -> Bool {
  @limit(wanted) != wanted or next.offset.abs() == max_unheard
}

// Such a peg should go all the way to the note, and not just near it, so that it may be heard.
pub fn Mark.is_loosening_alone(self) -> Bool { @offset < -max_unheard_together }

// Proposes a round's steps, for the pegs together or for one by itself. `gaps_without` gives the
// tension that each string should work toward gaining, if the pegs that it's given stay still.
pub fn propose_steps(
  marks: [Mark; 6],
  budget: Budget,
  is_stalled: [Bool; 6],
  gaps_without: fn([Bool; 6]) -> Tensions,
) -> [Step; 6] {
  gaps = gaps_without(is_stalled)
  shared_gaps = gaps_without(stopped_pegs(marks, is_stalled, gaps, max_unheard_together))
  shared_steps = pace.propose_steps(budget, shared_gaps)
  together: [Step; 6] = per_string(i => marks[i].shorten(shared_steps[i], max_unheard_together))

  far_gaps = gaps_without(stopped_pegs(marks, is_stalled, gaps, max_unheard))
  lone = find_lone_peg(marks, pace.propose_steps(budget, far_gaps), together) else return together
  pace.propose_steps(budget, Tensions.of(i => if i == lone { far_gaps.pounds[i] } else { 0.0 }))
}

// A peg that can go no farther counts as stalled, so that the others don't wait for it.
fn stopped_pegs(
  marks: [Mark; 6],
  is_stalled: [Bool; 6],
  gaps: Tensions,
  reach: Reach,
) -> [Bool; 6] {
  per_string(i => is_stalled[i] or marks[i].is_out_of_reach(gaps.pounds[i], reach))
}

// The peg that's farthest out on its way goes by itself, if it has begun its second half, or is
// about to and no other has a step to take.
fn find_lone_peg(marks: [Mark; 6], wanted: [Step; 6], together: [Step; 6]) -> StringIndex? {
  ticks_out = per_string(string => wanted[string].sign() * marks[string].offset)
  farthest = ticks_out.find_max_by(ticks => ticks) else panic("there are six pegs")
  has_begun = ticks_out[farthest] > max_unheard_together
  may_begin = ticks_out[farthest] == max_unheard_together and together == [0; 6]
  if has_begun or may_begin { farthest } else { none }
}

// As much of a step as takes the peg no farther out than `reach`.
fn Mark.shorten(self, step: Step, reach: Reach) -> Step {
  step.clamp(min(-reach - @offset, 0), max(reach - @offset, 0))
}

// Whether the peg would have to pass `reach` to close any of this gap in its string's tension.
fn Mark.is_out_of_reach(self, gap: F64, reach: Reach) -> Bool {
  (gap > 0.0 and @offset >= reach) or (gap < 0.0 and @offset <= -reach)
}
