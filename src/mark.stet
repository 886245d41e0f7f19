// Limits how far a peg turns while its string isn't heard to move. The peg may be slipping, but the
// pickup may have frozen, and then every degree is load that the budget doesn't know of.
import ./budget { Step }
import ./note { Hertz }

// How far a peg may stand from its mark, in hundredths of a degree.
pub const max_unheard = 9000
pub type Reach = Int where 0 < it <= max_unheard
type Offset = Int where -max_unheard <= it <= max_unheard

// A string has been heard to move once it's farther than this from its pitch at the mark.
const max_still_cents = 5.0

// Where a string was first heard, or last heard to move, and how far its peg has turned from there.
pub data Mark { pitch: Hertz, offset: Offset = 0 }

pub fn Mark.after(self, step: Step, heard: Hertz) -> Mark {
  has_moved = (1200.0 * (heard / @pitch).log2()).abs() > max_still_cents
  if has_moved { Mark { pitch: heard } } else { Mark { ..self, offset: @offset + step } }
}

// As much of a step as takes the peg no farther out than `reach`.
pub fn Mark.shorten(self, step: Step, reach: Reach) -> Step {
  step.clamp(min(-reach - @offset, 0), max(reach - @offset, 0))
}

// Whether the peg would have to pass `reach` to close any of this gap in its string's tension.
pub fn Mark.is_out_of_reach(self, gap: F64, reach: Reach) -> Bool {
  (gap > 0.0 and @offset >= reach) or (gap < 0.0 and @offset <= -reach)
}

pub fn Mark.is_at_limit(self) -> Bool { @offset.abs() == max_unheard }
