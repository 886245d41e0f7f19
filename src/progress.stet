// Notices a peg that has stalled, by turning without bringing its string any nearer.
import ./budget { Step, max_step }

// A peg is rested after this many steps, or one longest step's worth of turning, that brought its
// string no nearer. That's enough to take up the backlash in worn gears.
const max_wasted_steps = 25
const min_gain_cents = 0.5

// How one string is coming along. Its best distance only falls, so it can't hunt forever.
pub type Progress { best_cents: F64, wasted_steps: Int = 0, wasted_ticks: Int = 0 }

pub fn Progress.new(cents_off: F64) -> Progress { Progress { best_cents: cents_off.abs() } }

// A round's steps may be shortened in case a motor is on backward, at the limit on unheard turning,
// or for the spring back in a restring. A step in such a round only counts by how far it turned, or
// its peg could be rested before it had taken up its backlash.
pub fn Progress.record(edit self, step: Step, cents_off: F64, was_shortened: Bool = false) {
  if cents_off.abs() <= @best_cents - min_gain_cents {
    self = Progress.new(cents_off)
  } else if step != 0 {
    if not was_shortened { @wasted_steps += 1 }
    @wasted_ticks += step.abs()
  }
}

pub fn Progress.is_stalled(self) -> Bool {
  @wasted_steps >= max_wasted_steps or @wasted_ticks >= max_step
}

// Whether a string whose peg is resting has been dragged a semitone back from its best.
pub fn Progress.is_left_behind(self, cents_off: F64) -> Bool {
  @is_stalled() and cents_off.abs() > @best_cents + 100.0
}
