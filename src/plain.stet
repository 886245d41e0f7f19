// The plan for a run without --stretch, whose one move takes each string straight to its note.
import ./budget { Budget, Step }
import ./pace
import ./plan { Plan }
import ./progress { Progress }
import ./setup { Setup }
import ./tensions { Tensions, per_string }
import ./trail { Trail }

pub data PlainTuning { setup: Setup }

pub PlainTuning is Plan {
  fn is_waiting(self) -> Bool { false }

  fn advance(edit self, _trails: [Trail; 6]) -> Bool { false }

  fn has_arrived(self, trails: [Trail; 6]) -> Bool {
    @cents_to_go(trails).all(cents => cents.abs() <= @setup.tolerance)
  }

  // A string that --only leaves alone is already where it should be.
  fn pounds_to_go(self, trails: [Trail; 6]) -> Tensions {
    gaps = @setup.target() - @setup.tensions_at(trail.pitches(trails))
    Tensions.of(string => if @setup.is_left_alone(string) { 0.0 } else { gaps.pounds[string] })
  }

  fn cents_to_go(self, trails: [Trail; 6]) -> [F64; 6] {
    per_string(i => {
      if @setup.is_left_alone(i) { return 0.0 }
      return -@setup.tuning.notes[i].cents_off(trails[i].pitch())
    })
  }

  fn gaps_for_round(self, budget: Budget, trails: [Trail; 6], is_stalled: [Bool; 6]) -> Tensions {
    cents = @cents_to_go(trails)
    is_on_note = per_string(
      i => cents[i].abs() <= @setup.aim() and not trails[i].peg_mark().is_loosening_alone()
    )
    gaps = pace.gaps_to_close(budget, @pounds_to_go(trails), is_on_note)
    Tensions.of(string => if is_stalled[string] { 0.0 } else { gaps.pounds[string] })
  }

  // A string that the spring back drags past its note is simply brought back.
  fn stop_short(self, _budget: Budget, _trails: [Trail; 6], steps: [Step; 6]) -> [Step; 6] { steps }

  fn should_end_pass(self, _trails: [Trail; 6], _progress: [Progress; 6]) -> Bool { false }
}
