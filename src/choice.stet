// Chooses a round's steps. They're proposed from the plan's gaps, and then only ever shortened.
import ./budget { Budget, Step }
import ./mark
import ./pace
import ./plan { Plan }
import ./setup { Setup }
import ./tensions { per_string }
import ./trail { Trail }

pub data Choice {
  steps: [Step; 6],
  before_limit: [Step; 6],  // the steps that the limit on unheard turning was asked for
  is_shortened: Bool,       // whether any step is shorter than was proposed
}

pub fn choose_steps(
  plan: any Plan,
  setup: Setup,
  budget: Budget,
  trails: [Trail; 6],
  is_stalled: [Bool; 6],
) -> Choice {
  marks = per_string(string => trails[string].peg_mark())
  proposed = mark.propose_steps(marks, budget, is_stalled, is_still => {
    plan.gaps_for_round(budget, trails, is_still)
  })

  // A motor may be on backward, and a pickup may have frozen.
  hedged = pace.hedge_steps(budget, proposed)
  limited: [Step; 6] = per_string(string => marks[string].limit(hedged[string]))

  // Whatever was planned, a string that --only doesn't list gets no step.
  listed: [Step; 6] = per_string(i => if setup.is_left_alone(i) { 0 } else { limited[i] })

  // This comes last, since it allows for the spring back from the steps that are really taken.
  steps = plan.stop_short(budget, trails, listed)
  Choice { steps, before_limit: hedged, is_shortened: steps != proposed }
}
