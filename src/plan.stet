// What the tuner asks of a kind of run, which is a plain tuning or a restring. A plan is a series
// of moves, and only says where each string should go. The budget still has the last word.
import ./budget { Budget, Step }
import ./progress { Progress }
import ./tensions { Tensions }
import ./trail { Trail }

pub trait Plan {
  // Whether this move is a wait, in which every motor is still.
  is_waiting(self) -> Bool

  // Goes on to the next move, however this one went. Returns false if there's none.
  advance(edit self, trails: [Trail; 6]) -> Bool

  // Whether this move has done all that it has to.
  has_arrived(self, trails: [Trail; 6]) -> Bool

  // What each string has yet to gain in this move, in tension and in pitch.
  pounds_to_go(self, trails: [Trail; 6]) -> Tensions
  cents_to_go(self, trails: [Trail; 6]) -> [F64; 6]

  // The tension that each string should work toward gaining in this round.
  gaps_for_round(self, budget: Budget, trails: [Trail; 6], is_stalled: [Bool; 6]) -> Tensions

  // Shortens any step that could take its string farther than the plan allows.
  stop_short(self, budget: Budget, trails: [Trail; 6], steps: [Step; 6]) -> [Step; 6]

  // Whether to end a pass while there are still steps to take.
  should_end_pass(self, trails: [Trail; 6], progress: [Progress; 6]) -> Bool
}
