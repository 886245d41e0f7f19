// Turns all six pegs at once, each by its share of one budget, and listens to all six strings.
import tasks
import ./budget { Budget, Step, StringIndex }
import ./note { Hertz }
import ./pegs { Pegs }
import ./tensions { per_string }

// This lets the strings settle before they're heard, and limits how fast the neck's load changes.
const settling_time = 100ms
const max_listens = 3

// `unconfirmed` is a motor that didn't say that it had stopped.
pub data Round { budget: Budget, steps: [Step; 6] = [0; 6], unconfirmed: StringIndex? = none }

fn Round.take_share(edit self, string: StringIndex, wanted: Step) -> Step {
  @budget.take_share(string, wanted)
}

fn Round.record_step(edit self, string: StringIndex, step: Step) { @steps[string] = step }
fn Round.record_unconfirmed(edit self, string: StringIndex) { @unconfirmed = string }
fn Round.snapshot(self) -> Round { self }

shared port Ledger = Round { take_share, record_step, record_unconfirmed, snapshot }

fn turn_peg(string: StringIndex, wanted: Step) {
  // The motor gets one command at most, for just the step that the budget granted. A command that
  // got no answer may have been carried out, so it's never sent again.
  claim before Pegs.turn(turned, step) { last Ledger.take_share(turned, _) returned step }
  claim Pegs.turn.calls.size <= 1

  step = atomic Ledger {
    share = Ledger.take_share(string, wanted)
    Ledger.record_step(string, share)
    share
  }

  if step != 0 and Pegs.turn(string, step) is not :done { Ledger.record_unconfirmed(string) }
}

pub fn turn_pegs(budget: Budget, wanted: [Step; 6]) -> Round {
  with Ledger = Round { budget } {
    tasks.each_index(6, string => turn_peg(string, wanted[string]))
    _ = tasks.sleep(settling_time)
    Ledger.snapshot()
  }
}

fn listen(string: StringIndex) -> Hertz? {
  for _ in 0..max_listens {
    if Pegs.listen(string) is :heard(pitch) { return pitch }
    _ = tasks.sleep(settling_time)
  }

  none
}

// Call this only between rounds, since any motor that's turning moves every string's pitch.
pub fn listen_to_all() -> [Hertz?; 6] {
  pitches = tasks.map_index(6, string => listen(string))
  per_string(string => pitches[string])
}
