// Turns all six pegs at once, each by its share of one budget, and listens to all six strings.
import tasks
import ./budget { Budget, Step, StringIndex }
import ./note { Hertz }
import ./pegs { Pegs }
import ./tensions { per_string, strings }

// This lets the strings settle before they're heard, and limits how fast the neck's load changes.
const settling_time = 100ms
const max_listens = 3

// How long new strings are held at their peaks, and rested on their notes.
const waiting_time = 1s

// What the six motors share: one budget, and the step that each has taken from it.
type Shares { budget: Budget, steps: [Step; 6] = [0; 6] }
  // Nothing is ever handed back, and the budget is never swapped for another.
  claim every method { @budget.has_only_spent_since(old @budget) }

fn Shares.new(budget: Budget) -> Shares {
  claim result.budget == budget

  Shares { budget }
}

fn Shares.take_share(edit self, string: StringIndex, wanted: Step) -> Step {
  claim @budget.is_charged(old @budget, string, result)

  @budget.take_share(string, wanted)
}

fn Shares.record_step(edit self, string: StringIndex, step: Step) { @steps[string] = step }
fn Shares.snapshot(self) -> Shares { self }

shared port Ledger = Shares { take_share, record_step, snapshot }

// Returns whether the motor is known to have stopped.
fn turn_peg(string: StringIndex, wanted: Step) -> Bool {
  // The motor gets one command at most, for just the step that the budget granted. A command that
  // got no answer may have been carried out, so it's never sent again.
  claim before Pegs.turn(turned, step) { last Ledger.take_share(turned, _) returned step }
  claim before Pegs.turn(turned, _) { turned == string and wanted != 0 }
  claim Pegs.turn.calls.size <= 1
  claim wanted == 0
    or (last Ledger.take_share(string, wanted) returned step and (step == 0 or Pegs.turn called))
  claim result == is_every_step_confirmed()

  if wanted == 0 { return true }
  step = atomic Ledger {
    share = Ledger.take_share(string, wanted)
    Ledger.record_step(string, share)
    share
  }

  step == 0 or Pegs.turn(string, step) is :done
}

spec fn is_every_step_confirmed() -> Bool {
  every Pegs.turn(_, _) returned answer { answer is :done }
}

// `unconfirmed` is a motor that didn't say that it had stopped.
pub data Round { budget: Budget, steps: [Step; 6], unconfirmed: StringIndex? }

pub fn turn_pegs(budget: Budget, wanted: [Step; 6]) -> Round {
  claim before Shares.new(shared) { shared == budget and Shares.new never called }
  claim before turn_peg(_, _) { Shares.new returned _ }
  claim before Pegs.turn(string, _) { wanted[string] != 0 }
  claim if result.unconfirmed is none { is_every_step_confirmed() }

  with Ledger = Shares.new(budget) {
    has_stopped = tasks.map_index(6, string => turn_peg(string, wanted[string]))
    _ = tasks.sleep(settling_time)
    shares = Ledger.snapshot()
    unconfirmed = strings.first_where(string => not has_stopped[string])
    Round { budget: shares.budget, steps: shares.steps, unconfirmed }
  }
}

// Returns false if the wait was cut short.
pub fn wait() -> Bool { tasks.sleep(waiting_time) is :woke }

fn listen(string: StringIndex) -> Hertz? {
  claim if result is some(pitch) {
    last Pegs.listen(string) returned :heard(heard) and identical(heard, pitch)
  }

  for _ in 0..max_listens {
    if Pegs.listen(string) is :heard(pitch) { return pitch }
    _ = tasks.sleep(settling_time)
  }

  none
}

// Call this only between rounds, since any motor that's turning moves every string's pitch.
pub fn listen_to_all() -> [Hertz?; 6] {
  claim every i in 0..6 {
    if result[i] is some(pitch) {
      any Pegs.listen(string) returned :heard(heard) { string == i and identical(heard, pitch) }
    }
  }

  pitches = tasks.map_index(6, string => listen(string))
  per_string(string => pitches[string])
}
