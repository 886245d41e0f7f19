// Faulty motors, pickups and strings. Each of these wraps the rig that a test already has.
import sim
import ../budget { Step, StringIndex }
import ../note { Hertz }
import ../pegs { Pegs }
import ../simulator { Simulated }
import ../tensions { per_string, strings }

// Motors that may jam halfway through a step, and pickups that may miss a note.
pub data FlakyRig {}

pub FlakyRig is Pegs {
  fn turn(self, string: StringIndex, step: Step) -> Pegs.turn {
    if not sim.should_fail("jam") { return Pegs.turn(string, step) }
    _ = Pegs.turn(string, step / 2)
    :failed
  }

  fn listen(self, string: StringIndex) -> Pegs.listen {
    if sim.should_fail("miss") { :silent } else { Pegs.listen(string) }
  }
}

// Motors that slip on every second command, which ends the pass.
pub data SlippingMotors {}

pub SlippingMotors is Pegs {
  forward listen

  fn turn(self, string: StringIndex, step: Step) -> Pegs.turn {
    if Slips.is_due() { :done } else { Pegs.turn(string, step) }
  }
}

pub data Commands { count: Int = 0 }

fn Commands.is_due(edit self) -> Bool {
  @count += 1
  @count % 2 == 0
}

pub shared port Slips = Commands { is_due }

// Pickups that are up to a cent out.
pub data NoisyPickups {}

pub NoisyPickups is Pegs {
  forward turn

  fn listen(self, string: StringIndex) -> Pegs.listen {
    pitch = Simulated.pitch(string) else return :silent
    :heard(pitch * F64(2.0).pow(F64(Sim.below(201) - 100) / 120_000.0))
  }
}

// Pickups of which some give half the true pitch.
pub data OctaveLowPickups { is_low: [Bool; 6] }

pub OctaveLowPickups is Pegs {
  forward turn

  fn listen(self, string: StringIndex) -> Pegs.listen {
    pitch = Simulated.pitch(string) else return :silent
    :heard(if @is_low[string] { pitch / 2.0 } else { pitch })
  }
}

// A pickup that has an `answers_left` gives that many true answers, and then repeats the last.
pub data Freezes { answers_left: [Int?; 6], answers: [Hertz?; 6] = [none; 6] }

fn Freezes.answer(edit self, string: StringIndex, pitch: Hertz?) -> Hertz? {
  if @answers_left[string] != 0 { @answers[string] = pitch }
  if @answers_left[string] is some(left) and left > 0 { @answers_left[string] = left - 1 }
  @answers[string]
}

pub shared port Freezing = Freezes { answer }

pub data FreezingPickups {}

pub FreezingPickups is Pegs {
  forward turn

  fn listen(self, string: StringIndex) -> Pegs.listen {
    pitch = Freezing.answer(string, Simulated.pitch(string)) else return :silent
    :heard(pitch)
  }
}

pub fn frozen_from_the_start(string: StringIndex) -> Freezes {
  Freezes { answers_left: per_string(i => if i == string { 1 } else { none }) }
}

// A string loses `per_round` cents in each round, and the next of `per_wait` in each wait. The
// waits are a hold and a rest by turns, where the neck has room.
pub data Sag { per_round: F64 = 0.0, rounds: Int = 1_000_000, per_wait: List<F64> = [] }

pub data Sags { each: [Sag; 6], heard_at: [MonotonicTime?; 6] = [none; 6] }

fn Sags.cents_since_heard(edit self, string: StringIndex, now: MonotonicTime) -> F64 {
  earlier = replace(edit @heard_at[string], now) else return 0.0
  if now - earlier < 100ms { return 0.0 }
  edit sag = @each[string]
  if now - earlier >= 1s {
    return if sag.per_wait.is_empty() { 0.0 } else { sag.per_wait.remove(0) }
  }

  sag.rounds -= 1
  if sag.rounds >= 0 { sag.per_round } else { 0.0 }
}

pub shared port Sagging = Sags { cents_since_heard }

pub data NewStrings {}

pub NewStrings is Pegs {
  forward turn

  // All six have sagged, and sprung the neck back, before any is heard.
  fn listen(self, string: StringIndex) -> Pegs.listen {
    for i in strings {
      Simulated.sag(i, Sagging.cents_since_heard(i, Clock.monotonic()))
    }

    Pegs.listen(string)
  }
}
