// The hardware: a motor on each tuning peg, and a pickup under each string.
import ./budget { Step, StringIndex }
import ./note { Hertz }

pub port Pegs {
  // Answers once the motor has stopped. After any answer but `done`, it may still be turning.
  turn(string: StringIndex, step: Step) within 5s -> done | failed

  listen(string: StringIndex) within 2s -> heard(Hertz) | silent
}
