// The tuner's command line.
import cli
import io
import settings
import sockets
import system
import ./lists { Gauges, StringSet, Tuning }
import ./pegs { Pegs }
import ./refusal
import ./report
import ./rig { Rig }
import ./round
import ./setup { Pounds, Setup, Stretch, Tolerance }
import ./simulator { Guitar, Motors, Simulated }
import ./tuner { Outcome }
import ./wire { Scale }

// Only the function that asks the budget first may command a motor.
claim never uses Pegs.turn except [round.turn_peg]

// Nor is there a way around the claims on a round, and on a whole tuning.
claim never uses round.turn_peg except [round.turn_pegs]
claim never uses round.turn_pegs except [tuner.tune]

// Turns all six pegs of a guitar at once, keeping its neck and strings within safe tensions.
data Options {
  scale: Scale,                // the scale length, in inches
  gauges: Gauges,              // from the lowest string, as in 46w,36w,26w,17,13,10
  tuning: Tuning,              // from the lowest string, as in E2,A2,D3,G3,B3,E4
  min_tension: Pounds,         // the least total tension that's safe for the neck, in pounds
  max_tension: Pounds,         // the most, in pounds
  tolerance: Tolerance = 3.0,  // how many cents a string may be out
  slack: StringSet?,           // the strings that really are over 650 cents flat, as in 6,1
  stretch: Stretch?,           // stretch new strings this many cents sharp, and see that they hold
  only: StringSet?,            // tune just these strings, as in 6,1, and turn no other peg
  rig: settings.Peer?,         // the address of the motors' controller
  simulate: Tuning?,           // or, tune a simulated guitar that starts at these notes
}
  where min_tension < max_tension, "--min-tension must be below --max-tension",
    (rig is none) != (simulate is none), "give either --rig or --simulate"

Options is cli.Cli

spec fn Options.entered(self, setup: Setup) -> Bool {
  identical(setup.scale, @scale)
    and identical(setup.gauges, @gauges)
    and setup.tuning == @tuning
    and setup.min_total == @min_tension
    and setup.max_total == @max_tension
    and setup.tolerance == @tolerance
    and setup.slack == @slack
    and setup.stretch == @stretch
    and setup.only == @only
}

fn Options.setup(self) -> Setup {
  claim @entered(result)

  Setup {
    scale: @scale,
    gauges: @gauges,
    tuning: @tuning,
    min_total: @min_tension,
    max_total: @max_tension,
    tolerance: @tolerance,
    slack: @slack,
    stretch: @stretch,
    only: @only,
  }
}

fn tune(options: Options) -> Outcome {
  setup = options.setup()
  if options.rig is some(address) {
    return with Pegs = (Rig { address }) { tuner.tune(setup) }
  }

  start = options.simulate else panic("the options have a rig or a simulation")
  with Simulated = Guitar.new(setup, start), Pegs = (Motors {}) { tuner.tune(setup) }
}

fn complain(code: u8, message: Str) -> u8 {
  io.report(code, "tuner: {system.unquoted_line(message)}")
}

fn print_report(setup: Setup, outcome: Outcome) -> u8 {
  claim (result == 4) == (io.write_stdout failed _)
  claim result == 4 or io.printed() == report.strings_table(setup, outcome).bytes
  claim if result == 0 {
    every i in 0..6 {
      if setup.is_to_be_tuned(i) { report.ended_in_tune(setup, outcome, i) }
    }
  }

  // Unlike a buffered print, this leaves the exit code to us if the reader has gone.
  io.write_stdout(report.strings_table(setup, outcome)) catch e {
    log_messages(setup, outcome)
    return complain(4, "the report was lost: {e}")
  }

  log_messages(setup, outcome)
  report.exit_code(setup, outcome)
}

fn log_messages(setup: Setup, outcome: Outcome) {
  for message in report.messages(setup, outcome) {
    Log.line("tuner: {system.unquoted_line(message)}")
  }
}

// This is longer than a round in which every command times out.
const time_to_stop = 15s

fn main() -> u8 {
  // It tunes once, by just what was entered, unless an option is wrong or the tuning is refused.
  claim tuner.tune.calls.size <= 1
  claim before tuner.tune(setup) { refusal.find(setup) returned none }
  claim before tuner.tune(setup) {
    any cli.read<Options>(_, _, _, _, _) returned options { options.entered(setup) }
  }

  claim tuner.tune called or cli.read<Options> failed _ or refusal.find returned some(_)

  // That tuning's outcome is reported, and gives the exit code.
  claim before print_report(setup, outcome) {
    last tuner.tune(setup) returned tuned and identical(tuned, outcome)
  }

  claim tuner.tune never called or (last print_report(_, _) returned code and code == result)
  claim result != 0 or tuner.tune called or cli.report called

  options = cli.read<Options>("tuner", reject_repeats: true) catch e { return cli.report(e) }
  setup = options.setup()
  if refusal.find(setup) is some(reason) { return complain(2, reason) }

  (outcome, received) = sockets.until_signal([:int, :term, :hup], time_to_stop, () => tune(options))
  code = print_report(setup, outcome)
  if received is some(signal) { Signals.exit_with_signal(signal) }
  code
}
