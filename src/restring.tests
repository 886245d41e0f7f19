// Whole runs with --stretch, as an onlooker sees them.
import sim
import ./budget { Step, StringIndex }
import ./guitars { electric, standard, stretched, tuning }
import ./pegs { Pegs }
import ./setup { Setup, Slack }
import ./simulator { Guitar, Motors, Simulated }
import ./steel { Steel }
import ./tensions { strings }
import ./tuner { Outcome }

const fresh = "A1,D2,G2,C3,E3,A3"  // 46.2 lb

const motors = Motors {}

fn restring_setup(min_total: F64 = 60.0, max_total: F64 = 120.0) -> Setup {
  Setup {
    ..stretched(electric(standard, min_total, max_total)),
    slack: Slack { is_listed: [true; 6] },
  }
}

fn guitar_at(start: Str) -> Guitar { Guitar.new(electric(), tuning(start)) }

// This shares nothing with the tuner's own record of the run.
data Onlooker { setup: Setup, has_been_in_range: Bool = false, was_loosened_early: Bool = false }

fn Onlooker.see_turn(edit self, step: Step) {
  if step < 0 and not @has_been_in_range { @was_loosened_early = true }
}

fn Onlooker.see_neck(edit self, pounds: F64) {
  if pounds >= @setup.min_total { @has_been_in_range = true }
}

fn Onlooker.seen(self) -> Onlooker { self }

shared port Seen = Onlooker { see_turn, see_neck, seen }

type Watched {}

Watched is Pegs {
  fn turn(self, string: StringIndex, step: Step) -> Pegs.turn {
    Seen.see_turn(step)
    Pegs.turn(string, step)
  }

  fn listen(self, string: StringIndex) -> Pegs.listen {
    Seen.see_neck(Simulated.true_tensions().total())
    Pegs.listen(string)
  }
}

fn is_unharmed() -> Bool {
  seen = Seen.seen()
  tensions = Simulated.true_tensions()
  (if seen.has_been_in_range { seen.setup.min_total } else { 0.0 }) <= tensions.total()
    and tensions.total() <= seen.setup.max_total
    and strings.all(i => tensions.pounds[i] <= Steel.new(seen.setup.wire(i)).snaps_at_pounds())
    and not seen.was_loosened_early
}

fn watch(setup: Setup) -> Outcome {
  with Seen = (Onlooker { setup }), Pegs = (Watched {}) {
    always(is_unharmed, () => tuner.tune(setup))
  }
}

test "a sharp string isn't let down until the neck is in its range, and then it stays there" {
  with Simulated = guitar_at("G2,D2,G2,C3,E3,A3"), Pegs = motors {
    expect watch(restring_setup(each(70.0, 102.0))).halt is none
    expect Pegs.turn.calls.any(call => call.args.step < 0)
  }
}

test "nothing is loosened if the neck never reaches its range" {
  var guitar = guitar_at("G2,D2,G2,C3,E3,A3")
  for string in 1..4 { guitar.pegs[string].grip = 0.0 }
  with Simulated = take guitar, Pegs = motors {
    expect watch(restring_setup(102.0)).halt is none
    expect Pegs.turn.calls.all(call => call.args.step > 0)
  }
}
