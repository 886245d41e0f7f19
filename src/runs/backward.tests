// Motors that are on backward, and the short steps that a motor takes until it's trusted.
import sim
import ../bench/faults { NoisyPickups }
import ../bench/generated { OddGuitar, Percent, snug_setup }
import ../bench/onlooker { watch }
import ../bench/simulated { guitar_at, is_unharmed, motors, out_of_tune, tune_safely }
import ../budget { StringIndex }
import ../guitars { electric, flat, fresh, restring_setup, standard }
import ../pegs { Pegs }
import ../setup { Setup }
import ../simulator { Guitar, Peg, Simulated }
import ../steel { Steel }
import ../tensions { Tensions }
import ../tuner { Halt, Outcome, tune }

// The neck's true load when the strings were last heard, which is where a round begins.
data RoundStart { total: F64 }

fn RoundStart.pounds(self) -> F64 { @total }
fn RoundStart.mark(edit self, total: F64) { @total = total }

shared port Began = RoundStart { pounds, mark }

type MarkedRounds {}

MarkedRounds is Pegs {
  forward turn

  fn listen(self, string: StringIndex) -> Pegs.listen {
    Began.mark(Simulated.true_tensions().total())
    Pegs.listen(string)
  }
}

// A round may move the neck half a pound toward an end that's nearer than that, and no string
// breaks.
fn is_within_risk(setup: Setup) -> Bool {
  began = Began.pounds()
  is_unharmed(Setup {
    ..setup,
    min_total: min(setup.min_total, began - 0.5),
    max_total: max(setup.max_total, began + 0.5),
  })
}

fn tune_within_risk(setup: Setup) -> Outcome {
  with Began = (RoundStart { total: Simulated.true_tensions().total() }), Pegs = (NoisyPickups {}) {
    with Pegs = (MarkedRounds {}) { always(() => is_within_risk(setup), () => tune(setup)) }
  }
}

test "a motor that's on backward, or too strong, stops them all" {
  var guitar = guitar_at(flat)
  string = each(0..6)
  guitar.pegs[string].grip = each(-0.4, 3.0)
  with Simulated = take guitar, Pegs = motors {
    expect tune_safely(electric()).halt == Halt.surprise(string)
  }
}

test "a backward motor stops a restring" {
  var guitar = guitar_at(fresh)
  string = each(0..6)
  guitar.pegs[string].grip = -0.4
  with Simulated = take guitar, Pegs = motors {
    expect watch(restring_setup()).halt == Halt.surprise(string)
  }
}

test "a backward motor is stopped before it takes the neck out of its range" {
  setup = electric("D2,A2,D3,G3,B3,E4", min_total: 60.0, max_total: 104.5)
  var guitar = guitar_at(standard, setup)
  guitar.pegs[0] = Peg { grip: -1.0, backlash: each(0.0, 2.0, 10.0) }
  with Simulated = take guitar, Pegs = motors { expect tune_safely(setup).halt == Halt.surprise(0) }
}

test "a backward motor is stopped before it breaks a string that it should let down" {
  setup = Setup { ..electric(min_total: 60.0, max_total: 120.0), scale: 26.1 }
  var guitar = guitar_at("E2,A2,D3,G3,B3,G4", setup)
  guitar.pegs[5] = Peg { grip: -1.0, backlash: each(0.0, 2.0, 10.0) }
  with Simulated = take guitar, Pegs = motors { expect tune_safely(setup).halt == Halt.surprise(5) }
}

// Each string rises by less than the spring back would be, had the others come down as commanded.
test "six backward motors are stopped after one round" {
  setup = electric(flat, max_total: 107.0)
  pegs = [Peg { grip: -0.4, backlash: 0.0 }; 6]
  with Simulated = (Guitar { ..guitar_at(standard), pegs }), Pegs = motors {
    expect tune_safely(setup).halt == Halt.surprise(0)
    expect Pegs.turn.calls.size == 6
  }
}

test "no backward motors take the neck past an end that had half a pound of room" (
  odd: OddGuitar,
  is_backward: [Bool; 6],
  spare: Percent,
) {
  set_time_limit(120s)
  var guitar = odd.guitar(least_grip: 0.0)
  for i in 0..6 {
    if is_backward[i] { guitar.pegs[i].grip -= 1.0 }
  }

  setup = snug_setup(guitar, F64(spare) / 50.0)
  with Simulated = take guitar, Pegs = motors { _ = tune_within_risk(setup) }
}

// A string with a `spare` starts from 0.55 to 1.55 lb short of breaking.
test "no backward motors break a string, even as the neck springs back" (
  odd: OddGuitar,
  is_backward: [Bool; 6],
  spare: [Percent?; 6],
) {
  set_time_limit(120s)
  setup = electric(max_total: 400.0)
  var guitar = odd.guitar(least_grip: 0.0)
  guitar.flex = 0.1 - guitar.flex  // Generated numbers lean toward 0.
  for i in 0..6 {
    if is_backward[i] { guitar.pegs[i].grip -= 1.0 }
    hundredths = spare[i] else continue
    guitar.tensions.pounds[i] =
      Steel.new(setup.wire(i)).snaps_at_pounds() - 0.55 - F64(hundredths) / 100.0
  }

  with Simulated = take guitar, Pegs = motors { _ = tune_within_risk(setup) }
}

// The neck starts with 0.73 lb of room above it, which is 8 degrees of this peg.
test "a motor takes full steps once it's been heard through its backlash" {
  setup = electric("D2,A2,D3,G3,B3,E4", max_total: 104.5)
  var guitar = guitar_at(standard, setup)
  guitar.pegs[0].backlash = 10.0
  with Simulated = take guitar, Pegs = motors {
    expect tune_safely(setup).halt is none and out_of_tune(setup) == []
    degrees = Pegs.turn.calls.map(call => call.args.step / 100)
    expect degrees[..2] == [-8, -8] and degrees[2] < -35
  }
}

// Each string is 60 degrees sharp, and half a pound a round turns each peg by less than one.
test "short steps get as far through worn gears as full ones do" {
  short = Setup { ..electric(), scale: 13.0 }
  tensions =
    short.target() + Tensions.of(i => 60.0 * 0.2 * Steel.new(short.wire(i)).pounds_per_degree())
  setup = Setup { ..short, max_total: tensions.total() + 0.25 }
  pegs = [Peg { grip: 0.2, backlash: 40.0 }; 6]
  with Simulated = (Guitar { setup, tensions, pegs }), Pegs = motors {
    expect tune_safely(setup).halt is none and out_of_tune(setup) == []
  }
}
