// Plain tunings of sound guitars.
import sim
import ../bench/faults { NoisyPickups }
import ../bench/generated { OddGuitar, Percent, snug_setup, weakest_sound_grip }
import ../bench/simulated {
  guitar_at, guitar_off_by, is_unharmed, motors, out_of_tune, true_cents_off, tune_safely,
}
import ../budget { Step, StringIndex }
import ../guitars { all_slack, electric, fresh, seesaw, standard }
import ../lists { Gauges, Tuning }
import ../pegs { Pegs }
import ../setup { Setup }
import ../simulator { Guitar, Peg, Simulated }
import ../tensions { strings }
import ../tuner { tune }
import ../wire { Scale }

// Motors that take no time, so that only the tuner sets the pace.
type InstantMotors {}

InstantMotors is Pegs {
  forward listen

  fn turn(self, string: StringIndex, step: Step) -> Pegs.turn {
    Simulated.wind(string, F64(step) / 100.0)
    :done
  }
}

type UsualTolerance = Int where 3 <= it <= 50  // in cents

test "a guitar that's in tune isn't touched" with Simulated = guitar_at(standard), Pegs = motors {
  expect tune(electric()).halt is none
  expect Pegs.turn never called
}

test "a slack guitar comes up in seconds, together and gently, and no string passes its note"
    with Simulated = guitar_at(fresh), Pegs = motors {
  sim.set_max_delay(0ms)
  setup = all_slack(electric())
  start = Simulated.true_tensions()
  journey = setup.target() - start
  began = Clock.monotonic()
  outcome = always(
    () => {
      gained = Simulated.true_tensions() - start
      done = strings.map(i => gained.pounds[i] / journey.pounds[i]).sorted()
      seconds = (Clock.monotonic() - began).float_seconds()
      done[5] <= 1.0 and done[5] - done[0] < 0.1 and gained.total() <= 5.0 + 50.0 * seconds
    },
    () => tune_safely(setup),
  )

  expect outcome.halt is none and out_of_tune(setup) == []
  expect Clock.monotonic() - began < 10s
}

test "the quickest motors move the neck's load by 5 lb at most in a tenth of a second" {
  sim.set_max_delay(0ms)
  (from, to) = each((fresh, standard), (standard, fresh))
  pegs = [Peg { grip: 1.0, backlash: 0.0 }; 6]
  with Simulated = (Guitar { ..guitar_at(from), pegs, flex: 0.0 }), Pegs = motors {
    start = Simulated.true_tensions().total()
    began = Clock.monotonic()
    outcome = with Pegs = (InstantMotors {}) {
      always(
        () => {
          tenths_begun = (Clock.monotonic() - began).ms() / 100 + 1
          (Simulated.true_tensions().total() - start).abs() <= 5.0 * F64(tenths_begun)
        },
        () => tune(all_slack(electric(to))),
      )
    }

    expect outcome.halt is none and out_of_tune(electric(to)) == []
  }
}

// On a neck that flexes, the other strings can still drag one past its note.
test "no peg drives its own string past its note, from either side" (odd: OddGuitar) {
  set_time_limit(120s)
  guitar = Guitar { ..odd.guitar(least_grip: 0.0), flex: 0.0 }
  setup = snug_setup(guitar, 2.0)
  with Simulated = take guitar, Pegs = motors {
    _ = always(
      () => strings.all(i => true_cents_off(setup, i) * F64(odd.detunings[i].sign()) > -0.05),
      () => tune(setup),
    )
  }
}

test "each string's trail follows its own steps and pitches"
    with Simulated = guitar_at(seesaw), Pegs = motors {
  outcome = tune(electric())
  expect outcome.trails.map(trail => trail.has_play) == [true, true, true, false, false, false]
  for string in 0..6 {
    expect outcome.trails[string].latest == outcome.pitches[string]
  }
}

test "a string that the others drag out of tune is brought back" {
  with Simulated = (Guitar { ..guitar_at("A1,D2,G2,C3,E3,E4"), flex: 0.1 }), Pegs = motors {
    expect tune_safely(all_slack(electric())).halt is none
    expect out_of_tune(electric()) == []
  }
}

test "weak pegs on a very flexible neck get as many passes as they need" {
  var guitar = guitar_off_by([-405.0, -449.0, 0.0, 0.0, -398.0, -87.0])
  guitar.flex = 0.092
  guitar.pegs = [Peg { grip: 0.2, backlash: 0.0 }; 6]
  guitar.pegs[0].grip = 0.784
  guitar.pegs[1].grip = 1.0
  setup = snug_setup(guitar, 2.0)
  with Simulated = take guitar, Pegs = motors {
    expect tune_safely(setup).halt is none
    expect out_of_tune(setup) == []
  }
}

test "any guitar whose pegs work ends in tune" (odd: OddGuitar) {
  set_time_limit(120s)
  guitar = odd.guitar(weakest_sound_grip)
  setup = snug_setup(guitar, 2.0)
  with Simulated = take guitar, Pegs = motors {
    expect tune_safely(setup).halt is none
    expect out_of_tune(setup) == []
  }
}

test "strings trade tension inside a narrow range, in any order and with the strongest pegs" {
  set_time_limit(120s)
  setup = electric(min_total: 103.0, max_total: 106.0)
  with Simulated = (Guitar { ..guitar_at(seesaw), pegs: [Peg { grip: 1.0 }; 6], flex: 0.0 }),
      Pegs = motors {
    expect simulate(only: [], () => tune_safely(setup)).halt is none
    expect out_of_tune(setup) == []
  }
}

test "strings that are sharp but within a wide tolerance make room for one that's flat" {
  setup = Setup { ..electric(max_total: 104.0), tolerance: 30.0 }
  guitar = guitar_off_by([9.0, 9.0, 9.0, 9.0, 9.0, -60.0])
  with Simulated = take guitar, Pegs = motors {
    expect tune_safely(setup).halt is none
    expect out_of_tune(setup) == []
  }
}

// Five strings start within a third of the tolerance, all on one side, and the stray one anywhere.
// A pickup's error keeps the tuner up to 0.14 lb from each end of the range.
test "any stray string is tuned in a snug range, whatever the tolerance" (
  odd: OddGuitar,
  stray: StringIndex,
  are_sharp: Bool,
  tolerance: UsualTolerance,
) {
  set_time_limit(120s)
  var guitar = odd.guitar(weakest_sound_grip)
  cents = F64(tolerance) * (if are_sharp { 0.3 } else { -0.3 })
  close = electric().target() * F64(2.0).pow(cents / 600.0)
  for i in 0..6 {
    if i != stray { guitar.tensions.pounds[i] = close.pounds[i] }
  }

  setup = Setup { ..snug_setup(guitar, 0.25), tolerance: F64(tolerance) }
  with Simulated = take guitar, Pegs = motors {
    expect tune_safely(setup).halt is none
    expect out_of_tune(setup) == []
  }
}

test "any guitar is kept safe, however poor its pegs and narrow its range" (
  odd: OddGuitar,
  spare: Percent,
) {
  set_time_limit(120s)
  guitar = odd.guitar(least_grip: 0.0)
  setup = snug_setup(guitar, F64(spare) / 100.0)
  with Simulated = take guitar, Pegs = motors {
    with Pegs = (NoisyPickups {}) { expect tune_safely(setup).halt is none }
  }
}

test "whatever is entered, the tuner ends, and harms no guitar that it found safe" (
  scale: Scale,
  gauges: Gauges,
  start: Tuning,
  target: Tuning,
) {
  set_time_limit(120s)
  setup = all_slack(Setup {
    scale,
    gauges,
    tuning: target,
    min_total: 0.0,
    max_total: 1e6,
    tolerance: 1.0,
  })

  with Simulated = Guitar.new(setup, start), Pegs = motors {
    if is_unharmed(setup) { _ = tune_safely(setup) } else { _ = tune(setup) }
  }
}
