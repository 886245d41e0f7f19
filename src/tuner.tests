import ./bench/faults { NoisyPickups }
import ./bench/generated { OddGuitar, snug_setup }
import ./bench/simulated { motors, tune_safely }
import ./guitars { stretched }
import ./setup { Stretch }
import ./simulator { Simulated }

test "any guitar is kept safe in a restring, however noisy its pickups" (
  odd: OddGuitar,
  cents: Stretch,
) {
  set_time_limit(120s)
  guitar = odd.guitar(least_grip: 0.0)
  setup = stretched(snug_setup(guitar, 1.3), cents)
  with Simulated = take guitar, Pegs = motors {
    with Pegs = (NoisyPickups {}) { expect tune_safely(setup).halt is none }
  }
}
