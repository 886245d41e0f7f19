import ./bench/faults { Commands, NoisyPickups, SlippingMotors, Slips }
import ./bench/generated { OddGuitar, Percent, snug_setup, weakest_sound_grip }
import ./bench/simulated {
  guitar_at, motors, out_of_tune, true_cents_off, tune_safely, turned_strings,
}
import ./guitars { Chosen, all_slack, electric, flat, seesaw, stretched, with_only }
import ./setup { Stretch }
import ./simulator { Guitar, Simulated }

test "a slipping peg is given up on, and the other five are tuned" {
  var guitar = guitar_at(flat)
  guitar.pegs[3].grip = 0.0
  with Simulated = take guitar, Pegs = motors {
    outcome = tune_safely(electric())
    expect outcome.halt is none and out_of_tune(electric()) == [3]
    expect outcome.pitches[3] == Simulated.pitch(3)

    turned = Pegs.turn.calls.filter(call => call.args.string == 3).sum(call => Int(call.args.step))
    expect turned <= 3 * 9000
  }
}

test "a peg that brings no gain gets 45 degrees in each of two passes" {
  var guitar = guitar_at("E2,A2,D3,E3,B3,E4")
  guitar.pegs[3].grip = 0.0
  with Simulated = take guitar, Pegs = motors {
    expect tune(electric()).halt is none
    expect Pegs.turn.calls.map(call => Int(call.args.step)) == [4500, 4500]
  }
}

// These grips gain 0.04 and 0.06 lb in each pass. The string is so slack that this can be heard.
test "passes go on just while two of them gain a tenth of a pound" {
  (grip, goes_on) = each((0.012, false), (0.017, true))
  var guitar = Guitar { ..guitar_at("E2,A2,D3,G2,B3,E4"), flex: 0.0 }
  guitar.pegs[3].grip = grip
  with Simulated = take guitar, Slips = (Commands {}), Pegs = motors {
    start = Simulated.true_tensions().total()
    with Pegs = (SlippingMotors {}) { expect tune(all_slack(electric())).halt is none }
    expect (Simulated.true_tensions().total() - start > 0.5) == goes_on
  }
}

test "a string stays flat if a slipping one leaves the neck no room for it" {
  setup = electric(max_total: 105.5)
  var guitar = guitar_at("F#2,A2,D3,G3,B3,D4")
  guitar.pegs[0].grip = 0.0
  with Simulated = take guitar, Pegs = motors {
    expect tune_safely(setup).halt is none
    expect out_of_tune(setup) == [0, 5]
  }
}

test "any guitar is kept safe in a restring, however noisy its pickups" (
  odd: OddGuitar,
  cents: Stretch,
) {
  set_time_limit(120s)
  guitar = odd.guitar(least_grip: 0.0)
  setup = stretched(snug_setup(guitar, 1.3), cents)
  with Simulated = take guitar, Pegs = motors {
    with Pegs = (NoisyPickups {}) { expect tune_safely(setup).halt is none }
  }
}

test "only the listed strings are turned, though the others are sharp and flat"
    with Simulated = guitar_at(seesaw), Pegs = motors {
  setup = with_only(electric(), "1,6")
  expect tune_safely(setup).halt is none
  expect turned_strings() == [0, 5] and out_of_tune(setup) == [1, 2, 3, 4]
}

test "a listed string that's in tune takes one round, wherever the others are"
    with Simulated = guitar_at("E2,A#2,E3,F3,A3,D4"), Pegs = motors {
  expect tune(with_only(electric(), "6")).halt is none
  expect Pegs.turn never called and Pegs.listen.calls.size == 12
}

test "a listed string stops at the end of the range, and the others don't make room for it" {
  (start, setup) = each(
    ("F#2,A2,D3,G3,B3,D4", electric(max_total: 105.5)),
    ("D2,A2,D3,G3,B3,F#4", electric(min_total: 102.0)),
  )
  with Simulated = guitar_at(start), Pegs = motors {
    expect tune_safely(with_only(setup, "1")).halt is none
    expect turned_strings() == [5] and out_of_tune(setup).has(5)
    expect true_cents_off(setup, 5).abs() < 190.0
  }
}

test "any listed strings whose pegs work end in tune, and no other peg turns" (
  odd: OddGuitar,
  chosen: Chosen,
) {
  set_time_limit(120s)
  guitar = odd.guitar(weakest_sound_grip)
  setup = Setup { ..electric(max_total: 140.0), only: chosen.set() }
  with Simulated = take guitar, Pegs = motors {
    expect tune_safely(setup).halt is none
    expect turned_strings().all(string => chosen.has(string))
    expect out_of_tune(setup).all(string => not chosen.has(string))
  }
}

test "any guitar is kept safe and no other peg turns, whichever strings are listed" (
  odd: OddGuitar,
  spare: Percent,
  chosen: Chosen,
) {
  set_time_limit(120s)
  guitar = odd.guitar(least_grip: 0.0)
  setup = Setup { ..snug_setup(guitar, F64(spare) / 100.0), only: chosen.set() }
  with Simulated = take guitar, Pegs = motors {
    with Pegs = (NoisyPickups {}) { expect tune_safely(setup).halt is none }
    expect turned_strings().all(string => chosen.has(string))
  }
}
