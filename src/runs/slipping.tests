// Pegs that slip, in a plain tuning and then in a restring.
import ../bench/faults { Commands, SlippingMotors, Slips }
import ../bench/generated { OddRestring, Percent }
import ../bench/onlooker { all_in_tune_but, watch }
import ../bench/simulated {
  guitar_at, guitar_off_by, motors, out_of_tune, true_cents_off, tune_safely,
}
import ../budget { StringIndex }
import ../guitars { all_slack, electric, flat, fresh, restring_setup }
import ../pegs { Pegs }
import ../simulator { Guitar, Peg, Simulated }
import ../tensions { per_string, strings }
import ../tuner { tune }

type Minimum = Int where 850 <= it <= 1020  // in tenths of a pound

// Restrings six fresh strings, of which one's peg doesn't grip at all.
fn expect_prompt_restring(min_total: F64, slipping: StringIndex, backlash: F64, flex: F64) {
  pegs = per_string(i => Peg { grip: if i == slipping { 0.0 } else { 0.4 }, backlash })
  with Simulated = (Guitar { ..guitar_at(fresh), pegs, flex }), Pegs = motors {
    began = Clock.monotonic()
    ending = watch(restring_setup(min_total))
    expect Clock.monotonic() - began < 40s
    expect ending.halt is none and ending.verdicts[slipping] == "WON'T SETTLE"

    // A sound string is only off its note if it's sharp, and the neck has no room to let it down.
    is_neck_at_minimum = Simulated.true_tensions().total() < min_total + 0.25
    for string in strings.filter(string => string != slipping) {
      expect true_cents_off(electric(), string) >= -3.0
        and (true_cents_off(electric(), string) <= 3.0 or is_neck_at_minimum)
    }
  }
}

test "a slipping peg is given up on, and the other five are tuned" {
  var guitar = guitar_at(flat)
  guitar.pegs[3].grip = 0.0
  with Simulated = take guitar, Pegs = motors {
    outcome = tune_safely(electric())
    expect outcome.halt is none and out_of_tune(electric()) == [3]
    expect outcome.pitches[3] == Simulated.pitch(3)

    turned = Pegs.turn.calls.filter(call => call.args.string == 3).sum(call => Int(call.args.step))
    expect turned <= 3 * 9000
  }
}

test "a peg that brings no gain gets 45 degrees in each of two passes" {
  var guitar = guitar_at("E2,A2,D3,E3,B3,E4")
  guitar.pegs[3].grip = 0.0
  with Simulated = take guitar, Pegs = motors {
    expect tune(electric()).halt is none
    expect Pegs.turn.calls.map(call => Int(call.args.step)) == [4500, 4500]
  }
}

// These grips gain 0.04 and 0.06 lb in each pass. The string is so slack that this can be heard.
test "passes go on just while two of them gain a tenth of a pound" {
  (grip, goes_on) = each((0.012, false), (0.017, true))
  var guitar = Guitar { ..guitar_at("E2,A2,D3,G2,B3,E4"), flex: 0.0 }
  guitar.pegs[3].grip = grip
  with Simulated = take guitar, Slips = (Commands {}), Pegs = motors {
    start = Simulated.true_tensions().total()
    with Pegs = (SlippingMotors {}) { expect tune(all_slack(electric())).halt is none }
    expect (Simulated.true_tensions().total() - start > 0.5) == goes_on
  }
}

test "a string stays flat if a slipping one leaves the neck no room for it" {
  setup = electric(max_total: 105.5)
  var guitar = guitar_at("F#2,A2,D3,G3,B3,D4")
  guitar.pegs[0].grip = 0.0
  with Simulated = take guitar, Pegs = motors {
    expect tune_safely(setup).halt is none
    expect out_of_tune(setup) == [0, 5]
  }
}

test "a slipping peg doesn't keep the others from finishing, wherever it's stuck" {
  string = each(0, 5)
  cents = each(-100.0, 0.0, 30.0, 90.0)
  var guitar = guitar_off_by(per_string(i => if i == string { cents } else { -20.0 }))
  guitar.pegs[string].grip = 0.0
  with Simulated = take guitar, Pegs = motors {
    expect watch(restring_setup(100.0, 106.0)).verdicts == all_in_tune_but(string, "WON'T SETTLE")
  }
}

// The slipping string leaves the neck 0.25 lb over its minimum, once the others are on their notes.
test "a string that has no room for its dip is still brought to its note" {
  var guitar = guitar_off_by([0.0, 0.0, 0.0, -100.0, 0.0, 0.0])
  guitar.pegs[3].grip = 0.0
  with Simulated = take guitar, Pegs = motors {
    ending = watch(restring_setup(101.58))
    expect ending.halt is none and ending.verdicts.count(verdict => verdict == "WON'T SETTLE") > 1
    for string in [0, 1, 2, 4, 5] { expect true_cents_off(electric(), string).abs() <= 3.0 }
  }
}

test "nothing is loosened if the neck never reaches its range" {
  var guitar = guitar_at("G2,D2,G2,C3,E3,A3")
  for string in 1..4 { guitar.pegs[string].grip = 0.0 }
  with Simulated = take guitar, Pegs = motors {
    expect watch(restring_setup(102.0)).halt is none
    expect Pegs.turn.calls.all(call => call.args.step > 0)
  }
}

test "a restring ends within 40 seconds, though a slipping peg leaves no room for the dips" {
  expect_prompt_restring(
    each(94.0, 97.0, 99.0),
    slipping: 1,
    backlash: each(0.0, 2.0, 5.0),
    flex: each(0.01, 0.02),
  )
}

// The backlash is up to 5 degrees, and the flex up to a fiftieth.
test "a restring ends within 40 seconds, whichever peg slips and whatever the minimum" (
  minimum: Minimum,
  slipping: StringIndex,
  backlash: Percent,
  flex: Percent,
) {
  set_time_limit(120s)
  expect_prompt_restring(F64(minimum) / 10.0, slipping, F64(backlash) / 20.0, F64(flex) / 5000.0)
}

test "any new strings are kept safe and judged fairly, however they slip" (odd: OddRestring) {
  set_time_limit(120s)
  var guitar = odd.guitar(least_grip: 0.0)
  for edit peg in guitar.pegs {
    if peg.grip < 0.1 { peg.grip = 0.0 }
  }

  with Simulated = take guitar, Pegs = motors {
    expect watch(odd.setup()).halt is none | some(:unheard(_))
  }
}
