// Strings that are near their breaking tensions, while the neck springs back.
import sim
import ../bench/generated { OddGuitar, Percent, weakest_sound_grip }
import ../bench/onlooker { all_in_tune, watch }
import ../bench/protractor { Measured, MeasuredPegs, Protractor }
import ../bench/simulated {
  guitar_at, motors, out_of_tune, true_cents_off, tune_safely, turned_strings,
}
import ../budget { StringIndex }
import ../guitars { all_slack, electric, restring_setup, standard, tuning, with_only }
import ../lists { Gauges }
import ../pegs { Pegs }
import ../refusal
import ../setup { Setup, Tolerance }
import ../simulator { Guitar, Peg, Simulated }
import ../steel { Steel }
import ../tensions { per_string, strings }

// README.md's case of a sound peg that may use up its 90 degrees in letting off the spring back.
// Its note is about a pound from breaking, or two on a very weak peg, and the others come down far
// enough, on a neck that's flexible enough, to undo a quarter of that turn.
fn may_have_no_room_to_be_heard(start: Guitar, string: StringIndex) -> Bool {
  steel = Steel.new(start.setup.wire(string))
  grip = start.pegs[string].grip
  spare = steel.snaps_at_pounds() - start.setup.target().pounds[string]
  excess = start.tensions - start.setup.target()
  others_fall = strings.sum(i => if i == string { 0.0 } else { max(excess.pounds[i], 0.0) })
  spare < (if grip < 0.25 { 2.4 } else if grip < 0.35 { 2.1 } else { 1.1 })
    and start.flex * others_fall > grip * steel.pounds_per_degree() * 90.0 / 4.0
}

test "even a target that would break a string only takes it to its limit" {
  setup = all_slack(electric("E2,A2,D3,G3,B3,E5", max_total: 1000.0))
  with Simulated = (Guitar { ..guitar_at(standard), pegs: [Peg { grip: 1.0 }; 6] }), Pegs = motors {
    _ = tune_safely(setup)
    expect Simulated.true_tensions().pounds[5] > 24.0
  }
}

// The G string of a high-strung set pulls 18.6 lb on its note, and may break at 20.3.
test "a high-strung guitar comes down to pitch on a flexible neck" {
  gauges = Gauges.read("27w,18,12,9,14,10") else panic("not gauges")
  setup = Setup { ..electric("E3,A3,D4,G4,B3,E4", max_total: 170.0), gauges }
  guitar = Guitar { ..guitar_at("G3,C4,F4,G4,D4,F#4", setup), flex: 0.1 }
  with Simulated = take guitar, Pegs = motors {
    expect tune_safely(setup).halt is none
    expect out_of_tune(setup) == []
  }
}

// The spring back adds over 3 lb to the top string, which takes about 300 degrees to let off.
test "a string near its limit is let down far enough at a time to be heard" {
  tolerance = each(3.0, 40.0)
  setup = Setup { ..electric("D2,G2,C3,F3,A3,G4", max_total: 140.0), scale: 25.9, tolerance }
  with Simulated = (Guitar { ..guitar_at("E2,A2,D3,G3,B3,G4", setup), flex: 0.1 }), Pegs = motors {
    expect tune_safely(setup).halt is none and out_of_tune(setup) == []
  }
}

test "a string with no room to be heard is held back, and isn't let down past its note" {
  setup = Setup { ..electric("D2,G2,C3,F3,A3,G4", max_total: 140.0), scale: 26.1 }
  with Simulated = (Guitar { ..guitar_at("E2,A2,D3,G3,B3,G4", setup), flex: 0.1 }), Pegs = motors {
    outcome = always(() => true_cents_off(setup, 5) > -0.05, () => tune_safely(setup))
    expect outcome.halt is none and outcome.was_held_back == per_string(string => string == 5)
    expect out_of_tune(setup) == [0, 1, 2, 3, 4]
  }
}

// The three plain strings are tuned to G4. At the longest scale, the top one has only 0.02 lb more
// than the half pound that it needs to spare.
test "any strings near their limits end in tune, however far the others come down" (
  odd: OddGuitar,
  shortening: Percent,
  excess: Percent,
  tolerance: Tolerance,
) {
  set_time_limit(120s)
  setup = Setup {
    ..electric("E2,A2,D3,G4,G4,G4", max_total: 300.0),
    scale: 26.13 - F64(shortening) / 100.0,
    gauges: Gauges.read("46w,36w,26w,9,9.5,10") else panic("not gauges"),
    tolerance: max(tolerance, 3.0),
  }

  expect refusal.find(setup) is none

  var guitar = odd.guitar(weakest_sound_grip, setup)
  for i in 0..3 { guitar.tensions.pounds[i] += F64(excess) / 10.0 }
  for i in 3..6 {
    highest = Steel.new(setup.wire(i)).snaps_at_pounds() - 0.54
    guitar.tensions.pounds[i] = min(guitar.tensions.pounds[i], highest)
  }

  cramped = strings.filter(string => may_have_no_room_to_be_heard(guitar, string))
  with Simulated = take guitar, Measured = (Protractor {}), Pegs = motors {
    with Pegs = (MeasuredPegs {}) { expect tune_safely(setup).halt is none }
    if cramped.any(string => Measured.from_mark(string) == -9000) {
      // Even then, only the strings that have to come down are kept waiting.
      expect out_of_tune(setup).all(string => true_cents_off(setup, string) > 0.0)
    } else {
      expect out_of_tune(setup) == []
    }
  }
}

// The top string's peak is a pound short of breaking, and the others come down by 23 lb.
test "a string near its limit gives way to the spring back, even out of its turn" {
  setup = Setup {
    ..restring_setup(max_total: each(134.0, 200.0)),
    tuning: tuning("E2,A2,D3,G3,B3,G4"),
  }

  with Simulated = (Guitar { ..guitar_at("F#2,B2,E3,A3,C#4,G4"), flex: 0.1 }), Pegs = motors {
    expect watch(setup).verdicts == all_in_tune
  }
}

// The top string has 0.1 lb of room, so it would come down first if it were listed.
test "a listed string doesn't wait for one that's left alone near its limit" {
  setup = with_only(Setup { ..electric("D2,A2,D3,G3,B3,E4"), scale: 26.08 }, "6")
  with Simulated = guitar_at("E2,A2,D3,G3,B3,G4", setup), Pegs = motors {
    expect tune_safely(setup).halt is none
    expect turned_strings() == [0] and out_of_tune(setup).all(string => string != 0)
  }
}

test "the spring back doesn't take a string that's left alone into its last half pound" {
  setup = with_only(Setup { ..electric("D2,A2,D3,G3,B3,E4"), scale: 26.08 }, "6")
  with Simulated = (Guitar { ..guitar_at("E2,A2,D3,G3,B3,G4", setup), flex: 0.1 }), Pegs = motors {
    expect tune_safely(setup).halt is none
    expect turned_strings() == [0] and out_of_tune(setup).has(0)
    expect Simulated.true_tensions().pounds[5] + 0.5 <= Steel.new(setup.wire(5)).snaps_at_pounds()
  }
}
