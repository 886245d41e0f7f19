import sim
import ./bench/faults {
  Commands, Freezes, Freezing, FreezingPickups, NoisyPickups, SlippingMotors, Slips,
  frozen_from_the_start,
}
import ./bench/generated { OddGuitar, Percent, snug_setup, weakest_sound_grip }
import ./bench/protractor { Measured, MeasuredPegs, Protractor }
import ./bench/simulated { guitar_at, motors, out_of_tune, true_cents_off, tune_safely }
import ./guitars { Chosen, all_slack, electric, flat, seesaw, standard, stretched, with_only }
import ./report
import ./setup { Gauges, Stretch, Tolerance }
import ./simulator { Guitar, Peg, Simulated }
import ./steel { Steel }
import ./tensions { strings }

test "a slipping peg is given up on, and the other five are tuned" {
  var guitar = guitar_at(flat)
  guitar.pegs[3].grip = 0.0
  with Simulated = take guitar, Pegs = motors {
    outcome = tune_safely(electric())
    expect outcome.halt is none and out_of_tune(electric()) == [3]
    expect outcome.pitches[3] == Simulated.pitch(3)

    turned = Pegs.turn.calls.filter(call => call.args.string == 3).sum(call => Int(call.args.step))
    expect turned <= 3 * 9000
  }
}

test "a peg that brings no gain gets 45 degrees in each of two passes" {
  var guitar = guitar_at("E2,A2,D3,E3,B3,E4")
  guitar.pegs[3].grip = 0.0
  with Simulated = take guitar, Pegs = motors {
    expect tune(electric()).halt is none
    expect Pegs.turn.calls.map(call => Int(call.args.step)) == [4500, 4500]
  }
}

// These grips gain 0.04 and 0.06 lb in each pass. The string is so slack that this can be heard.
test "passes go on just while two of them gain a tenth of a pound" {
  (grip, goes_on) = each((0.012, false), (0.017, true))
  var guitar = Guitar { ..guitar_at("E2,A2,D3,G2,B3,E4"), flex: 0.0 }
  guitar.pegs[3].grip = grip
  with Simulated = take guitar, Slips = (Commands {}), Pegs = motors {
    start = Simulated.true_tensions().total()
    with Pegs = (SlippingMotors {}) { expect tune(all_slack(electric())).halt is none }
    expect (Simulated.true_tensions().total() - start > 0.5) == goes_on
  }
}

test "a string stays flat if a slipping one leaves the neck no room for it" {
  setup = electric(max_total: 105.5)
  var guitar = guitar_at("F#2,A2,D3,G3,B3,D4")
  guitar.pegs[0].grip = 0.0
  with Simulated = take guitar, Pegs = motors {
    expect tune_safely(setup).halt is none
    expect out_of_tune(setup) == [0, 5]
  }
}

// The G string of a high-strung set pulls 18.6 lb on its note, and may break at 20.3.
test "a high-strung guitar comes down to pitch on a flexible neck" {
  gauges = Gauges.read("27w,18,12,9,14,10") else panic("not gauges")
  setup = Setup { ..electric("E3,A3,D4,G4,B3,E4", max_total: 170.0), gauges }
  guitar = Guitar { ..guitar_at("G3,C4,F4,G4,D4,F#4", setup), flex: 0.1 }
  with Simulated = take guitar, Pegs = motors {
    expect tune_safely(setup).halt is none
    expect out_of_tune(setup) == []
  }
}

test "even a target that would break a string only takes it to its limit" {
  setup = all_slack(electric("E2,A2,D3,G3,B3,E5", max_total: 1000.0))
  with Simulated = (Guitar { ..guitar_at(standard), pegs: [Peg { grip: 1.0 }; 6] }), Pegs = motors {
    _ = tune_safely(setup)
    expect Simulated.true_tensions().pounds[5] > 24.0
  }
}

test "any guitar is kept safe in a restring, however noisy its pickups" (
  odd: OddGuitar,
  cents: Stretch,
) {
  set_time_limit(120s)
  guitar = odd.guitar(least_grip: 0.0)
  setup = stretched(snug_setup(guitar, 1.3), cents)
  with Simulated = take guitar, Pegs = motors {
    with Pegs = (NoisyPickups {}) { expect tune_safely(setup).halt is none }
  }
}

// README.md's case of a sound peg that may use up its 90 degrees in letting off the spring back.
// Its note is about a pound from breaking, or two on a very weak peg, and the others come down far
// enough, on a neck that's flexible enough, to undo a quarter of that turn.
fn may_have_no_room_to_be_heard(start: Guitar, string: StringIndex) -> Bool {
  steel = Steel.new(start.setup.wire(string))
  grip = start.pegs[string].grip
  spare = steel.snaps_at_pounds() - start.setup.target().pounds[string]
  excess = start.tensions - start.setup.target()
  others_fall = strings.sum(i => if i == string { 0.0 } else { max(excess.pounds[i], 0.0) })
  spare < (if grip < 0.25 { 2.4 } else if grip < 0.35 { 2.1 } else { 1.1 })
    and start.flex * others_fall > grip * steel.pounds_per_degree() * 90.0 / 4.0
}

// The three plain strings are tuned to G4. At the longest scale, the top one has only 0.02 lb more
// than the half pound that it needs to spare.
test "any strings near their limits end in tune, however far the others come down" (
  odd: OddGuitar,
  shortening: Percent,
  excess: Percent,
  tolerance: Tolerance,
) {
  set_time_limit(120s)
  setup = Setup {
    ..electric("E2,A2,D3,G4,G4,G4", max_total: 300.0),
    scale: 26.13 - F64(shortening) / 100.0,
    gauges: Gauges.read("46w,36w,26w,9,9.5,10") else panic("not gauges"),
    tolerance: max(tolerance, 3.0),
  }

  expect setup.refusal() is none

  var guitar = odd.guitar(weakest_sound_grip, setup)
  for i in 0..3 { guitar.tensions.pounds[i] += F64(excess) / 10.0 }
  for i in 3..6 {
    highest = Steel.new(setup.wire(i)).snaps_at_pounds() - 0.54
    guitar.tensions.pounds[i] = min(guitar.tensions.pounds[i], highest)
  }

  cramped = strings.filter(string => may_have_no_room_to_be_heard(guitar, string))
  with Simulated = take guitar, Measured = (Protractor {}), Pegs = motors {
    with Pegs = (MeasuredPegs {}) { expect tune_safely(setup).halt is none }
    if cramped.any(string => Measured.from_mark(string) == -9000) {
      // Even then, only the strings that have to come down are kept waiting.
      expect out_of_tune(setup).all(string => true_cents_off(setup, string) > 0.0)
    } else {
      expect out_of_tune(setup) == []
    }
  }
}

// The spring back adds over 3 lb to the top string, which takes about 300 degrees to let off.
test "a string near its limit is let down far enough at a time to be heard" {
  tolerance = each(3.0, 40.0)
  setup = Setup { ..electric("D2,G2,C3,F3,A3,G4", max_total: 140.0), scale: 25.9, tolerance }
  with Simulated = (Guitar { ..guitar_at("E2,A2,D3,G3,B3,G4", setup), flex: 0.1 }), Pegs = motors {
    expect tune_safely(setup).halt is none and out_of_tune(setup) == []
  }
}

test "a string with no room to be heard is held back, and isn't let down past its note" {
  setup = Setup { ..electric("D2,G2,C3,F3,A3,G4", max_total: 140.0), scale: 26.1 }
  with Simulated = (Guitar { ..guitar_at("E2,A2,D3,G3,B3,G4", setup), flex: 0.1 }), Pegs = motors {
    outcome = always(() => true_cents_off(setup, 5) > -0.05, () => tune_safely(setup))
    expect outcome.halt is none and outcome.was_held_back == per_string(string => string == 5)
    expect out_of_tune(setup) == [0, 1, 2, 3, 4]
  }
}

fn turned_strings() -> List<StringIndex> {
  strings.filter(string => Pegs.turn.calls.any(call => call.args.string == string))
}

test "only the listed strings are turned, though the others are sharp and flat"
    with Simulated = guitar_at(seesaw), Pegs = motors {
  setup = with_only(electric(), "1,6")
  expect tune_safely(setup).halt is none
  expect turned_strings() == [0, 5] and out_of_tune(setup) == [1, 2, 3, 4]
}

test "a listed string that's in tune takes one round, wherever the others are"
    with Simulated = guitar_at("E2,A#2,E3,F3,A3,D4"), Pegs = motors {
  expect tune(with_only(electric(), "6")).halt is none
  expect Pegs.turn never called and Pegs.listen.calls.size == 12
}

// The top string has 0.1 lb of room, so it would come down first if it were listed.
test "a listed string doesn't wait for one that's left alone near its limit" {
  setup = with_only(Setup { ..electric("D2,A2,D3,G3,B3,E4"), scale: 26.08 }, "6")
  with Simulated = guitar_at("E2,A2,D3,G3,B3,G4", setup), Pegs = motors {
    expect tune_safely(setup).halt is none
    expect turned_strings() == [0] and out_of_tune(setup).all(string => string != 0)
  }
}

test "the spring back doesn't take a string that's left alone into its last half pound" {
  setup = with_only(Setup { ..electric("D2,A2,D3,G3,B3,E4"), scale: 26.08 }, "6")
  with Simulated = (Guitar { ..guitar_at("E2,A2,D3,G3,B3,G4", setup), flex: 0.1 }), Pegs = motors {
    expect tune_safely(setup).halt is none
    expect turned_strings() == [0] and out_of_tune(setup).has(0)
    expect Simulated.true_tensions().pounds[5] + 0.5 <= Steel.new(setup.wire(5)).snaps_at_pounds()
  }
}

test "a listed string stops at the end of the range, and the others don't make room for it" {
  (start, setup) = each(
    ("F#2,A2,D3,G3,B3,D4", electric(max_total: 105.5)),
    ("D2,A2,D3,G3,B3,F#4", electric(min_total: 102.0)),
  )
  with Simulated = guitar_at(start), Pegs = motors {
    expect tune_safely(with_only(setup, "1")).halt is none
    expect turned_strings() == [5] and out_of_tune(setup).has(5)
    expect true_cents_off(setup, 5).abs() < 190.0
  }
}

test "any listed strings whose pegs work end in tune, and no other peg turns" (
  odd: OddGuitar,
  chosen: Chosen,
) {
  set_time_limit(120s)
  guitar = odd.guitar(weakest_sound_grip)
  setup = Setup { ..electric(max_total: 140.0), only: chosen.set() }
  with Simulated = take guitar, Pegs = motors {
    expect tune_safely(setup).halt is none
    expect turned_strings().all(string => chosen.has(string))
    expect out_of_tune(setup).all(string => not chosen.has(string))
  }
}

test "any guitar is kept safe and no other peg turns, whichever strings are listed" (
  odd: OddGuitar,
  spare: Percent,
  chosen: Chosen,
) {
  set_time_limit(120s)
  guitar = odd.guitar(least_grip: 0.0)
  setup = Setup { ..snug_setup(guitar, F64(spare) / 100.0), only: chosen.set() }
  with Simulated = take guitar, Pegs = motors {
    with Pegs = (NoisyPickups {}) { expect tune_safely(setup).halt is none }
    expect turned_strings().all(string => chosen.has(string))
  }
}

test "a frozen pickup doesn't get the neck overloaded in a restring"
    with Simulated = guitar_at(flat), Freezing = frozen_from_the_start(3), Pegs = motors {
  setup = stretched(electric(min_total: 60.0, max_total: 120.0))
  with Pegs = (FreezingPickups {}) { expect tune_safely(setup).halt is none }
}

test "a frozen pickup's peg is held back at 90 degrees, up or down, with a stretch or without" {
  (start, way) = each((flat, 1), ("E2,A2,D3,A#3,B3,E4", -1))
  setup = each(electric(), stretched(electric()))
  with Simulated = guitar_at(start), Freezing = frozen_from_the_start(3), Pegs = motors {
    outcome = with Pegs = (FreezingPickups {}) { tune_safely(setup) }
    expect outcome.halt is none and out_of_tune(setup) == [3]
    expect outcome.was_held_back == per_string(string => string == 3)

    turned = Pegs.turn.calls.filter(call => call.args.string == 3).sum(call => Int(call.args.step))
    expect turned == 9000 * way
  }
}

// Its first step is barely heard, so its second takes it to 90 degrees. That one is heard.
test "a worn peg isn't held back if its string moves just in time" {
  var guitar = guitar_at("E2,A2,D3,G3,B3,D4")
  guitar.pegs[5] = Peg { backlash: 40.0, play: 40.0 }
  with Simulated = take guitar, Pegs = motors {
    expect tune(electric()).was_held_back == [false; 6] and out_of_tune(electric()) == []
    expect Pegs.turn.calls[..2].all(call => call.args.step == 4500)
  }
}

// If the top string's peg kept turning beside the others, its pitch would stand still.
test "a weak peg that the others drag back doesn't use up its 90 degrees" {
  var guitar = Guitar { ..guitar_at("C#2,A2,B2,F#3,F#3,D4"), flex: 0.1 }
  for string, grip in [0.2, 0.4, 0.2, 0.4, 0.2, 0.2] {
    guitar.pegs[string] = Peg { grip, backlash: 0.0 }
  }

  with Simulated = take guitar, Pegs = motors {
    expect tune_safely(electric()).halt is none and out_of_tune(electric()) == []
  }
}

type Answers = Int where 1 <= it <= 60
type Fault = sound | slips | freezes_after(Answers)

test "no peg turns more than 90 degrees from where its string was last heard to move" (
  odd: OddGuitar,
  faults: [Fault; 6],
  stretch: Stretch?,
) {
  set_time_limit(120s)
  var guitar = odd.guitar(least_grip: 0.0)
  for i in 0..6 {
    if faults[i] is :slips { guitar.pegs[i].grip = 0.0 }
  }

  answers_left = per_string(i => if faults[i] is :freezes_after(count) { Int(count) } else { none })
  with Simulated = take guitar,
      Freezing = (Freezes { answers_left }),
      Measured = (Protractor {}),
      Pegs = motors {
    with Pegs = (FreezingPickups {}) {
      with Pegs = (MeasuredPegs {}) { _ = tune(Setup { ..electric(max_total: 140.0), stretch }) }
    }

    expect Measured.most_degrees() <= 90.0
  }
}

// Each peg may have anything from none to all of its backlash to take up before it tightens.
test "any sound pegs with up to 40 degrees of backlash end in tune, with a stretch or without" (
  odd: OddGuitar,
  play: [Percent; 6],
  stretch: Stretch?,
) {
  set_time_limit(120s)
  var guitar = odd.guitar(weakest_sound_grip)
  for i, edit peg in guitar.pegs {
    peg.backlash *= 4.0
    peg.play = peg.backlash * F64(play[i]) / 100.0
  }

  setup = Setup { ..electric(max_total: 140.0), stretch }
  with Simulated = take guitar, Pegs = motors {
    expect report.exit_code(setup, tune_safely(setup)) == 0
    expect out_of_tune(setup) == []
  }
}
