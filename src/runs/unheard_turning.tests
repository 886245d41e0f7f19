// The limit on how far a peg turns while its string isn't heard to move.
import ../bench/faults { Freezes, Freezing, FreezingPickups, frozen_from_the_start }
import ../bench/generated { OddGuitar, Percent, weakest_sound_grip }
import ../bench/protractor { Measured, MeasuredPegs, Protractor }
import ../bench/simulated { guitar_at, guitar_off_by, motors, out_of_tune, tune_safely }
import ../guitars { electric, flat, stretched }
import ../lists { Gauges }
import ../pegs { Pegs }
import ../report
import ../setup { Setup, Stretch }
import ../simulator { Guitar, Peg, Simulated }
import ../tensions { per_string }
import ../tuner { tune }

type Answers = Int where 1 <= it <= 60

type Fault = sound | slips | freezes_after(Answers)

test "a frozen pickup doesn't get the neck overloaded in a restring"
    with Simulated = guitar_at(flat), Freezing = frozen_from_the_start(3), Pegs = motors {
  setup = stretched(electric(min_total: 60.0, max_total: 120.0))
  with Pegs = (FreezingPickups {}) { expect tune_safely(setup).halt is none }
}

test "a frozen pickup's peg is held back at 90 degrees, up or down, with a stretch or without" {
  (start, way) = each((flat, 1), ("E2,A2,D3,A#3,B3,E4", -1))
  setup = each(electric(), stretched(electric()))
  with Simulated = guitar_at(start), Freezing = frozen_from_the_start(3), Pegs = motors {
    outcome = with Pegs = (FreezingPickups {}) { tune_safely(setup) }
    expect outcome.halt is none and out_of_tune(setup) == [3]
    expect outcome.was_held_back == per_string(string => string == 3)

    turned = Pegs.turn.calls.filter(call => call.args.string == 3).sum(call => Int(call.args.step))
    expect turned == 9000 * way
  }
}

test "no peg turns more than 90 degrees from where its string was last heard to move" (
  odd: OddGuitar,
  faults: [Fault; 6],
  stretch: Stretch?,
) {
  set_time_limit(120s)
  var guitar = odd.guitar(least_grip: 0.0)
  for i in 0..6 {
    if faults[i] is :slips { guitar.pegs[i].grip = 0.0 }
  }

  answers_left = per_string(i => if faults[i] is :freezes_after(count) { Int(count) } else { none })
  with Simulated = take guitar,
      Freezing = (Freezes { answers_left }),
      Measured = (Protractor {}),
      Pegs = motors {
    with Pegs = (FreezingPickups {}) {
      with Pegs = (MeasuredPegs {}) { _ = tune(Setup { ..electric(max_total: 140.0), stretch }) }
    }

    expect Measured.most_degrees() <= 90.0
  }
}

// Its first step is barely heard, so its second takes it to 90 degrees. That one is heard.
test "a worn peg isn't held back if its string moves just in time" {
  var guitar = guitar_at("E2,A2,D3,G3,B3,D4")
  guitar.pegs[5] = Peg { backlash: 40.0, play: 40.0 }
  with Simulated = take guitar, Pegs = motors {
    expect tune(electric()).was_held_back == [false; 6] and out_of_tune(electric()) == []
    expect Pegs.turn.calls[..2].all(call => call.args.step == 4500)
  }
}

// If the top string's peg kept turning beside the others, its pitch would stand still.
test "a weak peg that the others drag back doesn't use up its 90 degrees" {
  var guitar = Guitar { ..guitar_at("C#2,A2,B2,F#3,F#3,D4"), flex: 0.1 }
  for string, grip in [0.2, 0.4, 0.2, 0.4, 0.2, 0.2] {
    guitar.pegs[string] = Peg { grip, backlash: 0.0 }
  }

  with Simulated = take guitar, Pegs = motors {
    expect tune_safely(electric()).halt is none and out_of_tune(electric()) == []
  }
}

// This is one of README.md's limits. A long search of "any strings near their limits end in tune"
// finds it too, since that test only excuses a peg that's held back on its way down.
test "a weak peg that's dragged back for all of its 90 degrees is held back, until a second run" {
  setup = Setup {
    ..electric("E2,A2,D3,G4,G4,G4", max_total: 300.0),
    scale: 26.13,
    gauges: Gauges.read("46w,36w,26w,9,9.5,10") else panic("not gauges"),
  }

  pegs = per_string(i => Peg { grip: if i == 5 { 0.568 } else { 0.2 }, backlash: 0.0 })
  guitar = Guitar { ..guitar_off_by([0.0, 2.0, 3.0, 3.0, 0.0, -457.0], setup), pegs, flex: 0.1 }
  with Simulated = take guitar, Pegs = motors {
    outcome = tune_safely(setup)
    expect outcome.halt is none and outcome.was_held_back == per_string(string => string == 4)
    expect out_of_tune(setup) == [4]
    expect tune_safely(setup).halt is none and out_of_tune(setup) == []
  }
}

// Each peg may have anything from none to all of its backlash to take up before it tightens.
test "any sound pegs with up to 40 degrees of backlash end in tune, with a stretch or without" (
  odd: OddGuitar,
  play: [Percent; 6],
  stretch: Stretch?,
) {
  set_time_limit(120s)
  var guitar = odd.guitar(weakest_sound_grip)
  for i, edit peg in guitar.pegs {
    peg.backlash *= 4.0
    peg.play = peg.backlash * F64(play[i]) / 100.0
  }

  setup = Setup { ..electric(max_total: 140.0), stretch }
  with Simulated = take guitar, Pegs = motors {
    expect report.exit_code(setup, tune_safely(setup)) == 0
    expect out_of_tune(setup) == []
  }
}
