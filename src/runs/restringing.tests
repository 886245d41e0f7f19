// Restrings of sound guitars.
import ../bench/faults { NoisyPickups }
import ../bench/generated { OddGuitar, OddRestring, snug_setup, weakest_sound_grip }
import ../bench/onlooker { Ending, all_in_tune, watch }
import ../bench/simulated { guitar_at, guitar_off_by, motors, tune_safely }
import ../guitars { flat, fresh, restring_setup, standard, stretched }
import ../pegs { Pegs }
import ../refusal
import ../setup { Setup, Stretch }
import ../simulator { Guitar, Peg, Simulated }

test "new strings are held once at their peaks, and come up to their notes"
    with Simulated = guitar_at(each(fresh, flat, standard)), Pegs = motors {
  expect watch(restring_setup())
    == Ending { halt: none, verdicts: all_in_tune, holds: List.filled(6, 1) }
  expect Pegs.turn.calls.last_items(6).all(call => call.args.step > 0)
}

test "a sharp string isn't let down until the neck is in its range, and then it stays there" {
  with Simulated = guitar_at("G2,D2,G2,C3,E3,A3"), Pegs = motors {
    expect watch(restring_setup(each(70.0, 102.0))).verdicts == all_in_tune
    expect Pegs.turn.calls.any(call => call.args.step < 0)
  }
}

test "strings rise together where the neck has room for all six peaks"
    with Simulated = guitar_at(flat), Pegs = motors {
  began = Clock.monotonic()
  expect watch(restring_setup(max_total: 110.3)).verdicts == all_in_tune
  expect Clock.monotonic() - began < 8s
}

test "strings take turns at their peaks and dips in the narrowest range that's accepted"
    with Simulated = guitar_at(each(fresh, standard, "F#2,A#2,D#3,F3,A3,D4")), Pegs = motors {
  setup = restring_setup(102.35, 104.87)
  expect refusal.find(setup) is none
  expect watch(setup) == Ending { halt: none, verdicts: all_in_tune, holds: List.filled(6, 1) }
}

test "sharp strings that fill the neck make room for the first peak"
    with Simulated = guitar_off_by([18.0; 6]), Pegs = motors {
  expect watch(restring_setup(max_total: 106.0)).verdicts == all_in_tune
}

// In a snug range, some strings come up to their notes while another is let down from its peak.
test "the strongest pegs don't pass a peak or a note as the neck springs back" {
  pegs = [Peg { grip: 1.0, backlash: 0.0 }; 6]
  guitar = Guitar { ..guitar_off_by([each(0.0, 18.0); 6]), pegs, flex: 0.1 }
  with Simulated = take guitar, Pegs = motors {
    expect watch(restring_setup(102.35, each(106.0, 120.0))).verdicts == all_in_tune
  }
}

test "a slack string with a weak peg isn't dragged silent on a very flexible neck" {
  var guitar = guitar_off_by([-830.0, -697.0, -899.0, -695.0, -697.0, -880.0])
  guitar.flex = 0.088
  for string, grip in [0.208, 0.352, 0.288, 0.208, 0.2, 0.904] {
    guitar.pegs[string] = Peg { grip, backlash: 0.0 }
  }

  with Simulated = take guitar, Pegs = motors {
    expect watch(restring_setup()).verdicts == all_in_tune
  }
}

test "strings that drag each other sharp in a snug range get as many dips as they need" {
  var guitar = guitar_off_by([145.0, 8.0, 175.0, 90.0, 48.0, 124.0])
  guitar.flex = 0.1
  pegs = [(0.256, 0.0), (1.0, 0.0), (0.2, 10.0), (0.552, 0.3), (0.84, 10.0), (1.0, 0.4)]
  for string, (grip, backlash) in pegs { guitar.pegs[string] = Peg { grip, backlash } }
  setup = Setup {
    ..restring_setup(102.384, guitar.tensions.total() + 0.026),
    stretch: 100,
    tolerance: 1.0,
  }

  with Simulated = take guitar, Pegs = motors { expect watch(setup).verdicts == all_in_tune }
}

test "any new strings whose pegs work end in tune" (odd: OddRestring) {
  set_time_limit(120s)
  expect refusal.find(odd.setup()) is none
  with Simulated = odd.guitar(weakest_sound_grip), Pegs = motors {
    expect watch(odd.setup()).verdicts == all_in_tune
  }
}

test "any guitar is kept safe in a restring, however noisy its pickups" (
  odd: OddGuitar,
  cents: Stretch,
) {
  set_time_limit(120s)
  guitar = odd.guitar(least_grip: 0.0)
  setup = stretched(snug_setup(guitar, 1.3), cents)
  with Simulated = take guitar, Pegs = motors {
    with Pegs = (NoisyPickups {}) { expect tune_safely(setup).halt is none }
  }
}
