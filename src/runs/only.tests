// Runs with --only, without a stretch and then with one.
import ../bench/faults { NoisyPickups, Sag }
import ../bench/generated { OddGuitar, OddRestring, Percent, snug_setup, weakest_sound_grip }
import ../bench/onlooker { Ending, left_alone_but, watch, watch_sagging }
import ../bench/simulated {
  guitar_at, guitar_off_by, motors, out_of_tune, true_cents_off, tune_safely, turned_strings,
}
import ../guitars {
  Chosen, electric, flat, fresh, restring_setup, seesaw, standard, tuning, with_only,
}
import ../pegs { Pegs }
import ../refusal
import ../setup { Setup }
import ../simulator { Guitar, Simulated }
import ../stretch
import ../tensions { per_string, strings }
import ../tuner { tune }

// The neck's load once the chosen strings are on their notes, and have dragged the others.
fn load_when_tuned(guitar: Guitar, chosen: Chosen) -> F64 {
  listed = strings.filter(string => chosen.has(string))
  gain = listed.sum(string => electric().target().pounds[string] - guitar.tensions.pounds[string])
  by_pegs = gain / (1.0 - guitar.flex * F64(listed.size - 1))
  guitar.tensions.total() + by_pegs * (1.0 - 5.0 * guitar.flex)
}

test "only the listed strings are turned, though the others are sharp and flat"
    with Simulated = guitar_at(seesaw), Pegs = motors {
  setup = with_only(electric(), "1,6")
  expect tune_safely(setup).halt is none
  expect turned_strings() == [0, 5] and out_of_tune(setup) == [1, 2, 3, 4]
}

test "a listed string that's in tune takes one round, wherever the others are"
    with Simulated = guitar_at("E2,A#2,E3,F3,A3,D4"), Pegs = motors {
  expect tune(with_only(electric(), "6")).halt is none
  expect Pegs.turn never called and Pegs.listen.calls.size == 12
}

test "a listed string stops at the end of the range, and the others don't make room for it" {
  (start, setup) = each(
    ("F#2,A2,D3,G3,B3,D4", electric(max_total: 105.5)),
    ("D2,A2,D3,G3,B3,F#4", electric(min_total: 102.0)),
  )
  with Simulated = guitar_at(start), Pegs = motors {
    expect tune_safely(with_only(setup, "1")).halt is none
    expect turned_strings() == [5] and out_of_tune(setup).has(5)
    expect true_cents_off(setup, 5).abs() < 190.0
  }
}

test "any listed strings whose pegs work end in tune, and no other peg turns" (
  odd: OddGuitar,
  chosen: Chosen,
) {
  set_time_limit(120s)
  guitar = odd.guitar(weakest_sound_grip)
  setup = Setup { ..electric(max_total: 140.0), only: chosen.set() }
  with Simulated = take guitar, Pegs = motors {
    expect tune_safely(setup).halt is none
    expect turned_strings().all(string => chosen.has(string))
    expect out_of_tune(setup).all(string => not chosen.has(string))
  }
}

test "any guitar is kept safe and no other peg turns, whichever strings are listed" (
  odd: OddGuitar,
  spare: Percent,
  chosen: Chosen,
) {
  set_time_limit(120s)
  guitar = odd.guitar(least_grip: 0.0)
  setup = Setup { ..snug_setup(guitar, F64(spare) / 100.0), only: chosen.set() }
  with Simulated = take guitar, Pegs = motors {
    with Pegs = (NoisyPickups {}) { expect tune_safely(setup).halt is none }
    expect turned_strings().all(string => chosen.has(string))
  }
}

test "one new string is stretched, beside others that are sharp and flat"
    with Simulated = guitar_at("F2,G2,D3,G#3,A#3,A3"), Pegs = motors {
  expect watch(with_only(restring_setup(each(60.0, 100.0)), "1"))
    == Ending { halt: none, verdicts: left_alone_but(5, "in tune"), holds: [0, 0, 0, 0, 0, 1] }
}

// The top string is on its note, and too near its limit for any peak.
test "a string that's left alone needs no peak, and isn't waited for near its limit" {
  setup = Setup {
    ..with_only(restring_setup(max_total: 130.0), "6"),
    scale: 26.08,
    tuning: tuning(each(standard, "E2,A2,D3,G3,B3,G4")),
  }

  expect refusal.find(setup) is none
  with Simulated = Guitar.new(setup, tuning("E2,A2,D3,G3,B3,G4")), Pegs = motors {
    expect watch(setup).verdicts == left_alone_but(0, "in tune")
  }
}

test "a listed string gets its three tries, and one that's left alone none however it sags"
    with Simulated = guitar_at(flat), Pegs = motors {
  sag = Sag { per_wait: List.filled(6, 10.0) }
  expect watch_sagging(with_only(restring_setup(), "3"), [sag; 6])
    == Ending { halt: none, verdicts: left_alone_but(3, "WON'T HOLD"), holds: [0, 0, 0, 3, 0, 0] }
}

// The top string is off its note after the rest, and has no peak for a second try to take it to.
test "a string that's left alone off its note isn't given a try after the rest" {
  setup = Setup {
    ..with_only(restring_setup(max_total: 130.0), "6"),
    scale: 26.08,
    tuning: tuning("E2,A2,D3,G3,B3,G4"),
  }

  expect refusal.find(setup) is none
  with Simulated = Guitar.new(setup, tuning(standard)), Pegs = motors {
    expect watch(setup)
      == Ending { halt: none, verdicts: left_alone_but(0, "in tune"), holds: [1, 0, 0, 0, 0, 0] }
  }
}

// With the top string on its note, the neck has under 0.2 lb of room above it, or below.
test "a string that the unlisted ones leave no room for its peak or its dip ends on its note" {
  (start, setup) = each(
    ("F2,A2,D3,G3,B3,D4", restring_setup(max_total: 106.0)),
    ("D#2,A2,D3,G3,B3,F4", restring_setup(min_total: 101.54)),
  )
  with Simulated = (Guitar { ..guitar_at(start), flex: 0.0 }), Pegs = motors {
    ending = watch(with_only(setup, "1"))
    expect ending.halt is none and ending.verdicts == left_alone_but(5, "WON'T SETTLE")
    expect true_cents_off(setup, 5).abs() <= 3.0
  }
}

// The peak needs 1.11 lb. The sharp strings and a pickup's error leave 1.10.
test "a peak isn't lowered for unlisted strings that are sharp, even if they take its spare pound" {
  setup = with_only(Setup { ..restring_setup(max_total: 105.84), stretch: 51 }, "5")
  expect stretch.peak(setup, 1) == 51
  guitar = Guitar { ..guitar_off_by([0.0, 0.0, 0.0, 0.0, 20.0, 32.0]), flex: 0.0 }
  with Simulated = take guitar, Pegs = motors {
    expect watch(setup).verdicts == left_alone_but(1, "WON'T SETTLE")
    expect true_cents_off(setup, 1).abs() <= 3.0
  }
}

test "a listed string isn't let down while the unlisted ones keep the neck under its minimum"
    with Simulated = guitar_at(fresh), Pegs = motors {
  ending = watch(with_only(restring_setup(), "1"))
  expect ending.halt is none and ending.verdicts == left_alone_but(5, "WON'T SETTLE")
  expect Pegs.turn.calls.all(call => call.args.step > 0)
}

// The two flat strings keep the neck under its minimum, so the top one can't be let down.
test "a string that's still at its peak, or has only sagged to its note, isn't in tune"
    with Simulated = guitar_at("D2,G2,D3,G3,B3,B3"), Pegs = motors {
  (cents, tolerance, sag) = each((10, 10.0, 0.0), (20, 3.0, 18.0))
  setup = Setup { ..with_only(restring_setup(100.0), "1"), stretch: cents, tolerance }
  ending = watch_sagging(setup, per_string(i => Sag { per_wait: if i == 5 { [sag] } else { [] } }))
  expect ending.halt is none and ending.verdicts == left_alone_but(5, "WON'T SETTLE")
}

// The range is widened to where the unlisted strings leave room for one peak or dip at a time.
test "any listed strings whose pegs work are restrung, if the neck has room" (
  odd: OddRestring,
  chosen: Chosen,
) {
  set_time_limit(120s)
  var guitar = odd.guitar(weakest_sound_grip)
  guitar.flex /= 2.0  // Any more can drag a slack string silent, whose peg may not turn.
  whole = odd.setup()
  tuned = load_when_tuned(guitar, chosen)
  shift = tuned - whole.target().total()

  // A higher maximum raises the planned peaks too, so it has to hold the whole stretch.
  highest = tuned + 19.47 * (F64(2.0).pow(F64(odd.stretch) / 600.0) - 1.0) + 1.0
  setup = Setup {
    ..whole,
    min_total: whole.min_total + min(shift, 0.0),
    max_total: if shift > 0.0 { max(whole.max_total, highest) } else { whole.max_total },
    only: chosen.set(),
  }

  expect refusal.find(setup) is none
  expected: List<Text> = strings.map(i => if chosen.has(i) { "in tune" } else { "left alone" })
  with Simulated = take guitar, Pegs = motors { expect watch(setup).verdicts == expected }
}

test "any listed strings are kept safe and judged fairly, whatever room the others leave" (
  odd: OddRestring,
  chosen: Chosen,
) {
  set_time_limit(120s)
  with Simulated = odd.guitar(least_grip: 0.0), Pegs = motors {
    expect watch(Setup { ..odd.setup(), only: chosen.set() }).halt is none | some(:unheard(_))
  }
}
