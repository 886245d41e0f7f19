// Strings that are first heard over 650 cents flat, and pickups that read an octave low.
import ../bench/faults { OctaveLowPickups }
import ../bench/generated { OddGuitar, snug_setup }
import ../bench/simulated { guitar_at, motors, out_of_tune, true_cents_off, tune_safely }
import ../guitars { electric, fresh, standard, with_only }
import ../lists { StringSet }
import ../pegs { Pegs }
import ../setup { Setup }
import ../simulator { Guitar, Simulated }
import ../steel { Steel }
import ../tensions { per_string }
import ../tuner { Halt, tune }

type NoticedDetuning = Int where -1200 <= it < 550  // in cents

test "a string may begin 650 cents flat, and no more unless it's listed" {
  string = each(0..6)
  (cents, is_listed, is_tuned) =
    each((649.9, false, true), (650.1, false, false), (650.1, true, true))
  setup = Setup {
    ..electric(),
    slack: StringSet { is_listed: per_string(i => (i == string) == is_listed) },
  }

  var guitar = guitar_at(standard)
  guitar.tensions.pounds[string] *= F64(2.0).pow(-cents / 600.0)
  with Simulated = take guitar, Pegs = motors {
    halt = tune_safely(setup).halt
    if is_tuned {
      expect halt is none and out_of_tune(setup) == []
    } else {
      expect halt == Halt.too_flat(string) and Pegs.turn never called
    }
  }
}

test "a string that's only dragged that flat later doesn't stop the tuning" {
  var guitar = Guitar { ..guitar_at("D2,G2,C3,F3,A3,A#3"), flex: 0.1 }
  guitar.pegs[5].grip = 0.0
  with Simulated = take guitar, Pegs = motors {
    expect tune_safely(electric()).halt is none
    expect out_of_tune(electric()) == [5] and true_cents_off(electric(), 5) < -650.0
  }
}

test "the other reasons not to begin come before a string that's too flat" {
  with Simulated = guitar_at("E1,A2,D3,G3,B3,A4"), Pegs = motors {
    expect tune(electric()).halt is some(:unsafe(:near_breaking(5), _))
  }

  var guitar = guitar_at(fresh)
  guitar.tensions.pounds[4] = 0.0
  with Simulated = take guitar, Pegs = motors { expect tune(electric()).halt is some(:unheard(4)) }
}

test "a pickup that reads an octave low doesn't get its string tightened"
    with Simulated = guitar_at(standard), Pegs = motors {
  setup = electric(min_total: 60.0, max_total: 120.0)
  pickups = OctaveLowPickups { is_low: per_string(string => string == 5) }
  with Pegs = pickups { expect tune_safely(setup).halt is some(:too_flat(5)) }
  expect Pegs.turn never called
}

// The neck would be heard at 91.5 lb with the sixth string on its note, and truly be at 103.6.
test "a pickup that reads an octave low stops the run even under a string that's left alone"
    with Simulated = guitar_at("D2,A2,D3,G3,B3,E4"), Pegs = motors {
  setup = with_only(electric(max_total: 101.0), "6")
  pickups = OctaveLowPickups { is_low: per_string(string => string == 5) }
  with Pegs = pickups { expect tune_safely(setup).halt is some(:too_flat(5)) }
  expect Pegs.turn never called
}

test "no pickups that read an octave low harm a guitar, unless their strings are listed as slack" (
  odd: OddGuitar,
  is_low: [Bool; 6],
  detunings: [NoticedDetuning; 6],
  is_listed: [Bool; 6],
) {
  set_time_limit(120s)
  listed = StringSet { is_listed: per_string(i => is_listed[i] and not is_low[i]) }
  var guitar = odd.guitar(least_grip: 0.0)
  for i in 0..6 {
    if not is_low[i] { continue }
    pounds = electric().target().pounds[i] * F64(2.0).pow(F64(detunings[i]) / 600.0)
    guitar.tensions.pounds[i] = min(pounds, Steel.new(electric().wire(i)).snaps_at_pounds())
  }

  setup = Setup { ..snug_setup(guitar, 2.0), min_total: 0.0, slack: listed }
  with Simulated = take guitar, Pegs = motors {
    with Pegs = (OctaveLowPickups { is_low }) { _ = tune_safely(setup) }
    if is_low.has(true) { expect Pegs.turn never called }
  }
}
