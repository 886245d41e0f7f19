// Guitars that are made from a test's generated inputs.
import ../guitars { electric, restring_setup }
import ../setup { Setup, Stretch }
import ../simulator { Guitar, Peg }
import ../tensions { per_string }
import ./simulated { guitar_off_by }

// A peg's grip is its effect, as a fraction of the most that the tuner allows for. One with less
// than this has to be safe, but needn't end in tune, since the tuner may take it to be slipping.
pub const weakest_sound_grip = 0.2

pub type Percent = Int where 0 <= it <= 100

// Pegs with up to 10 degrees of backlash, on a neck that flexes by up to a tenth.
pub data OddNeck { pegs: [OddPeg; 6], flex: Percent }
pub data OddPeg { grip: Percent, backlash: Percent }

fn OddNeck.strung(self, setup: Setup, cents_off: [F64; 6], least_grip: F64) -> Guitar {
  Guitar {
    ..guitar_off_by(cents_off, setup),
    pegs: per_string(i => Peg {
      grip: least_grip + (1.0 - least_grip) * F64(@pegs[i].grip) / 100.0,
      backlash: F64(@pegs[i].backlash) / 10.0,
    }),
    flex: F64(@flex) / 1000.0,
  }
}

// How many cents sharp a string starts. Only a fresh one may have to be listed as slack.
pub type Detuning = Int where -500 <= it <= 200
pub type FreshDetuning = Int where -900 <= it <= 200

pub data OddGuitar { detunings: [Detuning; 6], neck: OddNeck }

pub fn OddGuitar.guitar(self, least_grip: F64, setup: Setup = electric()) -> Guitar {
  @neck.strung(setup, per_string(i => F64(@detunings[i])), least_grip)
}

// The narrowest range that holds the start and the target, with this much to spare at each end.
pub fn snug_setup(guitar: Guitar, spare: F64) -> Setup {
  start = guitar.tensions.total()
  target = electric().target().total()
  electric(min_total: min(start, target) - spare, max_total: max(start, target) + spare)
}

pub type WholeTolerance = Int where 1 <= it <= 50  // in cents

// Fresh strings, in a range that has up to ten pounds more at each end than their stretch needs.
pub data OddRestring {
  detunings: [FreshDetuning; 6],
  neck: OddNeck,
  stretch: Stretch,
  tolerance: WholeTolerance,
  below: Percent,
  above: Percent,
}

pub fn OddRestring.guitar(self, least_grip: F64) -> Guitar {
  @neck.strung(electric(), per_string(i => F64(@detunings[i])), least_grip)
}

pub fn OddRestring.setup(self) -> Setup {
  deepest_dip = 19.47 * (1.0 - F64(2.0).pow(-F64(@tolerance + 10) / 600.0))
  min_total = 102.63 - deepest_dip - F64(@below * @below) / 1000.0
  max_total = max(104.87, @guitar(0.0).tensions.total() + 0.01) + F64(@above * @above) / 1000.0
  Setup { ..restring_setup(min_total, max_total), stretch: @stretch, tolerance: F64(@tolerance) }
}
