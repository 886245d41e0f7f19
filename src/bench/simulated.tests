// Sets up simulated guitars, and judges them by their own strings, not by what the tuner believes.
import sim
import ../budget { StringIndex }
import ../guitars { electric, tuning }
import ../pegs { Pegs }
import ../setup { Setup }
import ../simulator { Guitar, Motors, Simulated }
import ../steel { Steel }
import ../tensions { strings }
import ../tuner { Outcome, tune }

pub const motors = Motors {}

pub fn guitar_at(start: Str, setup: Setup = electric()) -> Guitar {
  Guitar.new(setup, tuning(start))
}

// A guitar on which each string is this many cents sharp.
pub fn guitar_off_by(cents: [F64; 6], setup: Setup = electric()) -> Guitar {
  var guitar = Guitar.new(setup, setup.tuning)
  for string in 0..6 {
    guitar.tensions.pounds[string] *= F64(2.0).pow(cents[string] / 600.0)
  }

  guitar
}

pub fn true_cents_off(setup: Setup, string: StringIndex) -> F64 {
  setup.tuning.notes[string].cents_off(Simulated.pitch(string) else panic("the string is slack"))
}

pub fn out_of_tune(setup: Setup) -> List<StringIndex> {
  strings.filter(string => true_cents_off(setup, string).abs() > setup.tolerance)
}

pub fn turned_strings() -> List<StringIndex> {
  strings.filter(string => Pegs.turn.calls.any(call => call.args.string == string))
}

// A neck that has yet to reach its range in a restring has no minimum.
pub fn is_unharmed(setup: Setup, has_minimum: Bool = true) -> Bool {
  tensions = Simulated.true_tensions()
  (if has_minimum { setup.min_total } else { 0.0 }) <= tensions.total() <= setup.max_total
    and strings.all(i => tensions.pounds[i] <= Steel.new(setup.wire(i)).snaps_at_pounds())
}

pub fn tune_safely(setup: Setup) -> Outcome { always(() => is_unharmed(setup), () => tune(setup)) }
