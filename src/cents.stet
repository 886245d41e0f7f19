// Cents, which are hundredths of a semitone. The simulator and the tests' onlookers work them out
// for themselves, so that a slip here doesn't change them too.

const per_octave = 1200.0

// A string's tension goes as the square of its pitch, so it doubles in half an octave.
const per_doubled_tension = per_octave / 2.0

// Each of these is negative if `to` is the lower one.
pub fn cents_between_pitches(from: F64, to: F64) -> F64 { per_octave * (to / from).log2() }

pub fn cents_between_tensions(from: F64, to: F64) -> F64 {
  per_doubled_tension * (to / from).log2()
}

// What a string's tension is multiplied by as it goes this many cents sharper.
pub fn tension_ratio(cents: F64) -> F64 { F64(2.0).pow(cents / per_doubled_tension) }
