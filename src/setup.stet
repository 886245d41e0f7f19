// What the technician says about a guitar and its tuning, and what follows directly from that.
import ./budget { StringIndex }
import ./lists { Gauges, StringSet, Tuning }
import ./note { Hertz }
import ./tensions { Tensions, strings }
import ./wire { Scale, Wire }

pub type Pounds = F64 where 0.0 <= it <= 1e6, "must be from 0 to 1,000,000 pounds"
pub type Tolerance = F64 where 1.0 <= it <= 50.0, "must be from 1 to 50 cents"
pub type Stretch = Int where 10 <= it <= 100, "must be a whole number of cents from 10 to 100"

pub data Setup {
  scale: Scale,
  gauges: Gauges,
  tuning: Tuning,
  min_total: Pounds,
  max_total: Pounds,
  tolerance: Tolerance,
  slack: StringSet? = none,  // the strings that are known to be far below their notes
  stretch: Stretch? = none,
  only: StringSet? = none,  // the strings to tune, if it isn't all six
}

pub fn Setup.is_left_alone(self, string: StringIndex) -> Bool {
  @only is some(only) and not only.is_listed[string]
}

pub spec fn Setup.is_to_be_tuned(self, string: StringIndex) -> Bool {
  if @only is some(only) { only.is_listed[string] } else { true }
}

pub fn Setup.wire(self, string: StringIndex) -> Wire {
  Wire { gauge: @gauges.each[string], scale: @scale }
}

pub fn Setup.tensions_at(self, pitches: [Hertz; 6]) -> Tensions {
  Tensions.of(string => @wire(string).tension_at(pitches[string]))
}

pub fn Setup.target(self) -> Tensions { @tensions_at(@tuning.pitches()) }

pub fn Setup.is_near_note(self, string: StringIndex, pitch: Hertz) -> Bool {
  @tuning.notes[string].cents_off(pitch).abs() <= @tolerance
}

// How near to its note a string is brought, in cents. It's well inside the tolerance.
pub fn Setup.aim(self) -> F64 { @tolerance / 3.0 }

pub fn Setup.is_under_minimum(self, heard: [Hertz; 6]) -> Bool {
  claim result == (@tensions_at(heard).total() < @min_total)

  @tensions_at(heard).total() < @min_total
}

// A string that's heard any flatter may be on its note, over a pickup that reads an octave low.
pub const max_flat_cents = 650.0

// Finds the lowest string that's heard too flat to be believed, and isn't listed as slack.
pub fn Setup.find_too_flat(self, heard: [Hertz; 6]) -> StringIndex? {
  strings.first_where(string => {
    is_listed = @slack?.is_listed[string] else false
    not is_listed and @tuning.notes[string].cents_off(heard[string]) < -max_flat_cents
  })
}
