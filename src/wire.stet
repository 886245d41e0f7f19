// The physics of one steel string. Lengths are in inches and forces in pounds, as on string
// packets.
import math { pi }
import ./note { Hertz }

// These ranges are wider than any guitar's, but refuse a scale in millimeters or a gauge in inches.
pub type Scale = F64 where 10.0 <= it <= 50.0, "must be from 10 to 50 inches"
type Thousandths = F64 where 5.0 <= it <= 200.0

// The density is in pounds per cubic inch, averaged over the gaps between windings.
pub table Winding | suffix: Str | density: F64 {
  plain           | ""          | 0.282
  nickel          | "w"         | 0.235
  bronze          | "b"         | 0.258
}

// No guitar has a plain string this thick, so a thicker one is wound, and far weaker than it looks.
const max_plain_thousandths = 30.0

pub data Gauge { thousandths: Thousandths, winding: Winding }
  where @winding is not :plain or @thousandths <= max_plain_thousandths

// Reads a gauge such as "10", "9.5", "46w" or "53b".
pub fn Gauge.parse(word: Str) -> Gauge? {
  winding: Winding = if word.ends_with("w") {
    :nickel
  } else if word.ends_with("b") {
    :bronze
  } else {
    :plain
  }

  number = try word.trim_suffix(winding.suffix).to_float()
  if winding is :plain and number > max_plain_thousandths { return none }
  Gauge { thousandths: try Thousandths.of(number), winding }
}

pub fn Gauge.text(self) -> Text { "{@thousandths}{@winding.suffix}" }

fn Gauge.diameter(self) -> F64 { @thousandths / 1000.0 }

// Only a wound string's core carries the load. Packets don't give its size, so this is a thin
// one's.
fn Gauge.core_diameter(self) -> F64 {
  if @winding is :plain { @diameter() } else { min(0.009 + 0.18 * @diameter(), 0.6 * @diameter()) }
}

fn area(diameter: F64) -> F64 { pi * diameter * diameter / 4.0 }

// A string of some gauge, stretched over a guitar's scale.
pub data Wire { gauge: Gauge, scale: Scale }

const gravity = 386.09      // inches per second squared
const steel_modulus = 30e6  // pounds per square inch

pub fn Wire.tension_at(self, pitch: Hertz) -> F64 {
  weight_per_inch = @gauge.winding.density * area(@gauge.diameter())
  wave_speed = 2.0 * @scale * pitch
  weight_per_inch * wave_speed * wave_speed / gravity
}

// Music wire's least tensile strength (ASTM A228), less a fifth for the bends at the post and
// bridge.
pub fn Wire.breaking_tension(self) -> F64 {
  core = @gauge.core_diameter()
  0.8 * 201_000.0 / core.pow(0.145) * area(core)
}

// The most that one degree of the tuning key can change the tension. It supposes the quickest
// common gears (12:1 on a quarter-inch post), a rigid guitar, and a core half again as stiff as
// estimated.
pub fn Wire.max_tension_per_degree(self) -> F64 {
  stretch = pi * (0.25 + @gauge.diameter()) / 360.0 / 12.0
  1.5 * steel_modulus * area(@gauge.core_diameter()) * stretch / @scale
}
