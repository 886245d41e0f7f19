// The simulated guitar's own physics, in millimeters and newtons. It shares no formula with
// wire.stet, and mustn't, so that a slip in the tuner's physics doesn't change the guitar that it's
// tested on too.
import math { pi }
import ./note { Hertz }
import ./wire { Wire, Winding }

const mm_per_inch = 25.4
const newtons_per_pound = 4.448_221_6
const modulus = 206_840.0  // newtons per square millimeter

table kilograms_per_cubic_meter(winding: Winding) -> F64 {
  :plain  => 7805.72
  :nickel => 6504.77
  :bronze => 7141.41
}

// A string with the thinnest core that the tuner allows for, which is the weakest.
pub type Steel { length: F64, diameter: F64, core: F64, kilograms_per_meter: F64 }

pub fn Steel.new(wire: Wire) -> Steel {
  diameter = wire.gauge.thousandths * 0.0254
  core = match wire.gauge.winding {
    :plain => diameter
    :nickel | :bronze if diameter < 0.2286 / 0.42 => 0.6 * diameter
    :nickel | :bronze => 0.2286 + 0.18 * diameter
  }

  Steel {
    length: wire.scale * mm_per_inch,
    diameter,
    core,
    kilograms_per_meter: kilograms_per_cubic_meter(wire.gauge.winding) * disk(diameter) / 1e6,
  }
}

fn disk(diameter: F64) -> F64 { pi * (diameter / 2.0).powi(2) }

pub fn Steel.pounds_at(self, pitch: Hertz) -> F64 {
  meters_per_second = 2.0 * @length / 1000.0 * pitch
  @kilograms_per_meter * meters_per_second.powi(2) / newtons_per_pound
}

// A slack string has no pitch.
pub fn Steel.pitch_at(self, pounds: F64) -> Hertz? { Hertz.of((pounds / @pounds_at(1.0)).sqrt()) }

// It snaps at four fifths of music wire's strength, where it bends.
pub fn Steel.snaps_at_pounds(self) -> F64 {
  newtons_per_square_mm = 2215.3 * @core.pow(-0.145)
  0.8 * newtons_per_square_mm * disk(@core) / newtons_per_pound
}

// What a degree adds on the strongest peg that the tuner allows for: 12:1 gears on a 6.35 mm post,
// and a core that's half again as stiff.
pub fn Steel.pounds_per_degree(self) -> F64 {
  wound_on = (6.35 + @diameter) / 2.0 * (1.0 / 12.0).to_radians()
  1.5 * modulus * disk(@core) * wound_on / @length / newtons_per_pound
}
