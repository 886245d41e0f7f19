// Plans how far each new string is taken above its note, and then below it.
import ./budget { StringIndex }
import ./cents { tension_ratio }
import ./note { Hertz }
import ./setup { Setup, Stretch }
import ./tensions { string_number }
import ./trail { Trail }

const least_peak = 10
const dip_beyond_tolerance = 10.0

// A string that's this many cents short of its peak or its dip has reached it.
const leeway = 3.0

// What a peak or a dip leaves between itself and each limit.
pub const spare_pounds = 1.0

// A string's tension when it's this many cents above its note.
pub fn tension_at(setup: Setup, string: StringIndex, cents: F64) -> F64 {
  setup.target().pounds[string] * tension_ratio(cents)
}

// The neck's load then, with the other five strings on their notes.
fn load_at(setup: Setup, string: StringIndex, cents: F64) -> F64 {
  setup.target().total() - setup.target().pounds[string] + tension_at(setup, string, cents)
}

fn has_room_for_peak(setup: Setup, string: StringIndex, cents: Int) -> Bool {
  tension_at(setup, string, F64(cents)) + spare_pounds <= setup.wire(string).breaking_tension()
    and load_at(setup, string, F64(cents)) + spare_pounds <= setup.max_total
}

fn has_room_for_dip(setup: Setup, string: StringIndex) -> Bool {
  load_at(setup, string, dip(setup)) - spare_pounds >= setup.min_total
}

spec fn spares_a_pound(setup: Setup, string: StringIndex, cents: Stretch) -> Bool {
  tension_at(setup, string, F64(cents)) + 1.0 <= setup.wire(string).breaking_tension()
    and load_at(setup, string, F64(cents)) + 1.0 <= setup.max_total
}

// The highest peak that there's room for, up to the stretch that was asked for.
fn find_peak(setup: Setup, string: StringIndex) -> Stretch? {
  claim if result is some(found) {
    setup.stretch is some(most) and found <= most and spares_a_pound(setup, string, found)
  }

  // No higher peak, up to the one that was asked for, would do.
  claim every other: Stretch {
    if setup.stretch is some(most) and (result else 0) < other <= most {
      not spares_a_pound(setup, string, other)
    }
  }

  asked = try setup.stretch
  for cents in reverse least_peak..=asked {
    if has_room_for_peak(setup, string, cents) { return cents }
  }

  none
}

// In cents above the string's note.
pub fn peak(setup: Setup, string: StringIndex) -> Stretch {
  claim find_peak(setup, string) == result

  find_peak(setup, string) else panic("a stretch is refused unless each listed string has a peak")
}

// In cents above each string's note, so it's negative.
pub fn dip(setup: Setup) -> F64 { -(setup.tolerance + dip_beyond_tolerance) }

pub fn is_peak(setup: Setup, string: StringIndex, pitch: Hertz) -> Bool {
  if setup.stretch is none or setup.is_left_alone(string) { return false }
  setup.tuning.notes[string].cents_off(pitch) >= F64(peak(setup, string)) - leeway
}

pub fn is_dip(setup: Setup, string: StringIndex, pitch: Hertz) -> Bool {
  setup.tuning.notes[string].cents_off(pitch) <= dip(setup) + leeway
}

pub fn was_held(setup: Setup, trail: Trail, string: StringIndex) -> Bool {
  trail.held_at is some(pitch) and is_peak(setup, string, pitch)
}

pub fn has_dipped(setup: Setup, trail: Trail, string: StringIndex) -> Bool {
  trail.lowest is some(pitch) and is_dip(setup, string, pitch)
}

// Names the first string that's to be stretched, and has no room for its peak or its dip.
pub fn refusal(setup: Setup) -> Text? {
  claim (result is none)
    == (setup.stretch is none or every i in 0..6 {
      if setup.is_to_be_tuned(i) {
        find_peak(setup, i) is not none
          and load_at(setup, i, -(setup.tolerance + 10.0)) - 1.0 >= setup.min_total
      }
    })

  if setup.stretch is none { return none }
  for string in 0..6 {
    if setup.is_left_alone(string) { continue }
    named = "--stretch has no room for string {string_number(string)}"
    if find_peak(setup, string) is none {
      return "{named}: a peak of {least_peak} cents would be within a pound of breaking it, or of the neck's maximum"
    }

    if not has_room_for_dip(setup, string) {
      return "{named}: its dip would leave the neck less than a pound over its minimum"
    }
  }

  none
}
