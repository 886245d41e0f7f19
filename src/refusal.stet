// Refuses a tuning that isn't safe, and puts a danger into words.
import ./budget { Danger }
import ./load { Load, is_just_under }
import ./note { Hertz }
import ./opening { is_reading_for, open_budget }
import ./setup { Setup }
import ./stretch
import ./tensions { Tensions, string_number }
import ./wire { Wire }

// Gives a total that's outside the range as many decimals as it takes to look so.
fn show_unsafe_total(setup: Setup, pounds: F64) -> Text {
  for places in 1..6 {
    shown = pounds.to_fixed(places)
    if shown.to_float() is some(rounded) and not (setup.min_total <= rounded <= setup.max_total) {
      return shown
    }
  }

  "{pounds}"
}

// Says what's wrong with these tensions, in words that follow "has" or "would have".
pub fn describe(setup: Setup, danger: Danger, tensions: Tensions) -> Text {
  total = "{show_unsafe_total(setup, tensions.total())} lb on the neck"
  match danger {
    :neck_too_slack => "{total}, below its safe minimum of {setup.min_total} lb"
    :neck_too_tight => "{total}, above its safe maximum of {setup.max_total} lb"
    :near_breaking(string) => {
      pounds = tensions.pounds[string].to_fixed(1)
      breaking = setup.wire(string).breaking_tension().to_fixed(1)
      "{pounds} lb on string {string_number(string)}, which may break at {breaking} lb"
    }
  }
}

// Whether a string has half a pound to spare at this pitch, give or take the rounding.
spec fn has_strength_to_spare(wire: Wire, pitch: Hertz) -> Bool {
  wire.tension_at(pitch) * 1e6 + 499_000.0 <= wire.breaking_tension() * 1e6
}

proof fn budget_spares_string(wire: Wire, pitch: Hertz, high: Load, breaking: Load) {
  require wire.tension_at(pitch) * 1e6 <= F64(high)
  require is_just_under(breaking, wire.breaking_tension())
  require high + 500_000 <= breaking
  claim has_strength_to_spare(wire, pitch)
}

fn danger_at(setup: Setup, pitches: [Hertz; 6]) -> Danger? {
  claim if result is none {
    setup.min_total <= setup.tensions_at(pitches).total() <= setup.max_total
  }

  claim if result is none {
    every i in 0..6 { has_strength_to_spare(setup.wire(i), pitches[i]) }
  }

  budget = open_budget(setup, pitches) catch danger { return danger }
  prove every i in 0..6 { has_strength_to_spare(setup.wire(i), pitches[i]) } by {
    prove is_reading_for(setup, budget.reading, i, pitches[i])
    prove setup.wire(i).tension_at(pitches[i]) * 1e6 <= F64(budget.reading.high[i])
    budget_spares_string(
      setup.wire(i),
      pitches[i],
      budget.reading.high[i],
      budget.limits.breaking[i],
    )
  }

  // The budget accepts a reading that straddles an end of the range, but these pitches are exact.
  total = setup.tensions_at(pitches).total()
  if setup.min_total <= total <= setup.max_total { return none }
  if total < setup.min_total { :neck_too_slack } else { :neck_too_tight }
}

// Says why the target tuning, or else its stretch, isn't safe for this guitar, if it isn't.
pub fn find(setup: Setup) -> Text? {
  claim (result is none)
    == (danger_at(setup, setup.tuning.pitches()) is none and stretch.refusal(setup) is none)

  danger = danger_at(setup, setup.tuning.pitches()) else return stretch.refusal(setup)
  "this tuning would have {describe(setup, danger, setup.target())}"
}
