// What the technician says about a guitar, and what follows from it for the budget.
import ./allowances { reading_error }
import ./budget { Budget, Danger, Limits, Reading, StringIndex }
import ./lists { Gauges, StringSet, Tuning }
import ./load { Load, is_just_over, is_just_under, round_down, round_up }
import ./note { Hertz }
import ./stretch
import ./tensions { Tensions, per_string, string_number, strings }
import ./wire { Scale, Wire }

pub type Pounds = F64 where 0.0 <= it <= 1e6, "must be from 0 to 1,000,000 pounds"
pub type Tolerance = F64 where 1.0 <= it <= 50.0, "must be from 1 to 50 cents"
pub type Stretch = Int where 10 <= it <= 100, "must be a whole number of cents from 10 to 100"

pub data Setup {
  scale: Scale,
  gauges: Gauges,
  tuning: Tuning,
  min_total: Pounds,
  max_total: Pounds,
  tolerance: Tolerance,
  slack: StringSet? = none,  // the strings that are known to be far below their notes
  stretch: Stretch? = none,
  only: StringSet? = none,  // the strings to tune, if it isn't all six
}

pub fn Setup.is_left_alone(self, string: StringIndex) -> Bool {
  @only is some(only) and not only.is_listed[string]
}

pub spec fn Setup.is_to_be_tuned(self, string: StringIndex) -> Bool {
  if @only is some(only) { only.is_listed[string] } else { true }
}

pub fn Setup.wire(self, string: StringIndex) -> Wire {
  Wire { gauge: @gauges.each[string], scale: @scale }
}

pub fn Setup.tensions_at(self, pitches: [Hertz; 6]) -> Tensions {
  Tensions.of(string => @wire(string).tension_at(pitches[string]))
}

pub fn Setup.target(self) -> Tensions { @tensions_at(@tuning.pitches()) }

pub fn Setup.is_near_note(self, string: StringIndex, pitch: Hertz) -> Bool {
  @tuning.notes[string].cents_off(pitch).abs() <= @tolerance
}

// How near to its note a string is brought, in cents. It's well inside the tolerance.
pub fn Setup.aim(self) -> F64 { @tolerance / 3.0 }

pub fn Setup.is_under_minimum(self, heard: [Hertz; 6]) -> Bool {
  claim result == (@tensions_at(heard).total() < @min_total)

  @tensions_at(heard).total() < @min_total
}

// A string that's heard any flatter may be on its note, over a pickup that reads an octave low.
pub const max_flat_cents = 650.0

// Finds the lowest string that's heard too flat to be believed, and isn't listed as slack.
pub fn Setup.find_too_flat(self, heard: [Hertz; 6]) -> StringIndex? {
  strings.first_where(string => {
    is_listed = @slack?.is_listed[string] else false
    not is_listed and @tuning.notes[string].cents_off(heard[string]) < -max_flat_cents
  })
}

// Whether these are the range that was entered and these strings' own limits, each rounded toward
// safety. A neck that's still coming up to its range has no minimum, but mustn't be loosened.
spec fn Setup.has_limits(self, limits: Limits, is_coming_up: Bool) -> Bool {
  (if is_coming_up { limits.min_total == 0 } else { is_just_over(limits.min_total, @min_total) })
    and limits.may_loosen != is_coming_up
    and is_just_under(limits.max_total, @max_total)
    and every i in 0..6 {
      is_just_under(limits.breaking[i], @wire(i).breaking_tension())
        and is_just_over(limits.per_tick[i], @wire(i).max_tension_per_degree() / 100.0)
    }
}

pub fn Setup.limits(self, is_coming_up: Bool) -> Limits {
  claim @has_limits(result, is_coming_up)

  Limits {
    min_total: if is_coming_up { 0 } else { round_up(@min_total) },
    may_loosen: not is_coming_up,
    max_total: round_down(@max_total),
    breaking: per_string(string => round_down(@wire(string).breaking_tension())),
    per_tick: per_string(string => round_up(@wire(string).max_tension_per_degree() / 100.0)),
  }
}

// Whether these loads hold the wire's tension at every pitch within a cent of the one heard. A cent
// is a ratio of just under 1.000578.
spec fn holds_true_tension(low: Load, high: Load, wire: Wire, heard: Hertz) -> Bool {
  every pitch: Hertz {
    if pitch <= heard * 1.000_578 and heard <= pitch * 1.000_578 {
      F64(low) <= wire.tension_at(pitch) * 1e6 <= F64(high)
    }
  }
}

fn load_bounds(wire: Wire, heard: Hertz) -> (Load, Load) {
  claim holds_true_tension(result.0, result.1, wire, heard)

  pounds = wire.tension_at(heard)
  error = pounds * reading_error
  (round_down(pounds - error), round_up(pounds + error))
}

pub spec fn Setup.is_reading_for(
  self,
  reading: Reading,
  string: StringIndex,
  heard: Hertz,
) -> Bool {
  holds_true_tension(reading.low[string], reading.high[string], @wire(string), heard)
}

pub fn Setup.reading(self, heard: [Hertz; 6]) -> Reading {
  claim every i in 0..6 { @is_reading_for(result, i, heard[i]) }

  bounds = per_string(string => load_bounds(@wire(string), heard[string]))
  low = per_string(string => bounds[string].0)
  high = per_string(string => bounds[string].1)
  Reading { low, high }
}

// Whether a budget has this guitar's limits, and holds this string's true tension.
pub spec fn Setup.is_budget_for(self, budget: Budget, string: StringIndex, heard: Hertz) -> Bool {
  @has_limits(budget.limits, not budget.limits.may_loosen)
    and @is_reading_for(budget.reading, string, heard)
}

// Opens the budget for a round that begins with these pitches.
pub fn Setup.open_budget(
  self,
  heard: [Hertz; 6],
  is_trusted: [Bool; 6] = [false; 6],
  is_coming_up: Bool = false,
) -> Budget {
  claim if succeeds { result.is_trusted == is_trusted }
  claim if succeeds { result.limits.may_loosen != is_coming_up }
  claim if succeeds {
    every i in 0..6 { @is_budget_for(result, i, heard[i]) }
  }

  Budget.open(@limits(is_coming_up), @reading(heard), is_trusted)
}

// Gives a total that's outside the range as many decimals as it takes to look so.
fn Setup.show_unsafe_total(self, pounds: F64) -> Text {
  for places in 1..6 {
    shown = pounds.to_fixed(places)
    if shown.to_float() is some(rounded) and not (@min_total <= rounded <= @max_total) {
      return shown
    }
  }

  "{pounds}"
}

// Says what's wrong with these tensions, in words that follow "has" or "would have".
pub fn Setup.describe(self, danger: Danger, tensions: Tensions) -> Text {
  total = "{@show_unsafe_total(tensions.total())} lb on the neck"
  match danger {
    :neck_too_slack => "{total}, below its safe minimum of {@min_total} lb"
    :neck_too_tight => "{total}, above its safe maximum of {@max_total} lb"
    :near_breaking(string) => {
      pounds = tensions.pounds[string].to_fixed(1)
      breaking = @wire(string).breaking_tension().to_fixed(1)
      "{pounds} lb on string {string_number(string)}, which may break at {breaking} lb"
    }
  }
}

// Whether a string has half a pound to spare at this pitch, give or take the rounding.
spec fn has_strength_to_spare(wire: Wire, pitch: Hertz) -> Bool {
  wire.tension_at(pitch) * 1e6 + 499_000.0 <= wire.breaking_tension() * 1e6
}

proof fn budget_spares_string(wire: Wire, pitch: Hertz, high: Load, breaking: Load) {
  require wire.tension_at(pitch) * 1e6 <= F64(high)
  require is_just_under(breaking, wire.breaking_tension())
  require high + 500_000 <= breaking
  claim has_strength_to_spare(wire, pitch)
}

fn Setup.danger_at(self, pitches: [Hertz; 6]) -> Danger? {
  claim if result is none { @min_total <= @tensions_at(pitches).total() <= @max_total }
  claim if result is none {
    every i in 0..6 { has_strength_to_spare(@wire(i), pitches[i]) }
  }

  budget = @open_budget(pitches) catch danger { return danger }
  prove every i in 0..6 { has_strength_to_spare(@wire(i), pitches[i]) } by {
    prove @is_reading_for(budget.reading, i, pitches[i])
    prove @wire(i).tension_at(pitches[i]) * 1e6 <= F64(budget.reading.high[i])
    budget_spares_string(@wire(i), pitches[i], budget.reading.high[i], budget.limits.breaking[i])
  }

  // The budget accepts a reading that straddles an end of the range, but these pitches are exact.
  total = @tensions_at(pitches).total()
  if @min_total <= total <= @max_total { return none }
  if total < @min_total { :neck_too_slack } else { :neck_too_tight }
}

// Says why the target tuning, or else its stretch, isn't safe for this guitar, if it isn't.
pub fn Setup.refusal(self) -> Text? {
  claim (result is none)
    == (@danger_at(@tuning.pitches()) is none and stretch.refusal(self) is none)

  danger = @danger_at(@tuning.pitches()) else return stretch.refusal(self)
  "this tuning would have {@describe(danger, @target())}"
}
