// Opens a round's budget from a guitar's limits and the pitches that were heard. Each load is
// rounded toward safety.
import ./allowances { reading_error }
import ./budget { Budget, Limits, Reading, StringIndex }
import ./load { Load, is_just_over, is_just_under, round_down, round_up }
import ./note { Hertz }
import ./setup { Setup }
import ./tensions { per_string }
import ./wire { Wire }

// Whether these are the range that was entered and these strings' own limits, each rounded toward
// safety. A neck that's still coming up to its range has no minimum, but mustn't be loosened.
spec fn has_limits(setup: Setup, limits: Limits, is_coming_up: Bool) -> Bool {
  (if is_coming_up {
    limits.min_total == 0
  } else {
    is_just_over(limits.min_total, setup.min_total)
  })
    and limits.may_loosen != is_coming_up
    and is_just_under(limits.max_total, setup.max_total)
    and every i in 0..6 {
      is_just_under(limits.breaking[i], setup.wire(i).breaking_tension())
        and is_just_over(limits.per_tick[i], setup.wire(i).max_tension_per_degree() / 100.0)
    }
}

pub fn limits(setup: Setup, is_coming_up: Bool) -> Limits {
  claim has_limits(setup, result, is_coming_up)

  Limits {
    min_total: if is_coming_up { 0 } else { round_up(setup.min_total) },
    may_loosen: not is_coming_up,
    max_total: round_down(setup.max_total),
    breaking: per_string(string => round_down(setup.wire(string).breaking_tension())),
    per_tick: per_string(string => round_up(setup.wire(string).max_tension_per_degree() / 100.0)),
  }
}

// Whether these loads hold the wire's tension at every pitch within a cent of the one heard. A cent
// is a ratio of just under 1.000578.
spec fn holds_true_tension(low: Load, high: Load, wire: Wire, heard: Hertz) -> Bool {
  every pitch: Hertz {
    if pitch <= heard * 1.000_578 and heard <= pitch * 1.000_578 {
      F64(low) <= wire.tension_at(pitch) * 1e6 <= F64(high)
    }
  }
}

fn load_bounds(wire: Wire, heard: Hertz) -> (Load, Load) {
  claim holds_true_tension(result.0, result.1, wire, heard)

  pounds = wire.tension_at(heard)
  error = pounds * reading_error
  (round_down(pounds - error), round_up(pounds + error))
}

pub spec fn is_reading_for(
  setup: Setup,
  reading: Reading,
  string: StringIndex,
  heard: Hertz,
) -> Bool {
  holds_true_tension(reading.low[string], reading.high[string], setup.wire(string), heard)
}

pub fn reading(setup: Setup, heard: [Hertz; 6]) -> Reading {
  claim every i in 0..6 { is_reading_for(setup, result, i, heard[i]) }

  bounds = per_string(string => load_bounds(setup.wire(string), heard[string]))
  low = per_string(string => bounds[string].0)
  high = per_string(string => bounds[string].1)
  Reading { low, high }
}

// Whether a budget has this guitar's limits, and holds this string's true tension.
pub spec fn is_budget_for(setup: Setup, budget: Budget, string: StringIndex, heard: Hertz) -> Bool {
  has_limits(setup, budget.limits, not budget.limits.may_loosen)
    and is_reading_for(setup, budget.reading, string, heard)
}

// Opens the budget for a round that begins with these pitches.
pub fn open_budget(
  setup: Setup,
  heard: [Hertz; 6],
  is_trusted: [Bool; 6] = [false; 6],
  is_coming_up: Bool = false,
) -> Budget {
  claim if succeeds { result.is_trusted == is_trusted }
  claim if succeeds { result.limits.may_loosen != is_coming_up }
  claim if succeeds {
    every i in 0..6 { is_budget_for(setup, result, i, heard[i]) }
  }

  Budget.open(limits(setup, is_coming_up), reading(setup, heard), is_trusted)
}
