// What the technician says about a guitar, and what follows from it for the budget.
import ./budget { Budget, Danger, Limits, Load, Reading, StringIndex }
import ./note { Hertz, Note }
import ./tensions { Tensions, per_string, string_number }
import ./wire { Gauge, Scale, Wire }

pub type Pounds = F64 where 0.0 <= it <= 1e6, "must be from 0 to 1,000,000 pounds"
pub type Tolerance = F64 where 1.0 <= it <= 50.0, "must be from 1 to 50 cents"

pub data Gauges { each: [Gauge; 6] }
pub data Tuning { notes: [Note; 6] }

fn parse_six<T: Copy + Owned>(text: Str, parse: fn(Str) -> T?) -> [T; 6]? {
  [a, b, c, d, e, f] = text.split(',').map(word => parse(word.trim())) else return none
  [try a, try b, try c, try d, try e, try f]
}

pub Gauges is FromText {
  misfit = "must be six gauges from the lowest string, such as 46w,36w,26w,17,13,10"
  fn read(text: Str) -> Gauges? { Gauges { each: try parse_six(text, Gauge.parse) } }
}

pub Gauges is Shown {
  fn text(self) -> Text { @each.map(gauge => gauge.text()).join(",") }
}

pub Tuning is FromText {
  misfit = "must be six notes from the lowest string, such as E2,A2,D3,G3,B3,E4"
  fn read(text: Str) -> Tuning? { Tuning { notes: try parse_six(text, Note.parse) } }
}

pub Tuning is Shown {
  fn text(self) -> Text { @notes.map(note => note.text()).join(",") }
}

pub fn Tuning.pitches(self) -> [Hertz; 6] { per_string(string => @notes[string].pitch()) }

pub data Setup {
  scale: Scale,
  gauges: Gauges,
  tuning: Tuning,
  min_total: Pounds,
  max_total: Pounds,
  tolerance: Tolerance,
}

pub fn Setup.wire(self, string: StringIndex) -> Wire {
  Wire { gauge: @gauges.each[string], scale: @scale }
}

pub fn Setup.tensions_at(self, pitches: [Hertz; 6]) -> Tensions {
  Tensions.of(string => @wire(string).tension_at(pitches[string]))
}

pub fn Setup.target(self) -> Tensions { @tensions_at(@tuning.pitches()) }

fn to_load(millionths: F64) -> Load {
  Load.of(millionths.to_int() else panic("a tension is finite")) else panic("a tension fits a Load")
}

fn round_down(pounds: F64) -> Load { to_load((pounds * 1e6).floor()) }
fn round_up(pounds: F64) -> Load { to_load((pounds * 1e6).ceil()) }

// Every limit is rounded toward safety.
pub fn Setup.limits(self) -> Limits {
  Limits {
    min_total: round_up(@min_total),
    max_total: round_down(@max_total),
    breaking: per_string(string => round_down(@wire(string).breaking_tension())),
    per_tick: per_string(string => round_up(@wire(string).max_tension_per_degree() / 100.0)),
  }
}

// A pickup may be wrong by a cent, which is just under this fraction of the tension.
pub const reading_error = 0.0012

// Opens the budget for a round that begins with these tensions, as they were heard.
pub fn Setup.open_budget(self, heard: Tensions) -> Budget {
  error = heard * reading_error
  low = per_string(string => round_down((heard - error).pounds[string]))
  high = per_string(string => round_up((heard + error).pounds[string]))
  Budget.open(@limits(), Reading { low, high })
}

// Gives a total that's outside the range as many decimals as it takes to look so.
fn Setup.show_unsafe_total(self, pounds: F64) -> Text {
  for places in 1..6 {
    shown = pounds.to_fixed(places)
    if shown.to_float() is some(rounded) and not (@min_total <= rounded <= @max_total) {
      return shown
    }
  }

  "{pounds}"
}

// Says what's wrong with these tensions, in words that follow "has" or "would have".
pub fn Setup.describe(self, danger: Danger, tensions: Tensions) -> Text {
  total = "{@show_unsafe_total(tensions.total())} lb on the neck"
  match danger {
    :neck_too_slack => "{total}, below its safe minimum of {@min_total} lb"
    :neck_too_tight => "{total}, above its safe maximum of {@max_total} lb"
    :near_breaking(string) => {
      pounds = tensions.pounds[string].to_fixed(1)
      breaking = @wire(string).breaking_tension().to_fixed(1)
      "{pounds} lb on string {string_number(string)}, which may break at {breaking} lb"
    }
  }
}

fn Setup.danger_at_target(self) -> Danger? {
  target = @target()
  _ = @open_budget(target) catch danger { return danger }

  // The budget accepts a reading that straddles an end of the range, but a target is exact.
  if target.total() < @min_total { return :neck_too_slack }
  if target.total() > @max_total { return :neck_too_tight }
  none
}

// Says why the target tuning isn't safe for this guitar, if it isn't.
pub fn Setup.refusal(self) -> Text? {
  danger = try @danger_at_target()
  "this tuning would have {@describe(danger, @target())}"
}
