// Guitars and rigs that the tests share.
import tasks
import ./budget { Step, StringIndex }
import ./lists { Gauges, StringSet, Tuning }
import ./pegs { Pegs }
import ./setup { Pounds, Setup, Stretch }
import ./tensions { per_string }

pub const standard = "E2,A2,D3,G3,B3,E4"
pub const flat = "D2,G2,C3,F3,A3,D4"   // 82.3 lb
pub const fresh = "A1,D2,G2,C3,E3,A3"  // 46.2 lb

// Three strings are sharp and three flat, at 105.4 lb.
pub const seesaw = "F#2,A#2,E3,F3,A3,D4"

pub fn tuning(notes: Str) -> Tuning { Tuning.read(notes) else panic("not a tuning") }

// An electric guitar with light strings, which pull 103.6 lb in standard tuning.
pub fn electric(
  notes: Str = standard,
  min_total: Pounds = 0.0,
  max_total: Pounds = 130.0,
) -> Setup {
  gauges = Gauges.read("46w,36w,26w,17,13,10") else panic("not gauges")
  Setup { scale: 25.5, gauges, tuning: tuning(notes), min_total, max_total, tolerance: 3.0 }
}

pub fn stretched(setup: Setup, cents: Stretch = 50) -> Setup { Setup { ..setup, stretch: cents } }

pub fn all_slack(setup: Setup) -> Setup {
  Setup { ..setup, slack: StringSet { is_listed: [true; 6] } }
}

pub fn restring_setup(min_total: Pounds = 60.0, max_total: Pounds = 120.0) -> Setup {
  all_slack(stretched(electric(standard, min_total, max_total)))
}

pub fn with_only(setup: Setup, numbers: Str) -> Setup {
  Setup { ..setup, only: StringSet.read(numbers) else panic("not string numbers") }
}

// Any one to six strings.
pub data Chosen { one: StringIndex, others: [Bool; 6] }

pub fn Chosen.has(self, string: StringIndex) -> Bool { string == @one or @others[string] }
pub fn Chosen.set(self) -> StringSet { StringSet { is_listed: per_string(string => @has(string)) } }

// A rig that takes this long over every command.
pub data SlowRig { delay: Duration }

pub SlowRig is Pegs {
  fn turn(self, _string: StringIndex, _step: Step) -> Pegs.turn {
    if tasks.sleep(@delay) is :woke { :done } else { :failed }
  }

  fn listen(self, _string: StringIndex) -> Pegs.listen {
    if tasks.sleep(@delay) is :woke { :heard(110.0) } else { :silent }
  }
}
