// Reads the lists that options take: six gauges, six notes, or the numbers of some strings.
import ./note { Hertz, Note }
import ./tensions { per_string, string_number, strings }
import ./wire { Gauge }

pub data Gauges { each: [Gauge; 6] }
pub data Tuning { notes: [Note; 6] }

fn parse_six<T: Copy + Owned>(text: Str, parse: fn(Str) -> T?) -> [T; 6]? {
  [a, b, c, d, e, f] = text.split(',').map(word => parse(word.trim())) else return none
  [try a, try b, try c, try d, try e, try f]
}

pub Gauges is FromText {
  misfit =
    "must be six gauges from the lowest string, with w or b if wound, such as 46w,36w,26w,17,13,10"

  fn read(text: Str) -> Gauges? { Gauges { each: try parse_six(text, Gauge.parse) } }
}

pub Gauges is Shown {
  fn text(self) -> Text { @each.map(gauge => gauge.text()).join(",") }
}

pub Tuning is FromText {
  misfit = "must be six notes from the lowest string, such as E2,A2,D3,G3,B3,E4"
  fn read(text: Str) -> Tuning? { Tuning { notes: try parse_six(text, Note.parse) } }
}

pub Tuning is Shown {
  fn text(self) -> Text { @notes.map(note => note.text()).join(",") }
}

pub fn Tuning.pitches(self) -> [Hertz; 6] { per_string(string => @notes[string].pitch()) }

// Some of the six strings, which the technician lists by their numbers.
pub data StringSet { is_listed: [Bool; 6] }

pub StringSet is FromText {
  misfit = "must be different string numbers from 1 to 6, such as 6,1"

  fn read(text: Str) -> StringSet? {
    var is_listed = [false; 6]
    for word in text.split(',') {
      string = try strings.first_where(string => word.trim() == "{string_number(string)}")
      if is_listed[string] { return none }
      is_listed[string] = true
    }

    StringSet { is_listed }
  }
}

pub StringSet is Shown {
  fn text(self) -> Text {
    strings.filter(string => @is_listed[string]).map(string => "{string_number(string)}").join(",")
  }
}
