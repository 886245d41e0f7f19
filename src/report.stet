// Tells the technician how each string ended up.
import unicode
import ./budget { StringIndex }
import ./mark { max_unheard }
import ./refusal
import ./setup { Setup, max_flat_cents }
import ./stretch
import ./tensions { per_string, string_number, strings }
import ./trail { Trail }
import ./tuner { Halt, Outcome }

table Verdict | words: Str {
  in_tune     | "in tune"
  unsettled   | "WON'T SETTLE"
  unheld      | "WON'T HOLD"
  unfinished  | "UNFINISHED"
  unheard     | "NOT HEARD"
  left_alone  | "left alone"
}

pub spec fn ended_in_tune(setup: Setup, outcome: Outcome, string: StringIndex) -> Bool {
  setup.is_to_be_tuned(string)
    and outcome.halt is none
    and outcome.pitches[string] is some(pitch)
    and setup.tuning.notes[string].cents_off(pitch).abs() <= setup.tolerance
    and (setup.stretch is none or went_through_stretch(setup, outcome.trails[string], string))
}

// Whether a string was held at its peak, has since been at its dip and not been loosened, and has
// rested.
spec fn went_through_stretch(setup: Setup, trail: Trail, string: StringIndex) -> Bool {
  note = setup.tuning.notes[string]
  trail.held_at is some(held)
    and note.cents_off(held) >= F64(stretch.peak(setup, string)) - 3.0
    and trail.lowest is some(lowest)
    and note.cents_off(lowest) <= -(setup.tolerance + 10.0) + 3.0
    and trail.before_rest is not none
}

// After a halt no string is called in tune, since a motor may have moved after it was heard.
fn verdict(setup: Setup, outcome: Outcome, string: StringIndex) -> Verdict {
  claim (result is :in_tune) == ended_in_tune(setup, outcome, string)
  claim (result is :left_alone) != setup.is_to_be_tuned(string)

  if setup.is_left_alone(string) { return :left_alone }
  pitch = outcome.pitches[string] else return :unheard
  if outcome.halt is not none { return :unfinished }
  is_near = setup.is_near_note(string, pitch)
  if setup.stretch is none {
    return if is_near { :in_tune } else { :unsettled }
  }

  trail = outcome.trails[string]
  before_rest = trail.before_rest else return :unsettled
  if not stretch.was_held(setup, trail, string) { return :unsettled }
  if not stretch.has_dipped(setup, trail, string) { return :unsettled }
  if is_near { return :in_tune }
  if setup.is_near_note(string, before_rest) { :unheld } else { :unsettled }
}

pub fn exit_code(setup: Setup, outcome: Outcome) -> u8 {
  claim (result == 0)
    == (outcome.halt is none and every string in 0..6 {
      if setup.is_to_be_tuned(string) { ended_in_tune(setup, outcome, string) }
    })

  if outcome.halt is not none { return 3 }
  for string in 0..6 {
    if verdict(setup, outcome, string) is not :in_tune | :left_alone { return 1 }
  }

  0
}

// Whether a row names this string, gives its last pitch, and says "in tune" just if it ended so, or
// "left alone" just if it wasn't to be tuned.
spec fn is_row_for(cells: [Text], setup: Setup, outcome: Outcome, string: StringIndex) -> Bool {
  cells.size == (if setup.stretch is none { 6 } else { 7 })
    and cells[0] == ["6", "5", "4", "3", "2", "1"][string]
    and cells[2] == (if outcome.pitches[string] is some(pitch) { pitch.to_fixed(2) } else { "-" })
    and (cells[cells.size - 1] == "in tune") == ended_in_tune(setup, outcome, string)
    and (cells[cells.size - 1] == "left alone") != setup.is_to_be_tuned(string)
}

fn row(setup: Setup, outcome: Outcome, string: StringIndex) -> List<Text> {
  claim is_row_for(result, setup, outcome, string)

  note = setup.tuning.notes[string]
  measured: List<Text> = match outcome.pitches[string] {
    some(pitch) => [
      pitch.to_fixed(2),
      signed(note.cents_off(pitch)),
      setup.wire(string).tension_at(pitch).to_fixed(1),
    ]
    none => ["-", "-", "-"]
  }

  named: List<Text> = ["{string_number(string)}", note.text()]
  planned: List<Text> = if setup.stretch is none { [] } else { [peak_cell(setup, string)] }
  named + measured + planned + [verdict(setup, outcome, string).words]
}

fn peak_cell(setup: Setup, string: StringIndex) -> Text {
  if setup.is_left_alone(string) { "-" } else { "+{stretch.peak(setup, string)}" }
}

fn signed(cents: F64) -> Text {
  size = cents.abs().to_fixed(1)
  if size == "0.0" { size } else if cents < 0.0 { "-{size}" } else { "+{size}" }
}

pub fn strings_table(setup: Setup, outcome: Outcome) -> Text {
  // Below its heading, the table has each string's own row.
  claim before unicode.format_table(rows, _) {
    rows.size == 7 and every i in 0..6 { is_row_for(rows[i + 1], setup, outcome, i) }
  }

  claim last unicode.format_table(_, _) returned table and table == result

  var rows: List<List<Text>> = [["string", "note", "Hz", "cents", "lb"]]
  var alignments: List<unicode.Align> = [:left, :left, :right, :right, :right]
  if setup.stretch is not none {
    rows[0].push("peak")
    alignments.push(:right)
  }

  for string in strings { rows.push(row(setup, outcome, string)) }
  unicode.format_table(rows, alignments)
}

// What the technician has to know that the table doesn't show.
pub fn messages(setup: Setup, outcome: Outcome) -> List<Text> {
  if outcome.halt is some(halt) { return ["stopped: {explain(setup, halt)}"] }
  var found = List<Text>()
  for string in strings {
    if outcome.was_held_back[string] and verdict(setup, outcome, string) is :unsettled {
      found.push(explain_holding_back(string))
    }
  }

  heard = per_string(string => outcome.pitches[string] else panic("an unheard string is a halt"))
  if setup.stretch is not none and setup.is_under_minimum(heard) {
    pounds = setup.tensions_at(heard).total().to_fixed(1)
    found.push(
      "the guitar is left with {pounds} lb on the neck, below its safe minimum of {setup.min_total} lb"
    )
  }

  found
}

fn explain_holding_back(string: StringIndex) -> Text {
  "string {string_number(string)} wasn't heard to move in {max_unheard / 100} degrees of turning; check its peg and pickup"
}

fn explain(setup: Setup, halt: Halt) -> Text {
  match halt {
    :unsafe(danger, tensions) => "the guitar has {refusal.describe(setup, danger, tensions)}"
    :unheard(string) => "string {string_number(string)} can't be heard"
    :too_flat(string) => "string {string_number(string)} is over {max_flat_cents} cents flat; check its pickup, or give --slack if it really is that flat"
    :unconfirmed(string) => "motor {string_number(string)} didn't confirm its step"
    :surprise(string) => "string {string_number(string)} moved in a way that its step can't explain; check its motor and gauge"
    :interrupted => "interrupted"
  }
}
