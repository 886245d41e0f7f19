// Where a restring stood when the strings were last heard: how far each is from its peak, its dip
// and its note, and how much room the neck has. A gap is the tension that a string has to gain.
import ./allowances { reading_error }
import ./budget { StringIndex }
import ./setup { Setup }
import ./stretch
import ./tensions { Tensions }
import ./trail { Trail }

pub data Standing { setup: read Setup, trails: [Trail; 6] }

pub fn Standing.load(self) -> F64 { @setup.tensions_at(trail.pitches(@trails)).total() }

// The budget stays a pickup's error under the maximum, and two readings can differ by twice that.
pub fn Standing.room_above(self) -> F64 { @setup.max_total - @load() * (1.0 + 3.0 * reading_error) }

pub fn Standing.room_below(self) -> F64 { @load() - @setup.min_total }

pub fn Standing.gap_to(self, string: StringIndex, cents: F64) -> F64 {
  stretch.tension_at(@setup, string, cents)
    - @setup.wire(string).tension_at(@trails[string].pitch())
}

pub fn Standing.gap_to_peak(self, string: StringIndex) -> F64 {
  if @is_at_peak(string) { return 0.0 }
  @gap_to(string, F64(stretch.peak(@setup, string)))
}

pub fn Standing.gap_to_dip(self, string: StringIndex) -> F64 {
  if stretch.is_dip(@setup, string, @trails[string].pitch()) { return 0.0 }
  @gap_to(string, stretch.dip(@setup))
}

// Only a string that has missed its dip comes down to its note.
pub fn Standing.gap_to_note(self, string: StringIndex) -> F64 {
  if @cents_off(string).abs() <= @setup.aim() { return 0.0 }
  gap = @gap_to(string, 0.0)
  if @has_dipped(string) { max(gap, 0.0) } else { gap }
}

// What these strings would gain by coming up to their notes, if they're flat.
pub fn Standing.to_notes(self, these: [StringIndex]) -> Tensions {
  Tensions.of_some(these, string => max(@gap_to(string, 0.0), 0.0))
}

// This stays true until the hold is over, even if the string sags or is dragged down.
pub fn Standing.is_at_peak(self, string: StringIndex) -> Bool {
  @trails[string].still_at is some(pitch) and stretch.is_peak(@setup, string, pitch)
}

pub fn Standing.has_dipped(self, string: StringIndex) -> Bool {
  stretch.has_dipped(@setup, @trails[string], string)
}

pub fn Standing.is_near_note(self, string: StringIndex) -> Bool {
  @setup.is_near_note(string, @trails[string].pitch())
}

// Whether a string needs another dip: it was let down to make room, or the others have dragged it
// up, so that its own peg can't bring it to its note from below.
pub fn Standing.is_astray(self, string: StringIndex) -> Bool {
  not @has_dipped(string) or @trails[string].has_play or @cents_off(string) > @setup.tolerance
}

fn Standing.cents_off(self, string: StringIndex) -> F64 {
  @setup.tuning.notes[string].cents_off(@trails[string].pitch())
}
