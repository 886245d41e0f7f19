// Leads new strings up to their peaks, down to their dips and up to their notes, a move at a time.
// It only says where each string should go. The budget still has the last word.
import ./budget { StringIndex }
import ./setup { Setup }
import ./stretch
import ./tensions { Tensions, strings }
import ./trail { Trail }

// Every motor is still for a hold and for a rest.
type Move = raise | hold | lower | settle | rest

pub type Restring { setup: Setup, move: Move = :raise }

pub fn Restring.new(setup: Setup) -> Restring { Restring { setup } }

pub fn Restring.is_waiting(self) -> Bool { @move is :hold | :rest }

// Goes on to the next move, however this one went. Returns false if there's none.
pub fn Restring.advance(edit self, trails: [Trail; 6]) -> Bool {
  @move = match @move {
    :raise => if strings.any(i => @is_at_peak(trails, i)) { :hold } else { :lower }
    :hold => :lower
    :lower => :settle
    :settle => :rest
    :rest => return false
  }

  true
}

// Whether this move has done all that it has to.
pub fn Restring.has_arrived(self, trails: [Trail; 6]) -> Bool {
  strings.all(string => match @move {
    :raise => @is_at_peak(trails, string)
    :lower => stretch.has_dipped(@setup, trails[string], string)
    :settle => @is_near_note(trails, string)
    :hold | :rest => true
  })
}

// The tension that each string has yet to gain in this move.
pub fn Restring.gaps(self, trails: [Trail; 6], is_stalled: [Bool; 6] = [false; 6]) -> Tensions {
  Tensions.of(string => match @move {
    _ if is_stalled[string] => 0.0
    :raise => @gap_to_peak(trails, string)
    :lower => @gap_to_dip(trails, string)
    :settle => @gap_to_note(trails, string)
    :hold | :rest => 0.0
  })
}

fn Restring.gap_to_peak(self, trails: [Trail; 6], string: StringIndex) -> F64 {
  if @is_at_peak(trails, string) { return 0.0 }
  @gap_to(trails, string, F64(stretch.peak(@setup, string)))
}

fn Restring.gap_to_dip(self, trails: [Trail; 6], string: StringIndex) -> F64 {
  if stretch.is_dip(@setup, string, trails[string].pitch()) { return 0.0 }
  @gap_to(trails, string, stretch.dip(@setup))
}

// Only a string that has missed its dip comes down to its note.
fn Restring.gap_to_note(self, trails: [Trail; 6], string: StringIndex) -> F64 {
  if @cents_off(trails, string).abs() <= @setup.aim() { return 0.0 }
  gap = @gap_to(trails, string, 0.0)
  if stretch.has_dipped(@setup, trails[string], string) { max(gap, 0.0) } else { gap }
}

fn Restring.gap_to(self, trails: [Trail; 6], string: StringIndex, cents: F64) -> F64 {
  stretch.tension_at(@setup, string, cents) - @setup.wire(string).tension_at(trails[string].pitch())
}

// This stays true until the hold is over, even if the string sags or is dragged down.
fn Restring.is_at_peak(self, trails: [Trail; 6], string: StringIndex) -> Bool {
  trails[string].still_at is some(pitch) and stretch.is_peak(@setup, string, pitch)
}

fn Restring.cents_off(self, trails: [Trail; 6], string: StringIndex) -> F64 {
  @setup.tuning.notes[string].cents_off(trails[string].pitch())
}

fn Restring.is_near_note(self, trails: [Trail; 6], string: StringIndex) -> Bool {
  @setup.is_near_note(string, trails[string].pitch())
}
