// Judges a restring by its commands and answers alone.
import sim
import ../budget { Step, StringIndex }
import ../note { Hertz }
import ../pegs { Pegs }
import ../report
import ../setup { Setup }
import ../simulator { Simulated }
import ../stretch
import ../tensions { strings }
import ../tuner { Halt }
import ./faults { NewStrings, Sag, Sagging, Sags }
import ./simulated { is_unharmed }

// What the onlooker has seen of one string. It shares nothing with the tuner's own trails.
data Story {
  heard_at: MonotonicTime? = none,
  peaked_at: MonotonicTime? = none,  // if its peg has been still since
  holds: Int = 0,
  has_dipped: Bool = false,
  last_step: Step = 0,
  has_rested: Bool = false,
  is_just_tightened: Bool = false,
  // whether a peg has brought any string to its peak since the last wait
  is_hold_next: Bool = false,
  is_held_in_this_try: Bool = false,
  is_from_dip: Bool = false,      // since that hold
  was_driven_past: Bool = false,  // its peak, or its note when coming up from its dip
}

data Onlooker {
  setup: Setup,
  stories: [Story; 6] = [Story {}; 6],
  has_been_in_range: Bool = false,
  was_loosened_early: Bool = false,
  was_unlisted_turned: Bool = false,
}

fn Onlooker.see_turn(edit self, string: StringIndex, step: Step) {
  if step < 0 and not @has_been_in_range { @was_loosened_early = true }
  if @setup.only is some(listed) and not listed.is_listed[string] { @was_unlisted_turned = true }
  story = @stories[string]
  @stories[string] = Story {
    ..story,
    peaked_at: none,
    has_dipped: story.has_dipped and step > 0,
    last_step: step,
    is_just_tightened: step > 0,
    has_rested: false,
  }
}

fn Onlooker.hear(edit self, string: StringIndex, pitch: Hertz, now: MonotonicTime) {
  cents = 1200.0 * (pitch / @setup.tuning.notes[string].pitch()).log2()
  edit story = @stories[string]
  peak = if @setup.is_left_alone(string) {
    F64.infinity()
  } else {
    F64(stretch.peak(@setup, string))
  }

  highest = if story.is_from_dip and story.has_dipped { 0.0 } else { peak }
  if story.is_just_tightened and cents > highest + 0.05 { story.was_driven_past = true }

  story.has_rested = story.heard_at is some(earlier) and now - earlier >= 1s
  story.heard_at = now
  if story.has_rested and not story.is_hold_next and cents.abs() > @setup.tolerance {
    story.is_held_in_this_try = false
    story.is_from_dip = false
  }

  if story.has_rested and story.peaked_at is not none {
    story.holds += 1
    story.is_held_in_this_try = true
    story.peaked_at = none
  }

  if story.has_rested { story.is_hold_next = false }
  is_at_peak = cents >= peak - 3.0
  if is_at_peak {
    story.peaked_at = now
    story.has_dipped = false
  }

  if cents <= -@setup.tolerance - 7.0 {
    story.has_dipped = true
    story.is_from_dip = story.is_held_in_this_try
  }

  if replace(edit story.is_just_tightened, false) and is_at_peak {
    for edit other in @stories { other.is_hold_next = true }
  }
}

// The neck has only been heard once all six strings have.
fn Onlooker.see_neck(edit self, pounds: F64) {
  is_heard = @stories.all(story => story.heard_at == @stories[0].heard_at)
  if is_heard and pounds >= @setup.min_total { @has_been_in_range = true }
}

fn Onlooker.seen(self) -> Onlooker { self }

shared port Seen = Onlooker { see_turn, hear, see_neck, seen }

type Watched {}

Watched is Pegs {
  fn turn(self, string: StringIndex, step: Step) -> Pegs.turn {
    Seen.see_turn(string, step)
    Pegs.turn(string, step)
  }

  fn listen(self, string: StringIndex) -> Pegs.listen {
    :heard(pitch) = Pegs.listen(string) else return :silent
    Seen.hear(string, pitch, Clock.monotonic())
    Seen.see_neck(Simulated.true_tensions().total())
    :heard(pitch)
  }
}

fn is_well_treated() -> Bool {
  seen = Seen.seen()
  is_unharmed(seen.setup, has_minimum: seen.has_been_in_range)
    and not seen.was_loosened_early
    and not seen.was_unlisted_turned
}

pub data Ending { halt: Halt?, verdicts: List<Text>, holds: List<Int> }

// Fails the test if the guitar is harmed, a string is called in tune that hasn't earned it, or the
// neck is left under its minimum with no message.
pub fn watch(setup: Setup) -> Ending {
  sim.set_max_delay(0ms)
  with Seen = (Onlooker { setup }), Pegs = (Watched {}) {
    outcome = always(is_well_treated, () => tuner.tune(setup))
    rows = report.strings_table(setup, outcome).lines()
    verdicts: List<Text> = rows[1..].map(row => row.split_text("  ").last() else panic("no cells"))
    stories = Seen.seen().stories
    expect stories.all(story => not story.was_driven_past)
    for string, story in stories {
      if verdicts[string] != "in tune" { continue }
      expect story.holds > 0 and story.has_dipped and story.last_step > 0 and story.has_rested
    }

    if outcome.halt is none {
      is_warned = report.messages(setup, outcome).any(message => message.contains("minimum"))
      expect is_warned == (Simulated.true_tensions().total() < setup.min_total)
    }

    Ending { halt: outcome.halt, verdicts, holds: stories.map(story => story.holds) }
  }
}

pub fn watch_sagging(setup: Setup, each: [Sag; 6]) -> Ending {
  with Sagging = (Sags { each }), Pegs = (NewStrings {}) { watch(setup) }
}

pub const all_in_tune: List<Text> = List.filled(6, "in tune")

pub fn all_in_tune_but(string: StringIndex, verdict: Str) -> List<Text> {
  strings.map(other => if other == string { verdict } else { "in tune" })
}

pub fn left_alone_but(string: StringIndex, verdict: Str) -> List<Text> {
  strings.map(other => if other == string { verdict } else { "left alone" })
}
