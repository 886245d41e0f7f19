// Judges a restring by its commands and answers alone.
import sim
import ../budget { Step, StringIndex }
import ../note { Hertz }
import ../pegs { Pegs }
import ../report
import ../setup { Setup }
import ../simulator { Simulated }
import ../stretch
import ../tensions { strings }
import ../tuner { Halt }
import ./faults { NewStrings, Sag, Sagging, Sags }
import ./simulated { is_unharmed }

// What one string has done to earn its verdict. It shares nothing with the tuner's own trails.
data Story {
  heard_at: MonotonicTime? = none,
  has_rested: Bool = false,           // whether the last thing that it went through was a wait
  is_still_since_peak: Bool = false,  // if so, the next wait is a hold for it
  holds: Int = 0,
  has_dipped: Bool = false,  // since it was last at its peak, or loosened
  last_step: Step = 0,
}

fn Story.see_turn(edit self, step: Step) {
  @has_rested = false
  @is_still_since_peak = false
  @has_dipped = @has_dipped and step > 0
  @last_step = step
}

// A wait only shows as a second in which the string isn't heard.
fn Story.hear(edit self, now: MonotonicTime, is_at_peak: Bool, is_at_dip: Bool) {
  @has_rested = @heard_at is some(earlier) and now - earlier >= 1s
  @heard_at = now
  if @has_rested and @is_still_since_peak {
    @holds += 1
    @is_still_since_peak = false
  }

  if is_at_peak {
    @is_still_since_peak = true
    @has_dipped = false
  }

  if is_at_dip { @has_dipped = true }
}

// How far a string has come in its current try. Being as flat as its dip only counts after a hold,
// since a fresh string starts far below that, and still has to rise to its peak.
type Stage = begun | held | dipped

// What it takes to know how high a peg may drive its string.
data Attempt {
  stage: Stage = :begun,
  is_hold_next: Bool = false,       // whether any peg has brought its string to a peak since a wait
  is_just_tightened: Bool = false,  // if so, its own peg is to blame for the next pitch
}

// A string that's off its note after a rest, and not a hold, may begin another try.
fn Attempt.end_wait(edit self, was_held: Bool, is_off_note: Bool) {
  if is_off_note and not @is_hold_next { @stage = :begun }
  if was_held and @stage is :begun { @stage = :held }
  @is_hold_next = false
}

data Onlooker {
  setup: Setup,
  stories: [Story; 6] = [Story {}; 6],
  attempts: [Attempt; 6] = [Attempt {}; 6],
  has_been_in_range: Bool = false,
  was_loosened_early: Bool = false,
  was_unlisted_turned: Bool = false,
  was_any_driven_past: Bool = false,  // its peak, or its note when coming up from its dip
}

fn Onlooker.see_turn(edit self, string: StringIndex, step: Step) {
  if step < 0 and not @has_been_in_range { @was_loosened_early = true }
  if @setup.only is some(listed) and not listed.is_listed[string] { @was_unlisted_turned = true }
  @stories[string].see_turn(step)
  @attempts[string].is_just_tightened = step > 0
}

fn Onlooker.hear(edit self, string: StringIndex, pitch: Hertz, now: MonotonicTime) {
  cents = 1200.0 * (pitch / @setup.tuning.notes[string].pitch()).log2()
  is_at_peak = cents >= @peak(string) - 3.0
  is_at_dip = cents <= -@setup.tolerance - 7.0

  was_tightened = replace(edit @attempts[string].is_just_tightened, false)
  if was_tightened and cents > @ceiling(string) + 0.05 { @was_any_driven_past = true }

  edit story = @stories[string]
  earlier_holds = story.holds
  story.hear(now, is_at_peak, is_at_dip)

  edit attempt = @attempts[string]
  if story.has_rested {
    attempt.end_wait(
      was_held: story.holds > earlier_holds,
      is_off_note: cents.abs() > @setup.tolerance,
    )
  }

  if is_at_dip and attempt.stage is :held { attempt.stage = :dipped }
  if was_tightened and is_at_peak {
    for edit each in @attempts { each.is_hold_next = true }
  }
}

fn Onlooker.peak(self, string: StringIndex) -> F64 {
  if @setup.is_left_alone(string) { F64.infinity() } else { F64(stretch.peak(@setup, string)) }
}

// The most cents sharp that a string's own peg may take it now.
fn Onlooker.ceiling(self, string: StringIndex) -> F64 {
  is_from_dip = @attempts[string].stage is :dipped and @stories[string].has_dipped
  if is_from_dip { 0.0 } else { @peak(string) }
}

// The neck has only been heard once all six strings have.
fn Onlooker.see_neck(edit self, pounds: F64) {
  is_heard = @stories.all(story => story.heard_at == @stories[0].heard_at)
  if is_heard and pounds >= @setup.min_total { @has_been_in_range = true }
}

fn Onlooker.seen(self) -> Onlooker { self }

shared port Seen = Onlooker { see_turn, hear, see_neck, seen }

type Watched {}

Watched is Pegs {
  fn turn(self, string: StringIndex, step: Step) -> Pegs.turn {
    Seen.see_turn(string, step)
    Pegs.turn(string, step)
  }

  fn listen(self, string: StringIndex) -> Pegs.listen {
    :heard(pitch) = Pegs.listen(string) else return :silent
    Seen.hear(string, pitch, Clock.monotonic())
    Seen.see_neck(Simulated.true_tensions().total())
    :heard(pitch)
  }
}

fn is_well_treated() -> Bool {
  seen = Seen.seen()
  is_unharmed(seen.setup, has_minimum: seen.has_been_in_range)
    and not seen.was_loosened_early
    and not seen.was_unlisted_turned
}

pub data Ending { halt: Halt?, verdicts: List<Text>, holds: List<Int> }

// Fails the test if the guitar is harmed, a string is called in tune that hasn't earned it, or the
// neck is left under its minimum with no message.
pub fn watch(setup: Setup) -> Ending {
  sim.set_max_delay(0ms)
  with Seen = (Onlooker { setup }), Pegs = (Watched {}) {
    outcome = always(is_well_treated, () => tuner.tune(setup))
    rows = report.strings_table(setup, outcome).lines()
    verdicts: List<Text> = rows[1..].map(row => row.split_text("  ").last() else panic("no cells"))
    stories = Seen.seen().stories
    expect not Seen.seen().was_any_driven_past
    for string, story in stories {
      if verdicts[string] != "in tune" { continue }
      expect story.holds > 0 and story.has_dipped and story.last_step > 0 and story.has_rested
    }

    if outcome.halt is none {
      is_warned = report.messages(setup, outcome).any(message => message.contains("minimum"))
      expect is_warned == (Simulated.true_tensions().total() < setup.min_total)
    }

    Ending { halt: outcome.halt, verdicts, holds: stories.map(story => story.holds) }
  }
}

pub fn watch_sagging(setup: Setup, each: [Sag; 6]) -> Ending {
  with Sagging = (Sags { each }), Pegs = (NewStrings {}) { watch(setup) }
}

pub const all_in_tune: List<Text> = List.filled(6, "in tune")

pub fn all_in_tune_but(string: StringIndex, verdict: Str) -> List<Text> {
  strings.map(other => if other == string { verdict } else { "in tune" })
}

pub fn left_alone_but(string: StringIndex, verdict: Str) -> List<Text> {
  strings.map(other => if other == string { verdict } else { "left alone" })
}
