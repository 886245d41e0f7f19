// Remembers what a string has been through, so that its verdict doesn't rest on the plan.
import ./budget { Step }
import ./note { Hertz }
import ./tensions { per_string }

// What came before a string was heard: a round, in which its step may be 0, or a second's wait.
pub type Event = stepped(Step) | waited

pub type Trail {
  pub readonly latest: Hertz? = none,
  pub readonly still_at: Hertz? = none,     // the highest since the last turn of its peg, or wait
  pub readonly held_at: Hertz? = none,      // the highest that it was then left at for a whole wait
  pub readonly lowest: Hertz? = none,       // since its peg was last commanded to loosen
  pub readonly before_rest: Hertz? = none,  // if the last event was a wait
  pub readonly has_play: Bool = false,      // whether its peg's last turn was to loosen
}

pub fn Trail.new() -> Trail { Trail {} }

pub fn Trail.pitch(self) -> Hertz { @latest else panic("a trail begins before any peg turns") }

fn Trail.after(self, event: Event, heard: Hertz) -> Trail {
  lowest = if @lowest is some(pitch) and pitch < heard { pitch } else { heard }
  next = Trail { ..self, latest: heard, still_at: heard, lowest, before_rest: none }
  match event {
    :waited => Trail { ..next, held_at: higher(@held_at, @still_at), before_rest: @latest }
    :stepped(step) if step < 0 => Trail { ..next, lowest: heard, has_play: true }
    :stepped(step) if step > 0 => Trail { ..next, has_play: false }
    :stepped(_) => Trail { ..next, still_at: higher(@still_at, heard) }
  }
}

pub fn extend(trails: [Trail; 6], events: [Event; 6], heard: [Hertz; 6]) -> [Trail; 6] {
  per_string(string => trails[string].after(events[string], heard[string]))
}

fn higher(one: Hertz?, other: Hertz?) -> Hertz? {
  if one is some(pitch) and not (other is some(rival) and rival > pitch) { one } else { other }
}
