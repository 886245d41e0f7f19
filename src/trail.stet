// Remembers what a string has been through, so that its verdict doesn't rest on the plan.
import ./budget { Step }
import ./mark { Mark }
import ./note { Hertz }
import ./setup { Setup }
import ./stretch
import ./tensions { per_string }

// What came before a string was heard: a round, in which its step may be 0, or a second's wait.
pub type Event = stepped(Step) | waited

pub type Trail {
  pub readonly latest: Hertz? = none,
  pub readonly still_at: Hertz? = none,     // the highest since the last turn of its peg, or wait
  pub readonly held_at: Hertz? = none,      // the highest that it was then left at for a whole wait
  pub readonly lowest: Hertz? = none,       // since it was last at its peak, or commanded to loosen
  pub readonly before_rest: Hertz? = none,  // if the last event was a wait
  pub readonly has_play: Bool = false,      // whether its peg's last turn was to loosen
  pub readonly mark: Mark? = none,
  history: ProofOnly<List<Entry>> = proof_only([]),
}
  claim @latest == @history.last()?.heard
  claim if @still_at is some(pitch) {
    any at in 0..@history.size { is_still_from(@history, at, @history.size, pitch) }
  }
  claim if @held_at is some(pitch) { was_held_at(@history, pitch) }
  claim if @lowest is some(pitch) { was_heard_since_peak_or_loosening(@history, pitch) }
  claim if @before_rest is some(pitch) { ends_with_rest_from(@history, pitch) }

data Entry { event: Event, heard: Hertz, is_peak: Bool }

// Whether this pitch was heard at `from`, and the peg wasn't turned between then and `to`.
spec fn is_still_from(history: [Entry], from: Int, to: Int, pitch: Hertz) -> Bool {
  0 <= from < to <= history.size
    and history[from].heard == pitch
    and every at in from + 1..to { history[at].event is :stepped(0) }
}

spec fn was_held_at(history: [Entry], pitch: Hertz) -> Bool {
  any wait in 0..history.size {
    history[wait].event is :waited and any at in 0..wait { is_still_from(history, at, wait, pitch) }
  }
}

spec fn was_heard_since_peak_or_loosening(history: [Entry], pitch: Hertz) -> Bool {
  any at in 0..history.size {
    history[at].heard == pitch and every later in at + 1..history.size {
      not history[later].is_peak and not (history[later].event is :stepped(step) and step < 0)
    }
  }
}

spec fn ends_with_rest_from(history: [Entry], pitch: Hertz) -> Bool {
  history.size >= 2
    and history[history.size - 1].event is :waited
    and history[history.size - 2].heard == pitch
}

pub fn Trail.new() -> Trail {
  claim result.history.is_empty()

  Trail {}
}

pub fn Trail.pitch(self) -> Hertz { @latest else panic("a trail begins before any peg turns") }

pub fn pitches(trails: [Trail; 6]) -> [Hertz; 6] { per_string(string => trails[string].pitch()) }

pub fn Trail.peg_mark(self) -> Mark { @mark else panic("a trail begins before any peg turns") }

fn Trail.after(self, event: Event, heard: Hertz, is_peak: Bool) -> Trail {
  claim identical(result.history, @history + [Entry { event, heard, is_peak }])

  step = if event is :stepped(ticks) { ticks } else { 0 }
  earlier_lowest = if is_peak or step < 0 { none } else { @lowest }
  Trail {
    latest: heard,
    still_at: if event is :stepped(0) { higher(@still_at, heard) } else { heard },
    held_at: if event is :waited { higher(@held_at, @still_at) } else { @held_at },
    lowest: if earlier_lowest is some(pitch) and pitch < heard { pitch } else { heard },
    before_rest: if event is :waited { @latest } else { none },
    has_play: if step == 0 { @has_play } else { step < 0 },
    mark: if @mark is some(earlier) { earlier.after(step, heard) } else { Mark { pitch: heard } },
    history: proof_only(@history + [Entry { event, heard, is_peak }]),
  }
}

pub fn extend(
  setup: Setup,
  trails: [Trail; 6],
  events: [Event; 6],
  heard: [Hertz; 6],
) -> [Trail; 6] {
  claim every i in 0..6 {
    identical(
      result[i].history,
      trails[i].history + [
        Entry { event: events[i], heard: heard[i], is_peak: stretch.is_peak(setup, i, heard[i]) },
      ],
    )
  }

  per_string(i => trails[i].after(events[i], heard[i], stretch.is_peak(setup, i, heard[i])))
}

fn higher(one: Hertz?, other: Hertz?) -> Hertz? {
  if one is some(pitch) and not (other is some(rival) and rival > pitch) { one } else { other }
}
