// The terms of the tuner's claims and invariants. None of this runs.
part of tuner

spec fn has_listened_since_last_round() -> Bool {
  after round.turn_pegs(_, _) returned _ { round.listen_to_all returned _ }
}

spec fn has_begun() -> Bool { round.turn_pegs called or round.wait called }

spec fn has_first_heard_none_too_flat(setup: Setup) -> Bool {
  round.listen_to_all.calls.size == 1
    and last round.listen_to_all() returned pitches
    and every i in 0..6 {
      pitches[i] is some(pitch) and not is_too_flat(setup, i, pitch)
    }
}

spec fn is_too_flat(setup: Setup, string: StringIndex, pitch: Hertz) -> Bool {
  setup.tuning.notes[string].cents_off(pitch) < -650.0
    and not (setup.slack is some(slack) and slack.is_listed[string])
}

spec fn ends_with_last_pitches(outcome: Outcome) -> Bool {
  has_listened_since_last_round()
    and last round.listen_to_all() returned pitches
    and identical(pitches, outcome.pitches)
}

spec fn is_budget_for(setup: Setup, budget: Budget, pitches: [Hertz?; 6]) -> Bool {
  every i in 0..6 {
    pitches[i] is some(pitch) and opening.is_budget_for(setup, budget, i, pitch)
  }
}

// Whether every string was heard each time, and every round's steps were confirmed and then found
// to have done nothing surprising.
spec fn has_all_gone_well() -> Bool {
  (every round.listen_to_all() returned pitches {
    every i in 0..6 { pitches[i] is not none }
  })
    and (every round.turn_pegs(_, _) returned turned { turned.unconfirmed is none })
    and (after round.turn_pegs(_, _) returned _ { surprise.find_surprise returned none })
    and (every surprise.find_surprise(_, _, _) returned string { string is none })
    and (after round.turn_pegs(_, _) returned _ { direction.find_backward returned none })
}

// Whether every wait lasted its full time, and no string was then found to have changed by
// surprise.
spec fn have_waits_gone_well() -> Bool {
  (every round.wait() returned was_whole { was_whole })
    and (after round.wait() returned _ { surprise.find_surprise_in_wait returned none })
}

spec fn Tuner.has_kept_track_since(self, start: Tuner) -> Bool {
  identical(@setup, start.setup)
    and are_latest(@pitches, start.pitches)
    and is_latest_trust(@is_trusted, start.is_trusted)
    and are_latest_trails(@trails, start.trails)
    and @is_coming_up == (start.is_coming_up and not has_reached_minimum())
}

// Whether these are the last pitches that this call heard, or else the ones that it began with.
spec fn are_latest(pitches: [Hertz?; 6], at_start: [Hertz?; 6]) -> Bool {
  if round.listen_to_all called {
    last round.listen_to_all() returned heard and identical(heard, pitches)
  } else {
    identical(at_start, pitches)
  }
}

spec fn is_latest_trust(is_trusted: [Bool; 6], at_start: [Bool; 6]) -> Bool {
  if direction.trusted_after called {
    last direction.trusted_after(_, _) returned judged and judged == is_trusted
  } else {
    at_start == is_trusted
  }
}

spec fn has_reached_minimum() -> Bool { Setup.is_under_minimum returned false }

spec fn has_weighed_neck() -> Bool {
  after round.listen_to_all() returned _ { Setup.is_under_minimum returned _ }
}

spec fn was_last_heard(heard: [Hertz; 6]) -> Bool {
  has_listened_since_last_round()
    and last round.listen_to_all() returned pitches
    and are_all_heard_as(pitches, heard)
}

spec fn are_all_heard_as(pitches: [Hertz?; 6], heard: [Hertz; 6]) -> Bool {
  every i in 0..6 { pitches[i] is some(pitch) and identical(pitch, heard[i]) }
}

spec fn are_latest_trails(trails: [Trail; 6], at_start: [Trail; 6]) -> Bool {
  if trail.extend called {
    last trail.extend(_, _, _, _) returned extended and identical(extended, trails)
  } else {
    identical(at_start, trails)
  }
}

spec fn are_trails_up_to_date() -> Bool {
  are_rounds_in_trails() and after round.wait() returned _ { trail.extend returned _ }
}

spec fn are_rounds_in_trails() -> Bool {
  after round.turn_pegs(_, _) returned _ { trail.extend returned _ }
}

// Whether these events are what has happened since the trails were last extended.
spec fn is_news(events: [Event; 6]) -> Bool {
  if not has_begun() {
    events == [:stepped(0); 6]
  } else if events == [:waited; 6] {
    (after trail.extend(_, _, _, _) returned _ { round.wait returned true })
      and (after round.wait() returned _ { round.listen_to_all returned _ })
  } else {
    (after trail.extend(_, _, _, _) returned _ { round.turn_pegs returned _ })
      and last round.turn_pegs(_, _) returned turned
      and every i in 0..6 { events[i] == :stepped(turned.steps[i]) }
  }
}
