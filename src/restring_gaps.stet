// Works out a restring's gaps in two stages. `gaps_for_move` says how far each string should go in
// the whole move, and `take_up_in_round` says which of them may go in this round.
part of restring

// The farthest that a string goes flat to make room for another's peak.
const lowest_cents = -100.0

// About what a neck loses when every string sags in a round.
const sag_pounds = 0.5

// A step is no bigger than the neck's room, so with less than this, a peg that has to change
// direction can spend whole passes on its backlash.
const least_room_pounds = 0.1

// Each string either has its turn, or waits and makes way for those that do.
fn Restring.gaps_for_move(self, now: Standing, is_stalled: [Bool; 6]) -> Tensions {
  in_turn = Tensions.of(string => if is_stalled[string] { 0.0 } else { @gap_in_turn(now, string) })
  waiting =
    strings.filter(i => not is_stalled[i] and @stages[i] is not :rising | :dipping | :left_alone)
  out_of_turn = worth_a_step(@setup, @gaps_out_of_turn(now, in_turn.total(), waiting))
  leave_room_for_sag(now, in_turn + out_of_turn)
}

fn Restring.gap_in_turn(self, now: Standing, string: StringIndex) -> F64 {
  match @stages[string] {
    :rising => now.gap_to_peak(string)
    :dipping => now.gap_to_dip(string)
    :settling | :stuck if @move is :settle => now.gap_to_note(string)
    else => 0.0
  }
}

// How the waiting strings should move, while the others change the neck's load by this much.
fn Restring.gaps_out_of_turn(self, now: Standing, change: F64, waiting: [StringIndex]) -> Tensions {
  spare = now.room_above() - change
  match @move {
    :raise if spare >= 0.0 => @rise_beside_peaks(now, change, spare, waiting)
    :raise if change > 0.0 => fall_for_peaks(now, -spare, waiting)
    :lower if change < 0.0 => rise_for_dips(now, change, waiting)
    else => Tensions.of(_ => 0.0)
  }
}

// The strings that are due use any spare room to come up to their notes, so the neck is loaded
// evenly. The others only come up if the neck could otherwise sag under its minimum in the hold.
fn Restring.rise_beside_peaks(
  self,
  now: Standing,
  change: F64,
  spare: F64,
  waiting: [StringIndex],
) -> Tensions {
  due = waiting.filter(string => @stages[string] is :due)
  others = waiting.filter(string => @stages[string] is not :due)
  rises = share_out(spare, now.to_notes(due))
  for_hold = max_sag * now.load() + stretch.spare_pounds - now.room_below() - change
  rises + share_out(min(for_hold, spare) - rises.total(), now.to_notes(others))
}

// The waiting strings go flat by the load that the peaks would put over the neck's maximum.
fn fall_for_peaks(now: Standing, excess: F64, waiting: [StringIndex]) -> Tensions {
  most = Tensions.of_some(waiting, string => max(-now.gap_to(string, lowest_cents), 0.0))
  return -share_out(excess, most)
}

// The waiting strings come up toward their notes, until the dips leave a pound over the minimum.
fn rise_for_dips(now: Standing, change: F64, waiting: [StringIndex]) -> Tensions {
  share_out(stretch.spare_pounds - now.room_below() - change, now.to_notes(waiting))
}

// A waiting string isn't turned for less than half of what a pickup may be wrong by.
fn worth_a_step(setup: Setup, gaps: Tensions) -> Tensions {
  least = setup.target() * (reading_error / 2.0)
  Tensions.of(i => if gaps.pounds[i].abs() < least.pounds[i] { 0.0 } else { gaps.pounds[i] })
}

// While any string is still coming up, the others leave room above the minimum for sag.
fn leave_room_for_sag(now: Standing, gaps: Tensions) -> Tensions {
  losses = Tensions.of(string => max(-gaps.pounds[string], 0.0))
  gains = gaps + losses
  if gains.total() == 0.0 { return gaps }
  gains - share_out(now.room_below() - sag_pounds, losses)
}

// Shares out this many pounds in proportion to the limits, as far as they go.
fn share_out(total: F64, limits: Tensions) -> Tensions {
  limits * pace.total_fraction_within(limits, max(total, 0.0))
}

// Any string may rise at once, but a loosening may have to wait: for the neck to have room, or for
// a string that the spring back would crowd. That one gives way first, even out of its turn.
fn Restring.take_up_in_round(
  self,
  now: Standing,
  budget: Budget,
  gaps: Tensions,
  is_stalled: [Bool; 6],
) -> Tensions {
  ready = Tensions.of(string => {
    gap = gaps.pounds[string]
    if must_wait_for_room(budget, now.trails[string], gap) { 0.0 } else { gap }
  })

  if ready.pounds.all(gap => gap >= 0.0) { return ready }
  movable = strings.filter(i => not is_stalled[i] and @stages[i] is not :rising | :left_alone)
  giving_way = Tensions.of_some(movable, i => min(ready.pounds[i], now.gap_to(i, 0.0)))
  pace.put_crowded_first(budget, giving_way, ready)
}

// No peg begins to loosen for the last of the neck's room, unless that would close its gap.
fn must_wait_for_room(budget: Budget, trail: Trail, gap: F64) -> Bool {
  not trail.has_play and pounds(budget.room_to_loosen()) < min(least_room_pounds, -gap)
}
