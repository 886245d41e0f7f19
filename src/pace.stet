// Proposes each round's steps, so that the strings arrive together. The budget has the last word.
import ./allowances { flex_divisor }
import ./budget { Budget, Step, StringIndex, max_spring_back, max_step, max_swing }
import ./load { Load, pounds }
import ./tensions { Tensions, per_string, strings }

// Chooses which gaps to close in this round, and gives the rest as 0. While a string is crowded, no
// other is let down, since the neck's spring back would drag it nearer to its limit.
pub fn gaps_to_close(budget: Budget, gaps: Tensions, is_on_note: [Bool; 6]) -> Tensions {
  put_crowded_first(budget, gaps, needed_gaps(budget, gaps, is_on_note))
}

// Returns the needed gaps, unless a string is crowded by its own one in `gaps`.
pub fn put_crowded_first(budget: Budget, gaps: Tensions, needed: Tensions) -> Tensions {
  crowded = most_crowded(budget, gaps) else return needed
  Tensions.of(string => {
    if string == crowded { gaps.pounds[string] } else { max(needed.pounds[string], 0.0) }
  })
}

// A string that's on its note isn't turned, unless it's taking up room that the others need.
fn needed_gaps(budget: Budget, gaps: Tensions, is_on_note: [Bool; 6]) -> Tensions {
  net_gain = strings.sum(string => if is_on_note[string] { 0.0 } else { gaps.pounds[string] })
  sharp_must_yield = is_past_range(net_gain, budget.room_to_tighten())
  flat_must_yield = is_past_range(-net_gain, budget.room_to_loosen())
  Tensions.of(string => {
    gap = gaps.pounds[string]
    must_yield = if gap < 0.0 { sharp_must_yield } else { flat_must_yield }
    if is_on_note[string] and not must_yield { 0.0 } else { gap }
  })
}

// A round only has less room than a full swing when the neck is near the end of its range.
fn is_past_range(change: F64, room: Load) -> Bool { room < max_swing and change > pounds(room) }

// A string is crowded if it's sharp by more than the room that it has left, and a full round's
// spring back could use over half of that room.
fn most_crowded(budget: Budget, gaps: Tensions) -> StringIndex? {
  strings
    .filter(string => {
      room = budget.room_on(string)
      pounds(room) < -gaps.pounds[string] and room < 2 * max_spring_back
    })
    .min_by(string => budget.room_on(string))
}

// `gaps` is how much tension each string has yet to gain, or to lose if it's negative.
//
// The strings that go the same way each ask for the same fraction of their gap. A step is sized as
// if the peg had its greatest possible effect, so it falls short of the note and never passes it.
pub fn propose_steps(budget: Budget, gaps: Tensions) -> [Step; 6] {
  per_tick = Tensions.of(string => pounds(budget.limits.per_tick[string]))
  reach = per_tick * F64(max_step)
  to_gain = Tensions.of(string => max(gaps.pounds[string], 0.0))
  to_lose = to_gain - gaps
  gains = scale_to_fit(to_gain, pounds(budget.room_to_tighten()), reach)
  losses = scale_to_fit(to_lose, pounds(budget.room_to_loosen()), reach)

  // The neck's spring back may only use half of a string's room, so it never uses it all up.
  room_left = Tensions.of(string => max(pounds(budget.room_on(string)) - gains.pounds[string], 0.0))
  shares = gains - losses * fraction_within(losses.flex_from_others(), room_left / 2.0)

  per_string(string => {
    ticks = shares.pounds[string] / per_tick.pounds[string]
    ticks.to_int(-max_step, max_step) else panic("a share is within one step's reach")
  })
}

// Shortens all the steps alike, until they're safe whichever way the untrusted motors turn.
pub fn hedge_steps(budget: Budget, steps: [Step; 6]) -> [Step; 6] {
  sizes = Tensions.of(string => pounds(steps[string].abs() * budget.limits.per_tick[string]))
  rises =
    Tensions.of(i => if budget.is_trusted[i] and steps[i] < 0 { 0.0 } else { sizes.pounds[i] })
  falls =
    Tensions.of(i => if budget.is_trusted[i] and steps[i] > 0 { 0.0 } else { sizes.pounds[i] })
  for_neck = min(
    total_fraction_within(rises, pounds(budget.worst_room_up())),
    total_fraction_within(falls, pounds(budget.worst_room_down())),
  )

  room_on = Tensions.of(string => pounds(budget.worst_room_on(string)))
  fraction = min(for_neck, fraction_within(rises + falls.flex_from_others(), room_on))
  per_string(string => {
    ticks = F64(steps[string]) * fraction
    ticks.to_int(-max_step, max_step) else panic("a step only gets shorter")
  })
}

// Shortens each tightening step until its string gains no more than its headroom, even if the neck
// springs back from the strings that are let down in the same round.
pub fn stop_short(budget: Budget, steps: [Step; 6], headroom: [Load; 6]) -> [Step; 6] {
  claim every i in 0..6 { min(steps[i], 0) <= result[i] <= steps[i] }
  claim every i in 0..6 { stops_within(budget, result, i, headroom[i]) }

  per_tick = budget.limits.per_tick
  falls: [Int; 6] = per_string(string => max(-steps[string], 0) * per_tick[string])
  spring_back = falls.sum().ceil_div(flex_divisor)
  per_string(
    string => min(steps[string], max(headroom[string] - spring_back, 0) / per_tick[string])
  )
}

// Whether a string isn't tightened, or else gains this much at most from its step and the neck.
pub spec fn stops_within(
  budget: Budget,
  steps: [Step; 6],
  string: StringIndex,
  headroom: Int,
) -> Bool {
  per_tick = budget.limits.per_tick
  falls = strings.sum(i => max(-steps[i], 0) * per_tick[i])
  steps[string] <= 0 or 10 * steps[string] * per_tick[string] + falls <= 10 * headroom
}

// Shrinks the gaps alike, until their total fits the room and each is within its motor's reach.
fn scale_to_fit(gaps: Tensions, room: F64, reach: Tensions) -> Tensions {
  gaps * min(total_fraction_within(gaps, room), fraction_within(gaps, reach))
}

pub fn total_fraction_within(amounts: Tensions, room: F64) -> F64 {
  if amounts.total() > room { room / amounts.total() } else { 1.0 }
}

// The greatest fraction of these amounts, up to all of them, that leaves each within its own limit.
fn fraction_within(amounts: Tensions, limits: Tensions) -> F64 {
  var fraction = 1.0
  for string, amount in amounts.pounds {
    if amount * fraction > limits.pounds[string] { fraction = limits.pounds[string] / amount }
  }

  fraction
}
