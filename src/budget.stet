// Decides how far each motor may turn in one round. This is where the neck and the strings are kept
// safe, so it counts in whole numbers, and always supposes the worst.
import ./allowances { flex_divisor }
import ./load { Load }

pub type StringIndex = Int where 0 <= it < 6  // 0 is the lowest string.

pub type LoadPerTick = Load where it > 0

// A turn of a tuning key, in hundredths of a degree. A positive one tightens the string.
pub const max_step = 4500
pub type Step = Int where -max_step <= it <= max_step

// The most that one round may add to the neck's load, and also the most that it may take off.
pub const max_swing = 5_000_000

// What the neck's flex can add to a string, in a round in which the others are loosened.
pub const max_spring_back = max_swing / flex_divisor

// Any step of a motor that may be on backward could go toward either end of the range. So that a
// snug range can still be tuned, a round may risk this much toward an end that's nearer than this.
const max_risk = 500_000

pub data Limits {
  min_total: Load,
  max_total: Load,
  breaking: [Load; 6],
  per_tick: [LoadPerTick; 6],
  may_loosen: Bool = true,
}

// Each string's true tension is somewhere from `low` to `high`.
pub data Reading { low: [Load; 6], high: [Load; 6] }

pub type Danger = neck_too_slack | neck_too_tight | near_breaking(StringIndex)

// Steps count in full against their own direction. A loosened string makes no room for a tightened
// one until the next reading, since its motor may be slower, or not move at all.
//
// `rises` and `falls` are the steps as they're commanded. A motor is trusted once it's known to
// turn the right way. Until then, its steps count in the other direction too.
pub type Budget {
  pub readonly limits: Limits,
  pub readonly reading: Reading,
  pub readonly is_trusted: [Bool; 6],
  pub readonly rises: [Load; 6] = [0; 6],
  pub readonly falls: [Load; 6] = [0; 6],
  worst_rises: [Load; 6] = [0; 6],
  worst_falls: [Load; 6] = [0; 6],
}
  claim @rises.sum() == 0 or @reading.high.sum() + @rises.sum() <= @limits.max_total
  claim @falls.sum() == 0 or @reading.low.sum() - @falls.sum() >= @limits.min_total
  claim @falls.sum() == 0 or @limits.may_loosen
  claim @rises.sum() <= max_swing and @falls.sum() <= max_swing
  claim every i in 0..6 {
    @reading.high[i] + @rises[i] + max_spring_back <= @limits.breaking[i]
  }

  claim every i in 0..6 {
    @worst_rises[i] == @rises[i] + (if @is_trusted[i] { 0 } else { @falls[i] })
      and @worst_falls[i] == @falls[i] + (if @is_trusted[i] { 0 } else { @rises[i] })
  }

  claim @worst_rises.sum() <= max_swing and @worst_falls.sum() <= max_swing
  claim @worst_rises.sum() <= max(@limits.max_total - @reading.high.sum(), max_risk)
  claim @worst_falls.sum() <= max(@reading.low.sum() - @limits.min_total, max_risk)
  claim every i in 0..6 { @string_holds(i, 0, 0) }

// Opens a round's budget, or fails if it isn't safe to turn any peg.
pub fn Budget.open(limits: Limits, reading: Reading, is_trusted: [Bool; 6] = [false; 6]) -> Budget {
  claim succeeds
    == (reading.high.sum() >= limits.min_total
      and reading.low.sum() <= limits.max_total
      and every i in 0..6 { reading.high[i] + max_spring_back <= limits.breaking[i] })
  claim if succeeds {
    result.limits == limits
      and result.reading == reading
      and result.is_trusted == is_trusted
      and result.rises.sum() == 0
      and result.falls.sum() == 0
  }

  for i in 0..6 {
    if reading.high[i] + max_spring_back > limits.breaking[i] { fail Danger.near_breaking(i) }
  }

  if reading.high.sum() < limits.min_total { fail Danger.neck_too_slack }
  if reading.low.sum() > limits.max_total { fail Danger.neck_too_tight }
  Budget { limits, reading, is_trusted }
}

// A reading that straddles an end of the safe range leaves no room toward that end.
pub fn Budget.room_to_tighten(self) -> Load {
  max(min(@limits.max_total - @reading.high.sum(), max_swing) - @rises.sum(), 0)
}

pub fn Budget.room_to_loosen(self) -> Load {
  if not @limits.may_loosen { return 0 }
  max(min(@reading.low.sum() - @limits.min_total, max_swing) - @falls.sum(), 0)
}

// What a string may still gain before it's too near breaking for any peg to be turned.
pub fn Budget.room_on(self, string: StringIndex) -> Load {
  @limits.breaking[string] - max_spring_back - @reading.high[string] - @rises[string]
}

// How far a string may end from breaking at worst. It's times `flex_divisor`, to keep the spring
// back whole.
fn Budget.scaled_margin(self, string: StringIndex) -> Int {
  margin = @limits.breaking[string] - @reading.high[string] - @worst_rises[string]
  flex_divisor * margin - (@worst_falls.sum() - @worst_falls[string])
}

// These three are the room that's left if the motors that aren't trusted do their worst.
pub fn Budget.worst_room_up(self) -> Load {
  (@limits.max_total - @reading.high.sum()).clamp(max_risk, max_swing) - @worst_rises.sum()
}

pub fn Budget.worst_room_down(self) -> Load {
  (@reading.low.sum() - @limits.min_total).clamp(max_risk, max_swing) - @worst_falls.sum()
}

// This includes the string's last half pound, or one that's near its limit couldn't be let down.
pub fn Budget.worst_room_on(self, string: StringIndex) -> Load {
  @scaled_margin(string) / flex_divisor
}

// The most that a step may move this string, if it could go up, and if it could go down.
fn Budget.safe_rise(self, string: StringIndex) -> Load {
  claim @could_bear_rise(string, result) and not @could_bear_rise(string, result + 1)

  min(@worst_room_up(), @worst_room_on(string))
}

fn Budget.safe_fall(self, string: StringIndex) -> Load {
  claim @could_bear_fall(string, result) and not @could_bear_fall(string, result + 1)

  var room = @worst_room_down()
  for other in 0..6 {
    if other != string { room = min(room, @scaled_margin(other)) }
  }

  room
}

spec fn Budget.has_room_for(self, string: StringIndex, ticks: Int) -> Bool {
  load = ticks * @limits.per_tick[string]
  @has_room_as_commanded(string, load)
    and (if ticks > 0 or not @is_trusted[string] { @could_bear_rise(string, load.abs()) })
    and (if ticks < 0 or not @is_trusted[string] { @could_bear_fall(string, load.abs()) })
}

spec fn Budget.could_bear_rise(self, string: StringIndex, load: Int) -> Bool {
  total = @worst_rises.sum() + load
  total <= max_swing
    and (total <= max_risk or @reading.high.sum() + total <= @limits.max_total)
    and @string_holds(string, load, 0)
}

spec fn Budget.could_bear_fall(self, string: StringIndex, load: Int) -> Bool {
  total = @worst_falls.sum() + load
  total <= max_swing
    and (total <= max_risk or @reading.low.sum() - total >= @limits.min_total)
    and every i in 0..6 { i == string or @string_holds(i, 0, load) }
}

// Whether a string holds at worst, if it also rises by `rise` and the others fall by `fall`.
spec fn Budget.string_holds(self, string: StringIndex, rise: Int, fall: Int) -> Bool {
  tension = @reading.high[string] + @worst_rises[string] + rise
  10 * tension + @worst_falls.sum() - @worst_falls[string] + fall <= 10 * @limits.breaking[string]
}

spec fn Budget.has_room_as_commanded(self, string: StringIndex, load: Int) -> Bool {
  if load > 0 {
    @reading.high.sum() + @rises.sum() + load <= @limits.max_total
      and @rises.sum() + load <= max_swing
      and @reading.high[string] + @rises[string] + load + max_spring_back
        <= @limits.breaking[string]
  } else {
    @limits.may_loosen
      and @reading.low.sum() - @falls.sum() + load >= @limits.min_total
      and @falls.sum() - load <= max_swing
  }
}

pub spec fn Budget.has_only_spent_since(self, earlier: Budget) -> Bool {
  @limits == earlier.limits
    and @reading == earlier.reading
    and @is_trusted == earlier.is_trusted
    and every i in 0..6 {
      @rises[i] >= earlier.rises[i] and @falls[i] >= earlier.falls[i]
    }
}

pub spec fn Budget.is_charged(self, earlier: Budget, string: StringIndex, step: Step) -> Bool {
  @has_only_spent_since(earlier) and every i in 0..6 {
    load = if i == string { step * @limits.per_tick[i] } else { 0 }
    @rises[i] == earlier.rises[i] + max(load, 0) and @falls[i] == earlier.falls[i] + max(-load, 0)
  }
}

// Returns as much of the wanted step as is safe, and charges it to the budget.
pub fn Budget.take_share(edit self, string: StringIndex, wanted: Step) -> Step {
  // It never turns farther than it was asked to, or the other way.
  claim min(wanted, 0) <= result <= max(wanted, 0)

  // It only holds a motor back if one more tick wouldn't fit.
  claim result == wanted or not (old self).has_room_for(string, result + wanted.sign())

  // The step is charged in full, to its own string, and nothing else changes.
  claim @is_charged(old self, string, result)

  may_rise = wanted > 0 or not @is_trusted[string]
  may_fall = wanted <= 0 or not @is_trusted[string]
  var room = if wanted > 0 { min(@room_to_tighten(), @room_on(string)) } else { @room_to_loosen() }
  if may_rise { room = min(room, @safe_rise(string)) }
  if may_fall { room = min(room, @safe_fall(string)) }

  ticks = min(wanted.abs(), room / @limits.per_tick[string])
  load = ticks * @limits.per_tick[string]
  if wanted > 0 { @rises[string] += load } else { @falls[string] += load }
  if may_rise { @worst_rises[string] += load }
  if may_fall { @worst_falls[string] += load }
  if wanted > 0 { ticks } else { -ticks }
}

// Whether these could be the true tensions when the round began.
pub spec fn Budget.could_start_at(self, start: [Int; 6]) -> Bool {
  every i in 0..6 { @reading.low[i] <= start[i] <= @reading.high[i] }
}

// Whether the motors could have changed the load by this much so far. Each may be anywhere in its
// step, or not have begun.
spec fn Budget.could_have_moved(self, moved: [Int; 6]) -> Bool {
  every i in 0..6 { -@falls[i] <= moved[i] <= @rises[i] }
}

// `flexed[i]` is what the other five strings gain between them as the neck gives way to string i.
// Each goes the opposite way to it, by a tenth of its change at most.
spec fn could_have_flexed(moved: [Int; 6], flexed: [Int; 6]) -> Bool {
  every i in 0..6 { min(-moved[i], 0) <= 2 * flexed[i] <= max(-moved[i], 0) }
}

pub proof fn neck_stays_in_range(
  budget: Budget,
  start: [Int; 6],
  moved: [Int; 6],
  flexed: [Int; 6],
) {
  require budget.could_start_at(start), budget.could_have_moved(moved)
  require could_have_flexed(moved, flexed)
  require budget.limits.min_total <= start.sum() <= budget.limits.max_total

  claim budget.limits.min_total
    <= start.sum() + moved.sum() + flexed.sum()
    <= budget.limits.max_total
  claim -5_000_000 <= moved.sum() + flexed.sum() <= 5_000_000
}

pub proof fn no_string_breaks(budget: Budget, start: [Int; 6], moved: [Int; 6], spring_back: Int) {
  require budget.could_start_at(start), budget.could_have_moved(moved)
  require 10 * spring_back <= budget.falls.sum()

  claim every i in 0..6 {
    start[i] + moved[i] + spring_back <= budget.limits.breaking[i]
  }
}

// The same, if any of the motors that aren't trusted may be on backward.
pub spec fn Budget.could_have_moved_either_way(self, moved: [Int; 6]) -> Bool {
  every i in 0..6 {
    if @is_trusted[i] {
      -@falls[i] <= moved[i] <= @rises[i]
    } else {
      moved[i].abs() <= @rises[i] + @falls[i]
    }
  }
}

// The neck only passes an end that had less than half a pound of room, and then it has moved half a
// pound toward that end at most.
pub proof fn backward_motors_spare_the_neck(
  budget: Budget,
  start: [Int; 6],
  moved: [Int; 6],
  flexed: [Int; 6],
) {
  require budget.could_start_at(start), budget.could_have_moved_either_way(moved)
  require could_have_flexed(moved, flexed)

  claim min(budget.limits.min_total, start.sum() - 500_000)
    <= start.sum() + moved.sum() + flexed.sum()
    <= max(budget.limits.max_total, start.sum() + 500_000)
  claim -5_000_000 <= moved.sum() + flexed.sum() <= 5_000_000
}

pub proof fn backward_motors_break_no_string(
  budget: Budget,
  start: [Int; 6],
  moved: [Int; 6],
  string: StringIndex,
  spring_back: Int,
) {
  require budget.could_start_at(start), budget.could_have_moved_either_way(moved)
  require 10 * spring_back <= loosening_beside(string, moved)

  claim start[string] + moved[string] + spring_back <= budget.limits.breaking[string]

  prove loosening_beside(string, moved) <= budget.worst_falls.sum() - budget.worst_falls[string]
}

// How much the other five pegs have let their strings down between them.
pub spec fn loosening_beside(string: StringIndex, moved: [Int; 6]) -> Int {
  moved.sum(change => max(-change, 0)) - max(-moved[string], 0)
}
