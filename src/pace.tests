import ./budget { Limits, Reading }

// Six strings at 15 lb, where 1,000 ticks make a pound.
fn budget_between(
  min_pounds: Int,
  max_pounds: Int,
  breaking: [Load; 6] = [100_000_000; 6],
  is_trusted: [Bool; 6] = [true; 6],
) -> Budget {
  limits = Limits {
    min_total: min_pounds * 1_000_000,
    max_total: max_pounds * 1_000_000,
    breaking,
    per_tick: [1000; 6],
  }

  Budget.open(limits, Reading { low: [15_000_000; 6], high: [15_000_000; 6] }, is_trusted)
}

test "strings share the room in proportion to how far they have to go" {
  gaps = Tensions { pounds: [4.0, 2.0, 1.0, 1.0, 0.0, 0.0] }
  expect propose_steps(budget_between(0, 92), gaps) == [1000, 500, 250, 250, 0, 0]
}

test "at the top of the range, the strings that come down go first" {
  gaps = Tensions { pounds: [2.0, -2.0, 0.0, 0.0, 0.0, 0.0] }
  expect propose_steps(budget_between(0, 90), gaps) == [0, -2000, 0, 0, 0, 0]
}

test "the others wait for a string that needs more than its motor's longest step" {
  gaps = Tensions { pounds: [9.0, 0.5, 0.0, 0.0, 0.0, 0.0] }
  expect propose_steps(budget_between(0, 200), gaps) == [4500, 250, 0, 0, 0, 0]
}

test "strings on their notes only move to make room that the others need" {
  gaps = Tensions { pounds: [-0.25, 0.25, 0.0, 0.0, 0.0, 1.5] }
  is_on_note = [true, true, true, true, true, false]
  expect gaps_to_close(budget_between(0, 92), gaps, is_on_note).pounds[..2] == [0.0, 0.0]
  expect gaps_to_close(budget_between(0, 91), gaps, is_on_note).pounds[..2] == [-0.25, 0.0]
  expect gaps_to_close(budget_between(89, 200), -gaps, is_on_note).pounds[..2] == [0.25, 0.0]
  expect gaps_to_close(budget_between(0, 200), gaps * 4.0, is_on_note).pounds[..2] == [0.0, 0.0]
}

// The top two strings have 0.5 and 0.25 lb of room.
fn near_limits() -> Budget {
  budget_between(0, 200, [
    100_000_000, 100_000_000, 100_000_000, 100_000_000, 16_000_000, 15_750_000,
  ])
}

test "the others only come down by what springs back into half of a string's room" {
  gaps = Tensions { pounds: [-2.0, -2.0, 0.0, 0.0, 0.0, 0.0] }
  expect propose_steps(near_limits(), gaps) == [-625, -625, 0, 0, 0, 0]
}

test "a string's own room doesn't slow it on the way down" {
  gaps = Tensions { pounds: [0.0, 0.0, 0.0, 0.0, 0.0, -2.0] }
  expect propose_steps(near_limits(), gaps) == [0, 0, 0, 0, 0, -2000]
}

test "the most crowded string comes down by itself, even from its note, while others may rise" {
  gaps = Tensions { pounds: [-2.0, 1.0, 0.0, 0.0, -1.0, -0.3] }
  is_on_note = [false, false, true, true, false, each(false, true)]
  expect gaps_to_close(near_limits(), gaps, is_on_note).pounds == [0.0, 1.0, 0.0, 0.0, 0.0, -0.3]
}

test "a string isn't crowded if it's nearer to its note, or has a pound of room" {
  gaps = Tensions { pounds: [-2.0, 1.0, 0.0, 0.0, -0.4, -0.2] }
  expect gaps_to_close(near_limits(), gaps, [false; 6]) == gaps
  expect gaps_to_close(budget_between(0, 200, [16_500_000; 6]), gaps, [false; 6]) == gaps
}

test "steps are shortened alike, and only if a backward motor could do harm with them" {
  steps: [Step; 6] = [-1000, -500, -500, 0, 0, 0]
  expect hedge_steps(budget_between(0, 90), steps) == steps
  expect hedge_steps(budget_between(0, 92, is_trusted: [false; 6]), steps) == steps
  expect hedge_steps(budget_between(0, 90, is_trusted: [false; 6]), steps)
    == [-250, -125, -125, 0, 0, 0]
}

test "a tightening step leaves room for the spring back from the strings that are let down" {
  headroom: [Load; 6] = [1_000_000, 1_000_000, 100_000, 0, 0, 0]
  expect stop_short(budget_between(0, 200), [1000, 500, 100, 0, -1500, -500], headroom)
    == [800, 500, 0, 0, -1500, -500]
}

type Millipounds = Int where -20_000 <= it <= 20_000

test "no step passes its note, and the budget grants them all" (
  gaps: [Millipounds; 6],
  below: u8,
  above: u8,
) {
  var budget = budget_between(90 - Int(below) % 8, 90 + Int(above) % 8)
  steps = propose_steps(budget, Tensions.of(string => F64(gaps[string]) / 1000.0))
  for string, step in steps {
    expect min(gaps[string], 0) <= step <= max(gaps[string], 0)
    expect budget.take_share(string, step) == step
  }
}

test "the budget grants all the hedged steps, whichever motors it trusts" (
  gaps: [Millipounds; 6],
  below: u8,
  above: u8,
  spare: [u8; 6],
  is_trusted: [Bool; 6],
) {
  breaking: [Load; 6] =
    per_string(i => 15_500_000 + 20_000 * Int(spare[i]) + 1000 * max(gaps[i], 0))
  var budget = budget_between(90 - Int(below) % 8, 90 + Int(above) % 8, breaking, is_trusted)
  proposed = propose_steps(budget, Tensions.of(string => F64(gaps[string]) / 1000.0))
  for string, step in hedge_steps(budget, proposed) {
    expect min(proposed[string], 0) <= step <= max(proposed[string], 0)
    expect budget.take_share(string, step) == step
  }
}
