import ./guitars { electric }
import ./note { Hertz }
import ./opening { open_budget }

// Takes these steps on a guitar in standard tuning, whose strings then move by this many cents.
fn round_of(steps: [budget.Step; 6], cents: [F64; 6]) -> (Budget, Reading) {
  pitches = electric().tuning.pitches()
  var spent = open_budget(electric(), pitches)
  for string, step in steps { _ = spent.take_share(string, step) }
  heard: [Hertz; 6] = per_string(i => pitches[i] * F64(2.0).pow(cents[i] / 1200.0))
  (spent, opening.reading(electric(), heard))
}

fn lowest_after(steps: [budget.Step; 6], cents: [F64; 6]) -> Direction {
  (spent, after) = round_of(steps, cents)
  direction(spent, after, 0)
}

test "a lone motor is known once its string has moved by more than five cents" {
  way = each(1, -1)
  (cents, known) =
    each((6.0, Direction.right_way), (5.0, :unknown), (-5.0, :unknown), (-6.0, :wrong_way))
  expect lowest_after([500 * way, 0, 0, 0, 0, 0], [cents * F64(way), 0.0, 0.0, 0.0, 0.0, 0.0])
    == known
}

test "a motor that wasn't turned stays unknown" {
  expect lowest_after([0; 6], [each(50.0, -50.0), 0.0, 0.0, 0.0, 0.0, 0.0]) is :unknown
}

test "six motors that go the same way are known at once" {
  expect lowest_after([500; 6], [6.0; 6]) is :right_way
  expect lowest_after([500; 6], [-6.0; 6]) is :wrong_way
}

test "a motor gets no credit for the spring back from others, even from backward ones" {
  others = each(800, -800)
  steps: [budget.Step; 6] = [500, others, others, others, others, others]
  expect lowest_after(steps, [15.0, -18.0, -18.0, -18.0, -18.0, -18.0]) is :unknown
  expect lowest_after(steps, [25.0, -18.0, -18.0, -18.0, -18.0, -18.0]) is :right_way
}
