const pound = 1_000_000

// Six strings at 15 lb that break at 30 lb, where 1,000 ticks make a pound.
const even = Reading { low: [15 * pound; 6], high: [15 * pound; 6] }

const trusted = [true; 6]

fn neck(min_pounds: Int, max_pounds: Int) -> Limits {
  Limits {
    min_total: min_pounds * pound,
    max_total: max_pounds * pound,
    breaking: [30 * pound; 6],
    per_tick: [1000; 6],
  }
}

test "motors share what's left below the neck's limit" {
  var budget = Budget.open(neck(0, 93), even)
  expect budget.take_share(0, 2000) == 2000
  expect budget.take_share(1, 2000) == 1000
  expect budget.take_share(2, 2000) == 0
}

test "loosening makes no room for tightening in the same round" {
  var budget = Budget.open(neck(88, 90), even, trusted)
  expect budget.take_share(0, -3000) == -2000
  expect budget.take_share(1, 1) == 0
}

test "a neck that mustn't be loosened can still be tightened" {
  var budget = Budget.open(Limits { ..neck(0, 93), may_loosen: false }, even, trusted)
  expect budget.take_share(0, -1) == 0
  expect budget.take_share(1, 2000) == 2000
}

test "a round adds five pounds at most, however wide the range" {
  var budget = Budget.open(neck(0, 1000), even)
  expect budget.take_share(0, 4500) == 4500
  expect budget.take_share(1, 4500) == 500
}

test "a string stops half a pound short of breaking" {
  var budget = Budget.open(Limits { ..neck(0, 1000), breaking: [16 * pound; 6] }, even)
  expect budget.take_share(5, 4500) == 500
  expect budget.take_share(5, 1) == 0
}

test "a reading that straddles the limit only lets strings down" {
  var budget =
    Budget.open(neck(0, 90), Reading { low: [14_990_000; 6], high: [15_010_000; 6] }, trusted)
  expect budget.take_share(0, 100) == 0
  expect budget.take_share(1, -100) == -100
}

test "there's no budget for a guitar that's already in danger" {
  expect Budget.open(neck(91, 100), even) fails :neck_too_slack
  expect Budget.open(neck(0, 89), even) fails :neck_too_tight

  var limits = neck(0, 100)
  limits.breaking[4] = 15 * pound
  expect Budget.open(limits, even) fails :near_breaking(4)
}

test "a step counts toward both ends until its motor is trusted" {
  (limits, away) = each((neck(0, 92), -1), (neck(88, 1000), 1))
  var budget = Budget.open(limits, even, [false, false, true, true, true, true])
  expect budget.take_share(0, 1500 * away) == 1500 * away
  expect budget.take_share(1, 1500 * away) == 500 * away
  expect budget.take_share(2, 2500 * away) == 2500 * away
  expect budget.take_share(3, -away) == 0
}

test "untrusted motors risk half a pound between them toward an end that's nearer" {
  (limits, away) = each((neck(0, 90), -1), (neck(90, 1000), 1))
  var budget = Budget.open(limits, even)
  expect budget.take_share(0, -away) == 0
  expect budget.take_share(1, 300 * away) == 300 * away
  expect budget.take_share(2, 300 * away) == 200 * away
}

test "untrusted motors risk nothing past breaking, by a string's own peg or by spring back" {
  var limits = neck(0, 1000)
  limits.breaking[5] = 15_600_000
  var budget = Budget.open(limits, even)
  expect budget.take_share(0, 1000) == 1000
  expect budget.take_share(5, -4500) == -500
  expect budget.take_share(1, each(1, -1)) == 0
}
