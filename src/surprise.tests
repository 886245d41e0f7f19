import ./guitars { electric }
import ./opening { open_budget }
import ./tensions { per_string }

// The lowest string is turned by a step that could add this many pounds.
fn surprise_after(changes: [F64; 6], step_pounds: Int = 2) -> StringIndex? {
  before = electric().target()
  var budget = open_budget(electric(), electric().tuning.pitches())
  _ = budget.take_share(0, step_pounds * 1_000_000 / budget.limits.per_tick[0])
  find_surprise(budget, before, before + Tensions { pounds: changes })
}

test "a step may do anything from nothing to its worst case, and the neck may flex" {
  expect surprise_after([0.0; 6]) is none
  expect surprise_after([2.0, -0.2, -0.2, -0.2, -0.2, -0.2]) is none
}

test "a string that goes too far, backward or by itself is a surprise" {
  expect surprise_after([2.2, 0.0, 0.0, 0.0, 0.0, 0.0]) == 0
  expect surprise_after([-0.2, 0.0, 0.0, 0.0, 0.0, 0.0]) == 0
  expect surprise_after([1.0, 0.0, 0.0, 0.2, 0.0, 0.0]) == 3
  expect surprise_after([1.0, 0.0, 0.0, -0.4, 0.0, 0.0]) == 3
}

test "a string that's let down is watched as closely" {
  expect surprise_after([-2.0, 0.2, 0.2, 0.2, 0.2, 0.2], -2) is none
  expect surprise_after([-2.2, 0.0, 0.0, 0.0, 0.0, 0.0], -2) == 0
  expect surprise_after([0.2, 0.0, 0.0, 0.0, 0.0, 0.0], -2) == 0
  expect surprise_after([-1.0, 0.0, 0.0, -0.2, 0.0, 0.0], -2) == 3
  expect surprise_after([-1.0, 0.0, 0.0, 0.33, 0.0, 0.0], -2) == 3
}

// A cent is 0.019 lb on the top string.
test "a string may drift by five cents in a round, but not by six" {
  cent = each(0.019, -0.019)
  expect surprise_after([0.0, 0.0, 0.0, 0.0, 0.0, 5.0 * cent], 0) is none
  expect surprise_after([0.0, 0.0, 0.0, 0.0, 0.0, 6.0 * cent], 0) == 5
}

test "in a wait a string may also sag by 30 cents, but not rise by itself" {
  (cents, is_surprise) = each((-35.0, false), (-38.0, true), (5.0, false), (6.0, true))
  before = electric().target()
  after =
    Tensions.of(i => before.pounds[i] * F64(2.0).pow(if i == 4 { cents / 600.0 } else { 0.0 }))
  expect find_surprise_in_wait(before, after) == if is_surprise { 4 } else { none }
}

// The lowest strings sag on the most flexible neck, and the G string rises by more than that
// explains.
test "a rise that the others' sag can't explain is still a surprise" {
  (count, cents, extra_cents) = each((3, 30.0, 5.0), (3, 10.0, 6.0), (1, 30.0, 6.0))
  before = electric().target()
  sags = Tensions.of(i => if i < count { before.pounds[i] * (1.0 - ratio(-cents)) } else { 0.0 })
  var after = before - sags + sags.flex_from_others()
  expect find_surprise_in_wait(before, after) is none

  after.pounds[3] *= ratio(extra_cents)
  expect find_surprise_in_wait(before, after) == 3
}

type Percent = Int where 0 <= it <= 100
type Pounds = Int where 1 <= it <= 40
type Error = Int where -100 <= it <= 100  // in hundredths of a cent

// `sag` and `flex` are parts of the most that README.md allows, and `errors` are the pickup's.
data Sagging { pounds: Pounds, sag: Percent, flex: Percent, errors: [Error; 2] }

fn ratio(cents: F64) -> F64 { F64(2.0).pow(cents / 600.0) }

// The tensions that are heard before and after each string sags by up to this many cents.
fn heard_sagging(each: [Sagging; 6], most_cents: F64) -> (Tensions, Tensions) {
  before = Tensions.of(i => F64(each[i].pounds))
  sags = Tensions.of(i => before.pounds[i] * (1.0 - ratio(-most_cents * F64(each[i].sag) / 100.0)))
  after =
    before - sags + Tensions.of(i => (sags.total() - sags.pounds[i]) * F64(each[i].flex) / 1000.0)
  (
    Tensions.of(i => before.pounds[i] * ratio(F64(each[i].errors[0]) / 100.0)),
    Tensions.of(i => after.pounds[i] * ratio(F64(each[i].errors[1]) / 100.0)),
  )
}

test "no sag that README.md allows in a wait is a surprise, on any neck" (each: [Sagging; 6]) {
  (before, after) = heard_sagging(each, 30.0)
  expect find_surprise_in_wait(before, after) is none
}

test "no creep that README.md allows in a round is a surprise, on any neck" (each: [Sagging; 6]) {
  (before, after) = heard_sagging(each, 3.0)
  expect find_surprise(open_budget(electric(), electric().tuning.pitches()), before, after) is none
}

// The top string is slack, and each pickup errs so as to hide the others' sag and add to its rise.
test "nor is the most spring back that a slack string can be heard to get" {
  strings_at_worst = per_string(i => Sagging {
    pounds: if i == 5 { 4 } else { 20 },
    sag: if i == 5 { 0 } else { 100 },
    flex: 100,
    errors: [-100, 100],
  })

  (before, after_wait) = heard_sagging(strings_at_worst, each(0.0, 10.0, 30.0))
  expect find_surprise_in_wait(before, after_wait) is none

  (_, after_round) = heard_sagging(strings_at_worst, 3.0)
  budget = open_budget(electric(), electric().tuning.pitches())
  expect find_surprise(budget, before, after_round) is none
}
