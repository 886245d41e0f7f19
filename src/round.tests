import sim
import ./guitars { SlowRig, electric, flat, tuning }
import ./opening { open_budget }
import ./simulator { Guitar, Motors, Simulated }
import ./tensions { strings }

with Simulated = Guitar.new(electric(), tuning(flat))
with Pegs = Motors {}

fn budget_up_to(max_total: F64) -> Budget {
  open_budget(electric(max_total: max_total), tuning(flat).pitches())
}

test "six motors take no longer than one" {
  sim.set_max_delay(0ms)
  began = Clock.monotonic()
  expect turn_pegs(budget_up_to(130.0), [1000; 6]).steps == [1000; 6]
  expect Clock.monotonic() - began == 20ms + settling_time
}

test "six greedy motors get one budget between them, in whatever order they ask" {
  budget = budget_up_to(83.0)
  round = always(
    () => Simulated.true_tensions().total() <= 83.0,
    () => simulate(only: [], () => turn_pegs(budget, [4500; 6])),
  )

  spent = strings.sum(string => round.steps[string] * budget.limits.per_tick[string])
  expect budget.room_to_tighten() - 1000 < spent <= budget.room_to_tighten()
  for call in Pegs.turn.calls { expect call.args.step == round.steps[call.args.string] }
}

test "a motor that doesn't confirm its step is named, and isn't asked again" {
  Pegs.turn.answer_next(each(:failed, :timed_out, :malformed))
  expect turn_pegs(budget_up_to(130.0), [0, 0, 100, 0, 0, 0]).unconfirmed == 2
  expect Pegs.turn.calls.size == 1
}

test "a string gets three chances to be heard" {
  for _ in 0..2 { Pegs.listen.answer_next(:silent) }
  expect listen(0) is not none
  for _ in 0..3 { Pegs.listen.answer_next(:silent) }
  expect listen(0) is none
}

test "a motor has five seconds to answer" {
  (delay, is_confirmed) = each((4.9s, true), (5.1s, false))
  round = with Pegs = (SlowRig { delay }) { turn_pegs(budget_up_to(130.0), [100; 6]) }
  expect (round.unconfirmed is none) == is_confirmed
}

test "a pickup has two seconds to answer" {
  (delay, is_heard) = each((1.9s, true), (2.1s, false))
  with Pegs = (SlowRig { delay }) { expect (listen(0) is not none) == is_heard }
}

test "a string is given time to sound before it's tried again" {
  Pegs.listen.answer_next(:silent)
  began = Clock.monotonic()
  expect listen(0) is not none and Clock.monotonic() - began >= 100ms
}
