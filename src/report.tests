import ./guitars { electric, stretched, with_only }
import ./note { Hertz }
import ./tensions { per_string }
import ./trail { Event }

fn ended_off_by(cents: [F64; 6]) -> Outcome {
  targets = electric().tuning.pitches()
  pitches = per_string(i => Hertz.of(targets[i] * F64(2.0).pow(cents[i] / 1200.0)))
  Outcome { pitches, halt: none }
}

test "a string outside the tolerance is reported, with its final pitch" {
  outcome = ended_off_by([-2.9, 2.9, -0.01, -3.1, 3.1, -200.0])
  expect exit_code(electric(), outcome) == 1
  expect strings_table(electric(), outcome) == """
    string  note      Hz   cents    lb
    6       E2     82.27    -2.9  17.8  in tune
    5       A2    110.18    +2.9  19.6  in tune
    4       D3    146.83     0.0  18.1  in tune
    3       G3    195.65    -3.1  16.5  WON'T SETTLE
    2       B3    247.38    +3.1  15.4  WON'T SETTLE
    1       E4    293.66  -200.0  12.9  WON'T SETTLE

    """
}

test "after a halt, no string is called in tune" {
  var outcome = Outcome { ..ended_off_by([0.0; 6]), halt: :unheard(5) }
  outcome.pitches[5] = none
  expect exit_code(electric(), outcome) == 3

  lines = strings_table(electric(), outcome).lines()
  expect lines[1..6].all(line => line.ends_with("UNFINISHED"))
  expect lines[6] == "1       E4         -      -     -  NOT HEARD"
}

test "only the listed strings get verdicts, and count toward the exit code" {
  outcome = ended_off_by([-2.9, 2.9, -0.01, -3.1, 3.1, -200.0])
  expect exit_code(with_only(electric(), "6,5"), outcome) == 0
  expect exit_code(with_only(electric(), "6,2"), outcome) == 1
  expect strings_table(with_only(electric(), "6,2"), outcome) == """
    string  note      Hz   cents    lb
    6       E2     82.27    -2.9  17.8  in tune
    5       A2    110.18    +2.9  19.6  left alone
    4       D3    146.83     0.0  18.1  left alone
    3       G3    195.65    -3.1  16.5  left alone
    2       B3    247.38    +3.1  15.4  WON'T SETTLE
    1       E4    293.66  -200.0  12.9  left alone

    """
}

test "a string is still said to be left alone if it stopped the run by going unheard" {
  var outcome = Outcome { ..ended_off_by([0.0; 6]), halt: :unheard(5) }
  outcome.pitches[5] = none
  setup = with_only(stretched(electric()), "6")
  expect exit_code(setup, outcome) == 3

  lines = strings_table(setup, outcome).lines()
  expect lines[1] == "6       E2     82.41    0.0  17.9   +50  UNFINISHED"
  expect lines[6] == "1       E4         -      -     -     -  left alone"
}

test "a stop names the string as a guitarist counts it" {
  expect explain(electric(), :unheard(0)) == "string 6 can't be heard"
  expect explain(electric(), :unconfirmed(1)) == "motor 5 didn't confirm its step"
  expect explain(electric(), :surprise(5))
    == "string 1 moved in a way that its step can't explain; check its motor and gauge"
}

test "a peg that was held back is named just if its string won't settle" {
  outcome = Outcome {
    ..ended_off_by([0.0, -50.0, 0.0, -200.0, 0.0, 9.0]),
    was_held_back: [true, false, false, true, false, true],
  }

  expect messages(electric(), outcome) == [
    "string 3 wasn't heard to move in 90 degrees of turning; check its peg and pickup",
    "string 1 wasn't heard to move in 90 degrees of turning; check its peg and pickup",
  ]
  expect messages(electric(), Outcome { ..outcome, halt: :interrupted }) == ["stopped: interrupted"]
}

// Standard tuning pulls 103.641 lb.
test "only a restring that wasn't stopped says that the neck is under its minimum" {
  outcome = ended_off_by([0.0; 6])
  setup = electric(min_total: 103.65)
  expect messages(stretched(setup), outcome)
    == ["the guitar is left with 103.6 lb on the neck, below its safe minimum of 103.65 lb"]
  expect messages(stretched(electric(min_total: 103.64)), outcome) == []
  expect messages(setup, outcome) == []
  expect messages(stretched(setup), Outcome { ..outcome, halt: :interrupted })
    == ["stopped: interrupted"]
}

// Takes all six strings through these events, each with how many cents sharp they were then heard.
fn restrung(events: [(Event, F64)]) -> Outcome {
  var outcome = ended_off_by([0.0; 6])
  for (event, cents) in events {
    pitches = ended_off_by([cents; 6]).pitches
    heard = per_string(string => pitches[string] else panic("unheard"))
    outcome = Outcome {
      pitches,
      halt: none,
      trails: trail.extend(stretched(electric()), outcome.trails, [event; 6], heard),
    }
  }

  outcome
}

const up = Event.stepped(1)
const down = Event.stepped(-1)
const wait = Event.waited

test "a new string's verdict goes by its peak, its dip and the rest" {
  (peak, dip, before_rest, after_rest, expected) = each(
    (47.1, -10.1, -1.0, -2.9, Verdict.in_tune),
    (200.0, -40.0, 4.0, 2.0, :in_tune),
    (47.1, -10.1, -2.9, -3.1, :unheld),
    (47.1, -10.1, -3.1, -3.1, :unsettled),
    (46.9, -10.1, -1.0, -1.0, :unsettled),
    (47.1, -9.9, -1.0, -1.0, :unsettled),
    (46.9, -10.1, -1.0, -9.0, :unsettled),
    (47.1, -9.9, -1.0, -9.0, :unsettled),
  )
  outcome = restrung([(up, peak), (wait, 20.0), (down, dip), (up, before_rest), (wait, after_rest)])
  expect verdict(stretched(electric()), outcome, 2) == expected
  expect exit_code(stretched(electric()), outcome) == if expected is :in_tune { 0 } else { 1 }
}

test "a new string isn't in tune without its hold or its rest, or if it ended by coming down" {
  outcome = each(
    restrung([(up, 50.0), (down, -13.0), (up, 0.0), (wait, 0.0)]),
    restrung([(up, 50.0), (wait, 50.0), (down, -13.0), (up, 0.0)]),
    restrung([(up, 50.0), (wait, 50.0), (down, -13.0), (up, 2.0), (down, 0.0), (wait, 0.0)]),
  )
  expect verdict(stretched(electric()), outcome, 2) is :unsettled
}
