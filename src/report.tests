import ./guitars { electric }
import ./note { Hertz }
import ./tensions { per_string }

fn ended_off_by(cents: [F64; 6]) -> Outcome {
  targets = electric().tuning.pitches()
  pitches = per_string(i => Hertz.of(targets[i] * F64(2.0).pow(cents[i] / 1200.0)))
  Outcome { pitches, halt: none }
}

test "a string outside the tolerance is reported, with its final pitch" {
  outcome = ended_off_by([-2.9, 2.9, -0.01, -3.1, 3.1, -200.0])
  expect exit_code(electric(), outcome) == 1
  expect strings_table(electric(), outcome) == """
    string  note      Hz   cents    lb
    6       E2     82.27    -2.9  17.8  in tune
    5       A2    110.18    +2.9  19.6  in tune
    4       D3    146.83     0.0  18.1  in tune
    3       G3    195.65    -3.1  16.5  WON'T SETTLE
    2       B3    247.38    +3.1  15.4  WON'T SETTLE
    1       E4    293.66  -200.0  12.9  WON'T SETTLE

    """
}

test "after a halt, no string is called in tune" {
  var outcome = Outcome { ..ended_off_by([0.0; 6]), halt: :unheard(5) }
  outcome.pitches[5] = none
  expect exit_code(electric(), outcome) == 3

  lines = strings_table(electric(), outcome).lines()
  expect lines[1..6].all(line => line.ends_with("UNFINISHED"))
  expect lines[6] == "1       E4         -      -     -  NOT HEARD"
}

test "a stop names the string as a guitarist counts it" {
  expect explain(electric(), :unheard(0)) == "string 6 can't be heard"
  expect explain(electric(), :unconfirmed(1)) == "motor 5 didn't confirm its step"
  expect explain(electric(), :surprise(5))
    == "string 1 moved in a way that its step can't explain; check its motor and gauge"
}
