import ./guitars { electric, standard, tuning }

with Simulated = Guitar.new(electric(), tuning(standard))
with Pegs = Motors {}

fn cents_off(string: StringIndex) -> F64 {
  :heard(pitch) = Pegs.listen(string) else panic("the string is silent")
  tuning(standard).notes[string].cents_off(pitch)
}

test "it starts at the pitches that it's given" { expect cents_off(each(0..6)).abs() < 1e-6 }

test "tightening one string raises it, and the neck lets the others down a little" {
  expect Pegs.turn(5, 4500) is :done
  expect 20.0 < cents_off(5) < 30.0
  expect -1.0 < cents_off(0) < 0.0
}

test "a peg that changes direction takes up its backlash first" {
  expect Pegs.turn(0, -200) is :done
  expect cents_off(0).abs() < 1e-6
  expect Pegs.turn(0, -200) is :done
  expect cents_off(0) < -1.0
}

test "a slack string is silent" {
  for _ in 0..20 { expect Pegs.turn(0, -4500) is :done }
  expect Pegs.listen(0) is :silent
}
