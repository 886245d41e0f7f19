test "an octave is 1,200 cents, and four times the tension" {
  expect cents_between_pitches(110.0, 220.0) == 1200.0
  expect cents_between_tensions(16.0, 4.0) == -1200.0
  expect tension_ratio(1200.0) == 4.0
}
