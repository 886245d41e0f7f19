import ./guitars { electric }

test "a light set in standard tuning pulls what its maker says, to a pound" {
  expect (electric().target().total() - 103.6).abs() < 1.0
  expect find(electric()) is none
}

test "a tuning outside the neck's range is refused" {
  expect find(electric(max_total: 100.0))
    == "this tuning would have 103.6 lb on the neck, above its safe maximum of 100 lb"
  expect find(electric(min_total: 110.0))
    == "this tuning would have 103.6 lb on the neck, below its safe minimum of 110 lb"
}

// Standard tuning pulls 103.641 lb, and a pickup's error is worth 0.12 lb of that.
test "a tuning that's only just outside the range is refused, and one just inside isn't" {
  expect find(electric(min_total: 103.7))
    == "this tuning would have 103.6 lb on the neck, below its safe minimum of 103.7 lb"
  expect find(electric(max_total: 103.55))
    == "this tuning would have 103.6 lb on the neck, above its safe maximum of 103.55 lb"
  expect find(electric(min_total: 103.6, max_total: 103.7)) is none
}

test "a refused total is never rounded back into the range" {
  expect find(electric(max_total: 103.6))
    == "this tuning would have 103.64 lb on the neck, above its safe maximum of 103.6 lb"
}

test "a tuning that would break a string is refused" {
  expect find(electric("E2,A2,D3,G3,B3,A4"))
    == "this tuning would have 28.9 lb on string 1, which may break at 24.6 lb"
}

// On these scales G4 pulls 24.0 and 24.2 lb, of the 24.6 that the top string holds.
test "a tuning has to leave each string half a pound to spare" {
  setup = electric("E2,A2,D3,G3,B3,G4")
  expect find(Setup { ..setup, scale: 26.1 }) is none
  expect find(Setup { ..setup, scale: 26.2 }) is not none
}

test "any guitar that can be entered is accepted or refused, without a panic" (setup: Setup) {
  _ = find(setup)
}
