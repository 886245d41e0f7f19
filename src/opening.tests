import ./guitars { electric }

test "the budget allows for a pickup that's a cent out" {
  setup = electric()
  true_pitch = setup.tuning.pitches()
  factor = F64(2.0).pow(each(-1.0, 1.0) / 1200.0)
  reading = open_budget(setup, per_string(i => true_pitch[i] * factor)).reading
  for i, pounds in setup.target().pounds {
    expect F64(reading.low[i]) <= pounds * 1e6 <= F64(reading.high[i])
  }
}
