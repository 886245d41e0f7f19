test "a string that keeps getting nearer isn't stalled, however slowly" {
  var progress = Progress.new(-100.0)
  for step in 1..1000 {
    progress.record(10, -100.0 + F64(step) / 10.0)
    expect not progress.is_stalled()
  }
}

test "a peg that turns 45 degrees for nothing is stalled" {
  var progress = Progress.new(-100.0)
  progress.record(4499, -100.0)
  expect not progress.is_stalled()
  progress.record(1, -100.0)
  expect progress.is_stalled()
}

test "a string that hunts around its note is stalled" {
  var progress = Progress.new(4.0)
  for step in 0..25 {
    expect not progress.is_stalled()
    progress.record(1, if step % 2 == 0 { -4.0 } else { 4.0 })
  }

  expect progress.is_stalled()
}

test "shortened steps only count by their degrees" {
  var progress = Progress.new(-100.0)
  for _ in 0..100 {
    expect not progress.is_stalled()
    progress.record(45, -100.0, was_shortened: true)
  }

  expect progress.is_stalled()
}

test "waiting for room doesn't count against a string" {
  var progress = Progress.new(-100.0)
  for _ in 0..100 { progress.record(0, -100.0) }
  expect not progress.is_stalled()
}
