test "both forms of the creep allow for three cents, and little more" {
  fraction = each(max_creep, 1.0 / F64(creep_divisor))
  expect 3.0 < 600.0 * (1.0 + fraction).log2() < 3.2
}
