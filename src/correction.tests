test "a correction of 0 multiplies by exactly 1" { expect factor_of(0) == unit_factor }

test "every correction has its own decibels, and a larger factor than the one below it" {
  var below: i128 = 0
  for hundredths in -4000..=4000 {
    factor = factor_of(Decibels.units(hundredths))
    expect (1000.0 * (F64(factor) / F64(unit_factor)).log10()).is_near(F64(hundredths), 1e-9)
    expect factor > below
    below = factor
  }
}
