import ./bands { Millihertz }

fn decibels_in(hearing: Hearing, low: Millihertz, high: Millihertz) -> F64 {
  10.0 * (F64(hearing.gain_in(Band { low, high, is_whole: false })) / F64(unit_gain)).log10()
}

const animals: List<Hearing> = [:lf, :hf, :vhf, :pcw]

// Each curve's offset was chosen for this, so a slip in a row of the table would show here.
test "each animal's best pitch is weighted by 0 dB" {
  hearing = each(animals)
  levels = List.filled_by(1000, i => decibels_in(hearing, 100_000 * (i + 1), 100_000 * (i + 1) + 1))
  expect levels.max() is some(best) and best.is_near(0.0, 0.01)
}

// At its low cutoff, a whale's curve is 3.01 dB below its offset.
test "a band's pitch is the geometric mean of its edges, or half of one that starts at 0 Hz" {
  expect decibels_in(:lf, 100_000, 400_000).is_near(-2.881, 0.001)
  expect decibels_in(:lf, 0, 400_000).is_near(-2.881, 0.001)
}

test "the lowest and highest bands keep their weight" {
  expect decibels_in(:vhf, 0, 1).is_near(1.36 + 36.0 * (0.0005 / 12e3).log10(), 1e-6)
  expect decibels_in(each(animals), 1_499_999_999, 1_500_000_000) > -76.0
}
