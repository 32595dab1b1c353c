// A band that's 1 Hz wide.
fn sample(level: Int, weight: Weight = 1) -> Sample {
  density = energy.density_of(F64(level)) else panic("the level is in range")
  Sample { energy: density * 1000, weight }
}

test "the average is of energy, and not of decibels" {
  expect spread_of([sample(60), sample(80)])
    == Spread { low: 60, median: 60, high: 80, average: 77.03 }
}

// The means are (9 × 10⁶ + 10⁸) / 10 and (10⁶ + 9 × 10⁸) / 10.
test "each level counts in the average by its weight" {
  expect spread_of([sample(60, 9), sample(80, 1)])?.average == 70.37
  expect spread_of([sample(60, 1), sample(80, 9)])?.average == 79.55
}

test "the loudest band can be averaged with the largest weights" {
  density = energy.density_of(F64(energy.max_level)) else panic("the level is in range")
  loudest = Sample { energy: density * 1_500_000_000, weight: Int.max_value() / 2 }
  expect spread_of([loudest, loudest])?.average == 271.76
  expect spread_of([loudest, sample(energy.min_level, loudest.weight)])?.average == 268.75
}

test "percentiles count up from the quietest, whatever the order" {
  spread =
    spread_of(List.filled_by(100, i => sample(1 + i * 37 % 100))) else panic("there are samples")
  expect (spread.low, spread.median, spread.high) == (5, 50, 95)
}

test "a sample with no weight has no say" {
  expect spread_of([sample(-40, 0), sample(70), sample(210, 0)])
    == Spread { low: 70, median: 70, high: 70, average: 70 }
  expect spread_of([sample(70, 0)]) is none
  expect spread_of([]) is none
}

type WholeLevel = Int where energy.min_level <= it <= energy.max_level
type Copies = Int where 0 <= it <= 9

test "a weight acts as that many copies in a sorted list" (pairs: List<(WholeLevel, Copies)>) {
  copies = pairs.flat_map(((level, count)) => List.filled(count, level)).sorted()
  spread = spread_of(pairs.map(((level, count)) => sample(level, count))) else {
    expect copies.is_empty()
    return
  }

  expect [spread.low.units, spread.median.units, spread.high.units][..]
    == [5, 50, 95].map(percent => 100 * copies[(copies.size * percent).ceil_div(100) - 1])
}

// The average is rounded by up to half a hundredth of a decibel, and the quietest levels by another
// fiftieth of one on their way to energy.
test "a weight acts as that many copies in the average" (pairs: List<(WholeLevel, Copies)>) {
  powers = pairs.flat_map(((level, count)) => List.filled(count, F64(10.0).pow(F64(level) / 10.0)))
  if powers.is_empty() { return }

  var total = 0.0
  for power in powers { total += power }
  spread =
    spread_of(pairs.map(((level, count)) => sample(level, count))) else panic("it has weight")
  expect F64(spread.average.units).is_near(1000.0 * (total / F64(powers.size)).log10(), 0.52)
}
