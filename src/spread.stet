// Sums up one band's levels over many minutes, as percentiles and an average.
import ./energy { Decibels, Energy }
import ./matching { Weight }

const million = 1_000_000

pub data Sample { energy: Energy, weight: Weight }

// The 5th, 50th and 95th percentiles, and the level of the average energy.
pub data Spread { low: Decibels, median: Decibels, high: Decibels, average: Decibels }

// The percentiles that a band is judged by, so that one claim can speak of both.
pub type Percentile = median | high

pub spec fn Spread.at(self, percentile: Percentile) -> Decibels {
  if percentile is :median { @median } else { @high }
}

spec fn weight_at_most(samples: [Sample], hundredths: Int) -> Int {
  samples.sum(sample => {
    if energy.level_of(sample.energy).units <= hundredths { sample.weight } else { 0 }
  })
}

// Whether this is the lowest level that has that share of the weight, less a millionth, at or below
// it.
spec fn is_percentile(level: Decibels, percent: Int, samples: [Sample]) -> Bool {
  million * weight_at_most(samples, level.units - 1)
    < (percent * 10_000 - 1) * samples.sum(sample => sample.weight)
    <= million * weight_at_most(samples, level.units)
}

pub spec fn sums_up(spread: Spread?, samples: [Sample]) -> Bool {
  has_weight = samples.sum(sample => sample.weight) > 0
  found = spread else return not has_weight
  has_weight
    and is_percentile(found.low, 5, samples)
    and is_percentile(found.median, 50, samples)
    and is_percentile(found.high, 95, samples)
    and any mean: Energy {
      is_mean(mean, samples) and found.average == energy.level_of(mean)
    }
}

// Returns none if no sample has any weight.
pub fn spread_of(samples: [Sample]) -> Spread? {
  claim sums_up(result, samples)

  // The median and the 95th percentile were each measured in a minute that has a say, and are never
  // a blend of decibels.
  claim every percentile: Percentile {
    if result is some(found) {
      any sample in samples {
        sample.weight > 0 and energy.level_of(sample.energy) == found.at(percentile)
      }
    }
  }

  levels =
    samples.map(sample => Level { decibels: energy.level_of(sample.energy), weight: sample.weight })
  if total_weight(levels) <= 0 { return none }

  spread = Spread {
    low: level_at(levels, rank_of(5)),
    median: level_at(levels, rank_of(50)),
    high: level_at(levels, rank_of(95)),
    average: energy.level_of(mean_energy(samples)),
  }

  proof percentile_of_samples(samples, levels, spread.low, 5)
  proof percentile_of_samples(samples, levels, spread.median, 50)
  proof percentile_of_samples(samples, levels, spread.high, 95)
  spread
}

// A percentile's rank in millionths. It's one short, so that the rounding of the weights can't tip
// an even split, as between calm and windy minutes, to its louder side.
fn rank_of(percent: Int) -> Int { percent * 10_000 - 1 }

// Returns the weighted mean, to the nearest unit. An energy times its weight may not fit in 128
// bits, so each energy is divided by the total weight first, and the remainders are added up apart.
fn mean_energy(samples: [Sample]) -> Energy {
  require samples.sum(sample => sample.weight) > 0
  claim is_mean(result, samples)

  total = i128(samples.sum(sample => sample.weight))
  var whole: i128 = 0, remainders: i128 = 0
  for at, sample in samples {
    invariant whole * total + remainders == samples[..at].sum(each => each.energy * each.weight)
    invariant remainders >= 0

    whole += sample.energy / total * sample.weight
    remainders += sample.energy % total * sample.weight
  }

  whole + (remainders + total / 2) / total
}

spec fn is_mean(mean: Int, samples: [Sample]) -> Bool {
  total = samples.sum(sample => sample.weight)
  -total < 2 * (mean * total - samples.sum(sample => sample.energy * sample.weight)) <= total
}

data Level { decibels: Decibels, weight: Weight }

fn total_weight(levels: [Level]) -> Int { levels.sum(level => level.weight) }

spec fn weight_up_to(levels: [Level], hundredths: Int) -> Int {
  levels.sum(level => if level.decibels.units <= hundredths { level.weight } else { 0 })
}

// Returns the lowest level that at least `rank` millionths of the weight doesn't exceed. That's
// always a level that was measured, so no decibels are averaged.
fn level_at(levels: [Level], rank: Int) -> Decibels {
  require 1 <= rank <= million and total_weight(levels) > 0
  claim million * weight_up_to(levels, result.units) >= rank * levels.sum(level => level.weight)
  claim million * weight_up_to(levels, result.units - 1) < rank * levels.sum(level => level.weight)

  needed = i128(total_weight(levels)) * rank
  hundredths = levels.map(level => level.decibels.units)
  var too_low = (hundredths.min() else panic("there's some weight")) - 1
  var enough = hundredths.max() else panic("there's some weight")
  while enough - too_low > 1 {
    invariant million * weight_up_to(levels, too_low)
      < needed
      <= million * weight_up_to(levels, enough)

    middle = too_low + (enough - too_low) / 2
    weight = levels.sum(level => if level.decibels.units <= middle { level.weight } else { 0 })
    if i128(weight) * million >= needed { enough = middle } else { too_low = middle }
  }

  Decibels.units(enough)
}

// A percentile of the samples' levels is one of the samples, and some sample with weight has it.
proof fn percentile_of_samples(samples: [Sample], levels: [Level], found: Decibels, percent: Int) {
  require levels.size == samples.size
  require every i, sample in samples {
    levels[i].weight == sample.weight
      and energy.level_of(sample.energy) returns _
      and energy.level_of(sample.energy) == levels[i].decibels
  }

  require million * weight_up_to(levels, found.units - 1)
    < (percent * 10_000 - 1) * levels.sum(level => level.weight)
    <= million * weight_up_to(levels, found.units)
  claim is_percentile(found, percent, samples)
  claim any sample in samples {
    sample.weight > 0 and energy.level_of(sample.energy) == found
  }

  prove levels.sum(level => level.weight) == samples.sum(sample => sample.weight)
  prove weight_up_to(levels, found.units) == weight_at_most(samples, found.units)
  prove weight_up_to(levels, found.units - 1) == weight_at_most(samples, found.units - 1)
  prove any level in levels { level.weight > 0 and level.decibels == found }
}
