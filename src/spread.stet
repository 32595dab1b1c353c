// Sums up one band's levels over many minutes, as percentiles and an average.
import ./energy { Decibels, Energy }
import ./matching { Weight }

pub data Sample { energy: Energy, weight: Weight }

// The 5th, 50th and 95th percentiles, and the level of the average energy.
pub data Spread { low: Decibels, median: Decibels, high: Decibels, average: Decibels }

// Returns none if no sample has any weight.
pub fn spread_of(samples: [Sample]) -> Spread? {
  levels =
    samples.map(sample => Level { decibels: energy.level_of(sample.energy), weight: sample.weight })
  if total_weight(levels) <= 0 { return none }

  Spread {
    low: percentile(levels, 5),
    median: percentile(levels, 50),
    high: percentile(levels, 95),
    average: average_level(samples),
  }
}

fn average_level(samples: [Sample]) -> Decibels {
  var total = 0.0, weight = 0.0
  for sample in samples {
    total += energy.mean_square(sample.energy) * F64(sample.weight)
    weight += F64(sample.weight)
  }

  energy.decibels_of(total / weight)
}

data Level { decibels: Decibels, weight: Weight }

fn total_weight(levels: [Level]) -> Int { levels.sum(level => level.weight) }

spec fn weight_up_to(levels: [Level], hundredths: Int) -> Int {
  levels.sum(level => if level.decibels.units <= hundredths { level.weight } else { 0 })
}

// Returns the lowest level that at least `percent` of the weight doesn't exceed. That's always a
// level that was measured, so no decibels are averaged.
fn percentile(levels: [Level], percent: Int) -> Decibels {
  require 1 <= percent <= 100 and total_weight(levels) > 0
  claim 100 * weight_up_to(levels, result.units) >= percent * levels.sum(level => level.weight)
  claim 100 * weight_up_to(levels, result.units - 1) < percent * levels.sum(level => level.weight)

  needed = i128(total_weight(levels)) * percent
  hundredths = levels.map(level => level.decibels.units)
  var too_low = (hundredths.min() else panic("there's some weight")) - 1
  var enough = hundredths.max() else panic("there's some weight")
  prove weight_up_to(levels, too_low) == 0
  prove weight_up_to(levels, enough) == levels.sum(level => level.weight)
  while enough - too_low > 1 {
    invariant too_low < enough
    invariant 100 * weight_up_to(levels, too_low) < needed <= 100 * weight_up_to(levels, enough)

    middle = too_low + (enough - too_low) / 2
    weight = levels.sum(level => if level.decibels.units <= middle { level.weight } else { 0 })
    if i128(weight) * 100 >= needed { enough = middle } else { too_low = middle }
  }

  Decibels.units(enough)
}
