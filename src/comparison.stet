// Compares the working minutes with the quiet ones in each band, and decides which are louder.
import ./bands { Band }
import ./energy { Decibels }
import ./matching { Rule, Weight, Weights, are_alike }
import ./minutes { Groups, Reading }
import ./noise_floor { Floor }
import ./spread { Percentile, Sample, Spread }

// The smallest rise of the median, or of the 95th percentile, that counts as louder.
pub type Margin = Decibels where it > 0

// With fewer matched minutes of either kind, the 95th percentile could be a single minute's level.
pub const min_minutes_at_times = 20

pub type Verdict = louder | louder_at_times | not_louder | at_floor | not_compared

// `rise` is the working median less the quiet one, if the minutes behind them were matched, and
// `high_rise` is the same for the 95th percentile.
pub data Finding {
  band: Band,
  quiet: Spread?,
  working: Spread?,
  floor: Decibels?,
  rise: Decibels?,
  high_rise: Decibels?,
  verdict: Verdict,
}

pub data Comparison { findings: List<Finding>, matched_working: Int, matched_quiet: Int }

spec fn is_matched(work: Reading, groups: Groups, rule: Rule) -> Bool {
  groups.quiet.count(other => are_alike(work.conditions, other.conditions, rule)) >= rule.min_quiet
}

spec fn is_counterpart(other: Reading, groups: Groups, rule: Rule) -> Bool {
  any work in groups.working {
    is_matched(work, groups, rule) and are_alike(work.conditions, other.conditions, rule)
  }
}

// Each minute's energy in one band, with that minute's weight. The defaults never apply to a call
// that returns, since the code panics if an energy or a weight is missing.
spec fn samples_in(readings: [Reading], weights: [Weight], band: Int) -> [Sample] {
  range_list(0, readings.size).map(i => {
    Sample { energy: readings[i].energies.get(band) else 1, weight: weights.get(i) else 0 }
  })
}

spec fn has_level(reading: Reading, band: Int, level: Decibels) -> Bool {
  reading.energies.get(band) is some(heard) and energy.level_of(heard) == level
}

spec fn reaches(reading: Reading, band: Int, hundredths: Int) -> Bool {
  reading.energies.get(band) is some(heard) and energy.level_of(heard).units >= hundredths
}

spec fn stands_out(
  finding: Finding,
  percentile: Percentile,
  noise: Decibels?,
  margin: Margin,
) -> Bool {
  (some(before), some(during)) = (finding.quiet, finding.working) else return false
  level = during.at(percentile).units
  level >= before.at(percentile).units + margin.units
    and if noise is some(floor) { level >= floor.units + 300 } else { true }
}

spec fn rise_at(finding: Finding, percentile: Percentile) -> Decibels? {
  if percentile is :median { finding.rise } else { finding.high_rise }
}

// Whether a rise is from a level in a matched quiet minute to one in a matched working minute.
spec fn is_matched_rise(
  finding: Finding,
  percentile: Percentile,
  band: Int,
  groups: Groups,
  rule: Rule,
) -> Bool {
  rise_at(finding, percentile) is some(rise)
    and finding.working is some(during)
    and finding.quiet is some(before)
    and rise.units == during.at(percentile).units - before.at(percentile).units
    and (any work in groups.working {
      is_matched(work, groups, rule) and has_level(work, band, during.at(percentile))
    })
    and any other in groups.quiet {
      is_counterpart(other, groups, rule) and has_level(other, band, before.at(percentile))
    }
}

pub fn compare(
  groups: Groups,
  bands: [Band],
  floor: Floor,
  rule: Rule,
  margin: Margin,
) -> Comparison {
  claim result.findings.size == bands.size

  // The matched minutes are the work that has `min_quiet` counterparts, and those counterparts.
  claim result.matched_working == groups.working.count(work => is_matched(work, groups, rule))
  claim result.matched_quiet == groups.quiet.count(other => is_counterpart(other, groups, rule))

  // No band is louder, even at times, unless some work has quiet minutes from similar conditions.
  claim every finding in result.findings {
    finding.verdict is not :louder | :louder_at_times or any work in groups.working {
      any other in groups.quiet { are_alike(work.conditions, other.conditions, rule) }
    }
  }

  // Nor is it for the instrument's own noise: some matched work was heard well above that.
  claim every i, finding in result.findings {
    if finding.verdict is :louder | :louder_at_times
        and floor.level_of_covered_part(bands[i]) is some(noise) {
      any work in groups.working {
        is_matched(work, groups, rule) and reaches(work, i, noise.units + 300)
      }
    }
  }

  // If anything is matched, a band is louder exactly if its median rose by the margin and is clear
  // of all that's known of the floor.
  claim every finding in result.findings {
    (finding.verdict == :louder)
      == (result.matched_working > 0
        and stands_out(finding, :median, floor.level_of_covered_part(finding.band), margin))
  }

  // Any other band is louder at times exactly if 20 minutes of each kind are matched, and its 95th
  // percentile rose by the margin and is clear of the floor.
  claim every finding in result.findings {
    (finding.verdict == :louder_at_times)
      == (finding.verdict != :louder
        and result.matched_working >= 20
        and result.matched_quiet >= 20
        and stands_out(finding, :high, floor.level_of_covered_part(finding.band), margin))
  }

  // Each finding is about its own band.
  claim every i, finding in result.findings {
    finding.band == bands[i] and finding.floor == floor.level_if_covered(bands[i])
  }

  // A band's curves sum up that band's energies in the matched minutes, or in all if none is.
  spec say = if result.matched_working > 0 {
    weights_of(groups, rule)
  } else {
    equal_weights(groups)
  }

  claim every i, finding in result.findings {
    spread.sums_up(finding.working, samples_in(groups.working, say.working, i))
      and spread.sums_up(finding.quiet, samples_in(groups.quiet, say.quiet, i))
  }

  // Weather isn't blamed on the work, even at times: the levels behind each rise were heard in
  // matched minutes.
  claim every i, finding in result.findings {
    every percentile: Percentile {
      is_matched_rise(finding, percentile, i, groups, rule)
        or (rise_at(finding, percentile) is none and result.matched_working == 0)
    }
  }

  matches = match_minutes(groups, rule)
  findings =
    List.filled_by(bands.size, i => finding_in(bands[i], i, groups, matches, floor, margin))
  Comparison { findings, matched_working: matches.working, matched_quiet: matches.quiet }
}

// How many minutes of each kind are matched, and the say that each minute has in the curves.
data Matches { working: Int, quiet: Int, say: Weights }

fn match_minutes(groups: Groups, rule: Rule) -> Matches {
  claim result.working == groups.working.count(work => is_matched(work, groups, rule))
  claim result.quiet == groups.quiet.count(other => is_counterpart(other, groups, rule))

  weights = weights_of(groups, rule)
  prove every i, work in groups.working {
    (weights.working[i] > 0) == is_matched(work, groups, rule)
  }

  working = weights.working.count(weight => weight > 0)
  quiet = weights.quiet.count(weight => weight > 0)
  prove if working > 0 {
    any other in groups.quiet { is_counterpart(other, groups, rule) }
  }

  prove if working > 0 {
    any weight in weights.quiet { weight > 0 }
  }

  // With nothing to compare, the curves still show what was heard, in every minute.
  Matches { working, quiet, say: if working > 0 { weights } else { equal_weights(groups) } }
}

// `index` is the band's position among each minute's energies.
fn finding_in(
  band: Band,
  index: Int,
  groups: Groups,
  matches: Matches,
  floor: Floor,
  margin: Margin,
) -> Finding {
  quiet = spread_in_band(groups.quiet, matches.say.quiet, index)
  working = spread_in_band(groups.working, matches.say.working, index)
  var finding = Finding {
    band,
    quiet,
    working,
    floor: floor.level_if_covered(band),
    rise: none,
    high_rise: none,
    verdict: :not_compared,
  }

  if matches.working > 0 and quiet is some(before) and working is some(during) {
    finding.rise = during.median - before.median
    finding.high_rise = during.high - before.high
    finding.verdict = verdict_of(before, during, matches, floor.level_of_covered_part(band), margin)
  }

  finding
}

fn verdict_of(
  before: Spread,
  during: Spread,
  matches: Matches,
  noise: Decibels?,
  margin: Margin,
) -> Verdict {
  if is_louder(before.median, during.median, noise, margin) { return :louder }

  has_enough = min(matches.working, matches.quiet) >= min_minutes_at_times
  if has_enough and is_louder(before.high, during.high, noise, margin) { return :louder_at_times }

  if noise_floor.is_clear(during.median, noise) { :not_louder } else { :at_floor }
}

// Whether one percentile rose by the margin, to a level that's clear of the instrument's noise.
fn is_louder(before: Decibels, during: Decibels, noise: Decibels?, margin: Margin) -> Bool {
  during - before >= margin and noise_floor.is_clear(during, noise)
}

fn weights_of(groups: Groups, rule: Rule) -> Weights {
  spec all_working = groups.working.map(reading => reading.conditions)
  spec all_quiet = groups.quiet.map(reading => reading.conditions)
  claim result.working.size == groups.working.size and result.quiet.size == groups.quiet.size
  claim every i, work in groups.working {
    result.working[i] == if is_matched(work, groups, rule) { 1 } else { 0 }
  }

  claim every j, other in groups.quiet {
    (result.quiet[j] > 0) == is_counterpart(other, groups, rule)
  }

  claim every j, other in groups.quiet {
    result.quiet[j] == matching.quiet_weight(other.conditions, all_working, all_quiet, rule)
  }

  working = groups.working.map(reading => reading.conditions)
  quiet = groups.quiet.map(reading => reading.conditions)
  matching.weigh(working, quiet, rule)
}

fn equal_weights(groups: Groups) -> Weights {
  claim result.working.size == groups.working.size and result.quiet.size == groups.quiet.size
  claim every weight in result.working + result.quiet { weight == 1 }

  Weights {
    working: List.filled(groups.working.size, Weight(1)),
    quiet: List.filled(groups.quiet.size, Weight(1)),
  }
}

fn spread_in_band(readings: [Reading], weights: [Weight], band: Int) -> Spread? {
  require weights.size == readings.size
  claim spread.sums_up(result, samples_in(readings, weights, band))
  claim (result is not none) == any weight in weights { weight > 0 }
  claim every percentile: Percentile {
    if result is some(found) {
      any i, reading in readings {
        weights[i] > 0 and has_level(reading, band, found.at(percentile))
      }
    }
  }

  spread.spread_of(List.filled_by(readings.size, i => {
    Sample { energy: readings[i].energies[band], weight: weights[i] }
  }))
}
