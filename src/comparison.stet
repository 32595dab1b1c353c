// Compares the working minutes with the quiet ones in each band, and decides which are louder.
import ./bands { Band }
import ./energy { Decibels }
import ./matching { Rule, Weight, Weights, are_alike }
import ./minutes { Groups, Reading }
import ./noise_floor { Floor }
import ./spread { Sample, Spread }

// The smallest rise of the median that counts as louder.
pub type Margin = Decibels where it > 0

// Closer to the floor than this, the instrument makes more of the noise than the sea does.
pub const floor_clearance: Decibels = 3

pub type Verdict = louder | not_louder | at_floor | not_compared

// `rise` is the working median less the quiet one, if the minutes behind them were matched.
pub data Finding {
  band: Band,
  quiet: Spread?,
  working: Spread?,
  floor: Decibels?,
  rise: Decibels?,
  verdict: Verdict,
}

pub data Comparison { findings: List<Finding>, matched_working: Int, matched_quiet: Int }

spec fn is_matched(work: Reading, groups: Groups, rule: Rule) -> Bool {
  groups.quiet.count(other => are_alike(work.conditions, other.conditions, rule)) >= rule.min_quiet
}

spec fn is_counterpart(other: Reading, groups: Groups, rule: Rule) -> Bool {
  any work in groups.working {
    is_matched(work, groups, rule) and are_alike(work.conditions, other.conditions, rule)
  }
}

spec fn stands_out(finding: Finding, margin: Margin) -> Bool {
  finding.quiet is some(before)
    and finding.working is some(during)
    and during.median.units >= before.median.units + margin.units
    and if finding.floor is some(level) { during.median.units >= level.units + 300 } else { true }
}

pub fn compare(
  groups: Groups,
  bands: [Band],
  floor: Floor,
  rule: Rule,
  margin: Margin,
) -> Comparison {
  claim result.findings.size == bands.size

  // The matched minutes are the work that has `min_quiet` counterparts, and those counterparts.
  claim result.matched_working == groups.working.count(work => is_matched(work, groups, rule))
  claim result.matched_quiet == groups.quiet.count(other => is_counterpart(other, groups, rule))

  // No band is louder unless some work has quiet minutes from similar conditions.
  claim every finding in result.findings {
    finding.verdict != :louder or any work in groups.working {
      any other in groups.quiet { are_alike(work.conditions, other.conditions, rule) }
    }
  }

  // If anything is matched, a band is louder exactly if its median rose by the margin and is clear
  // of the floor.
  claim every finding in result.findings {
    (finding.verdict == :louder) == (result.matched_working > 0 and stands_out(finding, margin))
  }

  working = groups.working.map(reading => reading.conditions)
  quiet = groups.quiet.map(reading => reading.conditions)
  weights = matching.weigh(working, quiet, rule)
  prove every i, work in groups.working {
    (weights.working[i] > 0) == is_matched(work, groups, rule)
  }

  prove every j, other in groups.quiet {
    (weights.quiet[j] > 0) == is_counterpart(other, groups, rule)
  }

  matched_working = weights.working.count(weight => weight > 0)
  matched_quiet = weights.quiet.count(weight => weight > 0)

  // With nothing to compare, the curves still show what was heard, in every minute.
  has_match = matched_working > 0
  shown = if has_match { weights } else { equal_weights(groups) }
  findings = List.filled_by(bands.size, i => {
    quiet_spread = spread_in_band(groups.quiet, shown.quiet, i)
    working_spread = spread_in_band(groups.working, shown.working, i)
    floor_level = floor.level_in(bands[i])
    rise = if has_match { rise_between(quiet_spread, working_spread) } else { none }
    verdict = judge(working_spread, rise, floor_level, margin)
    Finding {
      band: bands[i],
      quiet: quiet_spread,
      working: working_spread,
      floor: floor_level,
      rise,
      verdict,
    }
  })

  Comparison { findings, matched_working, matched_quiet }
}

fn equal_weights(groups: Groups) -> Weights {
  Weights {
    working: List.filled(groups.working.size, Weight(1)),
    quiet: List.filled(groups.quiet.size, Weight(1)),
  }
}

fn spread_in_band(readings: [Reading], weights: [Weight], band: Int) -> Spread? {
  spread.spread_of(List.filled_by(readings.size, i => {
    Sample { energy: readings[i].energies[band], weight: weights[i] }
  }))
}

fn rise_between(quiet: Spread?, working: Spread?) -> Decibels? {
  (try working).median - (try quiet).median
}

fn judge(working: Spread?, rise: Decibels?, floor: Decibels?, margin: Margin) -> Verdict {
  (some(during), some(amount)) = (working, rise) else return :not_compared
  if floor is some(level) and during.median < level + floor_clearance { return :at_floor }

  if amount >= margin { :louder } else { :not_louder }
}
