// Compares the working minutes with the quiet ones in each band, and decides which are louder.
import ./bands { Band }
import ./energy { Decibels }
import ./matching { Rule, Weight, Weights, are_alike }
import ./minutes { Groups, Reading }
import ./spread { Sample, Spread }

// The smallest rise of the median that counts as louder.
pub type Margin = Decibels where it > 0

pub type Verdict = louder | not_louder | not_compared

// `rise` is the working median less the quiet one, if the minutes behind them were matched.
pub data Finding { band: Band, quiet: Spread?, working: Spread?, rise: Decibels?, verdict: Verdict }

pub data Comparison { findings: List<Finding>, matched_working: Int, matched_quiet: Int }

pub fn compare(groups: Groups, bands: [Band], rule: Rule, margin: Margin) -> Comparison {
  claim result.findings.size == bands.size

  // No band is louder unless some work has quiet minutes from similar conditions.
  claim every finding in result.findings {
    finding.verdict != :louder or any work in groups.working {
      any other in groups.quiet { are_alike(work.conditions, other.conditions, rule) }
    }
  }

  working = groups.working.map(reading => reading.conditions)
  quiet = groups.quiet.map(reading => reading.conditions)
  weights = matching.weigh(working, quiet, rule)
  matched_working = weights.working.count(weight => weight > 0)
  matched_quiet = weights.quiet.count(weight => weight > 0)

  // With nothing to compare, the curves still show what was heard, in every minute.
  is_matched = matched_working > 0
  shown = if is_matched { weights } else { equal_weights(groups) }
  findings = List.filled_by(bands.size, i => {
    quiet_spread = spread_in_band(groups.quiet, shown.quiet, i)
    working_spread = spread_in_band(groups.working, shown.working, i)
    judge(bands[i], quiet_spread, working_spread, is_matched, margin)
  })

  Comparison { findings, matched_working, matched_quiet }
}

fn equal_weights(groups: Groups) -> Weights {
  Weights {
    working: List.filled(groups.working.size, Weight(1)),
    quiet: List.filled(groups.quiet.size, Weight(1)),
  }
}

fn spread_in_band(readings: [Reading], weights: [Weight], band: Int) -> Spread? {
  spread.spread_of(List.filled_by(readings.size, i => {
    Sample { energy: readings[i].energies[band], weight: weights[i] }
  }))
}

fn judge(
  band: Band,
  quiet: Spread?,
  working: Spread?,
  is_matched: Bool,
  margin: Margin,
) -> Finding {
  claim (result.verdict == :louder)
    == (is_matched
      and quiet is some(before)
      and working is some(during)
      and during.median.units >= before.median.units + margin.units)

  uncompared = Finding { band, quiet, working, rise: none, verdict: :not_compared }
  (true, some(before), some(during)) = (is_matched, quiet, working) else return uncompared
  rise = during.median - before.median
  Finding { ..uncompared, rise, verdict: if rise >= margin { :louder } else { :not_louder } }
}
