// The sentences on the chart: what was found, and how.
import ./axes { pitch_text }
import ./bands
import ./comparison { Finding }
import ./matching { calm_wind, full_wind }
import ./noise_floor
import ./study { Study }

// Returns the headline's lines. Each is short enough for the page, whatever its numbers are.
pub fn headline(results: Study) -> List<Text> {
  (matched, working) = (results.comparison.matched_working, results.groups.working.size)
  var lines = List<Text>()
  if matched > 0 and 2 * matched < working {
    lines.push(
      "Only {matched.with_commas()} of {working.with_commas()} working minutes could be compared."
    )
  }

  lines + conclusion(results.comparison.findings)
}

fn conclusion(findings: [Finding]) -> List<Text> {
  if findings.all(finding => finding.verdict is :not_compared) {
    return ["The work can't be compared with the sea's background"]
  }

  shaded = findings.filter(finding => finding.verdict is :louder | :louder_at_times)
  high_rise = shaded.filter_map(finding => finding.high_rise).max()
    else return ["No band is shown to be louder during the work"]
  raised = "Construction work raised {pitches_of(shaded)}"
  at_high = "{short(high_rise.text())} dB at the 95th percentile"

  louder = shaded.filter(finding => finding.verdict is :louder)
  rise = louder.filter_map(finding => finding.rise).max()
    else return ["{raised} at times,", "by up to {at_high}"]
  ["{raised},", "by up to {short(rise.text())} dB at the median and {at_high}"]
}

fn pitches_of(shaded: [Finding]) -> Text {
  low = pitch_text(bands.hertz(shaded[0].band.low))
  high = pitch_text(bands.hertz(shaded[shaded.size - 1].band.high))
  has_gaps = any i in 1..shaded.size { shaded[i - 1].band.high != shaded[i].band.low }
  if has_gaps { "{shaded.size} bands between {low} and {high}" } else { "{low} to {high}" }
}

pub fn footnotes(results: Study) -> List<Text> {
  rule = results.settings.rule
  findings = results.comparison.findings
  (calm, full) = (short(calm_wind.text()), short(full_wind.text()))
  enough = comparison.min_minutes_at_times
  var notes: List<Text> = [
    "A working minute is matched if it has at least {rule.min_quiet.with_noun("quiet minute", "quiet minutes")} "
      + "within {short(rule.tide.text())} m of its tide and {short(rule.wind.text())} m/s of its wind. "
      + if results.comparison.matched_working > 0 {
        "The curves show just the matched minutes."
      } else {
        "None is, so the curves show all minutes, in any conditions."
      },
    "If the lighter of two winds is under {full} m/s, the wind's tolerance is multiplied by that wind divided by {full} m/s, "
      + "counting a wind under {calm} m/s as {calm}.",
    "Each {results.settings.spacing.title} band is shaded if its median rose by {short(results.settings.margin.text())} dB or more, "
      + "and is at least {short(noise_floor.clearance.text())} dB above the noise floor where that's known.",
    "Any other band is hatched, as louder at times, if its 95th percentile passes the same tests, "
      + "and at least {enough} working and {enough} quiet minutes are matched.",
  ]

  if findings.any(finding => not finding.band.is_whole) {
    from_zero = if findings[0].band.low == 0 { " The first one reaches down to 0 Hz." } else { "" }
    notes.push(
      "An end band that isn't of the standard width is drawn apart, as its level depends on its width.{from_zero}"
    )
  }

  notes
}

fn short(number: Str) -> Text { number.without_trailing_zeros() }
