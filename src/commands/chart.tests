// The chart and its headline.
import server/scenarios { CommandResult, read_file, run_command }
import ../main { with_tool }
import ../model
import ../svg_reader {
  Curve, expect_bars, expect_captions_fit, expect_curve, expect_hatching, expect_shading,
  headline_of,
}
import ./helpers { counts, run, spectra_of }

test "chart saves an SVG picture" with scenarios {
  with_tool(() => {
    expect run_command("chart in --min-quiet 1 --floor floor -o saved")
      == CommandResult { stderr: "{counts}1 of 1 working minute matched with 1 quiet minute\n" }
    expect read_file("saved") is some(picture) and picture.starts_with("<svg ")
  })
}

test "the headline says if most of the work wasn't compared" with scenarios {
  input = spectra_of("100,101", [
    (3, "quiet,1,5,60,60"),
    (1, "working,1,5,60,60"),
    (50, "working,1,15,120,120"),
  ])
  expect headline_of(run("chart -", input).stdout)
    == "Only 1 of 51 working minutes could be compared. No band is shown to be louder during the work"
  expect run("bands -", input).stdout.ends_with(",0.00,not_louder\n")
}

test "the headline reports a hammer that goes in a fifth of the working minutes" with scenarios {
  input = spectra_of("160,200,250", [
    (20, "quiet,1,5,60,60,60"),
    (4, "working,1,5,60,94,60"),
    (16, "working,1,5,60,60,60"),
  ])
  expect headline_of(run("chart -", input).stdout)
    == "Construction work raised 178 Hz to 224 Hz at times, by up to 34 dB at the 95th percentile"
}

test "a whole survey's chart agrees with a plain model" (seed: u64) with scenarios {
  case = model.Case.new(seed)
  edges = case.band_edges()
  expected = case.bands()
  is_louder = expected.map(band => band.verdict == "louder")
  printed = run("chart in {case.options()}", case.spectra_csv(), case.floor_csv())
  expect_shading(printed.stdout, edges, is_louder)
  expect_hatching(printed.stdout, edges, expected.map(band => band.verdict == "louder_at_times"))
  expect_captions_fit(printed.stdout)
  expect_figures(headline_of(printed.stdout), expected)
  expect_bars(printed.stdout, edges, expected.filter_map(band => band.rise), is_louder)
  for curve in Curve.all {
    expect_curve(printed.stdout, curve, edges, expected.map(band => level_on(curve, band)))
  }
}

// Expects a headline's figures in decibels to be the largest rises of just the shaded bands.
fn expect_figures(headline: Str, expected: [model.BandResult]) {
  medians = expected.filter(band => band.verdict == "louder").filter_map(band => band.rise)
  highs = expected
    .filter(band => band.verdict.starts_with("louder"))
    .filter_map(band => (try level_on(:working_high, band)) - (try level_on(:quiet_high, band)))
  var figures = List<Text>()
  for (largest, name) in [(medians.max(), "median"), (highs.max(), "95th percentile")] {
    if largest is some(rise) { figures.push("{F64(rise) / 100.0} dB at the {name}") }
  }

  expect (headline.cut_text("by up to ").1 else "") == figures.join(" and ")
  expect headline.contains("at times") == (medians.is_empty() and not highs.is_empty())
}

fn level_on(curve: Curve, band: model.BandResult) -> Int? {
  match curve {
    :floor => band.floor
    :quiet_low | :quiet_median | :quiet_high => (try band.quiet).percentiles[curve.place]
    :working_low | :working_median | :working_high => (try band.working).percentiles[curve.place]
  }
}
