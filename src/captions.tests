import ./bands { Band }
import ./comparison { Verdict }
import ./energy { Decibels }

// The bands are 100 Hz wide, from 100 Hz, and each rose by 1.5 dB more than the last. Their
// 95th percentiles rose by 10 dB more than that.
fn headline_for(verdicts: [Verdict]) -> Text {
  conclusion(List.filled_by(verdicts.size, i => Finding {
    band: Band { low: 100_000 * (i + 1), high: 100_000 * (i + 2), is_whole: true },
    quiet: none,
    working: none,
    floor: none,
    rise: Decibels.units(300 + 150 * i),
    high_rise: Decibels.units(1300 + 150 * i),
    verdict: verdicts[i],
  })).join(" ")
}

test "the headline speaks only of the bands that are shaded" {
  expect headline_for([:louder, :louder, :at_floor])
    == "Construction work raised 100 Hz to 300 Hz, by up to 4.5 dB at the median and 14.5 dB at the 95th percentile"
  expect headline_for([:louder, :not_louder, :louder])
    == "Construction work raised 2 bands between 100 Hz and 400 Hz, by up to 6 dB at the median and 16 dB at the 95th percentile"
}

test "the headline covers both kinds of shading, and takes the median only from louder bands" {
  expect headline_for([:louder, :louder_at_times, :not_louder])
    == "Construction work raised 100 Hz to 300 Hz, by up to 3 dB at the median and 14.5 dB at the 95th percentile"
  expect headline_for([:louder_at_times, :at_floor, :louder_at_times, :not_louder])
    == "Construction work raised 2 bands between 100 Hz and 400 Hz at times, by up to 16 dB at the 95th percentile"
}

test "no comparison isn't reported as no effect" {
  expect headline_for([:not_louder, :at_floor]) == "No band is shown to be louder during the work"
  expect headline_for([:not_compared]) == "The work can't be compared with the sea's background"
}
