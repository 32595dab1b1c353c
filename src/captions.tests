import ./bands { Band }
import ./comparison { Verdict }
import ./energy { Decibels }

// The bands are 100 Hz wide, from 100 Hz, and each rose by 1.5 dB more than the last.
fn headline_for(verdicts: [Verdict]) -> Text {
  conclusion(List.filled_by(verdicts.size, i => Finding {
    band: Band { low: 100_000 * (i + 1), high: 100_000 * (i + 2), is_whole: true },
    quiet: none,
    working: none,
    floor: none,
    rise: Decibels.units(300 + 150 * i),
    verdict: verdicts[i],
  }))
}

test "the headline speaks only of the bands that are shaded" {
  expect headline_for([:louder, :louder, :at_floor])
    == "Construction work raised 100 Hz to 300 Hz, by up to 4.5 dB"
  expect headline_for([:louder, :not_louder, :louder])
    == "Construction work raised 2 bands between 100 Hz and 400 Hz, by up to 6 dB"
}

test "no comparison isn't reported as no effect" {
  expect headline_for([:not_louder, :at_floor]) == "No band is shown to be louder during the work"
  expect headline_for([:not_compared]) == "The work can't be compared with the sea's background"
}
