fn axis(low: F64, high: F64) -> PitchAxis { PitchAxis { low, high, left: 100.0, right: 400.0 } }

fn labels(pitches: PitchAxis) -> Text {
  pitches.ticks().filter(tick => tick.is_labeled).map(tick => pitch_text(tick.hertz)).join(", ")
}

test "each decade is as wide as the last" {
  for i, hertz in [10.0, 100.0, 1000.0, 10_000.0] {
    expect axis(10.0, 10_000.0).x(hertz).is_near(F64(100 + 100 * i), 1e-9)
  }
}

test "a band that starts at 0 Hz has a place" {
  band = Band { low: 0, high: 8000, is_whole: false }
  expect PitchAxis.across(band, band, 100.0, 400.0).span_of(band)
    == Span { left: 100.0, right: 400.0 }
}

test "a narrow axis and a wide one both have readable labels" {
  expect labels(axis(90.0, 2100.0)) == "100 Hz, 200 Hz, 500 Hz, 1 kHz, 2 kHz"
  expect labels(axis(800.0, 1400.0)) == "800 Hz, 900 Hz, 1 kHz"
  expect labels(axis(1122.0, 1412.5)) == "1.12 kHz, 1.41 kHz"
  expect labels(axis(0.05, 9e4)) == "0.1 Hz, 1 Hz, 10 Hz, 100 Hz, 1 kHz, 10 kHz"
}

test "a level axis holds every level" (first: i16, others: List<i16>) {
  levels = ([first] + others).map(hundredths => F64(hundredths) / 100.0)
  scale = LevelAxis.holding(levels, 4, 10.0, 110.0)
  expect levels.all(level => 10.0 <= scale.y(level) <= 110.0)
  expect 1 <= (scale.high - scale.low) / scale.step <= 4
}
