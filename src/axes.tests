fn axis(low: F64, high: F64) -> PitchAxis { PitchAxis { low, high, left: 100.0, right: 400.0 } }

fn labels(pitches: PitchAxis) -> Text {
  pitches.ticks().filter(tick => tick.is_labeled).map(tick => pitch_text(tick.hertz)).join(", ")
}

test "each decade is as wide as the last" {
  for i, hertz in [10.0, 100.0, 1000.0, 10_000.0] {
    expect axis(10.0, 10_000.0).x(hertz).is_near(F64(100 + 100 * i), 1e-9)
  }
}

test "a band that starts at 0 Hz has a place" {
  band = Band { low: 0, high: 8000, is_whole: false }
  expect PitchAxis.across(band, band, 100.0, 400.0).span_of(band)
    == Span { left: 100.0, right: 400.0 }
}

test "a narrow axis and a wide one both have readable labels" {
  expect labels(axis(90.0, 2100.0)) == "100 Hz, 200 Hz, 500 Hz, 1 kHz, 2 kHz"
  expect labels(axis(800.0, 1400.0)) == "800 Hz, 900 Hz, 1 kHz"
  expect labels(axis(1122.0, 1412.5)) == "1.12 kHz, 1.41 kHz"
  expect labels(axis(0.05, 9e4)) == "0.1 Hz, 1 Hz, 10 Hz, 100 Hz, 1 kHz, 10 kHz"
}

type Overhang = Int where 1 <= it <= 100

// The spectra run from just below one standard edge to just above another.
test "every band is wide enough to see, and touches its neighbors" (
  spacing: bands.Spacing,
  ends: (u8, u8),
  overhang: Overhang,
) {
  widest = bands.bands_over(bands.Ranges { edges: [100, 1_500_000_000] }, spacing)
  standard = widest.edges[1..widest.count()]
  (a, b) = (standard[ends.0 % standard.size], standard[ends.1 % standard.size])
  columns = bands.Ranges { edges: [min(a, b) - overhang, max(a, b) + overhang] }
  drawn = bands.describe(bands.bands_over(columns, spacing), spacing)
  pitches = PitchAxis.across(drawn[0], drawn[drawn.size - 1], 80.0, 1060.0)
  spans = drawn.map(band => pitches.span_of(band))
  expect spans.all(span => span.width() >= 3.0 and span.left >= 75.0 and span.right <= 1065.0)
  for i in 1..spans.size { expect spans[i - 1].right == spans[i].left }
}

test "a level axis holds every level" (first: i16, others: List<i16>) {
  levels = ([first] + others).map(hundredths => F64(hundredths) / 100.0)
  scale = LevelAxis.holding(levels, 4, 10.0, 110.0)
  expect levels.all(level => 10.0 <= scale.y(level) <= 110.0)
  expect 1 <= (scale.high - scale.low) / scale.step <= 4
}
