fn level_between(rows: Str, low_hertz: Int, high_hertz: Int) -> Decibels? {
  band = Band { low: low_hertz * 1000, high: high_hertz * 1000, is_whole: false }
  parse("frequency,level\n{rows}").level_if_covered(band)
}

test "a flat floor grows with the band's width, however many points it has" {
  expect level_between(each("10,30\n1000,30", "100,30\n120,30\n150,30\n200,30"), 100, 200) == 50
}

// The densities are 10⁶/f and 10⁶/f², whose integrals are 10⁶ ln 2 and 10⁶ (1/10 - 1/20).
test "a sloping floor is added up as energy" {
  expect level_between("1,60\n1000,30", 10, 20) == 58.41
  expect level_between("1,60\n1000,0", 10, 20) == 46.99
}

test "a narrow tone between the band's edges counts" {
  expect level_between("100,0\n109,0\n110,60\n111,60\n112,0\n200,0", 100, 200) == 60.59
}

type Step = Int where 1 <= it <= 20
type Level = Int where 20 <= it <= 90

test "any floor's level is the sum of its thin slices in the band" (
  points: [(Step, Level); 4],
  low: Step,
  width: Step,
) {
  band = Band { low: 3000 * low, high: 3000 * low + 1000 * width, is_whole: false }
  var text = "frequency,level", from = 0, power = 0.0
  for i, (step, level) in points {
    to = from + step
    text.add("\n{to},{level}")
    if i > 0 {
      for slice in max(1000 * from, band.low)..min(1000 * to, band.high) {
        along = ((F64(slice) + 0.5) / F64(1000 * from)).ln() / (F64(to) / F64(from)).ln()
        decibels = F64(points[i - 1].1) * (1.0 - along) + F64(level) * along
        power += F64(10.0).pow(decibels / 10.0) / 1000.0
      }
    }

    from = to
  }

  known = parse(text).level_of_covered_part(band)
  expect (known is none) == (power == 0.0)

  // The level is rounded by up to half a hundredth of a decibel, and slicing adds a little.
  if known is some(found) {
    expect F64(found.units).is_near(1000.0 * power.log10(), 0.52)
  }
}

test "the steepest floor that can be written has a level" {
  expect level_between("1,-40\n999999.999,-40\n1000000,210", 1, 1_000_000) == 162.4
}

test "the floor isn't guessed beyond its points" {
  expect level_between("100,30\n200,30", 99, 150) is none
  expect level_between("100,30\n200,30", 150, 201) is none
  expect Floor.unknown().level_if_covered(Band { low: 0, high: 1, is_whole: false }) is none
}

test "a mistake is reported with its line" {
  expect parse(each("", "10,30\n20,30")) fails BadFloor { line: 1, problem: :wrong_names }
  start = "frequency,level\n10,30\n"
  expect parse(start) fails BadFloor { problem: :too_few, .. }
  expect parse("{start}20,\"30") fails BadFloor { line: 3, problem: :not_csv }
  expect parse("{start}20") fails BadFloor { line: 3, problem: :wrong_size }
  expect parse("{start}10,30") fails BadFloor { line: 3, problem: :bad_frequency }
  expect parse("{start}20,nan") fails BadFloor { line: 3, problem: :bad_level }
  expect parse("frequency,level\n0,30") fails BadFloor { line: 2, problem: :bad_frequency }
}
