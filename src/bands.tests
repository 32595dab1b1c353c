fn columns_at(hertz: [Int]) -> Ranges {
  centers = hertz.map(center => Millihertz(center * 1000))
  columns_around(centers) else panic("the test's frequencies rise")
}

test "a frequency is read to the nearest millihertz" {
  expect parse_frequency("23.4375") == 23_438
  expect parse_frequency(" 1e3 ") == 1_000_000
  expect parse_frequency(each("", "-1", "1000001", "nan", "inf", "10 Hz")) is none
}

test "a column reaches halfway to its neighbors, and never below 0 Hz" {
  expect columns_at([10, 12, 20]).edges == [9_000, 11_000, 16_000, 24_000]
  expect columns_at([0, 1]).edges == [0, 500, 1_500]
  expect columns_at([0, max_hertz]).high() == 1_500_000_000
}

test "columns need two or more frequencies that rise" {
  expect columns_around([]) is none
  expect columns_around([1000]) is none
  expect columns_around([1000, 1000]) is none
  expect columns_around([1000, 3000, 2000, 9000]) is none
}

test "a standard column's frequency may be 2% from its center, and no more" {
  for middle in [98_000, 102_000] {
    expect columns_around([80_000, middle, 125_000])?.edges == [70_795, 89_125, 112_202, 141_254]
  }

  for middle in [97_999, 102_001] {
    expect columns_around([80_000, middle, 125_000])?.edges[1] == (80_000 + middle) / 2
  }
}

test "the usual names of the standard bands make just those bands" {
  thirds = [25_000, 31_500, 40_000, 50_000, 63_000, 80_000, 100_000, 125_000, 160_000, 200_000]
  octaves = [16_000, 31_500, 63_000, 125_000, 250_000, 500_000, 1_000_000, 2_000_000]
  for (names, spacing) in [(thirds[..], Spacing.third), (octaves[..], Spacing.octave)] {
    columns = columns_around(names.map(name => Millihertz(name))) else panic("the names rise")
    expect bands_over(columns, spacing) == columns
    expect describe(columns, spacing).all(band => band.is_whole)
  }
}

test "standard centers meet halfway if there are only two, or they aren't successive" {
  expect columns_at([100, 125]).edges == [87_500, 112_500, 137_500]
  expect columns_at([80, 100, 160]).edges == [70_000, 90_000, 130_000, 190_000]
  expect columns_at([100, 200, 400]).edges == [50_000, 150_000, 300_000, 500_000]
  expect columns_at([0, 80, 100, 125]).edges == [0, 40_000, 90_000, 112_500, 137_500]
  expect columns_around([125_000, 100_000, 80_000]) is none
}

test "standard columns reach the highest frequency, but can't be narrower than a millihertz" {
  expect columns_at([250_000, 500_000, max_hertz]).high() == 1_412_537_545
  expect columns_around([2, 4, 8])?.edges == [1, 3, 6, 11]
  expect columns_around([1, 2, 4]) is none
}

test "bands have the standard's edges" {
  columns = columns_at([800, 1000, 1200, 1400])
  expect bands_over(columns, :third).edges
    == [700_000, 707_946, 891_251, 1_122_018, 1_412_538, 1_500_000]
  expect bands_over(columns, :octave).edges == [700_000, 707_946, 1_412_538, 1_500_000]
}

test "a band that's only partly measured isn't whole" {
  bands = bands_over(columns_at([800, 1000, 1200, 1400]), :octave)
  expect describe(bands, :octave).map(band => band.is_whole) == [false, true, false]
}

test "a band that reaches 0 Hz isn't whole" {
  spacing = each(Spacing.all)
  expect not describe(bands_over(columns_at([0, 20]), spacing), spacing)[0].is_whole
}

test "the column at 0 Hz isn't cut" {
  expect bands_over(columns_at([0, 20]), :third).edges
    == [0, 11_220, 14_125, 17_783, 22_387, 28_184, 30_000]
}

test "whole bands widen with pitch, up to the highest frequency" {
  spacing = each(Spacing.all)
  bands = describe(bands_over(columns_at([0, 1, max_hertz]), spacing), spacing)
  whole = bands[1..bands.size - 1]
  expect whole.all(band => band.is_whole)
  for i in 1..whole.size {
    expect whole[i].high - whole[i].low > whole[i - 1].high - whole[i - 1].low
  }
}
