import ./bands

fn density(level: F64) -> Density { density_of(level) else panic("the level is in range") }

test "two equal columns make a band 3 dB louder than either" {
  columns = Ranges { edges: [1000, 2000, 3000] }
  energies = regroup(columns, [density(60.0), density(60.0)], Ranges { edges: [1000, 3000] })
  expect energies.map(energy => level_of(energy)) == [63.01]
}

test "a column across an edge is shared out by width" {
  columns = Ranges { edges: [0, 10, 20] }
  expect regroup(columns, [7, 100], Ranges { edges: [0, 3, 4, 15, 20] }) == [21, 7, 542, 500]
}

test "every allowed level comes back from energy as it went in" {
  for hundredths in min_level * 100..=max_level * 100 {
    expect level_of(density(F64(hundredths) / 100.0) * 1000) == Decibels.units(hundredths)
  }
}

test "a level outside the range has no energy" {
  expect density_of(each(-999.0, -40.01, 210.01, F64.nan(), F64.infinity())) is none
}

test "the loudest spectrum fits across the widest range" {
  columns = Ranges { edges: [0, 500_000_000, 1_500_000_000] }
  loudest = density(F64(max_level))
  expect level_of(regroup(columns, [loudest, loudest], Ranges { edges: [0, 1_500_000_000] })[0])
    == 271.76
}

test "the quietest band keeps its level beside the loudest" {
  columns = Ranges { edges: [0, 1000, 2000] }
  energies = regroup(columns, [density(F64(max_level)), density(F64(min_level))], columns)
  expect energies.map(energy => level_of(energy)) == [210.0, -40.0]
}

type Width = Int where 1 <= it <= 40

test "regrouping agrees with handing out one millihertz at a time" (
  first: (Width, Density),
  rest: List<(Width, Density)>,
  spacing: bands.Spacing,
) {
  var edges: List<Millihertz> = [30], densities = List<Density>(), slices = List<Density>()
  for (width, each_density) in [first] + rest {
    edges.push(edges[edges.size - 1] + width)
    densities.push(each_density)
    slices.grow_by(width, each_density)
  }

  columns = Ranges { edges }
  cuts = bands.bands_over(columns, spacing)
  for band, energy in regroup(columns, densities, cuts) {
    expect energy == slices[cuts.edges[band] - 30..cuts.edges[band + 1] - 30].sum()
  }
}
