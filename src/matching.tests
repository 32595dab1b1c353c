import ./minutes { Tide }

const usual = Rule { tide: 0.25, wind: 1, min_quiet: 1 }

fn at(tide: Tide, wind: Wind) -> Conditions { Conditions { tide, wind } }

fn Rule.is_similar(self, a: Conditions, b: Conditions) -> Bool { @window_around(a).has(b) }

test "conditions exactly at the tolerance are similar, and those just past it aren't" {
  quiet = [
    at(0.35, 7.1),
    at(-0.15, 5.1),
    at(0.351, 6.1),
    at(-0.151, 6.1),
    at(0.1, 7.101),
    at(0.1, 5.099),
  ]
  expect weigh([at(0.1, 6.1)], quiet, usual)
    == Weights { working: [1], quiet: [vote / 2, vote / 2, 0, 0, 0, 0] }
}

test "the lighter wind sets the tolerance, whichever minute has it" {
  edges: List<(Wind, Wind)> = [
    (0, 0.2),
    (0.9, 1.1),
    (1.004, 1.204),
    (2, 2.4),
    (4.999, 5.998),
    (5, 6),
  ]
  for (lighter, furthest) in edges {
    for (other, expected) in [(at(0, furthest), true), (at(0, furthest + 0.001), false)] {
      expect usual.is_similar(at(0, lighter), other) == expected
      expect usual.is_similar(other, at(0, lighter)) == expected
    }
  }
}

test "the largest tolerance matches any winds" {
  expect Rule { ..usual, wind: Measure.units(Int.max_value()) }.is_similar(at(0, 5), at(0, 90))
}

test "many calm minutes don't outvote the few windy ones that the work needs" {
  calm = at(0, 2)
  windy = at(0, 12)
  expect weigh([windy, windy, calm], [calm, calm, calm, calm, windy], usual).quiet
    == [vote / 4, vote / 4, vote / 4, vote / 4, 2 * vote]
}

test "a working minute with too few counterparts gives no votes" {
  rule = Rule { ..usual, min_quiet: 2 }
  expect weigh([at(0, 2), at(0, 12)], [at(0, 2), at(0, 12), at(0, 2)], rule)
    == Weights { working: [1, 0], quiet: [vote / 2, 0, vote / 2] }
}

// The work at 7 m/s has two counterparts, and the work at 9 m/s has three.
test "a quiet minute between two kinds of work gets a share from each" {
  quiet = [at(0, 6), at(0, 8), at(0, 9.5), at(0, 10), at(0.3, 8)]
  expect weigh([at(0, 7), at(0, 9)], quiet, usual).quiet
    == [vote / 2, vote / 2 + vote / 3, vote / 3, vote / 3, 0]
  expect weigh([at(0, 7), at(0, 9)], quiet, Rule { ..usual, min_quiet: 3 }).quiet
    == [0, vote / 3, vote / 3, vote / 3, 0]
}

test "nothing is matched if either side is empty" {
  expect weigh([at(0, 2)], [], usual) == Weights { working: [0], quiet: [] }
  expect weigh([], [at(0, 2)], usual) == Weights { working: [], quiet: [0] }
}

type Step = Int where 0 <= it <= 3

fn on_grid(points: [(Step, Step)]) -> List<Conditions> {
  points.map(((tide, wind)) => at(Measure.units(tide * 250), Measure.units(5000 + wind * 1000)))
}

test "the quiet minutes get one vote for each matched working minute" (
  working: List<(Step, Step)>,
  quiet: List<(Step, Step)>,
) {
  weights = weigh(on_grid(working), on_grid(quiet), usual)
  rounding = weights.quiet.sum() - weights.working.sum() * vote
  expect 0 <= rounding <= if quiet.size > 26 { working.size * quiet.size } else { 0 }
}
