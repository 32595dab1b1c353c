import ./minutes { Tide, Wind }

const usual = Rule { tide: 0.25, wind: 1, min_quiet: 1 }

fn at(tide: Tide, wind: Wind) -> Conditions { Conditions { tide, wind } }

test "conditions exactly at the tolerance are similar, and those just past it aren't" {
  quiet = [
    at(0.35, 6.1),
    at(-0.15, 4.1),
    at(0.351, 5.1),
    at(-0.151, 5.1),
    at(0.1, 6.101),
    at(0.1, 4.099),
  ]
  expect weigh([at(0.1, 5.1)], quiet, usual)
    == Weights { working: [1], quiet: [vote / 2, vote / 2, 0, 0, 0, 0] }
}

test "many calm minutes don't outvote the few windy ones that the work needs" {
  calm = at(0, 2)
  windy = at(0, 12)
  expect weigh([windy, windy, calm], [calm, calm, calm, calm, windy], usual).quiet
    == [vote / 4, vote / 4, vote / 4, vote / 4, 2 * vote]
}

test "a working minute with too few counterparts gives no votes" {
  rule = Rule { ..usual, min_quiet: 2 }
  expect weigh([at(0, 2), at(0, 12)], [at(0, 2), at(0, 12), at(0, 2)], rule)
    == Weights { working: [1, 0], quiet: [vote / 2, 0, vote / 2] }
}

// The work at 4 m/s has two counterparts, and the work at 6 m/s has three.
test "a quiet minute between two kinds of work gets a share from each" {
  quiet = [at(0, 3), at(0, 5), at(0, 6.5), at(0, 7), at(0.3, 5)]
  expect weigh([at(0, 4), at(0, 6)], quiet, usual).quiet
    == [vote / 2, vote / 2 + vote / 3, vote / 3, vote / 3, 0]
  expect weigh([at(0, 4), at(0, 6)], quiet, Rule { ..usual, min_quiet: 3 }).quiet
    == [0, vote / 3, vote / 3, vote / 3, 0]
}

test "nothing is matched if either side is empty" {
  expect weigh([at(0, 2)], [], usual) == Weights { working: [0], quiet: [] }
  expect weigh([], [at(0, 2)], usual) == Weights { working: [], quiet: [0] }
}

type Step = Int where 0 <= it <= 3

fn on_grid(points: [(Step, Step)]) -> List<Conditions> {
  points.map(((tide, wind)) => at(Measure.units(tide * 250), Measure.units(wind * 1000)))
}

test "the quiet minutes get one vote for each matched working minute" (
  working: List<(Step, Step)>,
  quiet: List<(Step, Step)>,
) {
  weights = weigh(on_grid(working), on_grid(quiet), usual)
  rounding = weights.quiet.sum() - weights.working.sum() * vote
  expect 0 <= rounding <= if quiet.size > 26 { working.size * quiet.size } else { 0 }
}
