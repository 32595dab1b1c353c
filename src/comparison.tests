import ./minutes { Conditions, Measure }

const usual = Rule { tide: 0.25, wind: 1, min_quiet: 1 }
const one_band = Band { low: 1000, high: 2000, is_whole: false }

// A minute with one band that's 1 Hz wide.
fn heard(level: F64, wind: Int) -> Reading {
  density = energy.density_of(level) else panic("the level is in range")
  Reading {
    conditions: Conditions { tide: 0, wind: Measure.units(wind * 1000) },
    energies: [density * 1000],
  }
}

fn finding_for(working: [Reading], quiet: [Reading], floor: Floor = Floor.unknown()) -> Finding {
  compare(Groups { working, quiet, rejected: [] }, [one_band], floor, usual, 3).findings[0]
}

test "a band is louder from the margin up" {
  expect finding_for([heard(63.0, 5)], [heard(60.0, 5)]).verdict == :louder
  expect finding_for([heard(each(62.99, 60.0, 40.0), 5)], [heard(60.0, 5)]).verdict == :not_louder
}

test "loud work with no counterpart is shown but isn't judged" {
  finding = finding_for([heard(120.0, 12)], [heard(60.0, 5)])
  expect finding.verdict == :not_compared and finding.rise is none
  expect finding.working?.median == 120 and finding.quiet?.median == 60
  expect finding_for([heard(120.0, 12)], []).verdict == :not_compared
  expect finding_for([], [heard(60.0, 5)]).verdict == :not_compared
  expect finding_for([], []).verdict == :not_compared
}

test "a band is louder only once one working minute has enough counterparts" {
  rule = Rule { ..usual, min_quiet: 3 }
  calm_minutes = each(0..=4)
  groups = Groups {
    working: [heard(90.0, 5), heard(90.0, 12)],
    quiet: List.filled(calm_minutes, heard(60.0, 5)) + List.filled(2, heard(60.0, 12)),
    rejected: [],
  }

  compared = compare(groups, [one_band], Floor.unknown(), rule, 3)
  expect (compared.matched_working, compared.matched_quiet, compared.findings[0].verdict)
    == if calm_minutes >= 3 {
      (1, calm_minutes, Verdict.louder)
    } else {
      (0, 0, Verdict.not_compared)
    }
}

test "a gale with no counterpart doesn't make the matched work louder" {
  gale = heard(90.0, 20)
  expect finding_for([gale, gale, gale, heard(60.0, 5)], [heard(60.0, 5)]).rise == 0
}

test "windy quiet minutes don't hide work that was done in a calm" {
  gale = heard(90.0, 20)
  expect finding_for([heard(70.0, 5)], [gale, gale, gale, heard(60.0, 5)]).rise == 10
}

test "a rise that the instrument's own noise could explain isn't louder" {
  floor = noise_floor.parse("frequency,level\n1,60\n2,60")
  expect finding_for([heard(62.99, 5)], [heard(55.0, 5)], floor).verdict == :at_floor
  expect finding_for([heard(63.0, 5)], [heard(55.0, 5)], floor).verdict == :louder
}

// The floor is given for half of the band, which makes 56.99 dB whatever the other half adds.
test "a floor that covers only part of a band still isn't shaded as the work's" {
  floor = noise_floor.parse("frequency,level\n{each("0.5,60\n1.5,60", "1.5,60\n9,60")}")
  expect finding_for([heard(59.98, 5)], [heard(50.0, 5)], floor).verdict == :at_floor
  clear = finding_for([heard(59.99, 5)], [heard(50.0, 5)], floor)
  expect clear.verdict == :louder and clear.floor is none
}

test "a floor that ends at a band's edge has no say in it" {
  floor = noise_floor.parse("frequency,level\n{each("0.5,90\n1,90", "2,90\n9,90")}")
  expect finding_for([heard(60.0, 5)], [heard(50.0, 5)], floor).verdict == :louder
}

type Weather = Int where 0 <= it <= 3
type Added = Int where 0 <= it <= 6

// Each kind of weather is 10 dB louder than the last, and too different from it to be matched.
test "the rise is what the work added, whatever the mix of weather" (
  working: List<Weather>,
  quiet: List<Weather>,
  added: Added,
) {
  finding = finding_for(
    working.map(weather => heard(F64(60 + 10 * weather + added), 5 * weather)),
    quiet.map(weather => heard(F64(60 + 10 * weather), 5 * weather)),
  )
  if working.any(weather => quiet.has(weather)) {
    expect finding.rise == Decibels.units(100 * added) and finding.high_rise == finding.rise
    expect (finding.verdict == :louder) == (added >= 3)
  } else {
    expect finding.verdict == :not_compared
  }
}

test "an even split of the weather isn't tipped by rounding the votes" {
  calm = heard(60.0, 0)
  windy = heard(90.0, 15)
  quiet = List.filled(each(1, 29, 31), calm) + List.filled(each(1, 29, 31), windy)
  expect finding_for([calm, windy], quiet).rise == 0
}

type Speed = Int where 0 <= it <= 150  // tenths of a m/s

// As in the sample's sea, the noise climbs fastest in light winds.
fn wind_alone(speed: Speed) -> Reading {
  level = 44.0 + 22.0 * (1.0 + F64(speed) / 10.0).log10()
  Reading {
    ..heard(level, 0),
    conditions: Conditions { tide: 0, wind: Measure.units(100 * speed) },
  }
}

test "silent work isn't shaded for the wind's own noise, in any winds" (
  working: List<Speed>,
  quiet: List<Speed>,
) {
  finding = finding_for(working.map(wind_alone), quiet.map(wind_alone))
  expect finding.verdict is :not_louder | :not_compared
}

type Minutes = Int where 17 <= it <= 45

// The work is heard in `loud` of its minutes. A gale has no counterpart, so it counts for nothing.
test "work is shaded if it's heard in over a twentieth of enough minutes" (
  working: Minutes,
  quiet: Minutes,
  share: u8,
  gale: Weather,
) {
  loud = Int(share) % (working + 1)
  finding = finding_for(
    List.filled(loud, heard(94.0, 5))
      + List.filled(working - loud, heard(60.0, 5))
      + List.filled(gale, heard(99.0, 20)),
    List.filled(quiet, heard(60.0, 5)) + List.filled(gale, heard(99.0, 30)),
  )
  expect finding.verdict.name
    == if 2 * loud > working {
      "louder"
    } else if 20 * loud > working and min(working, quiet) >= 20 {
      "louder_at_times"
    } else {
      "not_louder"
    }
}

// The gale is exactly a twentieth of the work, or just over or under.
test "a short gale isn't taken for work that's louder at times" {
  calm = heard(60.0, 5)
  gale = heard(90.0, 20)
  working = List.filled(each(37, 38, 39), calm) + [gale, gale]
  quiet = List.filled(each(29, 31, 200), calm) + List.filled(each(1, 29, 31), gale)
  finding = finding_for(working, quiet)
  expect finding.high_rise == 0 and finding.verdict == :not_louder
}

// The floor is given for half of the band, which makes 56.99 dB.
test "a floor that covers only part of a band isn't hatched either" {
  floor = noise_floor.parse("frequency,level\n0.5,60\n1.5,60")
  (level, expected) = each((59.98, Verdict.at_floor), (59.99, Verdict.louder_at_times))
  quiet = List.filled(20, heard(50.0, 5))
  expect finding_for(quiet + List.filled(5, heard(level, 5)), quiet, floor).verdict == expected
}
