// Matches working minutes with quiet ones at a similar tide and wind.
//
// Each working minute has one vote, which it splits evenly among the quiet minutes like it.
// Weighted by those votes, the quiet minutes have the same mix of weather as the work, even if most
// of the work was done in a gale and most of the quiet minutes were calm.
import ./minutes { Conditions, Measure, Tide, Wind }

pub type Tolerance = Measure where it >= 0
pub type MinQuiet = Int where it >= 1

// How far apart similar conditions may be, and how many quiet minutes make a match.
pub data Rule { tide: Tolerance, wind: Tolerance, min_quiet: MinQuiet }

// The sea's noise climbs fastest in light winds. So between these speeds, the wind's tolerance is
// in proportion to the lighter wind, and only from `full_wind` up is it the whole of the rule's.
pub const calm_wind: Wind = 1
pub const full_wind: Wind = 5

// Even a flat calm is like the strongest wind by this tolerance, so a larger one matches no more.
const tolerance_for_any_wind: Tolerance = 450

pub type Weight = Int where it >= 0

// Every number up to 26 divides this, so that a small survey's shares are exact. Other shares are
// rounded up, so that none is 0.
const vote = 267_711_444_000

// A weight for each minute. One whose weight is 0 has no say in the comparison.
pub data Weights { working: List<Weight>, quiet: List<Weight> }

// Whether two winds, in thousandths of a m/s, are within the tolerance at the lighter one's speed.
spec fn winds_are_alike(lighter: Int, stronger: Int, tolerance: Int) -> Bool {
  if lighter >= 5000 {
    stronger - lighter <= tolerance
  } else if lighter >= 1000 {
    5000 * (stronger - lighter) <= tolerance * lighter
  } else {
    5 * (stronger - lighter) <= tolerance
  }
}

pub spec fn are_alike(a: Conditions, b: Conditions, rule: Rule) -> Bool {
  a.tide.units - rule.tide.units <= b.tide.units <= a.tide.units + rule.tide.units
    and winds_are_alike(
      min(a.wind.units, b.wind.units),
      max(a.wind.units, b.wind.units),
      rule.wind.units,
    )
}

pub spec fn counterparts(work: Conditions, quiet: [Conditions], rule: Rule) -> Int {
  quiet.count(other => are_alike(work, other, rule))
}

// A working minute weighs 1 if it has enough counterparts, and otherwise nothing.
pub spec fn working_weight(work: Conditions, quiet: [Conditions], rule: Rule) -> Int {
  if counterparts(work, quiet, rule) >= rule.min_quiet { 1 } else { 0 }
}

spec fn even_share(work: Conditions, quiet: [Conditions], rule: Rule) -> Int {
  similar = counterparts(work, quiet, rule)
  if similar >= rule.min_quiet { (vote + similar - 1) / similar } else { 0 }
}

// A quiet minute weighs as much as its shares from all the working minutes like it.
pub spec fn quiet_weight(
  other: Conditions,
  working: [Conditions],
  quiet: [Conditions],
  rule: Rule,
) -> Int {
  range_list(0, working.size).sum(i => {
    if are_alike(working[i], other, rule) { even_share(working[i], quiet, rule) } else { 0 }
  })
}

// The conditions that are like one minute's, with winds in thousandths of a m/s. Working these out
// once keeps the arithmetic out of the loops over pairs of minutes.
data Window { tide: Tide, tide_within: Tolerance, lightest: Int, strongest: Int }

fn Window.has(self, other: Conditions) -> Bool {
  (other.tide - @tide).abs() <= @tide_within and @lightest <= other.wind.units <= @strongest
}

fn Rule.window_around(self, minute: Conditions) -> Window {
  claim every other: Conditions { result.has(other) == are_alike(minute, other, self) }

  (wind, calm, full) = (minute.wind.units, calm_wind.units, full_wind.units)
  tolerance = min(@wind, tolerance_for_any_wind).units

  // A lighter wind sets the tolerance itself. This is the lightest whose proportion of it is
  // enough.
  in_proportion = (wind * full).ceil_div(full + tolerance)
  Window {
    tide: minute.tide,
    tide_within: @tide,
    lightest: max(wind - tolerance, min(in_proportion, wind - tolerance * calm / full)),
    strongest: wind + tolerance * wind.clamp(calm, full) / full,
  }
}

// What a working minute gives to each quiet minute like it, or 0 if there are too few of those.
fn share_of(work: Conditions, quiet: [Conditions], rule: Rule) -> Weight {
  claim (result > 0) == (quiet.count(other => are_alike(work, other, rule)) >= rule.min_quiet)
  claim result == even_share(work, quiet, rule)

  // Weather that has many quiet minutes gets no more say than weather that has few.
  claim result == 0
    or 0 <= result * counterparts(work, quiet, rule) - vote < counterparts(work, quiet, rule)

  // Rounding up adds less than a millionth to a vote that's split among half a year of minutes.
  claim counterparts(work, quiet, rule) > 183 * 24 * 60
    or 1_000_000 * (result * counterparts(work, quiet, rule) - vote) < vote

  window = rule.window_around(work)
  similar = quiet.count(other => window.has(other))
  if similar >= rule.min_quiet { vote.ceil_div(similar) } else { 0 }
}

fn votes_for(quiet: Conditions, working: [Conditions], shares: [Weight], rule: Rule) -> Weight {
  require shares.size == working.size
  claim (result > 0) == any i, work in working { shares[i] > 0 and are_alike(work, quiet, rule) }
  claim result == range_list(0, working.size)
    .sum(i => if are_alike(working[i], quiet, rule) { shares[i] } else { 0 })

  window = rule.window_around(quiet)
  var votes = 0
  for at, work in working {
    if window.has(work) { votes += shares[at] }
  }

  votes
}

pub fn weigh(working: [Conditions], quiet: [Conditions], rule: Rule) -> Weights {
  claim result.working.size == working.size and result.quiet.size == quiet.size

  // A working minute has a say exactly if enough quiet minutes are like it.
  claim every i, work in working {
    (result.working[i] > 0)
      == (quiet.count(other => are_alike(work, other, rule)) >= rule.min_quiet)
  }

  // A quiet minute has a say exactly if it's like a working minute that has one.
  claim every j, other in quiet {
    (result.quiet[j] > 0)
      == any i, work in working { result.working[i] > 0 and are_alike(work, other, rule) }
  }

  // These say how much of a say each minute has.
  claim every i, work in working { result.working[i] == working_weight(work, quiet, rule) }
  claim every j, other in quiet { result.quiet[j] == quiet_weight(other, working, quiet, rule) }

  shares = working.map(work => share_of(work, quiet, rule))
  Weights {
    working: shares.map(share => Weight(if share > 0 { 1 } else { 0 })),
    quiet: quiet.map(other => votes_for(other, working, shares, rule)),
  }
}
