// Matches working minutes with quiet ones at a similar tide and wind.
//
// Each working minute has one vote, which it splits evenly among the quiet minutes like it.
// Weighted by those votes, the quiet minutes have the same mix of weather as the work, even if most
// of the work was done in a gale and most of the quiet minutes were calm.
import ./minutes { Conditions, Measure }

pub type Tolerance = Measure where it >= 0
pub type MinQuiet = Int where it >= 1

// How far apart similar conditions may be, and how many quiet minutes make a match.
pub data Rule { tide: Tolerance, wind: Tolerance, min_quiet: MinQuiet }

pub type Weight = Int where it >= 0

// Every number up to 26 divides this, so that a small survey's shares are exact. Other shares are
// rounded up, so that none is 0. That adds less than a millionth to a vote that's split among half
// a year of minutes.
const vote = 267_711_444_000

// A weight for each minute. One whose weight is 0 has no say in the comparison.
pub data Weights { working: List<Weight>, quiet: List<Weight> }

pub spec fn are_alike(a: Conditions, b: Conditions, rule: Rule) -> Bool {
  a.tide.units - rule.tide.units <= b.tide.units <= a.tide.units + rule.tide.units
    and a.wind.units - rule.wind.units <= b.wind.units <= a.wind.units + rule.wind.units
}

fn Rule.is_similar(self, a: Conditions, b: Conditions) -> Bool {
  claim result == are_alike(a, b, self)

  (a.tide - b.tide).abs() <= @tide and (a.wind - b.wind).abs() <= @wind
}

// What a working minute gives to each quiet minute like it, or 0 if there are too few of those.
fn share_of(work: Conditions, quiet: [Conditions], rule: Rule) -> Weight {
  claim (result > 0) == (quiet.count(other => are_alike(work, other, rule)) >= rule.min_quiet)

  similar = quiet.count(other => rule.is_similar(work, other))
  if similar >= rule.min_quiet { vote.ceil_div(similar) } else { 0 }
}

fn votes_for(quiet: Conditions, working: [Conditions], shares: [Weight], rule: Rule) -> Weight {
  require shares.size == working.size
  claim (result > 0) == any i, work in working { shares[i] > 0 and are_alike(work, quiet, rule) }

  var votes = 0
  for at, work in working {
    if rule.is_similar(work, quiet) { votes += shares[at] }
  }

  votes
}

pub fn weigh(working: [Conditions], quiet: [Conditions], rule: Rule) -> Weights {
  claim result.working.size == working.size and result.quiet.size == quiet.size

  // A working minute has a say exactly if enough quiet minutes are like it.
  claim every i, work in working {
    (result.working[i] > 0)
      == (quiet.count(other => are_alike(work, other, rule)) >= rule.min_quiet)
  }

  // A quiet minute has a say exactly if it's like a working minute that has one.
  claim every j, other in quiet {
    (result.quiet[j] > 0)
      == any i, work in working { result.working[i] > 0 and are_alike(work, other, rule) }
  }

  shares = working.map(work => share_of(work, quiet, rule))
  Weights {
    working: shares.map(share => Weight(if share > 0 { 1 } else { 0 })),
    quiet: quiet.map(other => votes_for(other, working, shares, rule)),
  }
}
