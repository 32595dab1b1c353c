// What a larger correction can and can't change, and the lemmas behind the claims of `diary_of`.
part of days

// Whether two adjustments differ at most in that the second has a larger correction.
spec fn is_raised(low: Adjustment, high: Adjustment) -> Bool {
  identical(low.gains, high.gains) and low.factor <= high.factor
}

// Compares one day under two corrections. A real day has no more than 1,440 heard minutes.
pub proof fn a_larger_factor_lowers_nothing(
  ledger: Ledger,
  low: Adjustment,
  high: Adjustment,
  day_starts: Hour,
  before: Day,
  after: Day,
) {
  require is_raised(low, high) and before.number == after.number
  require diary_of(ledger, low, day_starts).days.has(before)
  require diary_of(ledger, high, day_starts).days.has(after)
  claim before.working == after.working and before.quiet == after.quiet
  claim before.rejected == after.rejected
  claim before.exposure.value() <= after.exposure.value()
  claim if before.working == 0 { before.exposure.value() == after.exposure.value() }
  claim if before.working + before.quiet <= 1440 {
    before.with_gaps.value() <= after.with_gaps.value()
  }

  own = timed_in(ledger).filter(entry => is_on(entry.key, before.number, day_starts))
  sum_rises(own, low, high)
  prove fills_gaps(before, ledger, low)
  prove fills_gaps(after, ledger, high)
  gaps_rise(before, after, ledger, low, high)
}

spec fn fills_gaps(day: Day, ledger: Ledger, adjustment: Adjustment) -> Bool {
  any gap: Exposure {
    is_loudest(gap.value(), ledger, adjustment)
      and day.with_gaps.value()
        == day.exposure.value() + (1440 - day.working - day.quiet) * gap.value()
  }
}

proof fn gaps_rise(before: Day, after: Day, ledger: Ledger, low: Adjustment, high: Adjustment) {
  require is_raised(low, high) and timed_in(ledger).size > 0
  require fills_gaps(before, ledger, low) and fills_gaps(after, ledger, high)
  require before.working == after.working and before.quiet == after.quiet
  require before.exposure.value() <= after.exposure.value()
  claim if before.working + before.quiet <= 1440 {
    before.with_gaps.value() <= after.with_gaps.value()
  }

  prove every a: Exposure, b: Exposure {
    if is_loudest(a.value(), ledger, low) and is_loudest(b.value(), ledger, high) {
      a.value() <= b.value()
    }
  }
}

proof fn sum_rises(own: [Entry], low: Adjustment, high: Adjustment) {
  require is_raised(low, high)

  spec before = own.sum(entry => heard_in(entry.value.outcome, low))
  spec after = own.sum(entry => heard_in(entry.value.outcome, high))
  claim before <= after
  claim if own.count(entry => entry.value.outcome is :working(_)) == 0 { before == after }

  if own.size > 0 { sum_rises(own[..own.size - 1], low, high) }
}

proof fn day_adds_up(
  day: Day,
  dated: [Dated],
  timed: [Entry],
  adjustment: Adjustment,
  day_starts: Hour,
) {
  require dated.size == timed.size,
    every i, entry in timed { stands_for(dated[i], entry, adjustment) }
  require identical(
    day.minutes,
    dated.filter(minute => day_of(minute.start, day_starts) == day.number),
  )
  require day.minutes.size > 0 and is_tallied(day)
  claim adds_up(day, timed, adjustment, day_starts)

  own = timed.filter(entry => is_on(entry.key, day.number, day_starts))
  same_day(dated, timed, adjustment, day.number, day_starts)
  prove day.minutes.size == own.size
  prove every i, entry in own { stands_for(day.minutes[i], entry, adjustment) }
  prove day.working == own.count(entry => entry.value.outcome is :working(_))
  prove day.quiet == own.count(entry => entry.value.outcome is :quiet(_))
}

proof fn same_day(
  dated: [Dated],
  timed: [Entry],
  adjustment: Adjustment,
  number: Int,
  day_starts: Hour,
) {
  require dated.size == timed.size,
    every i, entry in timed { stands_for(dated[i], entry, adjustment) }

  spec ours = dated.filter(minute => day_of(minute.start, day_starts) == number)
  spec own = timed.filter(entry => is_on(entry.key, number, day_starts))
  claim ours.size == own.size and every i, entry in own { stands_for(ours[i], entry, adjustment) }

  if dated.size > 0 {
    same_day(dated[..dated.size - 1], timed[..timed.size - 1], adjustment, number, day_starts)
  }
}

proof fn same_total(dated: [Dated], timed: [Entry], adjustment: Adjustment) {
  require dated.size == timed.size,
    every i, entry in timed { stands_for(dated[i], entry, adjustment) }

  spec total = dated.sum(minute => minute.exposure.value())
  claim total == timed.sum(entry => heard_in(entry.value.outcome, adjustment))
  claim if is_flat(adjustment) {
    total == flat_unit() * timed.sum(entry => energy_in(entry.value.outcome))
  }

  if dated.size > 0 {
    same_total(dated[..dated.size - 1], timed[..timed.size - 1], adjustment)
  }
}
