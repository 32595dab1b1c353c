// Sorts a survey's minutes into days, and adds up the sound energy that was heard in each.
part day_lemmas

import big { Integer }
import time { Hour }
import ./energy { Decibels }
import ./exposure {
  Adjustment, Exposure, Steady, flat_unit, in_quiet_minute, in_working_minute, is_flat, level_of,
}
import ./minutes { Ledger, Minute, MinuteId, Outcome, Sound }

pub const minutes_per_day = 1440

pub type CountedAs = working | quiet | rejected

// A minute whose time is known. Nothing was heard in one that's rejected.
pub data Dated { start: Moment, counted_as: CountedAs, exposure: Exposure }

spec fn heard_in(outcome: Outcome, adjustment: Adjustment) -> Int {
  match outcome {
    :working(reading) => in_working_minute(reading.energies, adjustment)
    :quiet(reading) => in_quiet_minute(reading.energies, adjustment)
    :rejected(_) => 0
  }
}

spec fn loudness(sound: Sound, adjustment: Adjustment) -> Int {
  if sound.is_working {
    in_working_minute(sound.energies, adjustment)
  } else {
    in_quiet_minute(sound.energies, adjustment)
  }
}

spec fn energy_in(outcome: Outcome) -> Int {
  match outcome {
    :working(reading) | :quiet(reading) => reading.energies.sum()
    :rejected(_) => 0
  }
}

type Entry = MapEntry<MinuteId, Minute>

// The ledger's minutes whose time is known.
spec fn timed_in(ledger: Ledger) -> [Entry] {
  ledger.minutes.entry_list().filter(entry => entry.key is :starting(_))
}

spec fn stands_for(dated: Dated, entry: Entry, adjustment: Adjustment) -> Bool {
  entry.key == :starting(dated.start)
    and (dated.counted_as is :working) == (entry.value.outcome is :working(_))
    and (dated.counted_as is :quiet) == (entry.value.outcome is :quiet(_))
    and dated.exposure.value() == heard_in(entry.value.outcome, adjustment)
    and if is_flat(adjustment) {
      dated.exposure.value() == flat_unit() * energy_in(entry.value.outcome)
    } else {
      true
    }
}

fn dated_minutes(ledger: Ledger, adjustment: Adjustment) -> List<Dated> {
  claim result.size == timed_in(ledger).size
  claim every i, entry in timed_in(ledger) { stands_for(result[i], entry, adjustment) }

  var dated = List<Dated>()
  for id, minute in ledger.minutes {
    :starting(start) = id else continue
    dated.push(match minute.outcome {
      :working(reading) => Dated {
        start,
        counted_as: :working,
        exposure: adjustment.exposure_of(reading.energies, is_working: true),
      }
      :quiet(reading) => Dated {
        start,
        counted_as: :quiet,
        exposure: adjustment.exposure_of(reading.energies, is_working: false),
      }
      :rejected(_) => Dated { start, counted_as: :rejected, exposure: Integer.from_int(0) }
    })
  }

  dated
}

fn total_of(minutes: [Dated]) -> Exposure {
  claim result.value() == minutes.sum(minute => minute.exposure.value())

  var total = Integer.from_int(0)
  for minute in minutes { total = total.add(minute.exposure) }
  total
}

fn loudest_of(minutes: [Dated], rejected: [Sound], adjustment: Adjustment) -> Exposure {
  claim every minute in minutes { minute.exposure.value() <= result.value() }
  claim every sound in rejected { loudness(sound, adjustment) <= result.value() }
  claim result.value() == 0
    or (any minute in minutes { minute.exposure.value() == result.value() })
    or (any sound in rejected { loudness(sound, adjustment) == result.value() })

  var loudest = Integer.from_int(0)
  for minute in minutes {
    if minute.exposure.compare(loudest) > 0 { loudest = minute.exposure }
  }

  for sound in rejected {
    exposure = adjustment.exposure_of(sound.energies, sound.is_working)
    if exposure.compare(loudest) > 0 { loudest = exposure }
  }

  loudest
}

// Days are numbered by the date on which they start, from 1970-01-01.
fn day_of(minute: Moment, day_starts: Hour) -> Int {
  (minute.seconds() - 3600 * day_starts).floor_div(60 * minutes_per_day)
}

pub data Day {
  number: Int,
  minutes: List<Dated>,
  working: Int,
  quiet: Int,
  rejected: Int,
  working_exposure: Exposure,
  exposure: Exposure,
  with_gaps: Exposure,
}

pub fn Day.heard(self) -> Int { @working + @quiet }
pub fn Day.missing(self) -> Int { minutes_per_day - @heard() - @rejected }

// The level that the day would have if each minute that was heard had just this sound.
pub fn Day.level_with(self, sound: Steady) -> Decibels? { level_of(sound.over(@working, @quiet)) }

// Returns the earliest minute by whose end the day's exposure was at least this level.
pub fn Day.reached(self, limit: Decibels) -> Moment? {
  var so_far = Integer.from_int(0)
  for minute in @minutes.sorted_by(minute => minute.start) {
    so_far = so_far.add(minute.exposure)
    if level_of(so_far) is some(level) and level >= limit { return minute.start }
  }

  none
}

spec fn is_tallied(day: Day) -> Bool {
  day.working == day.minutes.count(minute => minute.counted_as is :working)
    and day.quiet == day.minutes.count(minute => minute.counted_as is :quiet)
    and day.working + day.quiet + day.rejected == day.minutes.size
    and day.exposure.value() == day.minutes.sum(minute => minute.exposure.value())
    and day.working_exposure.value() == day.minutes.sum(minute => {
      if minute.counted_as is :working { minute.exposure.value() } else { 0 }
    })
}

// Each minute that wasn't heard is taken to be as loud as `loudest`.
fn add_up(number: Int, minutes: [Dated], loudest: Exposure) -> Day {
  claim result.number == number and identical(result.minutes, minutes) and is_tallied(result)
  claim result.with_gaps.value()
    == result.exposure.value() + (1440 - result.working - result.quiet) * loudest.value()

  working = minutes.filter(minute => minute.counted_as is :working)
  quiet = minutes.count(minute => minute.counted_as is :quiet)
  heard = working.size + quiet
  exposure = total_of(minutes)
  Day {
    number,
    minutes,
    working: working.size,
    quiet,
    rejected: minutes.count(minute => minute.counted_as is :rejected),
    working_exposure: total_of(working),
    exposure,
    with_gaps: exposure.add(loudest.mul_int(minutes_per_day - heard)),
  }
}

// `undated` counts the rows whose time can't be read.
pub data Diary { days: List<Day>, undated: Int }

spec fn is_on(id: MinuteId, number: Int, day_starts: Int) -> Bool {
  id is :starting(start) and 0 <= start.seconds() - 86_400 * number - 3600 * day_starts < 86_400
}

// Whether a day has the counts and sums of just the minutes that are on it.
spec fn adds_up(day: Day, timed: [Entry], adjustment: Adjustment, day_starts: Int) -> Bool {
  own = timed.filter(entry => is_on(entry.key, day.number, day_starts))
  own.size > 0
    and day.working == own.count(entry => entry.value.outcome is :working(_))
    and day.quiet == own.count(entry => entry.value.outcome is :quiet(_))
    and day.working + day.quiet + day.rejected == own.size
    and day.exposure.value() == own.sum(entry => heard_in(entry.value.outcome, adjustment))
    and day.working_exposure.value() == own.sum(entry => {
      if entry.value.outcome is :working(_) { heard_in(entry.value.outcome, adjustment) } else { 0 }
    })
}

spec fn is_loudest(gap: Int, ledger: Ledger, adjustment: Adjustment) -> Bool {
  (timed, rejected) = (timed_in(ledger), ledger.rejected_sounds)
  (every entry in timed { heard_in(entry.value.outcome, adjustment) <= gap })
    and (every sound in rejected { loudness(sound, adjustment) <= gap })
    and (gap == 0
      or (any entry in timed { heard_in(entry.value.outcome, adjustment) == gap })
      or (any sound in rejected { loudness(sound, adjustment) == gap }))
}

// Lists each day that has a row, in date order.
pub fn diary_of(ledger: Ledger, adjustment: Adjustment, day_starts: Hour) -> Diary {
  spec timed = timed_in(ledger)
  claim every i in 1..result.days.size { result.days[i - 1].number < result.days[i].number }
  claim every entry in timed {
    any day in result.days { is_on(entry.key, day.number, day_starts) }
  }

  claim every day in result.days { adds_up(day, timed, adjustment, day_starts) }

  // No minute is lost or counted twice, and nor is any of its energy.
  claim result.days.sum(day => day.working + day.quiet + day.rejected) + result.undated
    == ledger.minutes.size
  claim result.days.sum(day => day.exposure.value())
    == timed.sum(entry => heard_in(entry.value.outcome, adjustment))
  claim if is_flat(adjustment) {
    result.days.sum(day => day.exposure.value())
      == flat_unit() * timed.sum(entry => energy_in(entry.value.outcome))
  }

  // Every minute that wasn't heard counts as the survey's loudest row, even a rejected one.
  claim any gap: Exposure {
    is_loudest(gap.value(), ledger, adjustment) and every day in result.days {
      day.with_gaps.value() == day.exposure.value() + (1440 - day.working - day.quiet) * gap.value()
    }
  }

  dated = dated_minutes(ledger, adjustment)
  loudest = loudest_of(dated, ledger.rejected_sounds, adjustment)
  by_day = dated.group_by(minute => day_of(minute.start, day_starts))
  days = by_day.entry_list().map(entry => add_up(entry.key, entry.value, loudest))
  prove every day in days { adds_up(day, timed, adjustment, day_starts) } by {
    day_adds_up(day, dated, timed, adjustment, day_starts)
  }

  proof sum_by_groups(dated, minute => day_of(minute.start, day_starts), by_day, _ => 1)
  proof sum_by_groups(
    dated,
    minute => day_of(minute.start, day_starts),
    by_day,
    minute => minute.exposure.value(),
  )
  prove dated.sum(_ => 1) == dated.size
  prove every i, entry in by_day.entry_list() {
    entry.value.sum(_ => 1) == days[i].working + days[i].quiet + days[i].rejected
  }

  prove days.sum(day => day.working + day.quiet + day.rejected) == dated.size
  prove days.sum(day => day.exposure.value()) == dated.sum(minute => minute.exposure.value())
  proof same_total(dated, timed, adjustment)
  Diary { days: days.sorted_by(day => day.number), undated: ledger.minutes.size - dated.size }
}
