// Sorts a survey's minutes into days, and adds up the sound energy that was heard in each.
import big { Integer }
import time { Hour }
import ./energy { Decibels }
import ./hearing { Gain }
import ./minutes { Ledger }

pub const minutes_per_day = 1440

// A sum of minutes' energies, each times its band's gain. It's exact, and too large for 128 bits.
pub type Exposure = Integer

// In dB re 1 µPa²·s. Returns none if nothing was added up.
pub fn level_of(exposure: Exposure) -> Decibels? {
  if exposure.is_zero() { return none }

  units = exposure.to_float() else panic("a day's exposure is far below the largest float")
  energy.decibels_of(60.0 * units / F64(hearing.unit_gain) / energy.units_per_mean_square())
}

// The exposure in one minute that has this energy in each band.
pub fn exposure_of(energies: [i128], gains: [Gain]) -> Exposure {
  require energies.size == gains.size

  var total = Integer.from_int(0)
  for band, gain in gains {
    total = total.add(Integer.from_i128(energies[band]).mul(Integer.from_i128(gain)))
  }

  total
}

pub type CountedAs = working | quiet | rejected

// A minute whose time is known. Nothing was heard in one that's rejected.
pub data Dated { start: Moment, counted_as: CountedAs, exposure: Exposure }

fn dated_minutes(ledger: Ledger, gains: [Gain]) -> List<Dated> {
  var dated = List<Dated>()
  for id, minute in ledger.minutes {
    :starting(start) = id else continue
    dated.push(match minute.outcome {
      :working(reading) => Dated {
        start,
        counted_as: :working,
        exposure: exposure_of(reading.energies, gains),
      }
      :quiet(reading) => Dated {
        start,
        counted_as: :quiet,
        exposure: exposure_of(reading.energies, gains),
      }
      :rejected(_) => Dated { start, counted_as: :rejected, exposure: Integer.from_int(0) }
    })
  }

  dated
}

fn total_of(minutes: [Dated]) -> Exposure {
  var total = Integer.from_int(0)
  for minute in minutes { total = total.add(minute.exposure) }
  total
}

fn loudest_of(minutes: [Dated]) -> Exposure {
  var loudest = Integer.from_int(0)
  for minute in minutes {
    if minute.exposure.compare(loudest) > 0 { loudest = minute.exposure }
  }

  loudest
}

// Days are numbered by the date on which they start, from 1970-01-01.
fn day_of(minute: Moment, day_starts: Hour) -> Int {
  (minute.seconds() - 3600 * day_starts).floor_div(60 * minutes_per_day)
}

pub data Day {
  number: Int,
  minutes: List<Dated>,
  working: Int,
  quiet: Int,
  rejected: Int,
  working_exposure: Exposure,
  exposure: Exposure,
  with_gaps: Exposure,
}

pub fn Day.heard(self) -> Int { @working + @quiet }
pub fn Day.missing(self) -> Int { minutes_per_day - @heard() - @rejected }

// The level that the day would have if each minute that was heard had this exposure.
pub fn Day.level_with(self, each_minute: Exposure) -> Decibels? {
  level_of(each_minute.mul_int(@heard()))
}

// Returns the earliest minute by whose end the day's exposure was at least this level.
pub fn Day.reached(self, limit: Decibels) -> Moment? {
  var so_far = Integer.from_int(0)
  for minute in @minutes.sorted_by(minute => minute.start) {
    so_far = so_far.add(minute.exposure)
    if level_of(so_far) is some(level) and level >= limit { return minute.start }
  }

  none
}

// Each minute that wasn't heard is taken to be as loud as `loudest`.
fn add_up(number: Int, minutes: [Dated], loudest: Exposure) -> Day {
  working = minutes.filter(minute => minute.counted_as is :working)
  quiet = minutes.count(minute => minute.counted_as is :quiet)
  heard = working.size + quiet
  exposure = total_of(minutes)
  Day {
    number,
    minutes,
    working: working.size,
    quiet,
    rejected: minutes.count(minute => minute.counted_as is :rejected),
    working_exposure: total_of(working),
    exposure,
    with_gaps: exposure.add(loudest.mul_int(minutes_per_day - heard)),
  }
}

// `undated` counts the rows whose time can't be read.
pub data Diary { days: List<Day>, undated: Int }

// Lists each day that has a row, in date order.
pub fn diary_of(ledger: Ledger, gains: [Gain], day_starts: Hour) -> Diary {
  dated = dated_minutes(ledger, gains)
  loudest = loudest_of(dated)
  by_day = dated.group_by(minute => day_of(minute.start, day_starts)).entry_list()
  days = by_day.map(entry => add_up(entry.key, entry.value, loudest))
  Diary { days: days.sorted_by(day => day.number), undated: ledger.minutes.size - dated.size }
}
