// Judges a day's exposure against a permit's limit.
import ./comparison { floor_clearance }
import ./days { Day, Exposure }
import ./energy { Decibels }

pub type MinHeard = Int where 1 <= it <= days.minutes_per_day

// `level` is in dB re 1 µPa²·s. A day needs `min_heard` heard minutes to be under it.
pub data Limit { level: Decibels, min_heard: MinHeard }

// A day that's over has the minute in which it reached the limit.
pub type Verdict = over(Moment) | at_floor | under | unsure

// The instrument's own exposure in one minute. `regrouped` is what a spectrum of just that noise
// would give, which is more if wide columns spread it to pitches that have more weight.
pub data Noise { floor: Exposure, regrouped: Exposure }

// The level that a day has to be clear of. That's its floor, unless the instrument alone would be.
fn level_to_clear(day: Day, noise: Noise) -> Decibels? {
  floor = try day.level_with(noise.floor)
  if day.level_with(noise.regrouped) is some(alone) and alone >= floor + floor_clearance {
    return alone
  }

  floor
}

pub fn judge(day: Day, noise: Noise, limit: Limit) -> Verdict {
  if days.level_of(day.exposure) is some(level) and level >= limit.level {
    if level_to_clear(day, noise) is some(floor) and level < floor + floor_clearance {
      return :at_floor
    }

    return :over(day.reached(limit.level) else panic("the whole day reaches the limit"))
  }

  is_below = days.level_of(day.with_gaps) is some(level) and level < limit.level
  if is_below and day.heard() >= limit.min_heard { :under } else { :unsure }
}
