// Judges a day's exposure against a permit's limit.
import ./comparison { floor_clearance }
import ./days { Day, Exposure }
import ./energy { Decibels }

pub type MinHeard = Int where 1 <= it <= days.minutes_per_day

// `level` is in dB re 1 µPa²·s. A day needs `min_heard` heard minutes to be under it.
pub data Limit { level: Decibels, min_heard: MinHeard }

// A day that's over has the minute in which it reached the limit.
pub type Verdict = over(Moment) | at_floor | under | unsure

// `noise` is the instrument's own exposure in one minute.
pub fn judge(day: Day, noise: Exposure, limit: Limit) -> Verdict {
  if days.level_of(day.exposure) is some(level) and level >= limit.level {
    if day.level_with(noise) is some(floor) and level < floor + floor_clearance { return :at_floor }

    return :over(day.reached(limit.level) else panic("the whole day reaches the limit"))
  }

  is_below = days.level_of(day.with_gaps) is some(level) and level < limit.level
  if is_below and day.heard() >= limit.min_heard { :under } else { :unsure }
}
