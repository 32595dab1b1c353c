// Judges a day's exposure against a permit's limit.
import ./days { Day }
import ./energy { Decibels }
import ./exposure { Steady, level_of }
import ./noise_floor { is_clear }

pub type MinHeard = Int where 1 <= it <= days.minutes_per_day

// `level` is in dB re 1 µPa²·s. A day needs `min_heard` heard minutes to be under it.
pub data Limit { level: Decibels, min_heard: MinHeard }

// A day that's over has the minute in which it reached the limit.
pub type Verdict = over(Moment) | at_floor | under | unsure

// The instrument's own noise. `lifted` is what a spectrum of just that noise would give, which is
// more than `floor` if wide columns spread it to pitches that have more weight.
pub data Noise { floor: Steady, lifted: Steady }

// The level that a day has to be clear of. That's its floor, unless the lifted noise alone would be
// clear of that.
fn level_to_clear(day: Day, noise: Noise) -> Decibels? {
  floor = try day.level_with(noise.floor)
  lifted = day.level_with(noise.lifted) else return floor
  if is_clear(lifted, floor) { lifted } else { floor }
}

spec fn reaches(level: Decibels?, hundredths: Int) -> Bool {
  level is some(known) and known.units >= hundredths
}

spec fn is_3_db_above(level: Decibels?, noise: Decibels?) -> Bool {
  noise is some(known) and reaches(level, known.units + 300)
}

pub fn judge(day: Day, noise: Noise, limit: Limit) -> Verdict {
  spec exposure = level_of(day.exposure)
  spec floor = day.level_with(noise.floor)
  spec lifted = day.level_with(noise.lifted)
  claim (result is :over(_) | :at_floor) == reaches(exposure, limit.level.units)

  // A day has to be 3 dB above its floor, or above the lifted noise if that's 3 dB above the floor.
  claim (result is :at_floor)
    == (reaches(exposure, limit.level.units)
      and floor is not none
      and not is_3_db_above(exposure, if is_3_db_above(lifted, floor) { lifted } else { floor }))

  // Unheard minutes are never taken for silence.
  claim (result is :under)
    == (not reaches(exposure, limit.level.units)
      and day.working + day.quiet >= limit.min_heard
      and level_of(day.with_gaps) is some(filled)
      and filled < limit.level)

  // A day that's no louder than the instrument alone would make it is never over.
  claim if result is :over(_) and floor is not none and lifted is some(level) {
    reaches(exposure, level.units + 1)
  }

  // Nor is one that's less than 3 dB above its floor.
  claim if result is :over(_) and floor is some(level) { reaches(exposure, level.units + 300) }

  if level_of(day.exposure) is some(level) and level >= limit.level {
    if not is_clear(level, level_to_clear(day, noise)) { return :at_floor }

    return :over(day.reached(limit.level) else panic("the whole day reaches the limit"))
  }

  is_below = level_of(day.with_gaps) is some(level) and level < limit.level
  if is_below and day.heard() >= limit.min_heard { :under } else { :unsure }
}
