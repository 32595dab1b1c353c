// Judges a day's exposure against a permit's limit.
import ./comparison { floor_clearance }
import ./days { Day }
import ./energy { Decibels }
import ./exposure { Steady, level_of }

pub type MinHeard = Int where 1 <= it <= days.minutes_per_day

// `level` is in dB re 1 µPa²·s. A day needs `min_heard` heard minutes to be under it.
pub data Limit { level: Decibels, min_heard: MinHeard }

// A day that's over has the minute in which it reached the limit.
pub type Verdict = over(Moment) | at_floor | under | unsure

// The instrument's own noise. `regrouped` is what a spectrum of just that noise would give, which
// is more if wide columns spread it to pitches that have more weight.
pub data Noise { floor: Steady, regrouped: Steady }

// The level that a day has to be clear of. That's its floor, unless the instrument alone would be.
fn level_to_clear(day: Day, noise: Noise) -> Decibels? {
  floor = try day.level_with(noise.floor)
  alone = day.level_with(noise.regrouped) else floor
  if alone >= floor + floor_clearance { alone } else { floor }
}

spec fn reaches(level: Decibels?, hundredths: Int) -> Bool {
  level is some(known) and known.units >= hundredths
}

// In hundredths of a decibel. It's 3 dB above the noise if that would reach it.
spec fn raised(threshold: Int, noise: Decibels?) -> Int {
  if noise is some(level) and level.units >= threshold { level.units + 300 } else { threshold }
}

pub fn judge(day: Day, noise: Noise, limit: Limit) -> Verdict {
  spec exposure = level_of(day.exposure)
  spec floor = day.level_with(noise.floor)
  spec alone = day.level_with(noise.regrouped)
  claim (result is :over(_) | :at_floor) == reaches(exposure, limit.level.units)
  claim (result is :at_floor)
    == (reaches(exposure, limit.level.units)
      and floor is some(level)
      and not reaches(exposure, raised(level.units + 300, alone)))

  // Unheard minutes are never taken for silence.
  claim (result is :under)
    == (not reaches(exposure, limit.level.units)
      and day.working + day.quiet >= limit.min_heard
      and level_of(day.with_gaps) is some(filled)
      and filled < limit.level)

  // A day that's no louder than the instrument alone would make it is never over.
  claim if result is :over(_) and floor is not none and alone is some(level) {
    reaches(exposure, level.units + 1)
  }

  // Nor is one that's less than 3 dB above its floor.
  claim if result is :over(_) and floor is some(level) { reaches(exposure, level.units + 300) }

  if level_of(day.exposure) is some(level) and level >= limit.level {
    if level_to_clear(day, noise) is some(floor) and level < floor + floor_clearance {
      return :at_floor
    }

    return :over(day.reached(limit.level) else panic("the whole day reaches the limit"))
  }

  is_below = level_of(day.with_gaps) is some(level) and level < limit.level
  if is_below and day.heard() >= limit.min_heard { :under } else { :unsure }
}
