// Works out the sound exposure of one minute, weighted for hearing and corrected for distance.
import big { Integer }
import ./correction { Factor, unit_factor }
import ./energy { Decibels }
import ./hearing { Gain }

// A sum of minutes' energies, each times its band's gain and its minute's factor. It's exact, and
// too large for 128 bits.
pub type Exposure = Integer

// In dB re 1 µPa²·s. Returns none if nothing was added up.
pub fn level_of(exposure: Exposure) -> Decibels? {
  if exposure.is_zero() { return none }

  scaled = exposure.to_float() else panic("a day's exposure is far below the largest float")
  units = scaled / F64(unit_factor)
  energy.decibels_of(60.0 * units / F64(hearing.unit_gain) / energy.units_per_mean_square())
}

// The hearing's gain in each band, and the correction's factor.
pub data Adjustment { gains: List<Gain>, factor: Factor }

pub spec fn weighted(energies: [Int], gains: [Int]) -> Int {
  range_list(0, gains.size).sum(band => (energies.get(band) else 0) * gains[band])
}

pub spec fn in_working_minute(energies: [Int], adjustment: Adjustment) -> Int {
  adjustment.factor * weighted(energies, adjustment.gains)
}

pub spec fn in_quiet_minute(energies: [Int], adjustment: Adjustment) -> Int {
  unit_factor * weighted(energies, adjustment.gains)
}

// Whether nothing is weighted or corrected.
pub spec fn is_flat(adjustment: Adjustment) -> Bool {
  adjustment.factor == unit_factor and every gain in adjustment.gains { gain == hearing.unit_gain }
}

// The exposure of one unit of energy, if nothing is.
pub spec fn flat_unit() -> Int { unit_factor * hearing.unit_gain }

// The exposure in one minute that has this energy in each band.
pub fn Adjustment.exposure_of(self, energies: [i128], is_working: Bool) -> Exposure {
  require energies.size == @gains.size
  claim result.value()
    == if is_working { in_working_minute(energies, self) } else { in_quiet_minute(energies, self) }
  claim if is_flat(self) { result.value() == flat_unit() * energies.sum() }

  var total = Integer.from_int(0)
  for band, gain in @gains {
    invariant total.value() == range_list(0, band).sum(i => (energies.get(i) else 0) * @gains[i])

    total = total.add(Integer.from_i128(energies[band]).mul(Integer.from_i128(gain)))
  }

  prove if is_flat(self) { total.value() == hearing.unit_gain * energies.sum() }

  // Only the work is corrected, since the sea is no louder nearer to it.
  total.mul(Integer.from_i128(if is_working { @factor } else { unit_factor }))
}

// The exposure that a sound which never stops gives in a working minute, and in a quiet one.
pub type Steady { working: Exposure, quiet: Exposure }

pub fn Steady.new(energies: [i128], adjustment: Adjustment) -> Steady {
  require energies.size == adjustment.gains.size
  claim result.working.value() == in_working_minute(energies, adjustment)
  claim result.quiet.value() == in_quiet_minute(energies, adjustment)

  Steady {
    working: adjustment.exposure_of(energies, is_working: true),
    quiet: adjustment.exposure_of(energies, is_working: false),
  }
}

pub fn Steady.over(self, working_minutes: Int, quiet_minutes: Int) -> Exposure {
  @working.mul_int(working_minutes).add(@quiet.mul_int(quiet_minutes))
}
