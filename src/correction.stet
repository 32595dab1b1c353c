// Corrects the work's exposure from the hydrophone's distance to the permit's.
import ./energy { Decibels }

pub type Correction = Decibels where -40 <= it <= 40

// What a minute's exposure is multiplied by, in units of 2⁻⁸⁰, so that corrected sums are exact
// too. A float can be scaled by a power of two without rounding, so the unit changes no level.
pub type Factor = i128 where it >= 1
pub const unit_factor: Factor = 0x1_0000_0000_0000_0000_0000

pub fn factor_of(correction: Correction) -> Factor {
  i128((energy.power_of(F64(correction.units) / 100.0) * F64(unit_factor)).round())
}
