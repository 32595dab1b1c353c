// Weights each band by how well a kind of animal hears its pitch.
import cli
import ./bands { Band }
import ./energy

// The groups are baleen whales, dolphins, porpoises and seals.
pub type Hearing = unweighted | lf | hf | vhf | pcw
pub Hearing is cli.Cli { unweighted as "none" }

// The cutoffs are in hertz, and `offset` is in dB. README.md has the formula.
data Curve { exponent: F64, low_cutoff: F64, high_cutoff: F64, offset: F64 }

table curve_of(hearing: Hearing) -> Curve? {
  :unweighted => none
  :lf         => Curve { exponent: 1.0, low_cutoff: 200.0, high_cutoff: 19e3, offset: 0.13 }
  :hf         => Curve { exponent: 1.6, low_cutoff: 8.8e3, high_cutoff: 110e3, offset: 1.20 }
  :vhf        => Curve { exponent: 1.8, low_cutoff: 12e3, high_cutoff: 140e3, offset: 1.36 }
  :pcw        => Curve { exponent: 1.0, low_cutoff: 1.9e3, high_cutoff: 30e3, offset: 0.75 }
}

// What a band's energy is multiplied by, in units of 10⁻³⁷, so that weighted sums are exact too.
// That leaves ten digits at the lowest pitch that a band can have.
pub type Gain = i128 where it >= 1
pub const unit_gain: Gain = 10_000_000_000_000_000_000_000_000_000_000_000_000

pub fn Hearing.gain_in(self, band: Band) -> Gain {
  claim self != :unweighted or result == unit_gain

  curve = curve_of(self) else return unit_gain
  (low, high) = (bands.hertz(band.low), bands.hertz(band.high))
  pitch = if band.low == 0 { high / 2.0 } else { (low * high).sqrt() }
  (x, y) = ((pitch / curve.low_cutoff).powi(2), (pitch / curve.high_cutoff).powi(2))
  factor = energy.power_of(curve.offset) * (x / (1.0 + x)).pow(curve.exponent) / (1.0 + y).powi(2)
  i128((factor * F64(unit_gain)).round())
}
