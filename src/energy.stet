// Turns decibels into energy and back, and regroups a spectrum's energy into bands.
//
// Energy is counted in whole units, so that regrouping is exact. Rounding happens only on the way
// from and to decibels.
import ./bands { Millihertz, Ranges }

// The levels that a spectrum may have, in dB re 1 µPa²/Hz. They reach well past the quietest sea
// and the loudest hammer, and leave out fill values such as -999.
pub const min_level = -40
pub const max_level = 210

// Energy per hertz, in units of 10⁻⁸ µPa²/Hz, which leaves four digits at `min_level`.
pub type Density = i128 where 1 <= it <= 100_000_000_000_000_000_000_000_000_000
const density_offset = 80.0

// A Density times a width in millihertz.
pub type Energy = i128 where it >= 1
const energy_offset = 110.0

// A band's level in dB re 1 µPa², or the difference between two levels.
pub type Decibels = Decimal(2)

pub fn is_allowed(level: F64) -> Bool { F64(min_level) <= level <= F64(max_level) }

// Returns none if the level is outside the allowed range, or isn't a number.
pub fn density_of(level: F64) -> Density? {
  if not is_allowed(level) { return none }
  Density.of(i128(power_of(level + density_offset).round()))
}

pub fn power_of(level: F64) -> F64 { F64(10.0).pow(level / 10.0) }

pub fn decibels_of(power: F64) -> Decibels {
  Decibels.from_float(10.0 * power.log10(), :half_even) else panic("a power is above 0 and finite")
}

// The Energy that makes 1 µPa².
pub fn units_per_mean_square() -> F64 { power_of(energy_offset) }

// An energy in µPa².
pub fn mean_square(energy: Energy) -> F64 { F64(energy) / units_per_mean_square() }

// Turns µPa² into an Energy's units.
pub fn units_of(power: F64) -> i128 { i128((power * units_per_mean_square()).round()) }

pub fn level_of(energy: Energy) -> Decibels { decibels_of(mean_square(energy)) }

// The energy in the first `count` columns.
spec fn energy_in(edges: [Int], densities: [Int], count: Int) -> Int {
  if not (0 < count <= densities.size and count < edges.size) { return 0 }

  width = edges[count] - edges[count - 1]
  energy_in(edges, densities, count - 1) + densities[count - 1] * width
}

// The part of that energy that's below a frequency, with each column's spread evenly across it.
spec fn energy_below(edges: [Int], densities: [Int], count: Int, frequency: Int) -> Int {
  if not (0 < count <= densities.size and count < edges.size) { return 0 }

  width = max(min(frequency, edges[count]) - edges[count - 1], 0)
  energy_below(edges, densities, count - 1, frequency) + densities[count - 1] * width
}

// Returns the energy in each band. A column that lies across an edge is shared out by width.
pub fn regroup(columns: Ranges, densities: [Density], bands: Ranges) -> List<Energy> {
  require densities.size == columns.count()
  require bands.low() == columns.low() and bands.high() == columns.high()
  claim result.size == bands.count()

  // No energy is added or lost.
  claim result.sum() == energy_in(columns.edges, densities, densities.size)

  // Each band gets just the energy that lies between its edges.
  claim every band, energy in result {
    energy
      == energy_below(columns.edges, densities, densities.size, bands.edges[band + 1])
        - energy_below(columns.edges, densities, densities.size, bands.edges[band])
  }

  var energies = List<Energy>(), column = 0
  var below_column: i128 = 0, below_band: i128 = 0
  proof within_column(columns.edges, densities, densities.size, 0, bands.edges[0])
  for band in 0..bands.count() {
    invariant columns.edges[column] <= bands.edges[band] <= columns.edges[column + 1]
    invariant below_column == energy_in(columns.edges, densities, column)
    invariant below_band
      == below_column + densities[column] * (bands.edges[band] - columns.edges[column])
    invariant below_band == energies.sum()
    invariant below_band
      == energy_below(columns.edges, densities, densities.size, bands.edges[band])

    high = bands.edges[band + 1]
    while columns.edges[column + 1] < high {
      invariant below_column == energy_in(columns.edges, densities, column)

      below_column += densities[column] * (columns.edges[column + 1] - columns.edges[column])
      column += 1
    }

    proof within_column(columns.edges, densities, densities.size, column, high)
    below_high = below_column + densities[column] * (high - columns.edges[column])
    energies.push(below_high - below_band)
    below_band = below_high
  }

  proof rises(columns.edges, column + 1, densities.size)
  energies
}

// Below a frequency in one column lie all the earlier columns, part of that one, and no later one.
proof fn within_column(edges: [Int], densities: [Int], count: Int, column: Int, frequency: Int) {
  require edges.size == densities.size + 1, every i in 1..edges.size { edges[i - 1] < edges[i] }
  require 0 <= count <= densities.size, 0 <= column < densities.size
  require edges[column] <= frequency <= edges[column + 1]
  claim energy_below(edges, densities, count, frequency)
    == if count <= column {
      energy_in(edges, densities, count)
    } else {
      energy_in(edges, densities, column) + densities[column] * (frequency - edges[column])
    }

  if count > 0 {
    within_column(edges, densities, count - 1, column, frequency)
    if count <= column { rises(edges, count, column) }
  }
}

proof fn rises(edges: [Int], from: Int, to: Int) {
  require every i in 1..edges.size { edges[i - 1] < edges[i] }
  require 0 <= from <= to < edges.size
  claim edges[to] - edges[from] >= to - from

  if from < to { rises(edges, from, to - 1) }
}
