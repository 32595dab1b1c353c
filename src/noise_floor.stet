// Reads the instrument's own noise, as a data sheet gives it, and works out its level in a band.
import csv
import ./bands { Band, Millihertz, Ranges }
import ./csv_line
import ./energy { Decibels }

// Closer to the floor than this, the instrument makes more of the noise than the sea does.
pub const clearance: Decibels = 3

// Whether a level is far enough above the instrument's noise. Noise that isn't known isn't guessed.
pub fn is_clear(level: Decibels, noise: Decibels?) -> Bool {
  known = noise else return true
  level >= known + clearance
}

// `level` is in dB re 1 µPa²/Hz.
data Point { frequency: Millihertz, level: F64 }

// Between its points, the floor is a straight line on a logarithmic frequency axis. Beyond them, it
// isn't known.
pub type Floor { points: List<Point> }

pub fn Floor.unknown() -> Floor { Floor { points: [] } }

pub table Problem | message: Str {
  not_csv         | "the row isn't valid CSV"
  wrong_names     | "the header has to be frequency,level"
  wrong_size      | "a row has to have a frequency and a level"
  bad_frequency   | "the frequencies have to rise, from above 0 to at most 1000000 Hz"
  bad_level       | "a level has to be from -40 to 210 dB"
  too_few         | "the floor needs two or more frequencies"
}

pub data BadFloor { line: Int, problem: Problem }

pub fn parse(text: Str) -> Floor {
  lines = text.replace("\r\n", "\n").replace("\r", "\n")
  var rows = csv.reader(lines, ',')
  points = read_points(edit rows) catch e {
    match e {
      csv.ParseError(error) => fail BadFloor { line: error.line, problem: :not_csv }
      Problem(problem) => fail BadFloor { line: rows.line, problem }
    }
  }

  Floor { points }
}

// Whether a line ends in a floor's header.
pub fn has_names(line: [u8]) -> Bool {
  // Searching first saves splitting every line into cells.
  lower = line.lower_ascii()
  lower.contains("frequency") and csv_line.rough_cells(lower).last() == "level"
}

fn read_points(edit rows: csv.Reader) -> List<Point> {
  if not rows.next() or rows.row.map(name => name.trim().lower_ascii()) != ["frequency", "level"] {
    fail Problem.wrong_names
  }

  var points = List<Point>()
  while rows.next() {
    [frequency_cell, level_cell] = rows.row else fail Problem.wrong_size
    frequency = bands.parse_frequency(frequency_cell) else fail Problem.bad_frequency
    if frequency <= (points.last()?.frequency else 0) { fail Problem.bad_frequency }

    level = level_cell.trim().to_float() else fail Problem.bad_level
    if not energy.is_allowed(level) { fail Problem.bad_level }
    points.push(Point { frequency, level })
  }

  if points.size < 2 { fail Problem.too_few }

  points
}

// Returns none unless the floor is known across the whole band.
pub fn Floor.level_if_covered(self, band: Band) -> Decibels? {
  if band.low < (try @points.first()).frequency or band.high > (try @points.last()).frequency {
    return none
  }

  @level_of_covered_part(band)
}

// The level of as much of the floor as is known in the band, so the instrument makes at least this
// much noise there. Returns none if the floor doesn't reach the band.
pub fn Floor.level_of_covered_part(self, band: Band) -> Decibels? {
  if band.high <= (try @points.first()).frequency or band.low >= (try @points.last()).frequency {
    return none
  }

  energy.decibels_of(@covered_between(band.low, band.high))
}

// As much of the floor as is known in each band, in an Energy's units. That may be 0.
pub fn Floor.covered_energies(self, over: Ranges) -> List<i128> {
  List.filled_by(
    over.count(),
    i => energy.units_of(@covered_between(over.edges[i], over.edges[i + 1])),
  )
}

// The same, after the floor in each column is spread evenly across it, as a spectrum's energy is.
// Wide columns can lift the noise that way, by moving it to pitches that have more weight.
pub fn Floor.lifted_energies(self, columns: Ranges, over: Ranges) -> List<i128> {
  List.filled_by(over.count(), i => {
    var total = 0.0
    for column in 0..columns.count() {
      (low, high) = (columns.edges[column], columns.edges[column + 1])
      overlap = min(high, over.edges[i + 1]) - max(low, over.edges[i])
      if overlap > 0 {
        total += @covered_between(low, high) * F64(overlap) / F64(high - low)
      }
    }

    energy.units_of(total)
  })
}

// In µPa².
fn Floor.covered_between(self, from: Millihertz, to: Millihertz) -> F64 {
  var total = 0.0
  for i in 1..@points.size {
    low = max(from, @points[i - 1].frequency)
    high = min(to, @points[i].frequency)
    if low < high { total += energy_along(@points[i - 1], @points[i], low, high) }
  }

  total
}

// The energy from `low` to `high` under the line between two points, in µPa². The density there is
// a power of the frequency, so this is its exact integral.
fn energy_along(from: Point, to: Point, low: Millihertz, high: Millihertz) -> F64 {
  slope = (to.level - from.level) / log_ratio(from.frequency, to.frequency)
  level_at_low = from.level + slope * log_ratio(from.frequency, low)
  span = log_ratio(low, high)
  growth = span * (1.0 + slope * F64(10.0).ln() / 10.0)
  mean_gain = if growth == 0.0 { 1.0 } else { growth.expm1() / growth }
  energy.power_of(level_at_low) * bands.hertz(low) * span * mean_gain
}

fn log_ratio(low: Millihertz, high: Millihertz) -> F64 { (F64(high - low) / F64(low)).log1p() }
