// Divides the frequency axis, first into a spectrum's columns and then into bands.

// Frequencies are whole numbers, so that the widths of adjacent ranges add up exactly. The limit
// leaves room for the outer half of a column at 1 MHz.
pub type Millihertz = Int where 0 <= it <= 1_500_000_000

pub const max_hertz = 1_000_000

// Returns none unless the text is a number of hertz from 0 to `max_hertz`.
pub fn parse_frequency(text: Str) -> Millihertz? {
  number = try text.trim().to_float()
  Millihertz.of(try (number * 1000.0).round().to_int(0, max_hertz * 1000))
}

pub fn hertz(frequency: Millihertz) -> F64 { F64(frequency) / 1000.0 }

// Adjacent ranges of frequency, with no gaps or overlaps. Range i runs from edge i to edge i + 1.
pub data Ranges { edges: List<Millihertz> }
  where edges.size >= 2 and every i in 1..edges.size { edges[i - 1] < edges[i] }

pub fn Ranges.count(self) -> Int { @edges.size - 1 }
pub fn Ranges.low(self) -> Millihertz { @edges[0] }
pub fn Ranges.high(self) -> Millihertz { @edges[@edges.size - 1] }

// Returns none unless there are at least two frequencies, in rising order.
pub fn columns_around(centers: [Millihertz]) -> Ranges? {
  standard_columns(centers, :third)
    else standard_columns(centers, :octave)
    else halfway_columns(centers)
}

// Returns none unless the frequencies are the centers of three or more successive standard bands.
fn standard_columns(centers: [Millihertz], spacing: Spacing) -> Ranges? {
  if centers.size < 3 { return none }

  for first in spacing.lowest()..spacing.highest() {
    if every i, center in centers { spacing.is_center(first + i, center) } {
      return ranges_between(
        List.filled_by(centers.size + 1, i => Millihertz(spacing.edge(first + i)))
      )
    }
  }

  none
}

// Each column reaches halfway to its neighbors, and the outer ones as far again on their open side.
fn halfway_columns(centers: [Millihertz]) -> Ranges? {
  if centers.size < 2 { return none }

  var edges: List<Millihertz> = [max(centers[0] - max(centers[1] - centers[0], 0) / 2, 0)]
  for i in 1..centers.size {
    if centers[i] <= centers[i - 1] { return none }
    edges.push((centers[i - 1] + centers[i]) / 2)
  }

  last = centers[centers.size - 1]
  edges.push(try Millihertz.of(last + (last - centers[centers.size - 2]) / 2))
  ranges_between(edges)
}

// Returns none if a range is so narrow that its edges are the same millihertz.
fn ranges_between(take edges: List<Millihertz>) -> Ranges? {
  if not every i in 1..edges.size { edges[i - 1] < edges[i] } { return none }

  Ranges { edges }
}

// The base-ten bands of IEC 61260, which all have one centered on 1 kHz. A step is a tenth of a
// decade.
pub table Spacing | steps: Int | title: Str {
  third           | 1          | "third-octave"
  octave          | 3          | "octave"
}

// The lower edge of the standard band that's `number` bands above the one at 1 kHz.
fn Spacing.edge(self, number: Int) -> Int {
  edge = 1e6 * F64(10.0).pow((F64(number) - 0.5) * F64(@steps) / 10.0)
  edge.round().to_int() else panic("the edges that are asked for are a few megahertz at most")
}

// A frequency may be 2% off, since a band is named by a round number, such as 160 for 158.49 Hz.
fn Spacing.is_center(self, number: Int, frequency: Millihertz) -> Bool {
  exact = F64(10.0).pow(F64(60 + number * @steps) / 10.0)
  (F64(frequency) - exact).abs() <= exact / 50.0
}

// The numbers of the bands that start below 1 mHz, and above the highest frequency.
fn Spacing.lowest(self) -> Int { -66 / @steps }
fn Spacing.highest(self) -> Int { 36 / @steps }

fn Spacing.edges(self) -> List<Int> {
  var edges = List<Int>()
  for number in @lowest()..=@highest() { edges.push(@edge(number)) }
  edges
}

// Cuts the range that the columns cover at each standard edge. So the first and last bands are
// usually partial. There's no lowest standard band, so a column that reaches 0 Hz is left uncut.
pub fn bands_over(columns: Ranges, spacing: Spacing) -> Ranges {
  claim result.low() == columns.low() and result.high() == columns.high()

  lowest_cut = if columns.low() == 0 { columns.edges[1] } else { columns.low() }
  var edges: List<Millihertz> = [columns.low()]
  for edge in spacing.edges() {
    if edge >= lowest_cut and edges[edges.size - 1] < edge < columns.high() { edges.push(edge) }
  }

  edges.push(columns.high())
  Ranges { edges }
}

pub data Band { low: Millihertz, high: Millihertz, is_whole: Bool }

pub fn describe(bands: Ranges, spacing: Spacing) -> List<Band> {
  // A band is named by the same edges that its energy was regrouped between.
  claim result.size == bands.count()
  claim every i, band in result {
    band.low == bands.edges[i] and band.high == bands.edges[i + 1]
  }

  standard = spacing.edges()
  List.filled_by(bands.count(), i => {
    low = bands.edges[i]
    high = bands.edges[i + 1]
    Band { low, high, is_whole: low > 0 and standard.has(low) and standard.has(high) }
  })
}
