// Reads a survey's CSV file a line at a time, and keeps only each minute's bands.
import ./bands { Millihertz, Ranges, Spacing }
import ./csv_line
import ./energy { Density, Energy }
import ./headers { is_header, leading_names }
import ./minutes { Ledger, Measure, Row, Tide, Wind }
import ./row_time

pub table HeaderProblem | message: Str {
  wrong_names           | "the header has to begin with time,activity,tide,wind"
  bad_frequency         | "each column after wind has to be headed by a frequency from 0 to 1000000 Hz"
  bad_frequencies       | "the header needs two or more frequencies, in rising order"
  other_frequencies     | "this header's frequencies aren't those of the first"
}

// Whether a level is that of each hertz in its column, or of the whole column.
pub type LevelUnit = density | total

// Taking a column's offset from its level gives the level per hertz.
fn offsets_for(columns: Ranges, unit: LevelUnit) -> List<F64> {
  List.filled_by(columns.count(), i => match unit {
    :density => 0.0
    :total => 10.0 * bands.hertz(columns.edges[i + 1] - columns.edges[i]).log10()
  })
}

pub type Survey {
  frequencies: List<Millihertz>,
  pub readonly columns: Ranges,
  offsets: List<F64>,
  pub readonly bands: Ranges,
  pub readonly ledger: Ledger,
}

fn frequencies_in(header: [u8]) -> List<Millihertz> {
  names = csv_line.strict_cells(header) else fail HeaderProblem.wrong_names
  if names.first_items(leading_names.size).map(name => name.trim().lower_ascii()) != leading_names {
    fail HeaderProblem.wrong_names
  }

  var frequencies = List<Millihertz>()
  for name in names[leading_names.size..] {
    frequencies.push(bands.parse_frequency(name) else fail HeaderProblem.bad_frequency)
  }

  frequencies
}

// Starts a survey that has no minutes yet.
pub fn Survey.new(header: [u8], spacing: Spacing, unit: LevelUnit = :density) -> Survey {
  frequencies = frequencies_in(header)
  columns = bands.columns_around(frequencies) else fail HeaderProblem.bad_frequencies
  Survey {
    frequencies,
    columns,
    offsets: offsets_for(columns, unit),
    bands: bands.bands_over(columns, spacing),
    ledger: Ledger.new(),
  }
}

// Adds a minute's row, or checks a later file's header. That has to have the same columns, or the
// energy below it would be put at the wrong pitches.
pub fn Survey.add_row_or_header(edit self, line_number: Int, row: [u8]) {
  // Only a header is left out of the count.
  claim @ledger.minutes.size + @ledger.repeated_rows
    == old @ledger.minutes.size
      + old @ledger.repeated_rows
      + if is_header(row, @columns.count()) { 0 } else { 1 }

  if not is_header(row, @columns.count()) {
    @add_row(line_number, row)
  } else if frequencies_in(row) != @frequencies {
    fail HeaderProblem.other_frequencies
  }
}

// A damaged row doesn't stop the survey. Its minute is rejected.
pub fn Survey.add_row(edit self, line_number: Int, line: [u8]) {
  // Every row is accounted for, as a new minute or as a repeat of one.
  claim @ledger.minutes.size + @ledger.repeated_rows
    == old @ledger.minutes.size + old @ledger.repeated_rows + 1

  @ledger.record(line_number, @read_row(line))
}

// Reads past a bad time, tide or wind, since the levels can still fill the gaps in a day.
fn Survey.read_row(self, line: [u8]) -> Row {
  strict = csv_line.strict_cells(line)
  var row = Row { start: row_time.start_of(line), is_csv: strict is not none }
  cells = strict else csv_line.rough_cells(line)
  if cells.size != leading_names.size + @columns.count() { return row }

  [_time, activity, tide, wind, ..] = cells else panic("a row has its leading cells")
  row.has_all_cells = true
  row.is_working = parse_is_working(activity)

  // Nothing uses the rest of a row that has another activity.
  if row.is_working is none { return row }

  row.tide = parse_tide(tide)
  row.wind = parse_wind(wind)
  row.energies = @parse_energies(cells[leading_names.size..])
  row
}

fn parse_is_working(activity: Str) -> Bool? {
  match activity.trim().lower_ascii() {
    "working" => true
    "quiet" => false
    else => none
  }
}

fn parse_tide(cell: Str) -> Tide? { Tide.of(try parse_measure(cell)) }
fn parse_wind(cell: Str) -> Wind? { Wind.of(try parse_measure(cell)) }

fn parse_measure(cell: Str) -> Measure? {
  Measure.from_float(try cell.trim().to_float(), :half_even)
}

// Returns each band's energy, or none if any column's level is missing or out of range.
fn Survey.parse_energies(self, levels: [Text]) -> List<Energy>? {
  var densities = List<Density>()
  for column, cell in levels {
    level = try cell.trim().to_float()
    densities.push(try energy.density_of(level - @offsets[column]))
  }

  energy.regroup(@columns, densities, @bands)
}
