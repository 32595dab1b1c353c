// Reads a survey's CSV file a line at a time, and keeps only each minute's bands.
import ./bands { Millihertz, Ranges, Spacing }
import ./csv_line
import ./energy { Density, Energy }
import ./headers { is_header, leading_names }
import ./minutes {
  Conditions, Ledger, Measure, MinuteId, Outcome, Reading, Reason, Sound, Tide, Wind,
}
import ./row_time

pub table HeaderProblem | message: Str {
  wrong_names           | "the header has to begin with time,activity,tide,wind"
  bad_frequency         | "each column after wind has to be headed by a frequency from 0 to 1000000 Hz"
  bad_frequencies       | "the header needs two or more frequencies, in rising order"
  other_frequencies     | "this header's frequencies aren't those of the first"
}

// Whether a level is that of each hertz in its column, or of the whole column.
pub type LevelUnit = density | total

// Taking a column's offset from its level gives the level per hertz.
fn offsets_for(columns: Ranges, unit: LevelUnit) -> List<F64> {
  List.filled_by(columns.count(), i => match unit {
    :density => 0.0
    :total => 10.0 * bands.hertz(columns.edges[i + 1] - columns.edges[i]).log10()
  })
}

pub type Survey {
  frequencies: List<Millihertz>,
  pub readonly columns: Ranges,
  offsets: List<F64>,
  pub readonly bands: Ranges,
  pub readonly ledger: Ledger,
}

fn frequencies_in(header: [u8]) -> List<Millihertz> {
  names = csv_line.strict_cells(header) else fail HeaderProblem.wrong_names
  if names.first_items(leading_names.size).map(name => name.trim().lower_ascii()) != leading_names {
    fail HeaderProblem.wrong_names
  }

  var frequencies = List<Millihertz>()
  for name in names[leading_names.size..] {
    frequencies.push(bands.parse_frequency(name) else fail HeaderProblem.bad_frequency)
  }

  frequencies
}

// Starts a survey that has no minutes yet.
pub fn Survey.new(header: [u8], spacing: Spacing, unit: LevelUnit = :density) -> Survey {
  frequencies = frequencies_in(header)
  columns = bands.columns_around(frequencies) else fail HeaderProblem.bad_frequencies
  Survey {
    frequencies,
    columns,
    offsets: offsets_for(columns, unit),
    bands: bands.bands_over(columns, spacing),
    ledger: Ledger.new(),
  }
}

// Adds a minute's row, or checks a later file's header. That has to have the same columns, or the
// energy below it would be put at the wrong pitches.
pub fn Survey.add_row_or_header(edit self, line_number: Int, row: [u8]) {
  // Only a header is left out of the count.
  claim @ledger.minutes.size + @ledger.repeated_rows
    == old @ledger.minutes.size
      + old @ledger.repeated_rows
      + if is_header(row, @columns.count()) { 0 } else { 1 }

  if not is_header(row, @columns.count()) {
    @add_row(line_number, row)
  } else if frequencies_in(row) != @frequencies {
    fail HeaderProblem.other_frequencies
  }
}

// A damaged row doesn't stop the survey. Its minute is rejected.
pub fn Survey.add_row(edit self, line_number: Int, line: [u8]) {
  // Every row is accounted for, as a new minute or as a repeat of one.
  claim @ledger.minutes.size + @ledger.repeated_rows
    == old @ledger.minutes.size + old @ledger.repeated_rows + 1

  // The time is read apart from the other cells, so that a damaged row still names its minute.
  start = row_time.start_of(line)
  id: MinuteId = if start is some(moment) { :starting(moment) } else { :on_line(line_number) }
  cells = csv_line.strict_cells(line)
  outcome = @outcome_of(start, cells) catch reason { Outcome.rejected(reason) }
  @ledger.record(id, line_number, outcome)
  if outcome is :rejected(_) and @sound_in(cells else csv_line.rough_cells(line)) is some(sound) {
    @ledger.keep_rejected(sound)
  }
}

fn Survey.outcome_of(self, start: Moment?, parsed: List<Text>?) -> Outcome {
  if start is none { fail Reason.bad_time }

  cells = parsed else fail Reason.malformed_row
  if @is_working(cells) { :working(@reading_of(cells)) } else { :quiet(@reading_of(cells)) }
}

// A sound needs no time, tide or wind.
fn Survey.sound_in(self, cells: [Text]) -> Sound? {
  (Sound { is_working: @is_working(cells), energies: @energies_in(cells) }) catch _ { none }
}

// Fails unless the row has the right number of cells, and is working or quiet.
fn Survey.is_working(self, cells: [Text]) -> Bool {
  if cells.size != leading_names.size + @columns.count() { fail Reason.wrong_size }

  match cells[1].trim().lower_ascii() {
    "working" => true
    "quiet" => false
    else => fail Reason.other_activity
  }
}

fn Survey.reading_of(self, cells: [Text]) -> Reading {
  tide = Tide.of(parse_measure(cells[2]) else fail Reason.bad_tide) else fail Reason.bad_tide
  wind = Wind.of(parse_measure(cells[3]) else fail Reason.bad_wind) else fail Reason.bad_wind
  Reading { conditions: Conditions { tide, wind }, energies: @energies_in(cells) }
}

fn Survey.energies_in(self, cells: [Text]) -> List<Energy> {
  var densities = List<Density>()
  for column, cell in cells[leading_names.size..] {
    level = cell.trim().to_float() else fail Reason.bad_level
    densities.push(energy.density_of(level - @offsets[column]) else fail Reason.bad_level)
  }

  energy.regroup(@columns, densities, @bands)
}

fn parse_measure(cell: Str) -> Measure? {
  Measure.from_float(try cell.trim().to_float(), :half_even)
}
