// Finds the headers among the rows, where several files of spectra have been joined.
import unicode
import ./bands
import ./csv_line
import ./row_time
import ./run_on { around_name, byte_order_mark }

pub const leading_names: List<Text> = ["time", "activity", "tide", "wind"]

// A line is one row, unless a header with the usual names runs on from it.
pub fn rows_in(line: [u8]) -> List<[u8]> {
  if has_names(line) { run_on.cut_at_usual_names(line) } else { [line] }
}

// A header is known by its names, or failing that by its shape.
pub fn is_header(row: [u8], column_count: Int) -> Bool {
  has_names(row) or has_other_header(row, column_count)
}

// Two of the names are enough, so that a header with the wrong columns is still seen to be one.
pub fn has_names(line: [u8]) -> Bool {
  // Searching first saves splitting every row into cells.
  lower = line.lower_ascii()
  if leading_names.count(name => lower.contains(name)) < 2 { return false }

  // A quoted activity that follows a time is a remark, even if it's just one of the names.
  var cells = csv_line.raw_cells(lower)
  is_timed = row_time.start_of(line) is not none
  if is_timed and cells.get(1) is some(cell) and csv_line.is_quoted(cell) { _ = cells.remove(1) }

  // A whole header may have been quoted as one cell.
  cells.extend(cells[0].split(',').list())
  leading_names.count(name => cells.any(cell => cell.trim_chars(around_name) == name.bytes)) >= 2
}

fn begins_with_letter(text: [u8]) -> Bool {
  text.decode_char(0) is some((first, _)) and unicode.is_letter(first)
}

// Whether the cells are four names of any kind, and then two or more rising frequencies.
fn has_header_shape(cells: [Text]) -> Bool {
  if cells.size < leading_names.size + 2 { return false }

  for name in cells[..leading_names.size] {
    if not begins_with_letter(name) or name.lower_ascii() is "working" | "quiet" { return false }
  }

  var below = -1
  for cell in cells[leading_names.size..] {
    frequency = bands.parse_frequency(cell) else return false
    if frequency <= below { return false }
    below = frequency
  }

  true
}

// Whether a header of any names is the whole of a row, or runs on from it.
fn has_other_header(row: [u8], column_count: Int) -> Bool {
  // Looking at the first byte and the commas saves splitting every row into cells.
  row_size = leading_names.size + column_count
  start = (row.strip_prefix(byte_order_mark) else row).trim_start_chars(around_name)
  if not begins_with_letter(start) and row.count(byte => byte == ',') < row_size { return false }

  cells = csv_line.rough_cells(row.replace(byte_order_mark, ""))
  has_header_shape(cells)
    or (run_on.cells_after_row(cells, row_size) is some(rest) and has_header_shape(rest))
}
