// Finds the headers among the rows, where several files of spectra have been joined.
import unicode
import ./bands
import ./csv_line
import ./row_time

pub const leading_names: List<Text> = ["time", "activity", "tide", "wind"]
const around_name = ascii_set(" \t\"")
const in_number = ascii_set("0123456789.+- \"")
const byte_order_mark = "\u{feff}"

// Two of the names are enough, so that a header with the wrong columns is still seen to be one.
pub fn has_names(line: [u8]) -> Bool {
  // Searching first saves splitting every row into cells.
  lower = line.lower_ascii()
  if leading_names.count(name => lower.contains(name)) < 2 { return false }

  // A quoted activity that follows a time is a remark, even if it's just one of the names.
  var cells = csv_line.raw_cells(lower)
  is_timed = row_time.start_of(line) is not none
  if is_timed and cells.get(1) is some(cell) and csv_line.is_quoted(cell) { _ = cells.remove(1) }

  // A whole header may have been quoted as one cell.
  cells.extend(cells[0].split(',').list())
  leading_names.count(name => cells.any(cell => cell.trim_chars(around_name) == name.bytes)) >= 2
}

fn begins_with_letter(text: [u8]) -> Bool {
  text.decode_char(0) is some((first, _)) and unicode.is_letter(first)
}

// Whether the cells are four names of any kind, and then two or more rising frequencies.
fn has_header_shape(cells: [Text]) -> Bool {
  if cells.size < leading_names.size + 2 { return false }

  for name in cells[..leading_names.size] {
    if not begins_with_letter(name) or name.lower_ascii() is "working" | "quiet" { return false }
  }

  var below = -1
  for cell in cells[leading_names.size..] {
    frequency = bands.parse_frequency(cell) else return false
    if frequency <= below { return false }
    below = frequency
  }

  true
}

// Whether a row has a header's shape, from its start or from where its last level ends.
fn has_other_header(row: [u8], column_count: Int) -> Bool {
  // Looking at the first byte and the commas saves splitting every row into cells.
  last = leading_names.size + column_count - 1
  start = (row.strip_prefix(byte_order_mark) else row).trim_start_chars(around_name)
  if not begins_with_letter(start) and row.count(byte => byte == ',') <= last { return false }

  var cells = csv_line.rough_cells(row.replace(byte_order_mark, ""))
  if has_header_shape(cells) { return true }

  // Only a number comes before a name that runs on. The e of 7e1 isn't one, nor the T of a time.
  joined = cells.get(last) else return false
  name = Text(joined.trim_start_chars(in_number))
  level = joined.trim_suffix(name).trim_chars(around_name)
  if level.to_float() is none or joined.to_float() is not none { return false }

  cells[last] = name
  has_header_shape(cells[last..])
}

pub fn is_header(row: [u8], column_count: Int) -> Bool {
  has_names(row) or has_other_header(row, column_count)
}

// A line is one row, unless a file with no last line ending was joined to the next one's header.
pub fn rows_in(line: [u8]) -> List<[u8]> {
  if not has_names(line) { return [line] }

  lower = line.lower_ascii()
  cells = csv_line.raw_cells(lower)
  var rows = List<[u8]>(), start = 0, next_cell = 0
  for i in 1..cells.size {
    (cell, cell_start) = (cells[i - 1], next_cell)
    next_cell += cell.size + 1
    before = cell.trim_end_chars(around_name).strip_suffix("time") else continue
    if not cells[i].trim_start_chars(around_name).starts_with("activity") { continue }

    is_quoted = before.ends_with("\"") and cell[before.size..].starts_with("time\"")
    end = cell_start + before.size - if is_quoted { 1 } else { 0 }
    row = line[start..end]
    rows.push(row.strip_suffix(byte_order_mark) else row)
    start = end
  }

  rows.push(line[start..])
  rows
}
