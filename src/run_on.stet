// Finds where a header begins inside a line. That happens when files are joined, and one has no
// last line ending, as in `…,70,70time,activity,…`.
//
// A header with the usual names may be accepted, so it's cut from the row before it, which still
// counts. One with other names always refuses the run, so it only has to be noticed.
import ./csv_line

pub const around_name = ascii_set(" \t\"")
pub const byte_order_mark = "\u{feff}"
const in_number = ascii_set("0123456789.+- \"")

// Cuts a line before each `time,activity`. The first piece is empty if the line begins with that.
pub fn cut_at_usual_names(line: [u8]) -> List<[u8]> {
  // Lowering the case moves no byte, so a position in these cells is one in the line too.
  lower = line.lower_ascii()
  cells = csv_line.raw_cells(lower)
  var pieces = List<[u8]>(), piece_start = 0, cell_start = 0
  for i in 0..cells.size - 1 {
    if start_of_time(cells[i]) is some(into_cell) and begins_with_activity(cells[i + 1]) {
      header_start = cell_start + into_cell
      before = line[piece_start..header_start]
      pieces.push(before.strip_suffix(byte_order_mark) else before)
      piece_start = header_start
    }

    cell_start += cells[i].size + ",".size
  }

  pieces.push(line[piece_start..])
  pieces
}

// If a cell ends in the name `time`, returns where that begins. A quote before it is the name's
// only if there's one after it too. Otherwise it closes the row's last cell, as in `"70"time`.
fn start_of_time(cell: [u8]) -> Int? {
  before = try cell.trim_end_chars(around_name).strip_suffix("time")
  is_quoted = before.ends_with("\"") and cell[before.size..].starts_with("time\"")
  if is_quoted { before.size - 1 } else { before.size }
}

fn begins_with_activity(cell: [u8]) -> Bool {
  cell.trim_start_chars(around_name).starts_with("activity")
}

// Returns the cells that follow a whole row of `row_size` cells, if something runs on from its last
// level. Without a known name to look for, that's the only place where a header can be told to
// begin.
pub fn cells_after_row(cells: [Text], row_size: Int) -> List<Text>? {
  // Only a number comes before a name that runs on. The e of 7e1 isn't one, nor the T of a time.
  joined = try cells.get(row_size - 1)
  name = Text(joined.trim_start_chars(in_number))
  level = joined.trim_suffix(name).trim_chars(around_name)
  if level.to_float() is none or joined.to_float() is not none { return none }

  [name] + cells[row_size..]
}
