// Splits one line into cells. Each line is split by itself, so that an unclosed quote can't swallow
// the minutes after it. There are three ways, which forgive different amounts of damage:
// - `strict_cells` forgives none. It reads a header's columns, and every minute that's heard.
// - `rough_cells` keeps the damage to one cell from hiding the others. It finds headers, and reads
//   the levels of a line that isn't valid CSV. `raw_cells` cuts in the same places, and keeps each
//   byte.
// - `first_cell` reads the time, even from a row that was cut off inside its quotes, so that a
//   damaged row still names its minute.
import csv

const blanks = ascii_set(" \t")

// Returns none unless the line is valid UTF-8 and valid CSV.
pub fn strict_cells(line: [u8]) -> List<Text>? {
  var rows = csv.rows(try line.utf8(), ',') catch _ { return none }
  rows.pop()
}

// Quotes protect a comma only if they enclose its whole cell.
pub fn rough_cells(line: [u8]) -> List<Text> { raw_cells(line).map(cell => text_of(cell)) }

// An opening quote is always dropped, but it doesn't protect a comma if it's never closed.
pub fn first_cell(line: [u8]) -> [u8] {
  quoted = line.trim().strip_prefix("\"") else return line.cut(',').0.trim()
  quoted.cut(if quoted.has('"') { '"' } else { ',' }).0.trim()
}

// Returns each cell as it's written, with its spaces and quotes.
pub fn raw_cells(line: [u8]) -> List<[u8]> {
  var cells = List<[u8]>(), rest = line
  loop {
    size = quoted_size(rest) else rest.find_or_end(',')
    cells.push(rest[..size])
    if size == rest.size { return cells }

    rest = rest[size + 1..]
  }
}

pub fn is_quoted(cell: [u8]) -> Bool { quoted_size(cell) is not none }

// Returns the size of the first cell, if it's in quotes.
fn quoted_size(line: [u8]) -> Int? {
  var at = line.skip(0, blanks)
  if line.get(at) != '"' { return none }

  // A doubled quote closes one stretch of the cell, and opens the next.
  while line.get(at) == '"' { at += 2 + try line[at + 1..].find('"') }

  end = line.skip(at, blanks)
  if end == line.size or line[end] == ',' { end } else { none }
}

// Returns a cell without the spaces and the pair of quotes around it.
fn text_of(cell: [u8]) -> Text {
  inner = cell.trim().strip_prefix("\"")?.strip_suffix("\"") else cell
  inner.trim().utf8_lossy()
}
