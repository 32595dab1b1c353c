// Splits a line into cells even if it isn't valid CSV, so that damage to one cell hides no other.

const blanks = ascii_set(" \t")

// Returns each cell as it's written. Quotes protect a comma only if they enclose its whole cell.
pub fn split(line: [u8]) -> List<[u8]> {
  var cells = List<[u8]>(), rest = line
  loop {
    size = quoted_size(rest) else rest.find_or_end(',')
    cells.push(rest[..size])
    if size == rest.size { return cells }

    rest = rest[size + 1..]
  }
}

pub fn is_quoted(cell: [u8]) -> Bool { quoted_size(cell) is not none }

// Returns the size of the first cell, if it's in quotes.
fn quoted_size(line: [u8]) -> Int? {
  var at = line.skip(0, blanks)
  if line.get(at) != '"' { return none }

  // A doubled quote closes one stretch of the cell, and opens the next.
  while line.get(at) == '"' { at += 2 + try line[at + 1..].find('"') }

  end = line.skip(at, blanks)
  if end == line.size or line[end] == ',' { end } else { none }
}

pub fn texts_in(line: [u8]) -> List<Text> { split(line).map(cell => text_of(cell)) }

// Returns a cell without the spaces and the pair of quotes around it.
fn text_of(cell: [u8]) -> Text {
  inner = cell.trim().strip_prefix("\"")?.strip_suffix("\"") else cell
  inner.trim().utf8_lossy()
}
