expect rough_cells(`a, "b, c" ,"",`) == ["a", "b, c", "", ""]
expect rough_cells(`"a,b",4'6","c,d`) == ["a,b", `4'6"`, `"c`, "d"]
expect rough_cells(`"a,b"c,"`) == [`"a`, `b"c`, `"`]

test "each way of splitting forgives its own share of damage" {
  stray_quote = `"10:00,5",4'6",70`
  expect strict_cells(stray_quote) is none
  expect rough_cells(stray_quote) == ["10:00,5", `4'6"`, "70"]
  expect first_cell(stray_quote) == "10:00,5".bytes

  unclosed_quote = `"10:00,quiet`
  expect strict_cells(unclosed_quote) is none
  expect rough_cells(unclosed_quote) == [`"10:00`, "quiet"]
  expect first_cell(unclosed_quote) == "10:00".bytes
}

table Piece | text: Str {
  letter    | "a"
  comma     | ","
  quote     | "\""
  space     | " "
}

fn text_from(pieces: [Piece]) -> Text { pieces.map(piece => piece.text).join("") }

test "no byte of any line is lost" (pieces: List<Piece>) {
  line = text_from(pieces)
  expect raw_cells(line).map(cell => cell.utf8_lossy()).join(",") == line
}

test "a line that's valid CSV is split at its cells" (first: List<Piece>, rest: List<List<Piece>>) {
  cells = ([first] + rest).map(pieces => text_from(pieces))
  var line = ""
  csv.add_exact_row(edit line, cells, ',')
  expect rough_cells(line.trim_suffix("\r\n"))
    == cells.map(cell => cell.trim().replace("\"", "\"\""))
}
