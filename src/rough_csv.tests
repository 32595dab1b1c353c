import csv

expect texts_in(`a, "b, c" ,"",`) == ["a", "b, c", "", ""]
expect texts_in(`"a,b",4'6","c,d`) == ["a,b", `4'6"`, `"c`, "d"]
expect texts_in(`"a,b"c,"`) == [`"a`, `b"c`, `"`]

table Piece | text: Str {
  letter    | "a"
  comma     | ","
  quote     | "\""
  space     | " "
}

fn text_from(pieces: [Piece]) -> Text { pieces.map(piece => piece.text).join("") }

test "no byte of any line is lost" (pieces: List<Piece>) {
  line = text_from(pieces)
  expect split(line).map(cell => cell.utf8_lossy()).join(",") == line
}

test "a line that's valid CSV is split at its cells" (first: List<Piece>, rest: List<List<Piece>>) {
  cells = ([first] + rest).map(pieces => text_from(pieces))
  var line = ""
  csv.add_exact_row(edit line, cells, ',')
  expect texts_in(line.trim_suffix("\r\n")) == cells.map(cell => cell.trim().replace("\"", "\"\""))
}
