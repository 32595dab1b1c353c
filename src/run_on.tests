fn pieces_of(line: Str) -> List<Text> { cut_at_usual_names(line).map(piece => piece.utf8_lossy()) }

test "a quote goes with the header only if it's one of a pair around its first name" {
  expect pieces_of(`5,"70"time,activity`) == [`5,"70"`, "time,activity"]
  expect pieces_of(`5,70"Time","Activity"`) == ["5,70", `"Time","Activity"`]
}

test "a line is cut at each header, and loses just their byte order marks" {
  expect pieces_of("time,activity,1\u{feff}time,activity,2")
    == ["", "time,activity,1", "time,activity,2"]
}

test "other names are looked for only after a whole row's last level" {
  expect cells_after_row(["a", "70when", "state"], 2) == ["when", "state"]
  expect cells_after_row(["a", "70when", "state"], each(1, 3, 4)) is none
  expect cells_after_row(["a", "7e1", "state"], 2) is none
}
