// Reads the spectra and the floor from their files, and words what's wrong with them.
import cli
import io
import ./bands { Spacing }
import ./headers
import ./noise_floor { BadFloor, Floor }
import ./survey { HeaderProblem, LevelUnit, Survey }

// An input that can't be used, with the message for the user.
pub data BadInput { message: Text }

// A CR alone ends a line too, or the rows around it would be counted as one minute.
pub fn each_line<E>(take input: io.Reader, handle: fn([u8]) fails E) {
  input.each_line(lines => {
    for line in lines.split('\r') { handle(line) }
  })
}

// `name` is what a message calls the input.
pub fn read_survey(take input: io.Reader, name: Str, spacing: Spacing, unit: LevelUnit) -> Survey {
  var started: Survey? = none, line_number = 0
  each_line(input, line => {
    line_number += 1
    for row in headers.rows_in(line) {
      if row.trim().is_empty() { continue }

      if edit started is some(so_far) {
        so_far.add_row_or_header(line_number, row)
      } else {
        started = Survey.new(row, spacing, unit)
      }
    }
  }) catch HeaderProblem(problem) {
    fail BadInput { message: "{name}: line {line_number}: {problem.message}" }
  }

  started else fail BadInput { message: "{name}: there's no header row" }
}

pub fn read_floor(given: cli.File?) -> Floor {
  file = given else return Floor.unknown()
  noise_floor.parse(io.read_text(file.path())) catch BadFloor(bad) {
    fail BadInput { message: "{file.text()}: line {bad.line}: {bad.problem.message}" }
  }
}
