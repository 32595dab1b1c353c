// Helpers that read the lines of `exposure` back, for the tests that compare two runs.
import ./helpers { run }

// One line that `exposure` prints, with each cell as it's written.
pub data DayLine {
  date: Text,
  working: Text,
  quiet: Text,
  rejected: Text,
  missing: Text,
  working_exposure: Text,
  exposure: Text,
  with_gaps: Text,
  floor: Text,
  verdict: Text,
  reached: Text,
}

// Reads back the lines that `exposure` prints, for a test that compares runs and not fixed rows.
pub fn days_of(options: Str, input: Text, floor: Text? = none) -> List<DayLine> {
  printed = run("exposure - {options}", input, floor)
  expect printed.exit_code == 0
  printed.stdout.lines()[1..].map(day_line)
}

fn day_line(line: Str) -> DayLine {
  [
    date,
    working,
    quiet,
    rejected,
    missing,
    working_exposure,
    exposure,
    with_gaps,
    floor,
    verdict,
    reached,
  ] = line.split(',').list() else panic("a line has a cell for each column")
  DayLine {
    date,
    working,
    quiet,
    rejected,
    missing,
    working_exposure,
    exposure,
    with_gaps,
    floor,
    verdict,
    reached,
  }
}

// Expects a cell to stay empty, or else its level not to fall.
pub fn expect_no_lower(before: Str, after: Str) {
  if before.to_float() is some(level) {
    expect after.to_float() is some(later) and later >= level
  } else {
    expect after == ""
  }
}
