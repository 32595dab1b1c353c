// Reads the time that a row begins with.
import time
import ./csv_line

// Returns the start of the minute that a row is for, even if its other cells are damaged.
pub fn start_of(row: [u8]) -> Moment? { parse_minute(csv_line.first_cell(row)) }

// Returns the start of the minute that a time is in. The seconds and the offset may be left out.
fn parse_minute(cell: [u8]) -> Moment? {
  text = cell.replace(",", ".")  // ISO 8601 allows a decimal comma.
  seconds_at = "2027-01-08T10:00".size
  var full = copy text
  if text.size >= seconds_at and text.get(seconds_at) != ':' {
    full = concat([text[..seconds_at], ":00", text[seconds_at..]])
  }

  moment = try (time.parse(full) else time.parse(concat([full, "Z"])))
  Moment.from_seconds(moment.seconds().floor_div(60) * 60)
}
