// Writes the results as CSV, and the counts as a line of text. No cell comes from the input as it
// was written, so none needs quotes.
import time
import ./assessment { Assessment }
import ./bands { Millihertz }
import ./comparison { Comparison }
import ./energy { Decibels }
import ./exposure
import ./minutes { Groups, Ledger }
import ./permit { Verdict }
import ./spread { Spread }

pub const minutes_header: Text = "line,time,counted_as,reason\n"

pub const bands_header: Text = "low_hz,high_hz,quiet_p5,quiet_p50,quiet_p95,quiet_average,"
  + "working_p5,working_p50,working_p95,working_average,floor,rise,verdict\n"

pub const exposure_header: Text =
  "day,working,quiet,rejected,missing,working_exposure,exposure,with_gaps,floor,verdict,reached\n"

fn minute_text(start: Moment) -> Text {
  clock = time.time_of_day(start)
  "{time.date(start)}T{clock.hour.zero_pad(2)}:{clock.minute.zero_pad(2)}:00Z"
}

// Lists each minute once, in the order of the file.
pub fn minutes_csv(ledger: Ledger) -> Text {
  var out = minutes_header
  for id, minute in ledger.minutes {
    start = if id is :starting(moment) { minute_text(moment) } else { "" }
    status = match minute.outcome {
      :working(_) => "working,"
      :quiet(_) => "quiet,"
      :rejected(reason) => "rejected,{reason.message}"
    }

    out.add("{minute.line},{start},{status}\n")
  }

  out
}

// Lists each band, from the lowest. A cell is empty if there's nothing to measure it from.
pub fn bands_csv(comparison: Comparison) -> Text {
  var out = bands_header
  for finding in comparison.findings {
    out.add("{hertz_cell(finding.band.low)},{hertz_cell(finding.band.high)},")
    out.add("{spread_cells(finding.quiet)},{spread_cells(finding.working)},")
    out.add("{level_cell(finding.floor)},{level_cell(finding.rise)},{finding.verdict.name}\n")
  }

  out
}

// Lists each day, and then the rows that belong to none.
pub fn exposure_csv(results: Assessment) -> Text {
  Assessment { diary, noise, limit } = results
  var out = exposure_header
  for day in diary.days {
    levels = [day.working_exposure, day.exposure, day.with_gaps].map(
      sum => level_cell(exposure.level_of(sum))
    )
    verdict = limit.map(given => permit.judge(day, noise, given))
    out.add("{day_cell(day.number)},{day.working},{day.quiet},{day.rejected},{day.missing()},")
    out.add(
      "{levels.join(",")},{level_cell(day.level_with(noise.floor))},{verdict_cells(verdict)}\n"
    )
  }

  if diary.undated > 0 { out.add(",,,{diary.undated},,,,,,,\n") }

  out
}

fn verdict_cells(verdict: Verdict?) -> Text {
  given = verdict else return ","
  match given {
    :over(reached) => "over,{minute_text(reached)}"
    :at_floor => "at_floor,"
    :under => "under,"
    :unsure => "unsure,"
  }
}

// The earliest times that can be read may be in a day that starts on the eve of the first Date.
fn day_cell(number: Int) -> Text {
  in_range = time.DayNumber.of(number) else return "-0001-12-31"
  "{time.Date.from_day_number(in_range)}"
}

fn hertz_cell(frequency: Millihertz) -> Text { bands.hertz(frequency).without_exponent() }

fn level_cell(level: Decibels?) -> Text { level?.text() else "" }

fn spread_cells(levels: Spread?) -> Text {
  [levels?.low, levels?.median, levels?.high, levels?.average]
    .map(level => level_cell(level))
    .join(",")
}

pub fn counts_line(groups: Groups, repeated_rows: Int) -> Text {
  total = groups.working.size + groups.quiet.size + groups.rejected.size
  var line = "{total.with_noun("minute", "minutes")}: {groups.working.size.with_commas()} working, "
  line.add("{groups.quiet.size.with_commas()} quiet, {groups.rejected.size.with_commas()} rejected")
  if repeated_rows > 0 {
    line.add(" ({repeated_rows.with_noun("row repeats", "rows repeat")} a minute)")
  }

  line
}
