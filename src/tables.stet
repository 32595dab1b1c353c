// Writes the results as CSV, and the counts as a line of text. No cell comes from the input as it
// was written, so none needs quotes.
import time
import ./minutes { Groups, Ledger }

fn minute_text(start: Moment) -> Text {
  clock = time.time_of_day(start)
  "{time.date(start)}T{clock.hour.zero_pad(2)}:{clock.minute.zero_pad(2)}:00Z"
}

// Lists each minute once, in the order of the file.
pub fn minutes_csv(ledger: Ledger) -> Text {
  var out = "line,time,counted_as,reason\n"
  for id, minute in ledger.minutes {
    start = if id is :starting(moment) { minute_text(moment) } else { "" }
    status = match minute.outcome {
      :working(_) => "working,"
      :quiet(_) => "quiet,"
      :rejected(reason) => "rejected,{reason.message}"
    }

    out.add("{minute.line},{start},{status}\n")
  }

  out
}

pub fn counts_line(groups: Groups, repeated_rows: Int) -> Text {
  total = groups.working.size + groups.quiet.size + groups.rejected.size
  var line = "{total.with_noun("minute", "minutes")}: {groups.working.size} working, "
  line.add("{groups.quiet.size} quiet, {groups.rejected.size} rejected")
  if repeated_rows > 0 {
    line.add(" ({repeated_rows.with_noun("row repeats", "rows repeat")} a minute)")
  }

  line
}
