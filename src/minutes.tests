const calm = Reading { conditions: Conditions { tide: 1, wind: 2 }, energies: [5] }
const rough = Reading { conditions: Conditions { tide: 1, wind: 12 }, energies: [50] }

fn minute_at(number: Int) -> MinuteId { :starting(Moment.from_seconds(number * 60)) }

test "each minute goes in its own group" {
  var ledger = Ledger.new()
  ledger.record(minute_at(0), 2, :working(rough))
  ledger.record(minute_at(1), 3, :quiet(calm))
  ledger.record(:on_line(4), 4, :rejected(:bad_time))
  expect ledger.groups() == Groups { working: [rough], quiet: [calm], rejected: [:bad_time] }
}

test "a repeated row counts once" {
  var ledger = Ledger.new()
  for line in 2..5 { ledger.record(minute_at(0), line, :quiet(calm)) }
  expect ledger.groups() == Groups { working: [], quiet: [calm], rejected: [] }
  expect ledger.repeated_rows == 2
}

test "a minute whose rows disagree stays rejected, wherever the odd row is" {
  odd_line = each(2..5)
  odd: Outcome = each(Outcome.working(calm), Outcome.quiet(rough), Outcome.rejected(:bad_level))
  var ledger = Ledger.new()
  for line in 2..5 {
    ledger.record(minute_at(0), line, if line == odd_line { odd } else { :quiet(calm) })
  }

  expect ledger.groups() == Groups { working: [], quiet: [], rejected: [:conflicting_rows] }
}
