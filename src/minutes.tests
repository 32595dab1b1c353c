const calm = Reading { conditions: Conditions { tide: 1, wind: 2 }, energies: [5] }
const rough = Reading { conditions: Conditions { tide: 1, wind: 12 }, energies: [50] }

// A whole row for a quiet minute.
fn row_at(number: Int, reading: Reading) -> Row {
  Row {
    start: Moment.from_seconds(number * 60),
    is_csv: true,
    has_all_cells: true,
    is_working: false,
    tide: reading.conditions.tide,
    wind: reading.conditions.wind,
    energies: reading.energies,
  }
}

test "each minute goes in its own group" {
  var ledger = Ledger.new()
  ledger.record(2, Row { ..row_at(0, rough), is_working: true })
  ledger.record(3, row_at(1, calm))
  ledger.record(4, Row { ..row_at(2, calm), start: none })
  expect ledger.groups() == Groups { working: [rough], quiet: [calm], rejected: [:bad_time] }
}

test "a repeated row counts once" {
  var ledger = Ledger.new()
  for line in 2..5 { ledger.record(line, row_at(0, calm)) }
  expect ledger.groups() == Groups { working: [], quiet: [calm], rejected: [] }
  expect ledger.repeated_rows == 2
}

test "a minute whose rows disagree stays rejected, wherever the odd row is" {
  odd_line = each(2..5)
  usual = row_at(0, calm)
  odd = each(Row { ..usual, is_working: true }, row_at(0, rough), Row { ..usual, energies: none })
  var ledger = Ledger.new()
  for line in 2..5 {
    ledger.record(line, if line == odd_line { odd } else { usual })
  }

  expect ledger.groups() == Groups { working: [], quiet: [], rejected: [:conflicting_rows] }
}
