// What --correction changes, and what it leaves alone. The tests of the floor have more.
import server/scenarios
import ../correction { Correction }
import ../model
import ./day_reader { DayLine, days_of, expect_no_lower }
import ./helpers { expect_rows, spectra_of }

test "a correction is for the working minutes alone" with scenarios {
  input = """
    time,activity,tide,wind,80,100,125
    2027-01-08T10:00Z,working,0,5,120,120,120
    2027-01-08T10:01Z,quiet,0,5,120,120,120
    """
  rows = """
    2027-01-08,1,1,0,1438,152.55,152.97,184.13,,,
    """
  expect_rows("exposure - --correction 10 --levels total", input, rows)
}

test "a correction comes after weighting, and fills the gaps of days that have no work"
    with scenarios {
  input = """
    time,activity,tide,wind,500,1000,2000
    2027-01-08T05:59Z,quiet,0,5,95,92,90
    2027-01-08T06:00Z,working,0,5,205,130,120
    2027-01-09T05:59Z,quiet,0,5,90,90,90
    2027-01-09T06:00Z,ship,0,5,99,99,99
    soon,working,0,5,90,90,90
    """
  rows = """
    2027-01-07,0,1,0,1439,,138.93,309.23,,,
    2027-01-08,1,1,0,1438,277.65,277.65,309.23,,,
    2027-01-09,0,0,1,1439,,,309.24,,,
    ,,,1,,,,,,,
    """
  expect_rows("exposure - --correction 40 --hearing pcw --day-starts 6", input, rows)
}

test "the verdict, and when the limit was reached, go by the corrected levels" with scenarios {
  input = """
    time,activity,tide,wind,80,100,125
    2027-01-08T10:02Z,working,0,5,150,140,140
    2027-01-08T10:00Z,working,0,5,150,140,140
    2027-01-08T10:01Z,working,0,5,150,140,140
    2027-01-08T10:03Z,quiet,0,5,100,100,100
    """
  (options, row) = each(
    (
      "--correction 3.06 --limit 174 --levels total",
      "2027-01-08,3,1,0,1436,176.40,176.40,203.21,,over,2027-01-08T10:01:00Z",
    ),
    (
      "--correction -30 --limit 172 --min-heard 4 --levels total",
      "2027-01-08,3,1,0,1436,143.34,143.38,170.15,,under,",
    ),
    (
      "--correction 0 --limit 172 --min-heard 4 --levels total",
      "2027-01-08,3,1,0,1436,173.34,173.34,200.15,,over,2027-01-08T10:02:00Z",
    ),
  )
  expect_rows("exposure - {options}", input, row)
}

test "the loudest and faintest days can be corrected by 40 dB" with scenarios {
  loudest = spectra_of("0,1000000", [(1440, "working,1,5,210,210")])
  expect_rows(
    "exposure - --correction 40",
    loudest,
    "1970-01-01,1440,0,0,0,361.13,361.13,361.13,,,",
  )

  faintest = spectra_of("0.002,0.004", [(1, "working,1,5,-40,-40")])
  expect_rows(
    "exposure - --correction -40",
    faintest,
    "1970-01-01,1,0,0,1439,-86.20,-86.20,-54.61,,,",
  )
}

fn counts_in(day: DayLine) -> List<Text> {
  [day.date, day.working, day.quiet, day.rejected, day.missing]
}

test "a larger correction lowers no level, and changes no count and no day without work" (
  seed: u64,
  a: Correction,
  b: Correction,
) with scenarios {
  input = model.Permit.new(seed).spectra_csv()
  expect days_of("--correction 0", input) == days_of("", input)

  lower = days_of("--correction {min(a, b)}", input)
  higher = days_of("--correction {max(a, b)}", input)
  expect lower.map(counts_in) == higher.map(counts_in)
  for i, day in lower {
    if day.working == "0" { expect higher[i].exposure == day.exposure }

    expect_no_lower(day.exposure, higher[i].exposure)
    expect_no_lower(day.with_gaps, higher[i].with_gaps)
  }
}
