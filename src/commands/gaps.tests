// How `exposure` fills the minutes that weren't heard.
import random
import server/scenarios
import ../model
import ./day_reader { days_of, expect_no_lower }
import ./helpers { expect_rows, spectra_of }

test "a day whose gaps would reach the limit isn't under" with scenarios {
  input = """
    time,activity,tide,wind,500,1000,2000
    2027-01-08T23:59Z,working,0,5,140,130,120
    2027-01-09T00:00Z,quiet,0,5,90,90,90
    """
  rows = """
    2027-01-08,1,0,0,1439,148.62,148.62,180.20,,unsure,
    2027-01-09,0,1,0,1439,,107.79,180.20,,unsure,
    """
  expect_rows("exposure - --hearing pcw --levels total --min-heard 1 --limit 180.20", input, rows)
}

test "gaps are filled with the minute that's loudest after weighting" with scenarios {
  input = """
    time,activity,tide,wind,1000,2000,4000,8000
    2027-01-08T10:00Z,working,0,5,150,120,110,100
    2027-01-09T10:00Z,working,0,5,110,110,110,135
    """
  rows = """
    2027-01-08,1,0,0,1439,139.89,139.89,180.31,,,
    2027-01-09,1,0,0,1439,148.73,148.73,180.31,,,
    """
  expect_rows("exposure - --hearing hf --levels total", input, rows)
}

test "gaps are filled with the minute that's loudest after correcting, even a quiet one"
    with scenarios {
  input = """
    time,activity,tide,wind,80,100,125
    2027-01-08T10:00Z,working,0,5,130,120,120
    2027-01-08T10:01Z,quiet,0,5,124,110,110
    2027-01-08T10:02Z,working,0,5,130,,110
    """
  rows = """
    2027-01-08,1,1,1,1437,136.07,143.08,173.70,,,
    """
  expect_rows("exposure - --correction -12.5 --levels total", input, rows)
}

test "a failed wind gauge doesn't make a loud day under" with scenarios {
  whole_day =
    spectra_of("100,200,300", [(1320, "quiet,1,5,70,70,70"), (120, "working,1,,140,140,140")])
  four_minutes =
    spectra_of("100,200,300", [(3, "quiet,1,5,70,70,70"), (1, "working,1,,140,140,140")])
  expect_rows(
    "exposure - --limit 170",
    whole_day,
    "1970-01-01,0,1320,120,0,,143.76,203.34,,unsure,",
  )
  expect_rows(
    "exposure - --limit 170 --min-heard 3",
    four_minutes,
    "1970-01-01,0,3,1,1436,,117.32,214.13,,unsure,",
  )
}

test "rows that disagree can fill the gaps, but not a ship or an impossible level" with scenarios {
  input = """
    time,activity,tide,wind,100,200,300
    2027-01-08T10:00Z,quiet,1,5,70,70,70
    2027-01-08T10:01Z,quiet,1,5,70,70,70
    2027-01-08T10:02Z,quiet,1,5,70,70,70
    2027-01-08T10:03Z,working,1,5,100,100,100
    2027-01-08T10:03:59.999Z,working,1,5,110,110,110
    2027-01-08T10:05Z,quiet,-999,5,112,112,112
    2027-01-08T10:06Z,ship,1,5,150,150,150
    2027-01-08T10:07Z,working,1,5,160,160,-999
    2027-01-09T10:00Z,quiet,1,5,70,70,70
    """
  rows = """
    2027-01-08,0,3,4,1433,,117.32,187.19,,unsure,
    2027-01-09,0,1,0,1439,,112.55,187.19,,unsure,
    """
  expect_rows("exposure - --correction 3.06 --limit 185 --min-heard 1", input, rows)
}

test "a quiet row that has no time can fill the gaps, and isn't corrected" with scenarios {
  input =
    spectra_of("100,200,300", [(3, "quiet,1,5,70,70,70")]) + "yesterday,quiet,1,5,100,100,100\n"
  rows = """
    1970-01-01,0,3,0,1437,,117.32,174.13,,under,
    ,,,1,,,,,,,
    """
  expect_rows("exposure - --correction 10 --limit 175 --min-heard 3", input, rows)
}

test "a gauge's garbled bytes don't hide a row's levels" with scenarios {
  garbled: List<u8> = each([0xff], ['"'], ['5', '"'])
  row = concat([`"1970-01-01T00:03:00,0Z","working",1,`, garbled, ",140,140,140"])
  input = concat([spectra_of("100,200,300", [(3, "quiet,1,5,70,70,70")]), row])
  expect_rows("exposure -", input, "1970-01-01,0,3,1,1436,,117.32,214.13,,,")
}

test "a row with a stray quote can fill the gaps, but not one with an extra cell" with scenarios {
  input = """
    time,activity,tide,wind,100,200,300
    2027-01-08T10:00Z,quiet,1,5,70,70,70
    2027-01-08T10:01Z,working,4'6",5,121,121,121
    2027-01-08T10:02Z,working,1,5,150,150,150,150
    2027-01-08T10:03Z,working,1,5,90,90,90
    """
  row = "2027-01-08,1,1,2,1436,126.55,126.72,189.13,,unsure,"
  expect_rows("exposure - --correction -6 --limit 185 --min-heard 2", input, row)
}

// Empties the tide or the wind in some of the rows, which may be none of them or all.
fn with_failed_gauges(input: Str, edit rng: random.Rng) -> Text {
  (tide_column, wind_column) = (2, 3)
  share = [0.05, 0.5, 1.0][rng.below(3)]
  var out = "{input.lines()[0]}\n"
  for line in input.lines()[1..] {
    var cells = line.split(',').list()
    if rng.chance(share) { cells[[tide_column, wind_column][rng.below(2)]] = "" }
    out.add("{cells.join(",")}\n")
  }

  out
}

test "emptying a tide or a wind lowers no with_gaps, and makes no day under" (seed: u64)
    with scenarios {
  drawn = model.Permit.new(seed)
  var rng = random.new(seed)
  emptied = with_failed_gauges(drawn.spectra_csv(), edit rng)
  before = days_of(drawn.options(), drawn.spectra_csv())
  after = days_of(drawn.options(), emptied)
  expect after.map(day => day.date) == before.map(day => day.date)
  for i, day in before {
    expect_no_lower(day.with_gaps, after[i].with_gaps)
    if after[i].verdict == "under" { expect day.verdict == "under" }
  }
}
