// How `exposure` sorts minutes into days, weights them, and holds each day against a limit.
import server/scenarios { CommandResult, read_file, run_command }
import ../main { with_tool }
import ../model
import ./helpers { counts, expect_rows, flat_floor, spectra_of }

test "exposure lists each day in order, and then the rows that have no time" with scenarios {
  input = """
    time,activity,tide,wind,80,100,125
    2027-01-10T00:00Z,quiet,0,5,90,90,90
    2027-01-08T10:00Z,working,2,15,140,150,140
    2027-01-08T10:00Z,working,2,15,140,150,140
    2027-01-09T00:30+01:00,quiet,0,5,130,140,130
    2027-01-08T10:01Z,ship,0,5,170,170,170
    noon,working,0,5,170,170,170
    2027-01-08T10:02Z,working,0,5,150,160,150
    2027-01-08T10:02Z,working,0,5,150,161,150
    ,quiet,0,5,90,90,90
    """
  rows = """
    2027-01-08,1,1,2,1436,168.57,168.99,224.13,,,
    2027-01-10,0,1,0,1439,,112.55,224.13,,,
    ,,,2,,,,,,,
    """
  expect_rows("exposure - --levels total", input, rows)
}

test "exposure counts as minutes does, and saves its table" with scenarios {
  with_tool(() => {
    printed = run_command("exposure in")
    expect printed.stderr == counts
    expect run_command("exposure in --out saved") == CommandResult { stderr: counts }
    expect read_file("saved") == printed.stdout
  })
}

test "a day has no levels if no minute at all was heard" with scenarios {
  expect_rows("exposure -", spectra_of("1,2", []), "")
  expect_rows(
    "exposure -",
    spectra_of("1,2", [(2, "ship,1,5,60,60")]),
    "1970-01-01,0,0,2,1438,,,,,,",
  )
}

test "a day starts at its hour, at either end of the calendar and before 1970" with scenarios {
  var input = "time,activity,tide,wind,1,2\n"
  for start in [
    "9999-12-31T23:59", "1969-12-31T23:00", "1969-12-31T22:59", "0000-01-01T23:00",
    "0000-01-01T00:00",
  ] {
    input.add("{start}Z,ship,1,5,60,60\n")
  }

  rows = """
    -0001-12-31,0,0,1,1439,,,,,,
    0000-01-01,0,0,1,1439,,,,,,
    1969-12-30,0,0,1,1439,,,,,,
    1969-12-31,0,0,1,1439,,,,,,
    9999-12-31,0,0,1,1439,,,,,,
    """
  expect_rows("exposure - --day-starts 23", input, rows)
}

// That's 210 dB across 1.5 MHz, for 86,400 seconds.
test "a whole day of the loudest spectrum has a level" with scenarios {
  input = spectra_of("0,1000000", [(1440, "working,1,5,210,210")])
  expect_rows(
    "exposure -",
    input,
    "1970-01-01,1440,0,0,0,321.13,321.13,321.13,319.37,,",
    floor: flat_floor(210, 0.001, 1e6),
  )
}

test "a band from 0 Hz is weighted at half its edge, and bands are always third-octaves"
    with scenarios {
  input = """
    time,activity,tide,wind,0,20,40
    2027-01-08T10:00Z,working,0,5,130,100,95
    2027-01-08T10:01Z,quiet,0,5,100,100,110
    """
  rows = """
    2027-01-08,1,1,0,1438,127.11,130.01,158.70,,unsure,
    """
  expect_rows("exposure - --hearing lf --bands octave --limit 200", input, rows)
}

test "a day is over from the earliest minute whose rounded sum reaches the limit" with scenarios {
  input = """
    time,activity,tide,wind,80,100,125
    2027-01-08T10:05Z,working,0,5,130,150,130
    2027-01-08T10:03Z,working,0,5,130,150,130
    2027-01-08T10:04Z,quiet,0,5,60,80,60
    2027-01-08T10:00Z,working,0,5,130,150,130
    2027-01-09T10:00Z,working,0,5,130,150,130
    2027-01-09T10:01Z,working,0,5,130,150,130
    2027-01-10T10:00Z,working,0,5,130,150,130
    2027-01-10T10:01Z,working,0,5,130,149.98,130
    """
  rows = """
    2027-01-08,3,1,0,1436,172.64,172.64,199.45,,over,2027-01-08T10:03:00Z
    2027-01-09,2,0,0,1438,170.88,170.88,199.45,,over,2027-01-09T10:01:00Z
    2027-01-10,2,0,0,1438,170.87,170.87,199.45,,unsure,
    """
  expect_rows("exposure - --levels total --limit 170.88 --min-heard 1", input, rows)
}

test "a day is under only if enough of it was heard" with scenarios {
  input = """
    time,activity,tide,wind,100,200,300
    2027-01-08T05:58Z,quiet,0,5,70,70,70
    2027-01-08T05:59Z,working,0,5,100,100,100
    2027-01-08T06:00Z,working,0,5,90,90,90
    2027-01-09T05:59Z,working,0,,90,90,90
    2027-01-09T06:00Z,working,0,5,NaN,90,90
    """
  rows = """
    2027-01-07,1,1,0,1438,142.55,142.56,174.13,,under,
    2027-01-08,1,0,1,1438,132.55,132.55,174.13,,unsure,
    2027-01-09,0,0,1,1439,,,174.14,,unsure,
    """
  expect_rows("exposure - --limit 174.15 --min-heard 2 --day-starts 6", input, rows)
}

test "by default, a day needs 1,296 heard minutes to be under" with scenarios {
  input =
    spectra_of("1,2", [(144, "ship,1,5,60,60"), (2591, "quiet,1,5,60,60"), (1, "ship,1,5,60,60")])
  rows = """
    1970-01-01,0,1296,144,0,,111.92,112.38,,under,
    1970-01-02,0,1295,1,144,,111.91,112.38,,unsure,
    """
  expect_rows("exposure - --limit 112.39", input, rows)
}

test "a whole survey's days agree with a plain model" (seed: u64) with scenarios {
  drawn = model.Permit.new(seed)
  expect_rows(
    "exposure - {drawn.options()}",
    drawn.spectra_csv(),
    drawn.day_rows(),
    floor: drawn.case.floor_csv(),
  )
}
