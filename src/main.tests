// The options and the exit codes. The tests of what each command does are in commands/.
import random
import server/scenarios { CommandResult, read_file, run_command, start_command }
import ./correction { Correction }
import ./model
import ./commands/helpers {
  counts, expect_rows, flat_floor, floor_points, run, spectra, spectra_of, steep_floor,
}

// Runs a test's commands on a machine that starts with these files.
pub fn with_tool(scene: fn()) {
  scenarios.run(main, autostart: false, files: [("in", spectra), ("floor", floor_points)], scene)
}

test "each kind of failure has its exit code" with scenarios {
  with_tool(() => {
    expect run_command("minutes -", input: "\n")
      == CommandResult { exit_code: 1, stderr: "seanoise: -: there's no header row\n" }
    expect run_command("minutes -", input: "\ntime,activity,tide,wind,5") == CommandResult {
      exit_code: 1,
      stderr: "seanoise: -: line 2: the header needs two or more frequencies, in rising order\n",
    }

    expect run_command("minutes x")
      == CommandResult { exit_code: 2, stderr: "seanoise: \"x\": no such file or folder\n" }
    expect run_command("minutes in --bands fifth").exit_code == 2
    expect run_command("minutes in --out nowhere/saved").exit_code == 3
    expect run_command("--help").stdout.contains("usage")
  })
}

test "a reader that goes away ends the tool with 141" with scenarios {
  with_tool(() => {
    process = start_command("minutes in")
    process.close_output()
    expect process.wait_for_exit(1m) == 141
  })
}

test "only exposure takes its options" with scenarios {
  command = each("chart in", "bands in", "minutes in", "sample")
  (option, value) = each(
    ("--correction", "0"),
    ("--correction", "3"),
    ("--day-starts", "0"),
    ("--hearing", "none"),
    ("--hearing", "lf"),
    ("--limit", "180"),
    ("--min-heard", "1296"),
  )
  with_tool(() => {
    for line in ["{command} {option} {value}", "{option} {value} {command}"] {
      printed = run_command(line)
      expect printed.exit_code == 2 and printed.stdout == "" and printed.stderr.contains(option)
    }
  })
}

test "exposure refuses an option that's out of range" with scenarios {
  option = each(
    "--day-starts 24",
    "--day-starts -1",
    "--day-starts 1.5",
    "--hearing cod",
    "--limit 180.005",
    "--limit nan",
    "--min-heard 0",
    "--min-heard 1441",
  )
  with_tool(() => expect run_command("exposure in {option}").exit_code == 2)
}

test "a correction is from -40 to 40 dB, in hundredths, and not for a chart" with scenarios {
  input = "time,activity,tide,wind,80,100,125\n2027-01-08T10:00Z,working,0,5,90,90,90\n"
  line = each(
    "exposure - --correction 40.01",
    "exposure - --correction -40.01",
    "exposure - --correction 3.065",
    "exposure - --correction nan",
    "exposure - --correction 3dB",
    "chart - --correction 3",
  )
  with_tool(() => {
    printed = run_command(line, input: input)
    expect printed.exit_code == 2 and printed.stdout == ""
    expect printed.stderr.contains("--correction")
  })
}

test "exposure lists each day in order, and then the rows that have no time" with scenarios {
  input = """
    time,activity,tide,wind,80,100,125
    2027-01-10T00:00Z,quiet,0,5,90,90,90
    2027-01-08T10:00Z,working,2,15,140,150,140
    2027-01-08T10:00Z,working,2,15,140,150,140
    2027-01-09T00:30+01:00,quiet,0,5,130,140,130
    2027-01-08T10:01Z,ship,0,5,170,170,170
    noon,working,0,5,170,170,170
    2027-01-08T10:02Z,working,0,5,150,160,150
    2027-01-08T10:02Z,working,0,5,150,161,150
    ,quiet,0,5,90,90,90
    """
  rows = """
    2027-01-08,1,1,2,1436,168.57,168.99,224.13,,,
    2027-01-10,0,1,0,1439,,112.55,224.13,,,
    ,,,2,,,,,,,
    """
  expect_rows("exposure - --levels total", input, rows)
}

test "exposure counts as minutes does, and saves its table" with scenarios {
  with_tool(() => {
    printed = run_command("exposure in")
    expect printed.stderr == counts
    expect run_command("exposure in --out saved") == CommandResult { stderr: counts }
    expect read_file("saved") == printed.stdout
  })
}

test "a day has no levels if no minute at all was heard" with scenarios {
  expect_rows("exposure -", spectra_of("1,2", []), "")
  expect_rows(
    "exposure -",
    spectra_of("1,2", [(2, "ship,1,5,60,60")]),
    "1970-01-01,0,0,2,1438,,,,,,",
  )
}

test "a day starts at its hour, at either end of the calendar and before 1970" with scenarios {
  var input = "time,activity,tide,wind,1,2\n"
  for start in [
    "9999-12-31T23:59", "1969-12-31T23:00", "1969-12-31T22:59", "0000-01-01T23:00",
    "0000-01-01T00:00",
  ] {
    input.add("{start}Z,ship,1,5,60,60\n")
  }

  rows = """
    -0001-12-31,0,0,1,1439,,,,,,
    0000-01-01,0,0,1,1439,,,,,,
    1969-12-30,0,0,1,1439,,,,,,
    1969-12-31,0,0,1,1439,,,,,,
    9999-12-31,0,0,1,1439,,,,,,
    """
  expect_rows("exposure - --day-starts 23", input, rows)
}

// That's 210 dB across 1.5 MHz, for 86,400 seconds.
test "a whole day of the loudest spectrum has a level" with scenarios {
  input = spectra_of("0,1000000", [(1440, "working,1,5,210,210")])
  expect_rows(
    "exposure -",
    input,
    "1970-01-01,1440,0,0,0,321.13,321.13,321.13,319.37,,",
    floor: flat_floor(210, 0.001, 1e6),
  )
}

test "gaps are filled with the minute that's loudest after weighting" with scenarios {
  input = """
    time,activity,tide,wind,1000,2000,4000,8000
    2027-01-08T10:00Z,working,0,5,150,120,110,100
    2027-01-09T10:00Z,working,0,5,110,110,110,135
    """
  rows = """
    2027-01-08,1,0,0,1439,139.89,139.89,180.31,,,
    2027-01-09,1,0,0,1439,148.73,148.73,180.31,,,
    """
  expect_rows("exposure - --hearing hf --levels total", input, rows)
}

// The first floor covers 20 Hz of these bands, and the second none.
test "a day's floor is for its heard minutes, in as much as is covered" with scenarios {
  input = spectra_of("80,100,125", [(2, "quiet,1,5,60,60,60"), (1439, "ship,1,5,60,60,60")])
  for (from, to, cell) in [(80.0, 100.0, "83.80"), (200.0, 300.0, "")] {
    rows = "1970-01-01,0,2,1438,0,,99.27,127.84,{cell},,\n1970-01-02,0,0,1,1439,,,127.84,,,"
    expect_rows("exposure -", input, rows, floor: flat_floor(50, from, to))
  }

  expect run("exposure -", input, floor: spectra).exit_code == 1
}

test "a day is over from the earliest minute whose rounded sum reaches the limit" with scenarios {
  input = """
    time,activity,tide,wind,80,100,125
    2027-01-08T10:05Z,working,0,5,130,150,130
    2027-01-08T10:03Z,working,0,5,130,150,130
    2027-01-08T10:04Z,quiet,0,5,60,80,60
    2027-01-08T10:00Z,working,0,5,130,150,130
    2027-01-09T10:00Z,working,0,5,130,150,130
    2027-01-09T10:01Z,working,0,5,130,150,130
    2027-01-10T10:00Z,working,0,5,130,150,130
    2027-01-10T10:01Z,working,0,5,130,149.98,130
    """
  rows = """
    2027-01-08,3,1,0,1436,172.64,172.64,199.45,,over,2027-01-08T10:03:00Z
    2027-01-09,2,0,0,1438,170.88,170.88,199.45,,over,2027-01-09T10:01:00Z
    2027-01-10,2,0,0,1438,170.87,170.87,199.45,,unsure,
    """
  expect_rows("exposure - --levels total --limit 170.88 --min-heard 1", input, rows)
}

test "a day is under only if enough of it was heard" with scenarios {
  input = """
    time,activity,tide,wind,100,200,300
    2027-01-08T05:58Z,quiet,0,5,70,70,70
    2027-01-08T05:59Z,working,0,5,100,100,100
    2027-01-08T06:00Z,working,0,5,90,90,90
    2027-01-09T05:59Z,working,0,,90,90,90
    2027-01-09T06:00Z,working,0,5,NaN,90,90
    """
  rows = """
    2027-01-07,1,1,0,1438,142.55,142.56,174.13,,under,
    2027-01-08,1,0,1,1438,132.55,132.55,174.13,,unsure,
    2027-01-09,0,0,1,1439,,,174.14,,unsure,
    """
  expect_rows("exposure - --limit 174.15 --min-heard 2 --day-starts 6", input, rows)
}

test "a band from 0 Hz is weighted at half its edge, and bands are always third-octaves"
    with scenarios {
  input = """
    time,activity,tide,wind,0,20,40
    2027-01-08T10:00Z,working,0,5,130,100,95
    2027-01-08T10:01Z,quiet,0,5,100,100,110
    """
  rows = """
    2027-01-08,1,1,0,1438,127.11,130.01,158.70,,unsure,
    """
  expect_rows("exposure - --hearing lf --bands octave --limit 200", input, rows)
}

test "a day that isn't 3 dB above its floor isn't over" with scenarios {
  input = """
    time,activity,tide,wind,16000,20000,25000
    2027-01-08T10:00Z,working,0,5,41,41,41
    2027-01-08T10:01Z,quiet,0,5,41,41,41
    2027-01-09T10:00Z,working,0,5,55,50,45
    2027-01-09T10:01Z,quiet,0,5,41,41,41
    2027-01-10T10:00Z,quiet,0,5,40,40,40
    """
  rows = """
    2027-01-08,1,1,0,1438,99.10,102.11,140.12,99.79,at_floor,
    2027-01-09,1,1,0,1438,108.54,109.01,140.12,99.79,over,2027-01-09T10:00:00Z
    2027-01-10,0,1,0,1439,,98.10,140.12,96.78,unsure,
    """
  expect_rows(
    "exposure - --hearing vhf --limit 100",
    input,
    rows,
    floor: flat_floor(40, 1000.0, 25000.0),
  )
}

test "a day whose gaps would reach the limit isn't under" with scenarios {
  input = """
    time,activity,tide,wind,500,1000,2000
    2027-01-08T23:59Z,working,0,5,140,130,120
    2027-01-09T00:00Z,quiet,0,5,90,90,90
    """
  rows = """
    2027-01-08,1,0,0,1439,148.62,148.62,180.20,,unsure,
    2027-01-09,0,1,0,1439,,107.79,180.20,,unsure,
    """
  expect_rows("exposure - --hearing pcw --levels total --min-heard 1 --limit 180.20", input, rows)
}

test "by default, a day needs 1,296 heard minutes to be under" with scenarios {
  input =
    spectra_of("1,2", [(144, "ship,1,5,60,60"), (2591, "quiet,1,5,60,60"), (1, "ship,1,5,60,60")])
  rows = """
    1970-01-01,0,1296,144,0,,111.92,112.38,,under,
    1970-01-02,0,1295,1,144,,111.91,112.38,,unsure,
    """
  expect_rows("exposure - --limit 112.39", input, rows)
}

test "exactly 3 dB above the floor is enough, and the limit may be below 0 dB" with scenarios {
  for (level, ending) in [
    (-27.0, "-6.21,25.38,-9.21,over,1970-01-01T00:00:00Z"),
    (-27.01, "-6.22,25.37,-9.21,at_floor,"),
  ] {
    input = spectra_of("1,2", [(1, "quiet,1,5,{level},{level}")]) + "noon\n"
    rows = "1970-01-01,0,1,0,1439,,{ending}\n,,,1,,,,,,,"
    expect_rows("exposure - --limit -7", input, rows, floor: flat_floor(-30, 0.5, 2.5))
  }
}

test "a whole survey's days agree with a plain model" (seed: u64) with scenarios {
  drawn = model.Permit.new(seed)
  expect_rows(
    "exposure - {drawn.options()}",
    drawn.spectra_csv(),
    drawn.day_rows(),
    floor: drawn.case.floor_csv(),
  )
}

// The first spectrum is the floor's own total in each column, which regrouping lifts by 3.54 dB.
// The others are 2.99 and 3 dB louder.
test "wide columns don't make the instrument's noise over" with scenarios {
  input = """
    time,activity,tide,wind,10,100,1000,10000
    2027-01-08T10:00Z,quiet,0,5,99.92,82.14,72.14,60.53
    2027-01-09T10:00Z,quiet,0,5,102.91,85.13,75.13,63.52
    2027-01-10T10:00Z,quiet,0,5,102.92,85.14,75.14,63.53
    """
  rows = """
    2027-01-08,0,1,0,1439,,79.37,113.95,75.83,at_floor,
    2027-01-09,0,1,0,1439,,82.36,113.95,75.83,at_floor,
    2027-01-10,0,1,0,1439,,82.37,113.95,75.83,over,2027-01-10T10:00:00Z
    """
  expect_rows("exposure - --levels total --hearing hf --limit 50", input, rows, floor: steep_floor)
}

type HalfWidth = Int where 1 <= it <= 10_000

// The floor's density is 10¹⁰/f², and the spectrum has its total in each column.
test "the instrument alone is never over, whatever the columns and the correction" (
  a: HalfWidth,
  b: HalfWidth,
  drawn: Correction,
) with scenarios {
  animal = each("none", "lf", "hf", "vhf", "pcw")
  (decibels, quiet) = each(("0", 0), ("{drawn}", 0), ("{drawn}", 3))
  edges = [100, 100 + 2 * a, 100 + 3 * a + b, 100 + 3 * a + 3 * b]
  centers = [100 + a, 100 + 3 * a, 100 + 3 * a + 2 * b]
  levels =
    List.filled_by(3, i => 100.0 + 10.0 * (1.0 / F64(edges[i]) - 1.0 / F64(edges[i + 1])).log10())
  input = spectra_of("{centers[0]},{centers[1]},{centers[2]}", [
    (2, "working,1,5,{levels[0]},{levels[1]},{levels[2]}"),
    (quiet, "quiet,1,5,{levels[0]},{levels[1]},{levels[2]}"),
  ])
  command = "exposure - --levels total --hearing {animal} --limit -99 --correction {decibels}"
  expect run(command, input, floor: steep_floor).stdout.ends_with(",at_floor,\n")
}

test "a correction is for the working minutes alone" with scenarios {
  input = """
    time,activity,tide,wind,80,100,125
    2027-01-08T10:00Z,working,0,5,120,120,120
    2027-01-08T10:01Z,quiet,0,5,120,120,120
    """
  rows = """
    2027-01-08,1,1,0,1438,152.55,152.97,184.13,,,
    """
  expect_rows("exposure - --correction 10 --levels total", input, rows)
}

test "gaps are filled with the minute that's loudest after correcting, even a quiet one"
    with scenarios {
  input = """
    time,activity,tide,wind,80,100,125
    2027-01-08T10:00Z,working,0,5,130,120,120
    2027-01-08T10:01Z,quiet,0,5,124,110,110
    2027-01-08T10:02Z,working,0,5,130,,110
    """
  rows = """
    2027-01-08,1,1,1,1437,136.07,143.08,173.70,,,
    """
  expect_rows("exposure - --correction -12.5 --levels total", input, rows)
}

test "a correction comes after weighting, and fills the gaps of days that have no work"
    with scenarios {
  input = """
    time,activity,tide,wind,500,1000,2000
    2027-01-08T05:59Z,quiet,0,5,95,92,90
    2027-01-08T06:00Z,working,0,5,205,130,120
    2027-01-09T05:59Z,quiet,0,5,90,90,90
    2027-01-09T06:00Z,ship,0,5,99,99,99
    soon,working,0,5,90,90,90
    """
  rows = """
    2027-01-07,0,1,0,1439,,138.93,309.23,,,
    2027-01-08,1,1,0,1438,277.65,277.65,309.23,,,
    2027-01-09,0,0,1,1439,,,309.24,,,
    ,,,1,,,,,,,
    """
  expect_rows("exposure - --correction 40 --hearing pcw --day-starts 6", input, rows)
}

test "the verdict, and when the limit was reached, go by the corrected levels" with scenarios {
  input = """
    time,activity,tide,wind,80,100,125
    2027-01-08T10:02Z,working,0,5,150,140,140
    2027-01-08T10:00Z,working,0,5,150,140,140
    2027-01-08T10:01Z,working,0,5,150,140,140
    2027-01-08T10:03Z,quiet,0,5,100,100,100
    """
  (options, row) = each(
    (
      "--correction 3.06 --limit 174 --levels total",
      "2027-01-08,3,1,0,1436,176.40,176.40,203.21,,over,2027-01-08T10:01:00Z",
    ),
    (
      "--correction -30 --limit 172 --min-heard 4 --levels total",
      "2027-01-08,3,1,0,1436,143.34,143.38,170.15,,under,",
    ),
    (
      "--correction 0 --limit 172 --min-heard 4 --levels total",
      "2027-01-08,3,1,0,1436,173.34,173.34,200.15,,over,2027-01-08T10:02:00Z",
    ),
  )
  expect_rows("exposure - {options}", input, row)
}

test "the loudest and faintest days can be corrected by 40 dB" with scenarios {
  loudest = spectra_of("0,1000000", [(1440, "working,1,5,210,210")])
  expect_rows(
    "exposure - --correction 40",
    loudest,
    "1970-01-01,1440,0,0,0,361.13,361.13,361.13,,,",
  )

  faintest = spectra_of("0.002,0.004", [(1, "working,1,5,-40,-40")])
  expect_rows(
    "exposure - --correction -40",
    faintest,
    "1970-01-01,1,0,0,1439,-86.20,-86.20,-54.61,,,",
  )
}

// The first three days are just the floor, and the others are 2.99 and 3 dB louder.
test "a correction doesn't make the instrument's noise over" with scenarios {
  input = """
    time,activity,tide,wind,100,200
    2027-01-08T10:00Z,working,0,5,50,50
    2027-01-09T10:00Z,working,0,5,50,50
    2027-01-09T10:01Z,quiet,0,5,50,50
    2027-01-10T10:00Z,quiet,0,5,50,50
    2027-01-11T10:00Z,working,0,5,52.99,52.99
    2027-01-12T10:00Z,working,0,5,53,53
    2027-01-13T10:00Z,quiet,0,5,53,53
    """
  rows = """
    2027-01-08,1,0,0,1439,100.79,100.79,135.37,100.79,at_floor,
    2027-01-09,1,1,0,1438,100.79,101.21,135.37,101.21,at_floor,
    2027-01-10,0,1,0,1439,,90.79,135.37,90.79,at_floor,
    2027-01-11,1,0,0,1439,103.78,103.78,135.38,100.79,at_floor,
    2027-01-12,1,0,0,1439,103.79,103.79,135.38,100.79,over,2027-01-12T10:00:00Z
    2027-01-13,0,1,0,1439,,93.79,135.37,90.79,over,2027-01-13T10:00:00Z
    """
  expect_rows("exposure - --correction 10 --limit 90", input, rows, floor: flat_floor(50))
}

test "a corrected day has to be 3 dB above its corrected floor" with scenarios {
  (level, decibels, ending) = each(
    ("50", "2.99", "93.78,93.78,125.37,93.78,at_floor,"),
    ("50.01", "2.99", "93.79,93.79,125.38,93.78,at_floor,"),
    ("50", "3", "93.79,93.79,125.38,93.79,at_floor,"),
    ("50.01", "3", "93.80,93.80,125.39,93.79,at_floor,"),
    ("52.99", "2.99", "96.77,96.77,128.36,93.78,at_floor,"),
    ("53", "2.99", "96.78,96.78,128.37,93.78,over,1970-01-01T00:00:00Z"),
    ("62.99", "-10", "93.78,93.78,125.37,80.79,over,1970-01-01T00:00:00Z"),
    ("63", "-10", "93.79,93.79,125.38,80.79,over,1970-01-01T00:00:00Z"),
  )
  input = spectra_of("100,200", [(1, "working,1,5,{level},{level}")])
  expect_rows(
    "exposure - --correction {decibels} --limit 90",
    input,
    "1970-01-01,1,0,0,1439,{ending}",
    floor: flat_floor(50),
  )
}

// These are the last two days of the test of wide columns above, as working minutes.
test "the noise that wide columns lift is corrected like the floor" with scenarios {
  input = """
    time,activity,tide,wind,10,100,1000,10000
    2027-01-09T10:00Z,working,0,5,102.91,85.13,75.13,63.52
    2027-01-10T10:00Z,working,0,5,102.92,85.14,75.14,63.53
    """
  rows = """
    2027-01-09,1,0,0,1439,72.36,72.36,103.95,65.83,at_floor,
    2027-01-10,1,0,0,1439,72.37,72.37,103.95,65.83,over,2027-01-10T10:00:00Z
    """
  expect_rows(
    "exposure - --levels total --hearing hf --limit 50 --correction -10",
    input,
    rows,
    floor: steep_floor,
  )
}

// One line that `exposure` prints, with each cell as it's written.
data DayLine {
  date: Text,
  working: Text,
  quiet: Text,
  rejected: Text,
  missing: Text,
  working_exposure: Text,
  exposure: Text,
  with_gaps: Text,
  floor: Text,
  verdict: Text,
  reached: Text,
}

// Reads back the lines that `exposure` prints, for a test that compares runs and not fixed rows.
fn days_of(options: Str, input: Text, floor: Text? = none) -> List<DayLine> {
  printed = run("exposure - {options}", input, floor)
  expect printed.exit_code == 0
  printed.stdout.lines()[1..].map(day_line)
}

fn day_line(line: Str) -> DayLine {
  [
    date,
    working,
    quiet,
    rejected,
    missing,
    working_exposure,
    exposure,
    with_gaps,
    floor,
    verdict,
    reached,
  ] = line.split(',').list() else panic("a line has a cell for each column")
  DayLine {
    date,
    working,
    quiet,
    rejected,
    missing,
    working_exposure,
    exposure,
    with_gaps,
    floor,
    verdict,
    reached,
  }
}

fn counts_in(day: DayLine) -> List<Text> {
  [day.date, day.working, day.quiet, day.rejected, day.missing]
}

// Expects a cell to stay empty, or else its level not to fall.
fn expect_no_lower(before: Str, after: Str) {
  if before.to_float() is some(level) {
    expect after.to_float() is some(later) and later >= level
  } else {
    expect after == ""
  }
}

// Expects a cell to stay empty, or else its level to move by the correction. Each level is rounded,
// so they may be a hundredth out.
fn expect_moved(before: Str, after: Str, decibels: Correction) {
  if before.to_float() is some(level) {
    expect after.to_float() is some(later)
      and (100.0 * (later - level)).round().is_near(F64(decibels.units), 1.0)
  } else {
    expect after == ""
  }
}

test "a larger correction lowers no level, and changes no count and no day without work" (
  seed: u64,
  a: Correction,
  b: Correction,
) with scenarios {
  input = model.Permit.new(seed).spectra_csv()
  expect days_of("--correction 0", input) == days_of("", input)

  lower = days_of("--correction {min(a, b)}", input)
  higher = days_of("--correction {max(a, b)}", input)
  expect lower.map(counts_in) == higher.map(counts_in)
  for i, day in lower {
    if day.working == "0" { expect higher[i].exposure == day.exposure }

    expect_no_lower(day.exposure, higher[i].exposure)
    expect_no_lower(day.with_gaps, higher[i].with_gaps)
  }
}

test "a failed wind gauge doesn't make a loud day under" with scenarios {
  whole_day =
    spectra_of("100,200,300", [(1320, "quiet,1,5,70,70,70"), (120, "working,1,,140,140,140")])
  four_minutes =
    spectra_of("100,200,300", [(3, "quiet,1,5,70,70,70"), (1, "working,1,,140,140,140")])
  expect_rows(
    "exposure - --limit 170",
    whole_day,
    "1970-01-01,0,1320,120,0,,143.76,203.34,,unsure,",
  )
  expect_rows(
    "exposure - --limit 170 --min-heard 3",
    four_minutes,
    "1970-01-01,0,3,1,1436,,117.32,214.13,,unsure,",
  )
}

test "rows that disagree can fill the gaps, but not a ship or an impossible level" with scenarios {
  input = """
    time,activity,tide,wind,100,200,300
    2027-01-08T10:00Z,quiet,1,5,70,70,70
    2027-01-08T10:01Z,quiet,1,5,70,70,70
    2027-01-08T10:02Z,quiet,1,5,70,70,70
    2027-01-08T10:03Z,working,1,5,100,100,100
    2027-01-08T10:03:59.999Z,working,1,5,110,110,110
    2027-01-08T10:05Z,quiet,-999,5,112,112,112
    2027-01-08T10:06Z,ship,1,5,150,150,150
    2027-01-08T10:07Z,working,1,5,160,160,-999
    2027-01-09T10:00Z,quiet,1,5,70,70,70
    """
  rows = """
    2027-01-08,0,3,4,1433,,117.32,187.19,,unsure,
    2027-01-09,0,1,0,1439,,112.55,187.19,,unsure,
    """
  expect_rows("exposure - --correction 3.06 --limit 185 --min-heard 1", input, rows)
}

test "a quiet row that has no time can fill the gaps, and isn't corrected" with scenarios {
  input =
    spectra_of("100,200,300", [(3, "quiet,1,5,70,70,70")]) + "yesterday,quiet,1,5,100,100,100\n"
  rows = """
    1970-01-01,0,3,0,1437,,117.32,174.13,,under,
    ,,,1,,,,,,,
    """
  expect_rows("exposure - --correction 10 --limit 175 --min-heard 3", input, rows)
}

// Empties the tide or the wind in some of the rows, which may be none of them or all.
fn with_failed_gauges(input: Str, edit rng: random.Rng) -> Text {
  (tide_column, wind_column) = (2, 3)
  share = [0.05, 0.5, 1.0][rng.below(3)]
  var out = "{input.lines()[0]}\n"
  for line in input.lines()[1..] {
    var cells = line.split(',').list()
    if rng.chance(share) { cells[[tide_column, wind_column][rng.below(2)]] = "" }
    out.add("{cells.join(",")}\n")
  }

  out
}

test "emptying a tide or a wind lowers no with_gaps, and makes no day under" (seed: u64)
    with scenarios {
  drawn = model.Permit.new(seed)
  var rng = random.new(seed)
  emptied = with_failed_gauges(drawn.spectra_csv(), edit rng)
  before = days_of(drawn.options(), drawn.spectra_csv())
  after = days_of(drawn.options(), emptied)
  expect after.map(day => day.date) == before.map(day => day.date)
  for i, day in before {
    expect_no_lower(day.with_gaps, after[i].with_gaps)
    if after[i].verdict == "under" { expect day.verdict == "under" }
  }
}

test "a gauge's garbled bytes don't hide a row's levels" with scenarios {
  garbled: List<u8> = each([0xff], ['"'], ['5', '"'])
  row = concat([`"1970-01-01T00:03:00,0Z","working",1,`, garbled, ",140,140,140"])
  input = concat([spectra_of("100,200,300", [(3, "quiet,1,5,70,70,70")]), row])
  expect_rows("exposure -", input, "1970-01-01,0,3,1,1436,,117.32,214.13,,,")
}

test "a correction doesn't make a day that's barely above the floor over" with scenarios {
  (working, quiet) = ("working,1,5,60.1,60.1,60.1", "quiet,1,5,60.1,60.1,60.1")
  expect_rows(
    "exposure - --limit 130 --correction 3.06",
    spectra_of("100,200,300", [(1380, working), (60, quiet)]),
    "1970-01-01,1380,60,0,0,137.11,137.20,137.20,137.10,at_floor,",
    floor: flat_floor(60),
  )
}

test "a correction of just under 3 dB doesn't use up the margin over the floor" with scenarios {
  expect_rows(
    "exposure - --limit 100 --correction 2.9",
    spectra_of("100,200,300", [(4, "working,1,5,60.2,60.2,60.2")]),
    "1970-01-01,4,0,0,1436,111.67,111.67,137.24,111.47,at_floor,",
    floor: flat_floor(60),
  )
}

test "a negative correction doesn't sink a day of clear work into the floor" with scenarios {
  expect_rows(
    "exposure - --limit 130 --correction -18",
    spectra_of("100,200,300", [(1440, "working,1,5,80,80,80")]),
    "1970-01-01,1440,0,0,0,136.14,136.14,136.14,116.14,over,1970-01-01T05:50:00Z",
    floor: flat_floor(60),
  )
}

test "the floor is corrected in the working minutes, and not in the quiet ones" with scenarios {
  input = """
    time,activity,tide,wind,100,200,300
    2027-01-08T10:00Z,working,1,5,80,80,80
    2027-01-08T10:01Z,working,1,5,80,80,80
    2027-01-09T10:00Z,working,1,5,80,80,80
    2027-01-09T10:01Z,quiet,1,5,60,60,60
    2027-01-10T10:00Z,quiet,1,5,64,64,64
    """
  rows = """
    2027-01-08,2,0,0,1438,107.56,107.56,138.13,87.56,over,2027-01-08T10:00:00Z
    2027-01-09,1,1,0,1438,104.55,106.68,138.13,102.62,over,2027-01-09T10:00:00Z
    2027-01-10,0,1,0,1439,,106.55,138.14,102.55,over,2027-01-10T10:00:00Z
    """
  expect_rows("exposure - --limit 100 --correction -18", input, rows, floor: flat_floor(60))
}

test "a correction moves exposure and floor alike, if every heard minute is working" (
  seed: u64,
  decibels: Correction,
) with scenarios {
  animal = each("none", "vhf")
  drawn = model.Permit.new(seed)
  input = drawn.spectra_csv().replace(",quiet,", ",working,")
  floor_csv = drawn.case.floor_csv()
  corrected = days_of("--hearing {animal} --correction {decibels}", input, floor_csv)
  for i, day in days_of("--hearing {animal}", input, floor_csv) {
    expect_moved(day.exposure, corrected[i].exposure, decibels)
    expect_moved(day.floor, corrected[i].floor, decibels)
  }
}

type MinuteCount = Int where 0 <= it <= 30
type Hundredths = Int where 0 <= it <= 600

// Rounding can decide a day that's within 0.01 dB of the margin, so those have tests of their own.
test "a steady day is over just if it's 3 dB above the floor, whatever its work and correction" (
  working: MinuteCount,
  quiet: MinuteCount,
  above: Hundredths,
  decibels: Correction,
) with scenarios {
  if above == 299 or above == 300 { return }

  levels = ",{6000 + above}e-2".repeat(3)
  input =
    spectra_of("100,200,300", [(working + 1, "working,1,5{levels}"), (quiet, "quiet,1,5{levels}")])
  day = days_of("--limit 0 --correction {decibels}", input, floor: flat_floor(60))[0]
  expect day.verdict == if above > 300 { "over" } else { "at_floor" }
}
