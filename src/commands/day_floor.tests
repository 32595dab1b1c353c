// How the instrument's own noise keeps a day from being over, with or without a correction.
import server/scenarios
import ../correction { Correction }
import ../model
import ./day_reader { days_of }
import ./helpers { expect_rows, flat_floor, run, spectra, spectra_of, steep_floor }

// The first floor covers 20 Hz of these bands, and the second none.
test "a day's floor is for its heard minutes, in as much as is covered" with scenarios {
  input = spectra_of("80,100,125", [(2, "quiet,1,5,60,60,60"), (1439, "ship,1,5,60,60,60")])
  for (from, to, cell) in [(80.0, 100.0, "83.80"), (200.0, 300.0, "")] {
    rows = "1970-01-01,0,2,1438,0,,99.27,127.84,{cell},,\n1970-01-02,0,0,1,1439,,,127.84,,,"
    expect_rows("exposure -", input, rows, floor: flat_floor(50, from, to))
  }

  expect run("exposure -", input, floor: spectra).exit_code == 1
}

test "a floor that can't be used refuses the run, and its line is named" with scenarios {
  input = "time,activity,tide,wind,100,200,300\n2027-01-08T10:00Z,quiet,1,5,70,70,70\n"
  printed = run("exposure -", input, floor: "frequency,level\n100,60\n100,50\n")
  expect printed.exit_code == 1 and printed.stdout == "" and printed.stderr.contains("line 3")
}

test "a day that isn't 3 dB above its floor isn't over" with scenarios {
  input = """
    time,activity,tide,wind,16000,20000,25000
    2027-01-08T10:00Z,working,0,5,41,41,41
    2027-01-08T10:01Z,quiet,0,5,41,41,41
    2027-01-09T10:00Z,working,0,5,55,50,45
    2027-01-09T10:01Z,quiet,0,5,41,41,41
    2027-01-10T10:00Z,quiet,0,5,40,40,40
    """
  rows = """
    2027-01-08,1,1,0,1438,99.10,102.11,140.12,99.79,at_floor,
    2027-01-09,1,1,0,1438,108.54,109.01,140.12,99.79,over,2027-01-09T10:00:00Z
    2027-01-10,0,1,0,1439,,98.10,140.12,96.78,unsure,
    """
  expect_rows(
    "exposure - --hearing vhf --limit 100",
    input,
    rows,
    floor: flat_floor(40, 1000.0, 25000.0),
  )
}

test "exactly 3 dB above the floor is enough, and the limit may be below 0 dB" with scenarios {
  for (level, ending) in [
    (-27.0, "-6.21,25.38,-9.21,over,1970-01-01T00:00:00Z"),
    (-27.01, "-6.22,25.37,-9.21,at_floor,"),
  ] {
    input = spectra_of("1,2", [(1, "quiet,1,5,{level},{level}")]) + "noon\n"
    rows = "1970-01-01,0,1,0,1439,,{ending}\n,,,1,,,,,,,"
    expect_rows("exposure - --limit -7", input, rows, floor: flat_floor(-30, 0.5, 2.5))
  }
}

// The first spectrum is the floor's own total in each column, which regrouping lifts by 3.54 dB.
// The others are 2.99 and 3 dB louder.
test "wide columns don't make the instrument's noise over" with scenarios {
  input = """
    time,activity,tide,wind,10,100,1000,10000
    2027-01-08T10:00Z,quiet,0,5,99.92,82.14,72.14,60.53
    2027-01-09T10:00Z,quiet,0,5,102.91,85.13,75.13,63.52
    2027-01-10T10:00Z,quiet,0,5,102.92,85.14,75.14,63.53
    """
  rows = """
    2027-01-08,0,1,0,1439,,79.37,113.95,75.83,at_floor,
    2027-01-09,0,1,0,1439,,82.36,113.95,75.83,at_floor,
    2027-01-10,0,1,0,1439,,82.37,113.95,75.83,over,2027-01-10T10:00:00Z
    """
  expect_rows("exposure - --levels total --hearing hf --limit 50", input, rows, floor: steep_floor)
}

test "the floor is corrected in the working minutes, and not in the quiet ones" with scenarios {
  input = """
    time,activity,tide,wind,100,200,300
    2027-01-08T10:00Z,working,1,5,80,80,80
    2027-01-08T10:01Z,working,1,5,80,80,80
    2027-01-09T10:00Z,working,1,5,80,80,80
    2027-01-09T10:01Z,quiet,1,5,60,60,60
    2027-01-10T10:00Z,quiet,1,5,64,64,64
    """
  rows = """
    2027-01-08,2,0,0,1438,107.56,107.56,138.13,87.56,over,2027-01-08T10:00:00Z
    2027-01-09,1,1,0,1438,104.55,106.68,138.13,102.62,over,2027-01-09T10:00:00Z
    2027-01-10,0,1,0,1439,,106.55,138.14,102.55,over,2027-01-10T10:00:00Z
    """
  expect_rows("exposure - --limit 100 --correction -18", input, rows, floor: flat_floor(60))
}

// Expects a cell to stay empty, or else its level to move by the correction. Each level is rounded,
// so they may be a hundredth out.
fn expect_moved(before: Str, after: Str, decibels: Correction) {
  if before.to_float() is some(level) {
    expect after.to_float() is some(later)
      and (100.0 * (later - level)).round().is_near(F64(decibels.units), 1.0)
  } else {
    expect after == ""
  }
}

test "a correction moves exposure and floor alike, if every heard minute is working" (
  seed: u64,
  decibels: Correction,
) with scenarios {
  animal = each("none", "vhf")
  drawn = model.Permit.new(seed)
  input = drawn.spectra_csv().replace(",quiet,", ",working,")
  floor_csv = drawn.case.floor_csv()
  corrected = days_of("--hearing {animal} --correction {decibels}", input, floor_csv)
  for i, day in days_of("--hearing {animal}", input, floor_csv) {
    expect_moved(day.exposure, corrected[i].exposure, decibels)
    expect_moved(day.floor, corrected[i].floor, decibels)
  }
}

// The first three days are just the floor, and the others are 2.99 and 3 dB louder.
test "a correction doesn't make the instrument's noise over" with scenarios {
  input = """
    time,activity,tide,wind,100,200
    2027-01-08T10:00Z,working,0,5,50,50
    2027-01-09T10:00Z,working,0,5,50,50
    2027-01-09T10:01Z,quiet,0,5,50,50
    2027-01-10T10:00Z,quiet,0,5,50,50
    2027-01-11T10:00Z,working,0,5,52.99,52.99
    2027-01-12T10:00Z,working,0,5,53,53
    2027-01-13T10:00Z,quiet,0,5,53,53
    """
  rows = """
    2027-01-08,1,0,0,1439,100.79,100.79,135.37,100.79,at_floor,
    2027-01-09,1,1,0,1438,100.79,101.21,135.37,101.21,at_floor,
    2027-01-10,0,1,0,1439,,90.79,135.37,90.79,at_floor,
    2027-01-11,1,0,0,1439,103.78,103.78,135.38,100.79,at_floor,
    2027-01-12,1,0,0,1439,103.79,103.79,135.38,100.79,over,2027-01-12T10:00:00Z
    2027-01-13,0,1,0,1439,,93.79,135.37,90.79,over,2027-01-13T10:00:00Z
    """
  expect_rows("exposure - --correction 10 --limit 90", input, rows, floor: flat_floor(50))
}

test "a corrected day has to be 3 dB above its corrected floor" with scenarios {
  (level, decibels, ending) = each(
    ("50", "2.99", "93.78,93.78,125.37,93.78,at_floor,"),
    ("50.01", "2.99", "93.79,93.79,125.38,93.78,at_floor,"),
    ("50", "3", "93.79,93.79,125.38,93.79,at_floor,"),
    ("50.01", "3", "93.80,93.80,125.39,93.79,at_floor,"),
    ("52.99", "2.99", "96.77,96.77,128.36,93.78,at_floor,"),
    ("53", "2.99", "96.78,96.78,128.37,93.78,over,1970-01-01T00:00:00Z"),
    ("62.99", "-10", "93.78,93.78,125.37,80.79,over,1970-01-01T00:00:00Z"),
    ("63", "-10", "93.79,93.79,125.38,80.79,over,1970-01-01T00:00:00Z"),
  )
  input = spectra_of("100,200", [(1, "working,1,5,{level},{level}")])
  expect_rows(
    "exposure - --correction {decibels} --limit 90",
    input,
    "1970-01-01,1,0,0,1439,{ending}",
    floor: flat_floor(50),
  )
}

test "a correction doesn't make a day that's barely above the floor over" with scenarios {
  (working, quiet) = ("working,1,5,60.1,60.1,60.1", "quiet,1,5,60.1,60.1,60.1")
  expect_rows(
    "exposure - --limit 130 --correction 3.06",
    spectra_of("100,200,300", [(1380, working), (60, quiet)]),
    "1970-01-01,1380,60,0,0,137.11,137.20,137.20,137.10,at_floor,",
    floor: flat_floor(60),
  )
}

test "a correction of just under 3 dB doesn't use up the margin over the floor" with scenarios {
  expect_rows(
    "exposure - --limit 100 --correction 2.9",
    spectra_of("100,200,300", [(4, "working,1,5,60.2,60.2,60.2")]),
    "1970-01-01,4,0,0,1436,111.67,111.67,137.24,111.47,at_floor,",
    floor: flat_floor(60),
  )
}

test "a negative correction doesn't sink a day of clear work into the floor" with scenarios {
  expect_rows(
    "exposure - --limit 130 --correction -18",
    spectra_of("100,200,300", [(1440, "working,1,5,80,80,80")]),
    "1970-01-01,1440,0,0,0,136.14,136.14,136.14,116.14,over,1970-01-01T05:50:00Z",
    floor: flat_floor(60),
  )
}

// These are the last two days of the test of wide columns above, as working minutes.
test "the noise that wide columns lift is corrected like the floor" with scenarios {
  input = """
    time,activity,tide,wind,10,100,1000,10000
    2027-01-09T10:00Z,working,0,5,102.91,85.13,75.13,63.52
    2027-01-10T10:00Z,working,0,5,102.92,85.14,75.14,63.53
    """
  rows = """
    2027-01-09,1,0,0,1439,72.36,72.36,103.95,65.83,at_floor,
    2027-01-10,1,0,0,1439,72.37,72.37,103.95,65.83,over,2027-01-10T10:00:00Z
    """
  expect_rows(
    "exposure - --levels total --hearing hf --limit 50 --correction -10",
    input,
    rows,
    floor: steep_floor,
  )
}

// The first day is 5 dB above its floor, but not 3 dB above the lifted noise.
test "octave columns lift the noise of a floor that ends inside one of them" with scenarios {
  input = """
    time,activity,tide,wind,125,250,500
    2027-01-08T10:00Z,working,1,5,62,62,53
    2027-01-09T10:00Z,working,1,5,64,64,55.2
    2027-01-09T10:01Z,quiet,1,5,64,64,55.2
    """
  rows = """
    2027-01-08,1,0,0,1439,56.66,56.66,90.39,51.61,at_floor,
    2027-01-09,1,1,0,1438,58.81,59.78,90.39,52.58,over,2027-01-09T10:00:00Z
    """
  floor = flat_floor(60, 50.0, 400.0)
  expect_rows("exposure - --hearing vhf --correction 6 --limit 50", input, rows, floor)
}

type MinuteCount = Int where 0 <= it <= 30
type Hundredths = Int where 0 <= it <= 600

// Rounding can decide a day that's within 0.01 dB of the margin, so those have tests of their own.
test "a steady day is over just if it's 3 dB above the floor, whatever its work and correction" (
  working: MinuteCount,
  quiet: MinuteCount,
  above: Hundredths,
  decibels: Correction,
) with scenarios {
  if above == 299 or above == 300 { return }

  levels = ",{6000 + above}e-2".repeat(3)
  input =
    spectra_of("100,200,300", [(working + 1, "working,1,5{levels}"), (quiet, "quiet,1,5{levels}")])
  day = days_of("--limit 0 --correction {decibels}", input, floor: flat_floor(60))[0]
  expect day.verdict == if above > 300 { "over" } else { "at_floor" }
}

type HalfWidth = Int where 1 <= it <= 10_000

// The floor's density is 10¹⁰/f², and the spectrum has its total in each column.
test "the instrument alone is never over, whatever the columns and the correction" (
  a: HalfWidth,
  b: HalfWidth,
  drawn: Correction,
) with scenarios {
  animal = each("none", "lf", "hf", "vhf", "pcw")
  (decibels, quiet) = each(("0", 0), ("{drawn}", 0), ("{drawn}", 3))
  edges = [100, 100 + 2 * a, 100 + 3 * a + b, 100 + 3 * a + 3 * b]
  centers = [100 + a, 100 + 3 * a, 100 + 3 * a + 2 * b]
  levels =
    List.filled_by(3, i => 100.0 + 10.0 * (1.0 / F64(edges[i]) - 1.0 / F64(edges[i + 1])).log10())
  input = spectra_of("{centers[0]},{centers[1]},{centers[2]}", [
    (2, "working,1,5,{levels[0]},{levels[1]},{levels[2]}"),
    (quiet, "quiet,1,5,{levels[0]},{levels[1]},{levels[2]}"),
  ])
  command = "exposure - --levels total --hearing {animal} --limit -99 --correction {decibels}"
  expect run(command, input, floor: steep_floor).stdout.ends_with(",at_floor,\n")
}
