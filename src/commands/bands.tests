// The table of bands: regrouping, matching, and the verdicts.
import server/scenarios { CommandResult, run_command }
import ../main { with_tool }
import ../model
import ./helpers { counts, expect_rows, flat_floor, run, spectra_of }

// The columns are 200 Hz wide. Of the working minute's loud one, 91.251 Hz is in the first band,
// and 108.749 Hz in the second.
test "bands lists each band's levels and verdict" with scenarios {
  listing = """
    low_hz,high_hz,quiet_p5,quiet_p50,quiet_p95,quiet_average,working_p5,working_p50,working_p95,working_average,floor,rise,verdict
    800,891.251,79.60,79.60,79.60,79.60,99.60,99.60,99.60,99.60,,20.00,louder
    891.251,1122.018,83.63,83.63,83.63,83.63,100.41,100.41,100.41,100.41,,16.78,louder
    1122.018,1400,84.44,84.44,84.44,84.44,84.44,84.44,84.44,84.44,,0.00,not_louder

    """
  with_tool(() => {
    expect run_command("bands in --min-quiet 1") == CommandResult {
      stdout: listing,
      stderr: "{counts}1 of 1 working minute matched with 1 quiet minute\n",
    }

    expect run_command("bands in --min-quiet 1 --margin 17").stdout.count(",louder") == 1
    expect run_command("bands in --levels total --bands octave").stdout.contains("1400,64.77,")
    expect run_command("bands in --min-quiet 1 --bands octave").stdout.contains("\n800,1400,")
  })
}

test "the floor is listed for the bands that it covers" with scenarios {
  with_tool(() => {
    rows = run_command("bands in --min-quiet 1 --floor floor").stdout
    for ending in [",,20.00,louder", ",82.63,16.78,louder", ",83.44,0.00,at_floor"] {
      expect rows.contains("{ending}\n")
    }

    expect run_command("bands in --floor in") == CommandResult {
      exit_code: 1,
      stderr: "seanoise: in: line 1: the header has to be frequency,level\n",
    }
  })
}

test "a rise in one third-octave column stays in its band" with scenarios {
  input = spectra_of("80,100,125", [(3, "quiet,1,5,90,90,90"), (1, "working,1,5,90,130,90")])
  rows = """
    70.795,89.125,90.00,90.00,90.00,90.00,90.00,90.00,90.00,90.00,,0.00,not_louder
    89.125,112.202,90.00,90.00,90.00,90.00,130.00,130.00,130.00,130.00,,40.00,louder
    112.202,141.254,90.00,90.00,90.00,90.00,90.00,90.00,90.00,90.00,,0.00,not_louder
    """
  expect_rows("bands - --levels total", input, rows)
}

test "a rise in one octave column stays in its band" with scenarios {
  input = spectra_of("125,250,500", [(3, "quiet,1,5,60,60,60"), (1, "working,1,5,60,100,60")])
  rows = """
    89.125,177.828,79.48,79.48,79.48,79.48,79.48,79.48,79.48,79.48,,0.00,not_louder
    177.828,354.813,82.48,82.48,82.48,82.48,122.48,122.48,122.48,122.48,,40.00,louder
    354.813,707.946,85.48,85.48,85.48,85.48,85.48,85.48,85.48,85.48,,0.00,not_louder
    """
  expect_rows("bands - --bands octave", input, rows)
}

test "columns that aren't all standard bands meet halfway" with scenarios {
  input = spectra_of("80,100,120", [(3, "quiet,1,5,90,90,90"), (1, "working,1,5,90,130,90")])
  rows = """
    70,70.795,75.99,75.99,75.99,75.99,75.99,75.99,75.99,75.99,,0.00,not_louder
    70.795,89.125,89.62,89.62,89.62,89.62,89.62,89.62,89.62,89.62,,0.00,not_louder
    89.125,112.202,90.62,90.62,90.62,90.62,130.00,130.00,130.00,130.00,,39.38,louder
    112.202,130,89.49,89.49,89.49,89.49,89.49,89.49,89.49,89.49,,0.00,not_louder
    """
  expect_rows("bands - --levels total", input, rows)
}

test "no band is louder unless the rule finds enough similar quiet minutes" with scenarios {
  with_tool(() => {
    for rule in ["", "--min-quiet 1 --tide-within 0.09", "--min-quiet 1 --wind-within 0.4"] {
      result = run_command("bands in {rule}")
      expect result.stdout.count(",,not_compared\n") == 3
      expect result.stderr.contains("Nothing is compared")
    }

    for rule in ["--min-quiet 0", "--margin 0", "--tide-within=-1"] {
      expect run_command("bands in {rule}").exit_code == 2
    }
  })
}

test "work in a light breeze isn't compared with a calm" with scenarios {
  input = spectra_of("100,101", [(3, "quiet,1,1,60,60"), (1, "working,1,2,63.9,63.9")])
  row = "99.5,101.5,63.01,63.01,63.01,63.01,66.91,66.91,66.91,66.91,,,not_compared"
  expect_rows("bands -", input, row)
}

// The loud minutes are each a thousandth of a m/s too far from the quiet ones.
test "the wind's tolerance shrinks with the lighter wind, and isn't rounded" with scenarios {
  input = spectra_of("100,101", [
    (3, "quiet,1,0,50,50"),
    (3, "quiet,1,2,60,60"),
    (3, "quiet,1,8,70,70"),
    (1, "working,1,0.2,50,50"),
    (1, "working,1,0.201,120,120"),
    (1, "working,1,2.4,60,60"),
    (1, "working,1,2.401,120,120"),
    (1, "working,1,1.666,120,120"),
    (1, "working,1,9,70,70"),
    (1, "working,1,9.001,120,120"),
  ])
  row = "99.5,101.5,53.01,63.01,73.01,68.69,53.01,63.01,73.01,68.69,,0.00,not_louder"
  expect_rows("bands -", input, row)
}

// The floor covers all of the middle band, part of the first, and nearly all of the last.
test "a floor that isn't listed for a band still decides its verdict" with scenarios {
  input = spectra_of("80,100,125", [
    (6, "quiet,1,5,50,50,50"),
    (3, "quiet,1,12,56,56,56"),
    (1, "working,1,5,61,61,61"),
    (2, "working,1,12,62,62,62"),
    (1, "working,1,20,99,99,99"),
  ])
  rows = """
    70.795,89.125,62.63,68.63,68.63,67.38,73.63,74.63,74.63,74.32,,6.00,louder
    89.125,112.202,63.63,69.63,69.63,68.38,74.63,75.63,75.63,75.32,73.63,6.00,at_floor
    112.202,141.254,64.63,70.63,70.63,69.38,75.63,76.63,76.63,76.32,,6.00,at_floor
    """
  expect_rows("bands -", input, rows, floor: flat_floor(60, 85.0, 141.0))
}

test "work that comes and goes is louder at times, but one loud minute isn't" with scenarios {
  input = spectra_of("80,100,125,160,200", [
    (20, "quiet,1,5,90,90,90,90,90"),
    (1, "working,1,5,130,130,130,93,92.99"),
    (1, "working,1,5,130,90,130,93,92.99"),
    (18, "working,1,5,90,90,130,90,90"),
  ])
  rows = """
    70.795,89.125,90.00,90.00,90.00,90.00,90.00,90.00,130.00,120.00,,0.00,louder_at_times
    89.125,112.202,90.00,90.00,90.00,90.00,90.00,90.00,90.00,117.00,,0.00,not_louder
    112.202,141.254,90.00,90.00,90.00,90.00,130.00,130.00,130.00,130.00,,40.00,louder
    141.254,177.828,90.00,90.00,90.00,90.00,90.00,90.00,93.00,90.41,,0.00,louder_at_times
    177.828,223.872,90.00,90.00,90.00,90.00,90.00,90.00,92.99,90.41,,0.00,not_louder
    """
  expect_rows("bands - --levels total", input, rows)
}

test "19 working minutes are too few to be louder at times" with scenarios {
  input = spectra_of("80,100,125", [
    (20, "quiet,1,5,90,90,90"),
    (9, "working,1,5,130,90,130"),
    (10, "working,1,5,90,90,130"),
  ])
  rows = """
    70.795,89.125,90.00,90.00,90.00,90.00,90.00,90.00,130.00,126.76,,0.00,not_louder
    89.125,112.202,90.00,90.00,90.00,90.00,90.00,90.00,90.00,90.00,,0.00,not_louder
    112.202,141.254,90.00,90.00,90.00,90.00,130.00,130.00,130.00,130.00,,40.00,louder
    """
  expect_rows("bands - --levels total", input, rows)
}

test "a band is louder at times only if its 95th percentile is clear of the floor" with scenarios {
  input = spectra_of("80,100,125", [
    (20, "quiet,1,5,70,70,70"),
    (4, "working,1,5,100,76.62,77.63"),
    (16, "working,1,5,70,70,70"),
  ])
  rows = """
    70.795,89.125,70.00,70.00,70.00,70.00,70.00,70.00,100.00,93.03,72.63,0.00,louder_at_times
    89.125,112.202,70.00,70.00,70.00,70.00,70.00,70.00,76.62,72.35,73.63,0.00,at_floor
    112.202,141.254,70.00,70.00,70.00,70.00,70.00,70.00,77.63,72.92,74.63,0.00,louder_at_times
    """
  expect_rows("bands - --levels total", input, rows, floor: flat_floor(60))
}

test "a whole survey's table and counts agree with a plain model" (seed: u64) with scenarios {
  case = model.Case.new(seed)
  printed = run("bands in {case.options()}", case.spectra_csv(), case.floor_csv())
  expect printed.stdout.cut('\n').1 == case.band_rows()
  expect printed.stderr.replace("(", "").words().filter_map(word => word.to_int()) == case.counts()
}
