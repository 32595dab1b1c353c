// The options and the exit codes. The tests of what each command does are in commands/.
import server/scenarios { CommandResult, run_command, start_command }
import ./commands/helpers { floor_points, spectra }

// Runs a test's commands on a machine that starts with these files.
pub fn with_tool(scene: fn()) {
  scenarios.run(main, autostart: false, files: [("in", spectra), ("floor", floor_points)], scene)
}

test "each kind of failure has its exit code" with scenarios {
  with_tool(() => {
    expect run_command("minutes -", input: "\n")
      == CommandResult { exit_code: 1, stderr: "seanoise: -: there's no header row\n" }
    expect run_command("minutes -", input: "\ntime,activity,tide,wind,5") == CommandResult {
      exit_code: 1,
      stderr: "seanoise: -: line 2: the header needs two or more frequencies, in rising order\n",
    }

    expect run_command("minutes x")
      == CommandResult { exit_code: 2, stderr: "seanoise: \"x\": no such file or folder\n" }
    expect run_command("minutes in --bands fifth").exit_code == 2
    expect run_command("minutes in --out nowhere/saved").exit_code == 3
    expect run_command("--help").stdout.contains("usage")
  })
}

test "a reader that goes away ends the tool with 141" with scenarios {
  with_tool(() => {
    process = start_command("minutes in")
    process.close_output()
    expect process.wait_for_exit(1m) == 141
  })
}

test "only exposure takes its options" with scenarios {
  command = each("chart in", "bands in", "minutes in", "sample")
  (option, value) = each(
    ("--correction", "0"),
    ("--correction", "3"),
    ("--day-starts", "0"),
    ("--hearing", "none"),
    ("--hearing", "lf"),
    ("--limit", "180"),
    ("--min-heard", "1296"),
  )
  with_tool(() => {
    for line in ["{command} {option} {value}", "{option} {value} {command}"] {
      printed = run_command(line)
      expect printed.exit_code == 2 and printed.stdout == "" and printed.stderr.contains(option)
    }
  })
}

test "exposure refuses an option that's out of range" with scenarios {
  option = each(
    "--day-starts 24",
    "--day-starts -1",
    "--day-starts 1.5",
    "--hearing cod",
    "--limit 180.005",
    "--limit nan",
    "--min-heard 0",
    "--min-heard 1441",
  )
  with_tool(() => expect run_command("exposure in {option}").exit_code == 2)
}

test "a correction is from -40 to 40 dB, in hundredths, and not for a chart" with scenarios {
  input = "time,activity,tide,wind,80,100,125\n2027-01-08T10:00Z,working,0,5,90,90,90\n"
  line = each(
    "exposure - --correction 40.01",
    "exposure - --correction -40.01",
    "exposure - --correction 3.065",
    "exposure - --correction nan",
    "exposure - --correction 3dB",
    "chart - --correction 3",
  )
  with_tool(() => {
    printed = run_command(line, input: input)
    expect printed.exit_code == 2 and printed.stdout == ""
    expect printed.stderr.contains("--correction")
  })
}
