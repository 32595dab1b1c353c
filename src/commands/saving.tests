// What --out may replace. test/inputs.sh tries the pipes, which only the built program has.
import server/scenarios { CommandResult, read_file, run_command }
import ../main { with_tool }
import ./helpers { floor_points, spectra }

test "the output never replaces the input" with scenarios {
  with_tool(() => {
    expect run_command("minutes in --out ./in")
      == CommandResult { exit_code: 1, stderr: "seanoise: --out is one of the inputs\n" }
    expect read_file("in") == spectra
    expect run_command("bands in --floor floor --out floor").exit_code == 1
    expect read_file("floor") == floor_points
  })
}

test "no command replaces either input" with scenarios {
  command = each("chart", "bands", "minutes", "exposure")
  out = each("in", "floor")
  with_tool(() => {
    expect run_command("{command} in --floor floor --out {out}")
      == CommandResult { exit_code: 1, stderr: "seanoise: --out is one of the inputs\n" }
    expect read_file("in") == spectra and read_file("floor") == floor_points
  })
}

test "the floor is spared under another name, when the spectra are piped" with scenarios {
  with_tool(() => {
    expect run_command("bands - --floor floor --out ./floor", input: spectra)
      == CommandResult { exit_code: 1, stderr: "seanoise: --out is one of the inputs\n" }
    expect read_file("floor") == floor_points
  })
}
