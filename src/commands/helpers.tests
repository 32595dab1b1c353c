// What the tests in this folder share. They run the real main, and each file has one subject.
import server/scenarios { CommandResult, run_command, write_file }
import ../main { with_tool }
import ../model

pub const spectra = """
  time,activity,tide,wind,900,1100,1300
  2027-01-08T10:00Z,quiet,1.0,4,60,60,60
  2027-01-08T10:01Z,working,1.1,4.5,80,60,60

  2027-01-08T10:02Z,quiet,1.0,4,60,-999,60
  noon,quiet,1.0,4,60,60,60
  2027-01-08T11:00+01:00,quiet,1.0,4,60,60,60
  """

pub const counts = "4 minutes: 1 working, 1 quiet, 2 rejected (1 row repeats a minute)\n"

pub const floor_points: Text = flat_floor(59, 850.0, 2000.0)

// A floor with one level from one frequency to another, in hertz.
pub fn flat_floor(level: Int, from: F64 = 10.0, to: F64 = 1000.0) -> Text {
  "frequency,level\n{from},{level}\n{to},{level}\n"
}

// This floor's density is 10¹⁰/f².
pub const steep_floor: Text = "frequency,level\n1,100\n100000,0\n"

// Each run is a number of minutes, and the cells that follow the time in each of them.
pub fn spectra_of(frequencies: Str, runs: [(Int, Str)]) -> Text {
  var out = "time,activity,tide,wind,{frequencies}\n", minute = 0
  for (count, cells) in runs {
    for _ in 0..count {
      out.add("{Moment.from_seconds(60 * minute)},{cells}\n")
      minute += 1
    }
  }

  out
}

// Runs one command on a new machine. It can read the input as - or as the file `in`, and any floor
// is given to it by --floor.
pub fn run(command: Str, input: [u8], floor: Text? = none) -> CommandResult {
  var printed = CommandResult {}
  with_tool(() => {
    write_file("in", input)
    if floor is some(points) { write_file("floor", points) }

    floor_option = if floor is none { "" } else { "--floor floor" }
    printed = run_command("{command} {floor_option}", input: input)
  })

  printed
}

const bands_header: Text = "low_hz,high_hz,quiet_p5,quiet_p50,quiet_p95,quiet_average,"
  + "working_p5,working_p50,working_p95,working_average,floor,rise,verdict"

const exposure_header: Text =
  "day,working,quiet,rejected,missing,working_exposure,exposure,with_gaps,floor,verdict,reached"

// Expects `bands` or `exposure` to succeed, and to print its header and then just these rows.
pub fn expect_rows(command: Str, input: [u8], rows: Str, floor: Text? = none) {
  printed = run(command, input, floor)
  header = if command.starts_with("bands") { bands_header } else { exposure_header }
  expect printed.exit_code == 0
  expect printed.stdout == "{header}\n" + rows.lines().map(row => "{row}\n").join("")
}

// Expects another way of writing a case's files to change neither its table nor its counts.
pub fn expect_same_survey(case: model.Case, spectra_csv: Text, floor_csv: Text) {
  plain = run("bands in {case.options()}", case.spectra_csv(), case.floor_csv())
  expect plain.exit_code == 0
  expect run("bands in {case.options()}", spectra_csv, floor_csv) == plain
}
