// Files that are joined into one input, and which of their lines are headers.
import random
import server/scenarios { CommandResult }
import ../model
import ./helpers { expect_same_survey, run, spectra_of }

fn column_names(case: model.Case) -> List<Text> {
  case.spectra_csv().lines()[0].split(',').map(name => Text(name))
}

// A case's spectra as if they were several files, joined by `cat`. The later files have these
// column names, written in various ways, and any file may lack its last line ending.
fn as_joined_files(
  case: model.Case,
  names: [Text],
  edit rng: random.Rng,
  most_joins: Int = 3,
) -> Text {
  var lines = case.spectra_csv().lines().map(line => Text(line))
  for _ in 0..=rng.below(most_joins) {
    quote = if rng.chance(0.3) { "\"" } else { "" }
    var header = names.map(name => "{quote}{name}{quote}").join(",")
    if rng.chance(0.3) { header = header.upper_ascii() }
    if rng.chance(0.3) { header = "\u{feff}{header}" }

    edit line = lines[rng.below(lines.size)]
    line += if rng.chance(0.3) { header } else { "\n{header}" }
  }

  lines.join("\n")
}

test "a survey is the same when it's joined from several files" (seed: u64) with scenarios {
  case = model.Case.new(seed)
  var rng = random.new(seed)
  expect_same_survey(case, as_joined_files(case, column_names(case), edit rng), case.floor_csv())
}

test "joined files keep their line numbers, however their lines end" with scenarios {
  input = "time,activity,tide,wind,100,200,300\r\n"
    + "2027-01-08T10:00Z,quiet,1,5,70,70,70\r"
    + "2027-01-08T10:01Z,working,1,5,80,80,80"
    + "\u{feff}\"Time\",\"Activity\",\"Tide\",\"Wind\",100,200,300\n\n"
    + "2027-01-08T11:01:30+01:00,working,1,5,80,80,80\n"
    + "time,activity,tide,wind,100,200,300\n"
    + "\"2027-01-08T10:02:00,5Z\",quiet,1,5,70,70,70"
  listing = """
    line,time,counted_as,reason
    2,2027-01-08T10:00:00Z,quiet,
    3,2027-01-08T10:01:00Z,working,
    7,2027-01-08T10:02:00Z,quiet,

    """
  printed = run("minutes -", input)
  expect printed.exit_code == 0 and printed.stdout == listing
}

test "rows under a second header aren't read at the first one's pitches" with scenarios {
  input = """
    time,activity,tide,wind,100,200
    2027-01-08T10:00Z,quiet,1,4,60,60
    time,activity,tide,wind,10,20
    2027-01-08T10:01Z,working,1,4,90,90
    """
  expect run("bands - --min-quiet 1", input) == CommandResult {
    exit_code: 1,
    stderr: "seanoise: -: line 3: this header's frequencies aren't those of the first\n",
  }
}

// A header has this many names before its frequencies.
const name_count = 4

type HeaderChange = swap | drop | add | retune

test "joined files are refused if their columns differ" (seed: u64, change: HeaderChange)
    with scenarios {
  case = model.Case.new(seed)
  var rng = random.new(seed), names = column_names(case)
  at = rng.below(names.size)
  match change {
    :swap => names.swap(at, (at + 1) % names.size)
    :drop => _ = names.remove(at)
    :add => names.push("2500")
    :retune => names[max(at, name_count)] += ".001"
  }

  printed =
    run("bands in {case.options()}", as_joined_files(case, names, edit rng), case.floor_csv())
  expect printed.exit_code == 1 and printed.stdout == ""
}

test "quotes don't hide a later header that has the wrong columns" with scenarios {
  header = each(`"time","activity",100,200`, `"time,activity,tide,wind,100,200"`)
  expect run("minutes -", spectra_of("100,200", []) + header).exit_code == 1
}

test "a joined file whose header has other names is refused" with scenarios {
  input = """
    time,activity,tide,wind,100,200,300
    2027-01-08T10:00Z,quiet,1,5,70,70,70
    2027-01-08T10:01Z,quiet,1,5,70,70,70
    2027-01-08T10:02Z,quiet,1,5,70,70,70
    timestamp,activity,tide_m,wind_ms,10000,20000,30000
    2027-01-09T10:00Z,working,1,5,120,70,70
    """
  expect run("exposure - --hearing vhf --limit 160 --min-heard 1", input) == CommandResult {
    exit_code: 1,
    stderr: "seanoise: -: line 5: the header has to begin with time,activity,tide,wind\n",
  }
}

// At least one of the four names is changed, and the frequencies may be the same or others.
test "joined files are refused if their columns have other names" (seed: u64) with scenarios {
  case = model.Case.new(seed)
  var rng = random.new(seed), names = column_names(case)
  others = ["timestamp", "state", "tide_m", "Wind (m/s)", "e", "H\u{f6}he", "\u{e9}tat", "\u{6f6e}"]
  changed = rng.below(name_count)
  for i in 0..name_count {
    if i == changed or rng.chance(0.8) { names[i] = others[rng.below(others.size)] }
  }

  if rng.chance(0.5) {
    names = names[..name_count] + List.filled_by(2 + rng.below(12), i => "{1000 * i}")
  }

  printed = run(
    "bands in {case.options()}",
    as_joined_files(case, names, edit rng, most_joins: 1),
    case.floor_csv(),
  )
  expect printed.exit_code == 1 and printed.stdout == ""
}

test "a damaged row that looks just like a header refuses the run" with scenarios {
  input = """
    time,activity,tide,wind,100,200,300
    2027-01-08T10:00Z,quiet,1,5,70,70,70
    NaT,ship,NaN,NaN,70,71,72
    """
  expect run("minutes -", input) == CommandResult {
    exit_code: 1,
    stderr: "seanoise: -: line 3: the header has to begin with time,activity,tide,wind\n",
  }
}

test "a row of words isn't a header unless all of the rule fits it" with scenarios {
  row = each(
    "NaT,nan,nan,nan,nan,nan,nan",
    "soon,quiet,NaN,NaN,70,71,72",
    "soon, Working ,NaN,NaN,70,71,72",
    "quiet,soon,NaN,NaN,70,71,72",
    "soon,ship,NaN,5,70,71,72",
    "soon,ship,,NaN,70,71,72",
    "soon,ship,NaN,NaN,70,71,71",
    "soon,ship,NaN,NaN,-999,71,72",
    "soon,ship,NaN,NaN,70",
    `soon,"ship, north, slow",70,71,72`,
  )
  input = """
    time,activity,tide,wind,100,200,300
    2027-01-08T10:00Z,quiet,1,5,70,70,70
    {row}
    2027-01-08T10:01Z,quiet,1,5,70,70,70
    """
  listing = """
    line,time,counted_as,reason
    2,2027-01-08T10:00:00Z,quiet,
    3,,rejected,the time can't be read
    4,2027-01-08T10:01:00Z,quiet,

    """
  expect run("minutes -", input)
    == CommandResult { stdout: listing, stderr: "3 minutes: 0 working, 2 quiet, 1 rejected\n" }
}

test "a row that's too long, or has words for levels, isn't taken to end in a header"
    with scenarios {
  row = each(
    "2027-01-08T10:01Z,quiet,1,5,70,70,702027-01-08T10:02Z,ship,NaN,NaN,70,71,72",
    "2027-01-08T10:01Z,quiet,1,5,70,70,nan,nan,nan,nan,71,72",
    "2027-01-08T10:01Z,quiet,1,5,70,70,7e1,nan,nan,nan,71,72",
    "2027-01-08T10:01Z,standby,rain,swell,fog,1,5,70,71,72",
  )
  expect run("minutes -", spectra_of("100,200,300", []) + row).stderr
    == "1 minute: 0 working, 0 quiet, 1 rejected\n"
}

test "a remark that names the columns only rejects its minute" with scenarios {
  input = """
    time,activity,tide,wind,100,200,300
    2027-01-08T10:00Z,quiet,1,5,70,70,70
    2027-01-08T10:01Z,"standby, wind, tide",1,5,70,70,70
    2027-01-08T10:02Z,"wind, tide",1,5,70,70,70
    2027-01-08T10:03Z,working,1,5,70,70,70
    """
  listing = """
    line,time,counted_as,reason
    2,2027-01-08T10:00:00Z,quiet,
    3,2027-01-08T10:01:00Z,rejected,the activity isn't working or quiet
    4,2027-01-08T10:02:00Z,rejected,the activity isn't working or quiet
    5,2027-01-08T10:03:00Z,working,

    """
  expect run("minutes -", input)
    == CommandResult { stdout: listing, stderr: "4 minutes: 1 working, 1 quiet, 2 rejected\n" }
}

table RemarkPart | text: Str {
  time           | "time"
  activity       | "Activity"
  tide           | "tide"
  wind           | "wind"
  header         | "time,activity,tide,wind,100,200,300"
  comma          | ","
  space          | " "
  quote          | "\"\""
  level          | "70"
}

// What may follow a row on its line, where the next file is joined with no line ending between.
table RunOn | text: Str                             | is_refused: Bool {
  nothing   | ""                                    | false
  plain     | "time,activity,tide,wind,100,200,300" | false
  quoted    | `"time","activity",tide,wind,100,200,"300"` | false
  marked    | "\u{feff}\"time\",\"activity\",tide,wind,100,200,\"300\"" | false
  retuned   | "time,activity,tide,wind,100,200,400" | true
  swapped   | "time,activity,wind,tide,100,200,300" | true
}

test "no quoted remark is taken for a header, or hides one that runs on from its row" (
  parts: List<RemarkPart>,
  run_on: RunOn,
) with scenarios {
  remark = "\"{parts.map(part => part.text).join("")}\""
  row = each(
    "2027-01-08T10:01Z,{remark},1,5,70,71,72",
    "\"2027-01-08T10:01:00,5Z\", {remark} ,tide,5,70,71,72",
    "noon,{remark},1,5,70,71,72",
    "2027-01-08T10:01Z,quiet,1,{remark},70,71,-999",
  )
  input = spectra_of("100,200,300", [(1, "quiet,1,5,70,70,70")]) + "{row}{run_on.text}\n"
  printed = run("minutes -", input)
  if run_on.is_refused {
    expect printed.exit_code == 1 and printed.stderr.contains(": line 3: ")
  } else {
    expect printed.exit_code == 0
    expect printed.stderr == "2 minutes: 0 working, 1 quiet, 1 rejected\n"
  }
}

test "a header that runs on from a row is checked, wherever that row was cut off" with scenarios {
  row = `"2027-01-08T10:01Z","standby, ""B"", wind","1","5",70,70,70`
  cut = each(1..=row.size)
  run_on = each(RunOn.all)
  if run_on is :nothing { return }

  input = spectra_of("100,200,300", []) + "{row[..cut]}{run_on.text}\n"
  printed = run("minutes -", input)
  expect printed.exit_code == if run_on.is_refused { 1 } else { 0 }
  expect run_on.is_refused or printed.stderr == "1 minute: 0 working, 0 quiet, 1 rejected\n"
}
