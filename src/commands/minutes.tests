// How rows are read and counted as minutes.
import random
import server/scenarios { CommandResult, read_file, run_command }
import ../main { with_tool }
import ../model
import ./helpers { counts, expect_same_survey, run, spectra }

test "minutes lists each minute once" with scenarios {
  listing = """
    line,time,counted_as,reason
    2,2027-01-08T10:00:00Z,quiet,
    3,2027-01-08T10:01:00Z,working,
    5,2027-01-08T10:02:00Z,rejected,a level is missing or out of range
    6,,rejected,the time can't be read

    """
  with_tool(() => {
    expect run_command("minutes in") == CommandResult { stdout: listing, stderr: counts }
    expect run_command("minutes -", input: "\u{feff}{spectra.replace("\n", "\r\n")}")
      == CommandResult { stdout: listing, stderr: counts }
    expect run_command("minutes in --out saved") == CommandResult { stderr: counts }
    expect read_file("saved") == listing
  })
}

test "a row with several faults is rejected for the first of them" with scenarios {
  input = """
    time,activity,tide,wind,100,200,300
    2027-01-08T10:00Z,quiet,1,5,70,"70,70
    2027-01-08T10:01Z,ship,1,5,70,70
    2027-01-08T10:02Z,ship,-999,5,70,70,70
    2027-01-08T10:03Z,quiet,50.001,99,70,70,70
    2027-01-08T10:04Z,working,1,,70,70,-999
    2027-01-08T10:05Z,quiet,1,5,70,210.01,70
    2027-01-08T10:06Z,quiet,1,5,70,70,70
    2027-01-08T10:06Z,quiet,1,5.1,70,70,70
    noon,ship,1,5,70
    """
  listing = """
    line,time,counted_as,reason
    2,2027-01-08T10:00:00Z,rejected,the row isn't valid CSV
    3,2027-01-08T10:01:00Z,rejected,the row and the header have different numbers of cells
    4,2027-01-08T10:02:00Z,rejected,the activity isn't working or quiet
    5,2027-01-08T10:03:00Z,rejected,the tide is missing or out of range
    6,2027-01-08T10:04:00Z,rejected,the wind is missing or out of range
    7,2027-01-08T10:05:00Z,rejected,a level is missing or out of range
    8,2027-01-08T10:06:00Z,rejected,the minute has rows that disagree
    10,,rejected,the time can't be read

    """
  printed = run("minutes -", input)
  expect printed.exit_code == 0 and printed.stdout == listing
}

table Row | cells: Str          | counted_as: Str {
  working | "working,1,4,80,60" | "working"
  quiet   | "quiet,1,4,60,60"   | "quiet"
  damaged | "quiet,1,4,60,\""   | "rejected"
}

type MinuteNumber = Int where 0 <= it <= 5

test "every minute is counted once, whatever rows it has" (rows: List<(MinuteNumber, Row)>)
    with scenarios {
  var input = "time,activity,tide,wind,1,2\n", kinds = Map<Int, Set<Text>>()
  for (minute, row) in rows {
    input.add("2027-01-08T10:0{minute}Z,{row.cells}\n")
    _ = kinds.get_or_insert(minute, Set()).add(row.counted_as)
  }

  expected = kinds.map((minute, seen) => {
    "2027-01-08T10:0{minute}:00Z,{if seen.size == 1 { seen.keys()[0] } else { "rejected" }}"
  })

  listing = run("minutes -", input).stdout
  expect expected == listing.lines()[1..].map(line => {
    [_line, start, counted_as, _reason] = line.split(',').list() else panic("it has four cells")
    "{start},{counted_as}"
  })
}

test "rows that end in a lone CR are each counted" with scenarios {
  input = "time,activity,tide,wind,1,2\n"
    + "2027-01-08T10:00Z,quiet,1,4,60,60\r2027-01-08T10:01Z,working,1,4,80,60\r"
  expect run("minutes -", input).stderr == "2 minutes: 1 working, 1 quiet, 0 rejected\n"
}

fn with_any_endings(text: Str, edit rng: random.Rng) -> Text {
  endings = ["\n", "\r\n", "\r", "\r\r\n", "\n\r"]
  text.lines().map(line => "{line}{endings[rng.below(endings.size)]}").join("")
}

test "a survey is the same however its lines end" (seed: u64) with scenarios {
  case = model.Case.new(seed)
  var rng = random.new(seed)
  spectra_csv = with_any_endings(case.spectra_csv(), edit rng)
  expect_same_survey(case, spectra_csv, with_any_endings(case.floor_csv(), edit rng))
}
