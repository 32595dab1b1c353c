import ./bands { Ranges }
import ./comparison { Verdict }
import ./matching { Rule }
import ./minutes { Conditions, Groups, Reading }
import ./noise_floor { Floor }
import ./svg_reader {
  expect_captions_fit, expect_hatching, expect_shading, from_group, group, headline_of,
}
import ./study { Settings }
import ./survey { Survey }

// These columns make three whole bands, between two partial ones, from 600 to 1500 Hz.
const header = "time,activity,tide,wind,650,750,850,950,1050,1150,1250,1350,1450"
const flat = "60,60,60,60,60,60,60,60,60"
const loud_at_1_khz = "60,60,60,60,80,60,60,60,60"

const usual = Settings {
  spacing: :third,
  rule: Rule { tide: 0.25, wind: 1, min_quiet: 1 },
  margin: 3,
}

// Each row is a minute, without its time.
fn chart_of(rows: [Text], floor: Floor = Floor.unknown()) -> Text {
  var measured = Survey.new(header, :third)
  for i, row in rows {
    measured.add_row(i + 2, "{Moment.from_seconds(60 * i)},{row}")
  }

  svg(Study.new(measured, floor, usual))
}

// The axis runs from 600 to 1500 Hz over 980 pixels, and the band from 891.251 to 1122.018 Hz.
test "just the louder band is shaded" {
  shading = group(chart_of(["quiet,1,5,{flat}", "working,1,5,{loud_at_1_khz}"]), "louder")
  expect shading.count("<rect") == 1
  expect shading.contains(`x="503.2"`) and shading.contains(`width="246.3"`)
}

// A study of the bands between these edges, as it would be if they had these verdicts.
fn study_with(cuts: Ranges, verdicts: [Verdict]) -> Study {
  heard = Reading {
    conditions: Conditions { tide: 1, wind: 5 },
    energies: List.filled(cuts.count(), energy.Energy(1_000_000)),
  }

  groups = Groups { working: [heard], quiet: [heard], rejected: [] }
  var compared =
    comparison.compare(groups, bands.describe(cuts, :third), Floor.unknown(), usual.rule, 3)
  for i, verdict in verdicts { compared.findings[i].verdict = verdict }
  Study { settings: usual, groups, comparison: compared }
}

fn chart_with(cuts: Ranges, verdicts: [Verdict]) -> Text { svg(study_with(cuts, verdicts)) }

// The first band is partial, or whole, or reaches 0 Hz and so is drawn one octave wide.
test "every pattern of louder bands is shaded in its place, out to the end bands" {
  (lowest, drawn_from) = each((600_000, 600.0), (562_341, 562.341), (0, 353.973))
  cuts = Ranges { edges: [lowest, 707_946, 891_251, 1_122_018, 1_412_538, 1_500_000] }
  edges = [drawn_from, 707.946, 891.251, 1122.018, 1412.538, 1500.0]
  other = each(Verdict.not_louder, Verdict.at_floor, Verdict.not_compared)
  for pattern in 0..32 {
    is_louder = List.filled_by(5, band => ((pattern >> band) & 1) == 1)
    verdicts = is_louder.map(is_shaded => if is_shaded { Verdict.louder } else { other })
    expect_shading(chart_with(cuts, verdicts), edges, is_louder)
  }
}

test "every mix of the two shadings is drawn in its place" {
  cuts = Ranges { edges: [600_000, 707_946, 891_251, 1_122_018, 1_200_000] }
  edges = [600.0, 707.946, 891.251, 1122.018, 1200.0]
  verdicts =
    List.filled_by(4, _ => each(Verdict.louder, Verdict.louder_at_times, Verdict.not_louder))
  picture = chart_with(cuts, verdicts)
  expect_shading(picture, edges, verdicts.map(verdict => verdict is :louder))
  expect_hatching(picture, edges, verdicts.map(verdict => verdict is :louder_at_times))
}

test "the legend and the footnotes explain the hatching" {
  picture = chart_of(["quiet,1,5,{flat}"])
  expect picture.contains("Made louder at times (95th percentile)")
  expect picture.contains("hatched, as louder at times, if its 95th percentile passes")
  expect picture.contains("at least 20 working and 20 quiet minutes are matched.")
}

// The last band runs from 22,387.211 to 22,387.5 Hz.
test "a louder end band can be seen, though it's a sliver" {
  cuts = Ranges { edges: [10_000, 22_387_211, 22_387_500] }
  expect not chart_with(cuts, [:not_louder, :louder]).contains(` width="0.0"`)
}

test "a band at the floor leaves a gap in the shading" {
  rows: List<Text> = ["quiet,1,5,{flat}", "working,1,5,{flat.replace("60", "80")}"]
  expect_shading(
    chart_of(rows, noise_floor.parse("frequency,level\n880,80\n1130,80")),
    [600.0, 707.946, 891.251, 1122.018, 1412.538, 1500.0],
    [true, true, false, true, true],
  )
}

test "nothing is shaded without quiet minutes from similar conditions" {
  other = each("quiet,1,9", "quiet,2,5", "quiet,1,", "ship,1,5")
  picture = chart_of(["{other},{flat}", "working,1,5,{loud_at_1_khz}"])
  expect group(picture, "louder") == "" and group(picture, "louder_at_times") == ""
  expect group(picture, "working").contains("<polyline")
}

// The model's cases seldom have just one kind of minute.
test "a kind of minute that never occurs has no curves" {
  (present, absent) = each(("quiet", "working"), ("working", "quiet"))
  picture = chart_of(["{present},1,5,{flat}"])
  expect group(picture, present).contains("<polyline") and group(picture, absent) == ""
}

test "each compared band has a bar for its rise" {
  bars = from_group(chart_of(["quiet,1,5,{flat}", "working,1,5,{loud_at_1_khz}"]), "rises")
  expect bars.count("<rect") == 5 and bars.count(working_color) == 1
  expect bars.contains("891 Hz to 1.12 kHz: 16.43 dB, louder")  // from 83.63 to 100.06 dB
  expect group(chart_of(["working,1,5,{flat}"]), "rises") == ""
}

test "the picture says how the minutes were counted and matched" {
  picture = chart_of(["quiet,1,5,{flat}", "working,1,5,{flat}", "working,1,9,{flat}", "ship"])
  expect picture.contains("4 minutes: 2 working, 1 quiet, 1 rejected.")
  expect picture.contains("1 of 2 working minutes matched with 1 quiet minute.")
  expect picture.contains("within 0.25 m of its tide and 1 m/s of its wind.")
  expect picture.contains(
    "multiplied by that wind divided by 5 m/s, counting a wind under 1 m/s as 1."
  )
}

type Count = Int where 0 <= it <= 6

test "the headline begins with a warning exactly if some work is matched, but less than half" (
  matched: Count,
  unmatched: Count,
  is_loud: Bool,
) {
  levels = if is_loud { loud_at_1_khz } else { flat }
  compared = List.filled(matched, "working,1,5,{levels}") + ["quiet,1,5,{flat}", "ship"]
  picture = chart_of(compared + List.filled(unmatched, "working,1,15,{loud_at_1_khz}"))
  warning = if 0 < matched < unmatched {
    "Only {matched} of {matched + unmatched} working minutes could be compared. "
  } else {
    ""
  }

  expect headline_of(picture) == warning + headline_of(chart_of(compared))
  expect_captions_fit(picture)
}

// The pitches, the rises and the counts are all as long to write as a survey is likely to make
// them.
test "the longest headlines fit on the page" {
  cuts = bands.bands_over(Ranges { edges: [each(0, 15), 16, 1_500_000_000] }, :third)
  shaded = each(Verdict.louder, Verdict.louder_at_times)
  var results = study_with(cuts, [])
  for i, edit finding in results.comparison.findings {
    finding.verdict = if i == 1 { :not_louder } else { shaded }
    finding.rise = 249.99
    finding.high_rise = 249.99
  }

  results.groups.working =
    List.filled(100_000, Reading { ..results.groups.working[0], energies: [] })
  results.comparison.matched_working = each(49_999, 100_000)
  expect_captions_fit(svg(results))
}

test "the floor is marked where it's known, and nothing under it is shaded" {
  rows: List<Text> = ["quiet,1,5,{flat}", "working,1,5,{loud_at_1_khz}"]
  picture = chart_of(rows, noise_floor.parse("frequency,level\n800,80\n1200,80"))
  expect group(picture, "floor").contains(`<polyline points="503.2,`)
  expect group(picture, "louder") == ""
  expect group(chart_of(rows), "floor") == "" and chart_of(rows).contains("Noise floor unknown")
}

// The first band is 107.946 Hz wide, which adds 20.33 dB. The axis runs from 75 to 105 dB.
test "each percentile is drawn at its level" {
  rows = [60, 70, 80].map(level => "quiet,1,5,{level},{level},60,60,60,60,60,60,60")
  curves = group(chart_of(rows), "quiet")
  for y in ["441.8", "313.8", "185.8"] { expect curves.contains("<polyline points=\"80.0,{y} ") }
}

fn has_balanced_tags(picture: Str) -> Bool {
  var open = List<Text>()
  for piece in picture.split('<').list()[1..] {
    (tag, some(_)) = piece.cut('>') else return false
    if tag.strip_prefix("/") is some(name) {
      if open.pop() != Text(name) { return false }
    } else if not tag.ends_with("/") {
      open.push(tag.cut(' ').0)
    }
  }

  open.is_empty()
}

type Level = Int where energy.min_level <= it <= energy.max_level

test "any survey makes balanced tags with no missing numbers" (minutes: List<(Bool, Bool, Level)>) {
  picture = chart_of(minutes.map(((is_working, is_windy, level)) => {
    activity = if is_working { "working" } else { "quiet" }
    "{activity},1,{if is_windy { 9 } else { 5 }},{flat.replace("60", "{level}")}"
  }))

  expect has_balanced_tags(picture)
  expect not picture.contains("NaN") and not picture.contains("inf")
}
