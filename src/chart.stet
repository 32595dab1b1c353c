// Draws a study as an SVG picture.
import markup
import ./axes { LevelAxis, PitchAxis, Span }
import ./captions
import ./comparison { Finding, Verdict }
import ./energy { Decibels }
import ./spread { Spread }
import ./study { Study }
import ./tables
import ./bands

const width = 1100
const left = 80.0
const right = 1060.0
const headline_top = 42.0
const headline_spacing = 28.0
const footnote_spacing = 18.0

// These are in the page's body, which each line of the headline moves down.
const counts_top = 39.0
const levels_top = 126.0
const levels_bottom = 510.0
const rises_top = 552.0
const rises_bottom = 662.0
const footnotes_top = 718.0

// The decibels that keep a curve off the panel's edge.
const headroom = 2.0

// Blue and orange stay apart for color-blind readers.
const quiet_color = "#16689e"
const working_color = "#cf4a12"
const louder_color = "#fff1cc"
const hatching_color = "#d4aa4a"
const not_louder_color = "#9aa5b1"
const floor_color = "#5c6470"
const text_color = "#1f2933"
const note_color = "#52606d"

// Stripes can be told from a plain fill even when they're printed in gray.
const hatching = "url(#hatching)"

pub fn svg(results: Study) -> Text {
  findings = results.comparison.findings
  pitches = PitchAxis.across(findings[0].band, findings[findings.size - 1].band, left, right)
  headline = captions.headline(results)
  notes = captions.footnotes(results)
  body_top = headline_spacing * F64(headline.size)
  height = "{body_top + footnotes_top + footnote_spacing * F64(notes.size) + 8.0}"
  picture: Html = """
    <svg xmlns="http://www.w3.org/2000/svg" width="{width}" height="{height}" viewBox="0 0 {width} {height}" font-family="Helvetica, Arial, sans-serif" font-size="13" fill="{text_color}">
    <title>Underwater noise by pitch</title>
    <defs><pattern id="hatching" width="7" height="7" patternUnits="userSpaceOnUse" patternTransform="rotate(45)"><rect width="1" height="7" fill="{hatching_color}"/></pattern></defs>
    <rect width="{width}" height="{height}" fill="white"/>
    <g font-size='22' font-weight='bold'>{paragraph(headline, headline_top, headline_spacing)}</g>
    <g transform='translate(0 {pixels(body_top)})'>
    {counts(results)}{footnotes(notes)}{legend(findings)}{levels_panel(findings, pitches)}{rises_panel(results, pitches)}</g>
    </svg>

    """
  picture.xml()
}

fn pixels(position: F64) -> Text { position.to_fixed(1) }

fn float_of(level: Decibels) -> F64 { F64(level.units) / 100.0 }

fn label(x: F64, y: F64, text: Str, anchor: Str = "start") -> Html {
  "<text x='{pixels(x)}' y='{pixels(y)}' text-anchor='{anchor}'>{text}</text>\n"
}

fn box(span: Span, top: F64, bottom: F64, color: Str) -> Html {
  """
    <rect x="{pixels(span.left)}" y="{pixels(top)}" width="{pixels(span.width())}" height="{pixels(bottom - top)}" fill="{color}"/>

    """
}

fn grid_line(x1: F64, y1: F64, x2: F64, y2: F64, opacity: F64) -> Html {
  """
    <line x1="{pixels(x1)}" y1="{pixels(y1)}" x2="{pixels(x2)}" y2="{pixels(y2)}" stroke="{text_color}" stroke-opacity="{opacity.to_fixed(2)}"/>

    """
}

fn grid(pitches: PitchAxis, levels: LevelAxis, title: Str) -> Html {
  var parts = List<Html>()
  for tick in pitches.ticks() {
    x = pitches.x(tick.hertz)
    parts.push(
      grid_line(x, levels.top, x, levels.bottom, if tick.is_labeled { 0.12 } else { 0.04 })
    )
  }

  for level in levels.low..=levels.high by levels.step {
    y = levels.y(F64(level))
    parts.push(
      grid_line(left, y, right, y, if level == 0 or level == levels.low { 0.6 } else { 0.12 })
    )
    parts.push(label(left - 8.0, y + 4.5, "{level}", "end"))
  }

  middle = pixels((levels.top + levels.bottom) / 2.0)
  parts.push(pitch_labels(pitches, levels.bottom))
  "{parts}<g transform='translate(34 {middle}) rotate(-90)'>{label(0.0, 0.0, title, "middle")}</g>\n"
}

fn pitch_labels(pitches: PitchAxis, axis_y: F64) -> Html {
  Html.join(pitches.ticks().filter(tick => tick.is_labeled).map(tick => {
    label(pitches.x(tick.hertz), axis_y + 20.0, axes.pitch_text(tick.hertz), "middle")
  }))
}

fn levels_panel(findings: [Finding], pitches: PitchAxis) -> Html {
  var shown = List<F64>()
  for finding in findings {
    for level in [
      finding.quiet?.low,
      finding.quiet?.high,
      finding.working?.low,
      finding.working?.high,
      finding.floor,
    ] {
      if level is some(known) {
        shown.extend([float_of(known) - headroom, float_of(known) + headroom])
      }
    }
  }

  // With nothing to draw, the axis spans an ordinary sea.
  if shown.is_empty() { shown = [60.0, 120.0] }
  levels = LevelAxis.holding(shown, 10, levels_top, levels_bottom)
  plot = Plot { findings, pitches, levels }
  Html.join([
    plot.shading(:louder, louder_color),
    plot.shading(:louder_at_times, hatching),
    grid(pitches, levels, "Band level (dB re 1 µPa)"),
    plot.floor(),
    plot.percentiles("quiet", quiet_color, finding => finding.quiet),
    plot.percentiles("working", working_color, finding => finding.working),
  ])
}

// A bar for each band that was compared. Each has its numbers as a tooltip.
fn rises_panel(results: Study, pitches: PitchAxis) -> Html {
  findings = results.comparison.findings
  margin = float_of(results.settings.margin)
  rises = findings.filter_map(finding => finding.rise).map(rise => float_of(rise))
  levels = LevelAxis.holding(rises + [0.0, margin], 5, rises_top, rises_bottom)
  bars = findings.filter_map(finding => rise_bar(finding, pitches.span_of(finding.band), levels))
  y = pixels(levels.y(margin))
  """
    {grid(pitches, levels, "Median rise (dB)")}<g id='rises'>
    {bars}</g>
    <line x1="{pixels(left)}" y1="{y}" x2="{pixels(right)}" y2="{y}" stroke="{text_color}" stroke-dasharray="2 3"/>

    """
}

fn rise_bar(finding: Finding, span: Span, levels: LevelAxis) -> Html? {
  rise = try finding.rise
  (color, remark) = match finding.verdict {
    :louder => (working_color, "louder")
    :louder_at_times => (not_louder_color, "louder at times")
    :not_louder => (not_louder_color, "not louder")
    :at_floor => (not_louder_color, "too close to the noise floor to tell")
    :not_compared => return none
  }

  gap = min(span.width() / 8.0, 1.5)
  bar = box(
    Span { left: span.left + gap, right: span.right - gap },
    levels.y(max(float_of(rise), 0.0)),
    levels.y(min(float_of(rise), 0.0)),
    color,
  )
  low = axes.pitch_text(bands.hertz(finding.band.low))
  high = axes.pitch_text(bands.hertz(finding.band.high))
  titled: Html = "<g><title>{low} to {high}: {rise.text()} dB, {remark}</title>{bar}</g>\n"
  titled
}

data Plot { findings: [Finding], pitches: PitchAxis, levels: LevelAxis }

// The findings from `start` up to but not including `end`.
data Stretch { start: Int, end: Int }

spec fn is_covered(stretches: [Stretch], at: Int) -> Bool {
  any stretch in stretches { stretch.start <= at < stretch.end }
}

fn stretches_with(findings: [Finding], verdict: Verdict) -> List<Stretch> {
  // Every band that has the verdict is shaded, and no other.
  claim every i, finding in findings { is_covered(result, i) == (finding.verdict == verdict) }
  claim every stretch in result { 0 <= stretch.start < stretch.end <= findings.size }

  // Neighboring bands share one stretch, so that no seams show between them.
  claim every i in 1..result.size { result[i - 1].end < result[i].start }

  var stretches = List<Stretch>(), start = 0
  for at, finding in findings {
    invariant 0 <= start <= at
    invariant every stretch in stretches { 0 <= stretch.start < stretch.end < start }

    // The bands before `start` are settled, and those from there to `at` make an open stretch.
    invariant every i in 0..start { is_covered(stretches, i) == (findings[i].verdict == verdict) }
    invariant every i in start..at { findings[i].verdict == verdict }

    if finding.verdict == verdict { continue }
    if start < at { stretches.push(Stretch { start, end: at }) }
    start = at + 1
  }

  if start < findings.size { stretches.push(Stretch { start, end: findings.size }) }
  stretches
}

fn Plot.shading(self, verdict: Verdict, fill: Str) -> Html {
  boxes = stretches_with(@findings, verdict).map(stretch => {
    box(@span_of(@findings[stretch.start..stretch.end]), @levels.top, @levels.bottom, fill)
  })

  "<g id='{verdict.name}'>\n{boxes}</g>\n"
}

fn Plot.span_of(self, run: [Finding]) -> Span {
  Span {
    left: @pitches.span_of(run[0].band).left,
    right: @pitches.span_of(run[run.size - 1].band).right,
  }
}

// Returns the runs of bands that one line may join. A partial band has less energy only because
// it's narrower, so it stands alone, where a line would show a fall that isn't in the sea.
fn Plot.runs(self, has_level: fn(Finding) -> Bool) -> List<List<Finding>> {
  var runs = List<List<Finding>>()
  for run in @findings.chunks_by(finding => (finding.band.is_whole, has_level(finding))) {
    if not has_level(run[0]) { continue }
    if run[0].band.is_whole { runs.push(run) } else { runs.append(run.map(alone => [alone])) }
  }

  runs
}

// A line passes through the middle of each band, and runs level to the outer edges.
fn Plot.points(self, run: [Finding], level_of: fn(Finding) -> Decibels?) -> List<Text> {
  var points = List<Text>()
  for i, finding in run {
    span = @pitches.span_of(finding.band)
    y = pixels(@levels.y(float_of(level_of(finding) else panic("a run's bands have levels"))))
    if i == 0 { points.push("{pixels(span.left)},{y}") }
    points.push("{pixels(span.middle())},{y}")
    if i == run.size - 1 { points.push("{pixels(span.right)},{y}") }
  }

  points
}

fn Plot.percentiles(self, id: Str, color: Str, spread_of: fn(Finding) -> Spread?) -> Html {
  curves = @runs(finding => spread_of(finding) is not none).map(
    run => percentile_curves(
      @points(run, finding => spread_of(finding)?.low),
      @points(run, finding => spread_of(finding)?.median),
      @points(run, finding => spread_of(finding)?.high),
      color,
    )
  )
  "<g id='{id}'>\n{curves}</g>\n"
}

fn percentile_curves(low: [Text], median: [Text], high: [Text], color: Str) -> Html {
  """
    <polygon points="{low.join(" ")} {high.reversed().join(" ")}" fill="{color}" fill-opacity="0.16"/>
    <g fill="none" stroke="{color}" stroke-linejoin="round">
    <polyline points="{low.join(" ")}" stroke-width="0.9"/>
    <polyline points="{median.join(" ")}" stroke-width="2.6"/>
    <polyline points="{high.join(" ")}" stroke-width="0.9"/>
    </g>

    """
}

fn Plot.floor(self) -> Html {
  curves = @runs(finding => finding.floor is not none).map(run => {
    floor_curve(@points(run, finding => finding.floor), @span_of(run), @levels.bottom)
  })

  "<g id='floor'>\n{curves}</g>\n"
}

// The area under the floor is gray, since the instrument can't hear anything there.
fn floor_curve(points: [Text], span: Span, bottom: F64) -> Html {
  corners = "{pixels(span.right)},{pixels(bottom)} {pixels(span.left)},{pixels(bottom)}"
  """
    <polygon points="{points.join(" ")} {corners}" fill="{floor_color}" fill-opacity="0.14"/>
    <polyline points="{points.join(" ")}" fill="none" stroke="{floor_color}" stroke-width="1.8" stroke-dasharray="6 3"/>

    """
}

fn paragraph(lines: [Text], top: F64, spacing: F64) -> List<Html> {
  List.filled_by(lines.size, i => label(left, top + spacing * F64(i), lines[i]))
}

fn counts(results: Study) -> Html {
  line = "{tables.counts_line(results.groups, 0)}. {results.matching_line()}."
  "<g fill='{note_color}'>{label(left, counts_top, line)}</g>\n"
}

fn footnotes(notes: [Text]) -> Html {
  "<g font-size='12' fill='{note_color}'>\n{paragraph(notes, footnotes_top, footnote_spacing)}</g>\n"
}

fn legend(findings: [Finding]) -> Html {
  swatch = Span { left: 0.0, right: 30.0 }
  has_floor = findings.any(finding => finding.floor is not none)
  Html.join([
    legend_entry(0, percentile_symbol(working_color), "Working: 5th, 50th, 95th percentile"),
    legend_entry(1, percentile_symbol(quiet_color), "Quiet: 5th, 50th, 95th percentile"),
    legend_entry(2, box(swatch, 0.0, 14.0, louder_color), "Made louder by the work (median)"),
    legend_entry(3, box(swatch, 0.0, 14.0, hatching), "Made louder at times (95th percentile)"),
    legend_entry(
      4,
      floor_curve(["0,3", "30,3"], swatch, 14.0),
      if has_floor { "Instrument's noise floor" } else { "Noise floor unknown" },
    ),
  ])
}

fn percentile_symbol(color: Str) -> Html {
  percentile_curves(["0,14", "30,14"], ["0,7", "30,7"], ["0,0", "30,0"], color)
}

// The entries fill columns of two.
fn legend_entry(place: Int, symbol: Html, text: Str) -> Html {
  x = left + [0.0, 385.0, 795.0][place / 2]
  y = levels_top - [54.0, 32.0][place % 2]
  "<g transform='translate({pixels(x)} {pixels(y)})'>\n{symbol}{label(38.0, 11.5, text)}</g>\n"
}
