// Places frequencies and levels on the page, and chooses the values to label.
import ./bands { Band }

// A logarithmic axis from `low` to `high` hertz, drawn from `left` to `right`.
pub data PitchAxis { low: F64, high: F64, left: F64, right: F64 }

// A logarithmic axis has no 0 Hz, so a band that starts there is drawn one octave wide.
fn drawn_low(band: Band) -> F64 {
  if band.low == 0 { bands.hertz(band.high) / 2.0 } else { bands.hertz(band.low) }
}

pub fn PitchAxis.across(first: Band, last: Band, left: F64, right: F64) -> PitchAxis {
  PitchAxis { low: drawn_low(first), high: bands.hertz(last.high), left, right }
}

pub fn PitchAxis.x(self, hertz: F64) -> F64 {
  @left + (@right - @left) * (hertz / @low).ln() / (@high / @low).ln()
}

pub data Span { left: F64, right: F64 }

pub fn Span.middle(self) -> F64 { (@left + @right) / 2.0 }
pub fn Span.width(self) -> F64 { @right - @left }

const min_band_width = 4.0

// An end band may be a sliver. It's widened outward, so that it can be seen and covers no other.
pub fn PitchAxis.span_of(self, band: Band) -> Span {
  var span = Span { left: @x(drawn_low(band)), right: @x(bands.hertz(band.high)) }
  missing = max(min_band_width - span.width(), 0.0)
  if span.middle() < (@left + @right) / 2.0 { span.left -= missing } else { span.right += missing }
  span
}

pub data Tick { hertz: F64, is_labeled: Bool }

// Returns a tick at 1 to 9 times each power of ten, and labels as many as there's room for.
pub fn PitchAxis.ticks(self) -> List<Tick> {
  decades = (@high / @low).log10()
  var ticks = List<Tick>()
  for exponent in -3..=6 {
    for digit in 1..=9 {
      hertz = F64.from_decimal(digit, exponent)
      is_labeled = digit == 1 or (digit is 2 | 5 and decades <= 6.0) or decades <= 1.0
      if @low <= hertz <= @high { ticks.push(Tick { hertz, is_labeled }) }
    }
  }

  if ticks.size >= 2 { return ticks }

  [Tick { hertz: @low, is_labeled: true }, Tick { hertz: @high, is_labeled: true }]
}

// A frequency to three digits, as in 63.1 Hz or 2 kHz.
pub fn pitch_text(hertz: F64) -> Text {
  (number, unit) = if hertz >= 999.5 { (hertz / 1000.0, "kHz") } else { (hertz, "Hz") }
  places = if number >= 100.0 {
    0
  } else if number >= 10.0 {
    1
  } else if number >= 1.0 {
    2
  } else {
    3
  }

  "{number.round_to(places).without_exponent()} {unit}"
}

// A linear axis from `low` to `high` decibels, with a tick every `step`.
pub data LevelAxis { low: Int, high: Int, step: Int, top: F64, bottom: F64 }

// Returns an axis with round ends that holds every level, in at most `max_steps` steps.
pub fn LevelAxis.holding(levels: [F64], max_steps: Int, top: F64, bottom: F64) -> LevelAxis {
  require not levels.is_empty() and max_steps >= 2

  lowest = (levels.min() else panic("there are levels")).floor().to_int() else panic("it's finite")
  highest = (levels.max() else panic("there are levels")).ceil().to_int() else panic("it's finite")
  var step = 5
  loop {
    low = lowest.floor_div(step) * step
    high = max(highest.ceil_div(step) * step, low + step)
    if high - low <= step * max_steps { return LevelAxis { low, high, step, top, bottom } }
    step *= 2
  }
}

pub fn LevelAxis.y(self, level: F64) -> F64 {
  @bottom + (@top - @bottom) * (level - F64(@low)) / F64(@high - @low)
}
