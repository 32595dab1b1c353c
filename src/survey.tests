import time
import ./energy { Decibels }
import ./minutes { Conditions, Outcome }

const header = "time,activity,tide,wind,999,1000"

fn outcome_of_row(row: [u8]) -> Outcome {
  var survey = Survey.new(header, :third)
  survey.add_row(2, row)
  survey.ledger.minutes.values()[0].outcome
}

test "a row gives its activity, its conditions and its bands' energy" {
  :working(reading) = outcome_of_row(`"2027-01-08T10:00:00Z", Working ,-0.4,"5.25",60, 6e1`)
    else panic("the row is usable")
  expect reading.conditions == Conditions { tide: -0.4, wind: 5.25 }
  expect reading.energies.map(each => energy.level_of(each)) == [63.01]
}

test "a column's level is per hertz, or for the whole column" {
  (unit, expected) = each((LevelUnit.density, Decibels(83.01)), (LevelUnit.total, Decibels(63.01)))
  var survey = Survey.new("time,activity,tide,wind,950,1050", :octave, unit)
  survey.add_row(2, "2027-01-08T10:00Z,quiet,1,5,60,60")
  expect survey.ledger.groups().quiet[0].energies.map(band => energy.level_of(band)) == [expected]
}

test "a damaged row is rejected with its reason" {
  at = "2027-01-08T10:00Z"
  expect outcome_of_row("{at},quiet,1,5,\"60,60") == :rejected(:malformed_row)
  expect outcome_of_row(concat([at, ",quiet,1,5,60,", [0xff]])) == :rejected(:malformed_row)
  expect outcome_of_row("{at},quiet,1,5,{each("60", "60,60,60")}") == :rejected(:wrong_size)
  expect outcome_of_row("2027-02-30T10:00Z,quiet,1,5,60,60") == :rejected(:bad_time)
  expect outcome_of_row("{at},ship,1,5,60,60") == :rejected(:other_activity)
  expect outcome_of_row("{at},quiet,1,-0.1,60,60") == :rejected(:bad_wind)
}

test "a gap or a fill value is never taken for a measurement" {
  at = "2027-01-08T10:00Z"
  gap = each("", "NaN", "inf", "-999", "9999", "1e300")
  expect outcome_of_row("{at},quiet,{gap},5,60,60") == :rejected(:bad_tide)
  expect outcome_of_row("{at},quiet,1,{gap},60,60") == :rejected(:bad_wind)
  expect outcome_of_row("{at},quiet,1,5,60,{gap}") == :rejected(:bad_level)
}

// `date -Ins` writes times like this one.
test "a time with a decimal comma keeps its offset" {
  var survey = Survey.new(header, :third)
  survey.add_row(2, `"2027-01-08T11:07:00,5+01:00",quiet,1,5,60,60`)
  expect survey.ledger.minutes.keys() is [:starting(start)]
    and start == time.parse("2027-01-08T10:07:00Z")
}

type Second = Int where 0 <= it <= 59
type OffsetHours = Int where -12 <= it <= 14

test "a row names its minute however the time is written, even if the rest is damaged" (
  epoch_seconds: i32,
  second: Second,
  hours: OffsetHours,
) {
  start = Moment.from_seconds(Int(epoch_seconds) / 60 * 60)
  local = "{start + 1h * hours + 1s * second}".trim_suffix(".000Z")
  offset = "{if hours < 0 { "-" } else { "+" }}{hours.abs().zero_pad(2)}:00"
  cells: List<Text> = [
    "{local}{offset}",
    " {local}.25{offset} ",
    "\"{local}.25{offset}\"",
    "\"{local},25{offset}\"",
    "\" {local}{offset} \"",
    "\"{local}{offset}",
  ]

  var survey = Survey.new(header, :third)
  for cell in cells {
    for rest in [",quiet,1,5,60,60", ",qui", ""] { survey.add_row(2, "{cell}{rest}") }
  }

  expect survey.ledger.minutes.keys() == [:starting(start)]
}

test "a header that can't be used is refused" {
  expect Survey.new("time,activity,wind,tide,1,2", :third) fails :wrong_names
  expect Survey.new("time", :third) fails :wrong_names
  expect Survey.new("time,activity,tide,wind,1,high", :third) fails :bad_frequency
  expect Survey.new(
    "time,activity,tide,wind{each("", ",1", ",2,1")}",
    :third,
  ) fails :bad_frequencies
}

test "a row that only has a header's words in it is still a minute" {
  activity = each("downtime", "wind", "no activity due to wind and tide")
  var survey = Survey.new(header, :third)
  for row in headers.rows_in("2027-01-08T10:00Z,{activity},1,5,60,60{each("", header)}") {
    survey.add_row_or_header(2, row)
  }

  expect survey.ledger.groups().rejected == [:other_activity]
}

table Width | decades: F64 {
  third     | 0.1
  octave    | 0.3
}

// The frequency that's this many standard bands above 1 kHz.
fn standard_hertz(width: Width, number: F64) -> F64 { F64(10.0).pow(3.0 + number * width.decades) }

// The edges of `count` standard bands, from the one that's `first` bands above 1 kHz.
fn standard_sides(width: Width, first: Int, count: Int) -> List<F64> {
  List.filled_by(count + 1, i => standard_hertz(width, F64(first + i) - 0.5).round_to(3))
}

fn halfway_sides(centers: [F64]) -> List<F64> {
  last = centers.size - 1
  var sides: List<F64> = [max(1.5 * centers[0] - 0.5 * centers[1], 0.0)]
  for i in 0..last { sides.push((centers[i] + centers[i + 1]) / 2.0) }
  sides.push(1.5 * centers[last] - 0.5 * centers[last - 1])
  sides
}

// Where the columns at these frequencies begin and end.
fn sides_of(centers: [F64]) -> List<F64> {
  for width in Width.all {
    for first in -40..40 {
      is_standard = every i, center in centers {
        center.is_near(
          standard_hertz(width, F64(first + i)),
          0.02 * standard_hertz(width, F64(first + i)),
        )
      }

      if is_standard and centers.size >= 3 { return standard_sides(width, first, centers.size) }
    }
  }

  halfway_sides(centers)
}

// Expects each column's energy to be spread evenly between its sides, and nowhere else.
fn expect_regrouped(
  centers: [F64],
  sides: [F64],
  levels: [Int],
  spacing: Spacing,
  unit: LevelUnit,
) {
  var edges: List<F64> = [sides[0]]
  for edge in standard_sides(if spacing is :third { :third } else { :octave }, -39, 79) {
    is_cut = if sides[0] == 0.0 { edge >= sides[1] } else { edge > sides[0] }
    if is_cut and edge < sides[centers.size] { edges.push(edge) }
  }

  edges.push(sides[centers.size])

  names = centers.map(center => "{center}").join(",")
  var survey = Survey.new("time,activity,tide,wind,{names}", spacing, unit)
  survey.add_row(2, "2027-01-08T10:00Z,quiet,1,5,{levels.map(level => "{level}").join(",")}")
  expect survey.bands.edges.map(edge => bands.hertz(edge)) == edges
  for band, heard in survey.ledger.groups().quiet[0].energies {
    var power = 0.0
    for i, level in levels {
      overlap = max(min(edges[band + 1], sides[i + 1]) - max(edges[band], sides[i]), 0.0)
      share = if unit is :total { overlap / (sides[i + 1] - sides[i]) } else { overlap }
      power += F64(10.0).pow(F64(level) / 10.0) * share
    }

    // The quietest and widest column is 50,000 units per hertz, and is rounded by half of one.
    expect (energy.mean_square(heard) / power).is_near(1.0, 1e-5)
  }
}

type Step = Int where 1 <= it <= 2000
type Level = Int where 0 <= it <= 180

// Each column is a step in hertz above the last, with its level. The first may be at 0 Hz.
test "any spectrum is cut at the standard edges, and each band gets its energy" (
  first_two: [(Step, Level); 2],
  rest: List<(Step, Level)>,
  spacing: Spacing,
  unit: LevelUnit,
) {
  var centers = List<F64>(), levels = List<Int>()
  for (step, level) in first_two[..] + rest.first_items(400) {
    centers.push((centers.last() else -1.0) + F64(step))
    levels.push(level)
  }

  expect_regrouped(centers, sides_of(centers), levels, spacing, unit)
}

type Thousandths = Int where -19 <= it <= 19
type BandLevel = Int where 40 <= it <= 180

// Each column is a few thousandths off its band's center. They lie between 1 Hz and 500 kHz.
test "columns that are standard bands keep all their energy in those bands" (
  width: Width,
  start: u8,
  first_three: [(Thousandths, BandLevel); 3],
  rest: List<(Thousandths, BandLevel)>,
  spacing: Spacing,
  unit: LevelUnit,
) {
  (lowest, available) = if width is :third { (-30, 58) } else { (-10, 20) }
  columns = first_three[..] + rest.first_items(available - 3)
  first = lowest + Int(start) % (available - columns.size + 1)
  centers = List.filled_by(columns.size, i => {
    standard_hertz(width, F64(first + i)) * (1.0 + F64(columns[i].0) / 1000.0)
  })

  sides = standard_sides(width, first, columns.size)
  expect_regrouped(centers, sides, columns.map(column => column.1), spacing, unit)
}
