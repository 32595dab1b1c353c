// A slow, plain version of a whole study, written from README.md and NOTES.md. It shares no code
// with the program: its energy is in floats, its votes are exact, and it sorts to find a
// percentile.
import random

// The columns are unevenly spaced, and several lie across the edge of a band.
const header = "time,activity,tide,wind,450,550,650,800,1000,1250,1600,2000"
const column_edges = [400.0, 500.0, 600.0, 725.0, 900.0, 1125.0, 1425.0, 1800.0, 2200.0]

const max_rows = 60

// Each of these rejects a row's minute.
table Damage | spares_levels: Bool {
  no_tide    | true
  no_wind    | true
  wild_wind  | true
  odd_quote  | true
  wild_level | false
  extra_cell | false
}

// The tide is in centimetres, the wind in tenths of a m/s, and the levels in dB per hertz.
data Row {
  minute: Int,
  activity: Text,
  tide: Int,
  wind: Int,
  levels: List<Int>,
  damage: Damage? = none,
}

// The cells that follow the time.
fn Row.cells(self) -> Text {
  var cells = [@activity, "{@tide}e-2", "{@wind}e-1"] + @levels.map(level => "{level}")
  match @damage {
    some(:no_tide) => cells[1] = ""
    some(:no_wind) => cells[2] = ""
    some(:wild_wind) => cells[2] = "99"
    some(:odd_quote) => cells[1] = "4'6\""
    some(:wild_level) => cells[3] = "-999"
    some(:extra_cell) => cells.push("60")
    none => {}
  }

  cells.join(",")
}

data FlatFloor { low: F64, high: F64, level: Int }

pub type Case {
  rows: List<Row>,
  floor: FlatFloor,
  is_octave: Bool,
  tide_within: Int,
  wind_within: Int,
  min_quiet: Int,
  margin: Int,
}

// The conditions lie on a grid that's finer than most tolerances, so they overlap in chains.
pub fn Case.new(seed: u64) -> Case {
  var rng = random.new(seed), rows = List<Row>()
  added = List.filled_by(column_edges.size - 1, _ => 12 * rng.below(2))
  loud_share = [1.0, 1.0, 0.3, 0.1][rng.below(4)]

  // A busy case has about as many matched minutes as it takes to be louder at times.
  is_busy = rng.chance(0.4)
  row_count = if is_busy { max_rows - rng.below(12) } else { rng.below(max_rows + 1) }
  steps = 1 + rng.below(if is_busy { 2 } else { 6 })
  (lightest, wind_step) = [(0, 1), (0, 5), (20, 2), (40, 5), (50, 5)][rng.below(5)]
  for minute in 0..row_count {
    if minute > 0 and rng.chance(0.05) {
      rows.push(rows[rng.below(minute)])
      continue
    }

    activity = if rng.chance(0.05) {
      "ship"
    } else if rng.chance(if is_busy { 0.5 } else { 0.35 }) {
      "working"
    } else {
      "quiet"
    }

    is_loud = activity == "working" and rng.chance(loud_share)
    breeze = wind_step * rng.below(steps)
    rows.push(Row {
      minute: if rng.chance(0.05) { rng.below(minute + 1) } else { minute },
      activity,
      tide: 10 * rng.below(steps) - 20,
      wind: lightest + breeze,
      levels: added.map(work => 50 + breeze + rng.below(12) + if is_loud { work } else { 0 }),
    })
  }

  low = F64(300 + 100 * rng.below(8))
  Case {
    rows,
    floor: FlatFloor { low, high: low + F64(100 + 100 * rng.below(20)), level: 45 + rng.below(30) },
    is_octave: rng.chance(0.25),
    tide_within: 10 * rng.below(4),
    wind_within: 5 * rng.below(4),
    min_quiet: 1 + rng.below(4),
    margin: 1 + rng.below(6),
  }
}

pub fn Case.spectra_csv(self) -> Text {
  @spectra_at(minute => "2027-01-08T10:{minute.zero_pad(2)}Z")
}

fn Case.spectra_at(self, time_of: fn(Int) -> Text) -> Text {
  var out = "{header}\n"
  for row in @rows { out.add("{time_of(row.minute)},{row.cells()}\n") }
  out
}

pub fn Case.floor_csv(self) -> Text {
  "frequency,level\n{@floor.low},{@floor.level}\n{@floor.high},{@floor.level}\n"
}

pub fn Case.options(self) -> Text {
  "--tide-within {F64(@tide_within) / 100.0} --wind-within {F64(@wind_within) / 10.0} "
    + "--min-quiet {@min_quiet} --margin {@margin} --bands {if @is_octave { "octave" } else { "third" }}"
}

pub fn Case.band_edges(self) -> List<F64> {
  if @is_octave { return [400.0, 707.946, 1412.538, 2200.0] }

  [400.0, 446.684, 562.341, 707.946, 891.251, 1122.018, 1412.538, 1778.279, 2200.0]
}

// One row for each minute whose rows are whole, all agree and have this activity.
fn Case.minutes_of(self, activity: Str) -> List<Row> {
  var found = List<Row>()
  for row in @rows {
    if row.activity != activity or row.damage is not none { continue }
    if @rows.all(other => other.minute != row.minute or other == row) { found.push_unique(row) }
  }

  found
}

fn Case.are_similar(self, a: Row, b: Row) -> Bool {
  lighter = max(min(a.wind, b.wind), 10)
  allowed = if lighter >= 50 { F64(@wind_within) } else { F64(@wind_within * lighter) / 50.0 }
  (a.tide - b.tide).abs() <= @tide_within and F64((a.wind - b.wind).abs()) <= allowed
}

data Vote { row: Row, weight: i128 }

// Returns the working votes and the quiet ones. A quiet minute has one for each working minute
// that it serves.
fn Case.votes(self) -> (List<Vote>, List<Vote>) {
  whole: i128 = 9_690_712_164_777_231_700_912_800  // Every number up to `max_rows` divides this.
  all_quiet = @minutes_of("quiet")
  var working = List<Vote>(), quiet = List<Vote>()
  for work in @minutes_of("working") {
    similar = all_quiet.filter(other => @are_similar(work, other))
    if similar.size < @min_quiet { continue }

    working.push(Vote { row: work, weight: whole })
    for row in similar { quiet.push(Vote { row, weight: whole / similar.size }) }
  }

  (working, quiet)
}

fn power_of(level: Int) -> F64 { F64(10.0).pow(F64(level) / 10.0) }

fn hundredths_of(power: F64) -> Int {
  (1000.0 * power.log10()).round().to_int() else panic("the power is above 0")
}

fn Row.power_in(self, low: F64, high: F64) -> F64 {
  var power = 0.0
  for i, level in @levels {
    power += power_of(level) * max(min(high, column_edges[i + 1]) - max(low, column_edges[i]), 0.0)
  }

  power
}

// From here on, levels are in hundredths of a decibel.
pub data Curves { percentiles: List<Int>, average: Int }

fn curves_of(votes: [Vote], low: F64, high: F64) -> Curves? {
  if votes.is_empty() { return none }

  rising = votes.map(vote => (vote.row.power_in(low, high), vote.weight)).sorted_by(pair => pair.0)
  total = votes.map(vote => vote.weight).sum()
  var percentiles = List<Int>(), so_far: i128 = 0, mean = 0.0
  for (power, weight) in rising {
    so_far += weight
    mean += power * F64(weight) / F64(total)
    reached = [0.05, 0.5, 0.95].count(share => F64(so_far) / F64(total) >= share - 1e-6)
    percentiles.grow_to(reached, hundredths_of(power))
  }

  Curves { percentiles, average: hundredths_of(mean) }
}

pub data BandResult { quiet: Curves?, working: Curves?, floor: Int?, rise: Int?, verdict: Text }

pub fn Case.bands(self) -> List<BandResult> {
  var (working_votes, quiet_votes) = @votes()
  is_compared = not working_votes.is_empty()
  has_enough =
    working_votes.size >= 20 and Set.of(quiet_votes.map(vote => vote.row.minute)).size >= 20
  if not is_compared {
    working_votes = @minutes_of("working").map(row => Vote { row, weight: 1 })
    quiet_votes = @minutes_of("quiet").map(row => Vote { row, weight: 1 })
  }

  edges = @band_edges()
  List.filled_by(edges.size - 1, i => {
    (low, high) = (edges[i], edges[i + 1])
    covered = min(high, @floor.high) - max(low, @floor.low)
    noise = if covered > 0.0 { some(hundredths_of(power_of(@floor.level) * covered)) } else { none }
    var band = BandResult {
      quiet: curves_of(quiet_votes, low, high),
      working: curves_of(working_votes, low, high),
      floor: if @floor.low <= low and high <= @floor.high { noise } else { none },
      rise: none,
      verdict: "not_compared",
    }

    if is_compared and band.working is some(during) and band.quiet is some(before) {
      rise = during.percentiles[1] - before.percentiles[1]
      is_at_floor = noise is some(level) and during.percentiles[1] - level < 300
      band.rise = rise
      band.verdict = if is_at_floor {
        "at_floor"
      } else if rise >= 100 * @margin {
        "louder"
      } else {
        "not_louder"
      }

      peak = during.percentiles[2]
      is_peak_at_floor = noise is some(level) and peak - level < 300
      if band.verdict != "louder"
          and has_enough
          and not is_peak_at_floor
          and peak - before.percentiles[2] >= 100 * @margin {
        band.verdict = "louder_at_times"
      }
    }

    band
  })
}

fn cell(level: Int?) -> Text { level.map(known => (F64(known) / 100.0).to_fixed(2)) else "" }

fn cells(curves: Curves?) -> Text {
  known = curves else return ",,,"
  (known.percentiles + [known.average]).map(level => cell(level)).join(",")
}

// What `bands` prints below its header.
pub fn Case.band_rows(self) -> Text {
  edges = @band_edges()
  var out = ""
  for i, band in @bands() {
    out.add("{edges[i]},{edges[i + 1]},{cells(band.quiet)},{cells(band.working)},")
    out.add("{cell(band.floor)},{cell(band.rise)},{band.verdict}\n")
  }

  out
}

// The numbers in the summary, in their order.
pub fn Case.counts(self) -> List<Int> {
  minutes = Set.of(@rows.map(row => row.minute)).size
  (working, quiet) = (@minutes_of("working").size, @minutes_of("quiet").size)
  var counts: List<Int> = [minutes, working, quiet, minutes - working - quiet]
  if @rows.size > minutes { counts.push(@rows.size - minutes) }

  (matched, counterparts) = @votes()
  if matched.size > 0 {
    counts.extend([matched.size, working, Set.of(counterparts.map(vote => vote.row.minute)).size])
  }

  counts
}

// Cases that were seldom matched, or always louder, would agree with almost any program.
test "the cases have plenty of each verdict, and of shading with gaps" {
  studies = List.filled_by(100, seed => Case.new(u64(seed)).bands())
  for verdict in ["louder", "louder_at_times", "not_louder", "at_floor", "not_compared"] {
    expect studies.count(bands => bands.any(band => band.verdict == verdict)) >= 10
  }

  stretches = studies.map(bands => {
    bands.chunks_by(band => band.verdict == "louder").count(run => run[0].verdict == "louder")
  })

  expect stretches.count(count => count > 1) >= 10
}

// The cutoffs are in kHz.
table Animal | a: F64 | f1: F64 | f2: F64 | c: F64 {
  lf         | 1.0    | 0.2     | 19.0    | 0.13
  hf         | 1.6    | 8.8     | 110.0   | 1.2
  vhf        | 1.8    | 12.0    | 140.0   | 1.36
  pcw        | 1.0    | 1.9     | 30.0    | 0.75
}

// A case for `exposure`. `starts` moves each of a case's minutes, to one that's counted from the
// start of 2027.
pub type Permit {
  pub readonly case: Case,
  starts: List<Int>,
  undated: List<Row>,
  animal: Animal?,
  correction: Int,
  day_starts: Int,
  limit: Int?,
  min_heard: Int,
}

// The minutes are out of order, and many are close to a day's start. The limit is at, or next to,
// a level that decides something.
pub fn Permit.new(seed: u64) -> Permit {
  var rng = random.new(~seed), starts = List<Int>()
  day_starts = rng.below(24)
  while starts.size < max_rows {
    into_day = if rng.chance(0.5) { rng.below(4) - 2 } else { rng.below(1440) }
    _ = starts.push_unique(1440 * (1 + 2 * rng.below(3)) + 60 * day_starts + into_day)
  }

  var case = Case.new(seed), undated = List<Row>()
  for edit row in case.rows {
    if rng.chance(0.1) { row.damage = Damage.all[rng.below(Damage.all.size)] }

    // A row that's left out is often the loudest.
    if rng.chance(if row.damage is none { 0.01 } else { 0.3 }) { row.levels[1] += 30 }
  }

  for _ in 0..rng.below(3) {
    if case.rows.pop() is some(row) { undated.push(row) }
  }

  largest_correction = [0, 600, 4000][rng.below(3)]
  var permit = Permit {
    case,
    starts,
    undated,
    animal: Animal.all.get(rng.below(5)),
    correction: rng.below(2 * largest_correction + 1) - largest_correction,
    day_starts,
    limit: none,
    min_heard: 1 + rng.below(8),
  }

  day = 1 + 2 * rng.below(3)
  heard = permit.heard_on(day, ["working", "quiet"])
  near = if rng.chance(0.5) {
    permit.with_gaps(heard)
  } else {
    permit.total(heard[..rng.below(heard.size + 1)])
  }

  permit.limit = level_in(near).map(level => level + rng.below(3) - 1)
  permit
}

fn time_text(minute: Int) -> Text {
  "2027-01-0{1 + minute / 1440}T{(minute / 60 % 24).zero_pad(2)}:{(minute % 60).zero_pad(2)}:00Z"
}

pub fn Permit.spectra_csv(self) -> Text {
  @case.spectra_at(minute => time_text(@starts[minute]))
    + @undated.map(row => "noon,{row.cells()}\n").join("")
}

pub fn Permit.options(self) -> Text {
  "{@case.options()} --hearing {@animal?.name else "none"} --day-starts {@day_starts} "
    + "--correction {cell(@correction)} "
    + "--min-heard {@min_heard} {if @limit is none { "" } else { "--limit {cell(@limit)}" }}"
}

fn Permit.is_on(self, day: Int, row: Row) -> Bool {
  0 <= @starts[row.minute] - 1440 * day - 60 * @day_starts < 1440
}

// In order of time.
fn Permit.heard_on(self, day: Int, activities: [Str]) -> List<Row> {
  activities
    .flat_map(activity => @case.minutes_of(activity))
    .filter(row => @is_on(day, row))
    .sorted_by(row => @starts[row.minute])
}

// One minute's exposure, given its power between any two frequencies.
fn Permit.exposure(self, power_in: fn(F64, F64) -> F64) -> F64 {
  edges = Case { ..@case, rows: [], is_octave: false }.band_edges()
  var sum = 0.0
  for i in 1..edges.size {
    var power = power_in(edges[i - 1], edges[i])
    if @animal is some(animal) {
      square = edges[i - 1] * edges[i] / 1e6
      (x, y) = (square / (animal.f1 * animal.f1), square / (animal.f2 * animal.f2))
      power *= F64(10.0).pow(animal.c / 10.0) * x.pow(animal.a)
      power /= (1.0 + x).pow(animal.a) * (1.0 + y) * (1.0 + y)
    }

    sum += 60.0 * power
  }

  sum
}

fn Permit.factor_for(self, row: Row) -> F64 {
  if row.activity == "working" { F64(10.0).pow(F64(@correction) / 1000.0) } else { 1.0 }
}

fn Permit.total(self, rows: [Row]) -> F64 {
  rows.sum(row => @factor_for(row) * @exposure((low, high) => row.power_in(low, high)))
}

fn FlatFloor.power_in(self, low: F64, high: F64) -> F64 {
  power_of(@level) * max(min(high, @high) - max(low, @low), 0.0)
}

// What these minutes would add up to if each column held just the instrument's noise.
fn Permit.noise_alone(self, rows: [Row]) -> F64 {
  one_minute = @exposure((low, high) => {
    var power = 0.0
    for i in 1..column_edges.size {
      (from, to) = (column_edges[i - 1], column_edges[i])
      share = max(min(high, to) - max(low, from), 0.0) / (to - from)
      power += share * @case.floor.power_in(from, to)
    }

    power
  })

  rows.sum(row => @factor_for(row) * one_minute)
}

fn Permit.with_gaps(self, heard: [Row]) -> F64 {
  all = (@case.rows + @undated).filter(row => {
    row.activity is "working" | "quiet" and (row.damage?.spares_levels else true)
  })

  @total(heard) + F64(1440 - heard.size) * (all.map(row => @total([row])).max() else 0.0)
}

fn level_in(exposure: F64) -> Int? {
  if exposure > 0.0 { hundredths_of(exposure) } else { none }
}

fn Permit.verdict(self, heard: [Row], floor: Int?) -> Text {
  limit = @limit else return ","
  for i, row in heard {
    if hundredths_of(@total(heard[..i + 1])) < limit { continue }
    if floor is some(level) {
      alone = hundredths_of(@noise_alone(heard))
      to_clear = if alone - level >= 300 { alone } else { level }
      if hundredths_of(@total(heard)) - to_clear < 300 { return "at_floor," }
    }

    return "over,{time_text(@starts[row.minute])}"
  }

  is_under = heard.size >= @min_heard and hundredths_of(@with_gaps(heard)) < limit
  if is_under { "under," } else { "unsure," }
}

// What `exposure` prints below its header.
pub fn Permit.day_rows(self) -> Text {
  noise = @exposure((low, high) => @case.floor.power_in(low, high))
  var out = ""
  for day in 0..8 {
    listed = Set.of(@case.rows.filter(row => @is_on(day, row)).map(row => row.minute)).size
    if listed == 0 { continue }

    (working, heard) = (@heard_on(day, ["working"]), @heard_on(day, ["working", "quiet"]))
    floor = level_in(heard.sum(row => @factor_for(row) * noise))
    out.add(
      "2027-01-0{day + 1},{working.size},{heard.size - working.size},{listed - heard.size},{1440 - listed},"
    )
    for sum in [@total(working), @total(heard), @with_gaps(heard)] {
      out.add("{cell(level_in(sum))},")
    }

    out.add("{cell(floor)},{@verdict(heard, floor)}\n")
  }

  if @undated.is_empty() { out } else { out + ",,,{@undated.size},,,,,,,\n" }
}

test "the cases for exposure have plenty of each verdict" {
  listings = List.filled_by(100, seed => Permit.new(u64(seed)).day_rows())
  for verdict in [",over,", ",at_floor,", ",under,", ",unsure,"] {
    expect listings.count(rows => rows.contains(verdict)) >= 10
  }
}
