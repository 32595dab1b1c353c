// Keeps the record of a survey's minutes, in which each is working, quiet or rejected.
import ./energy { Energy }

// These ranges hold any real sea, and leave out fill values such as 99 and -999, which would
// otherwise be matched with each other as similar conditions.
pub type Measure = Decimal(3)
pub type Tide = Measure where -50 <= it <= 50  // metres
pub type Wind = Measure where 0 <= it <= 90    // metres per second

pub data Conditions { tide: Tide, wind: Wind }

// What was heard in one minute, with an energy for each band.
pub data Reading { conditions: Conditions, energies: List<Energy> }

pub table Reason   | message: Str {
  malformed_row    | "the row isn't valid CSV"
  wrong_size       | "the row and the header have different numbers of cells"
  bad_time         | "the time can't be read"
  other_activity   | "the activity isn't working or quiet"
  bad_tide         | "the tide is missing or out of range"
  bad_wind         | "the wind is missing or out of range"
  bad_level        | "a level is missing or out of range"
  conflicting_rows | "the minute has rows that disagree"
}

pub type Outcome = working(Reading) | quiet(Reading) | rejected(Reason)

// What a row's activity and levels say, whether or not its minute can be used.
pub data Sound { is_working: Bool, energies: List<Energy> }

fn Outcome.sound(self) -> Sound? {
  match self {
    :working(reading) => Sound { is_working: true, energies: reading.energies }
    :quiet(reading) => Sound { is_working: false, energies: reading.energies }
    :rejected(_) => none
  }
}

// A row whose time can't be read is a minute of its own, and is known by its line.
pub type MinuteId = starting(Moment) | on_line(Int)

// What could be read of one row. A part is none if it's missing or impossible, or wasn't reached.
pub data Row {
  start: Moment?,
  is_csv: Bool,
  has_all_cells: Bool = false,
  is_working: Bool? = none,
  tide: Tide? = none,
  wind: Wind? = none,
  energies: List<Energy>? = none,
}

fn Row.minute_id(self, line: Int) -> MinuteId {
  if @start is some(moment) { :starting(moment) } else { :on_line(line) }
}

// A row with several faults is rejected for the first of them, in this order.
fn Row.outcome(self) -> Outcome {
  if @start is none { return :rejected(:bad_time) }
  if not @is_csv { return :rejected(:malformed_row) }
  if not @has_all_cells { return :rejected(:wrong_size) }

  is_working = @is_working else return :rejected(:other_activity)
  tide = @tide else return :rejected(:bad_tide)
  wind = @wind else return :rejected(:bad_wind)
  energies = @energies else return :rejected(:bad_level)
  reading = Reading { conditions: Conditions { tide, wind }, energies }
  if is_working { :working(reading) } else { :quiet(reading) }
}

// A sound needs no time, tide or wind.
fn Row.sound(self) -> Sound? {
  Sound { is_working: try @is_working, energies: try @energies }
}

// `line` is the first line that has this minute.
pub data Minute { line: Int, outcome: Outcome }

// `rejected_sounds` are those of the rows whose minutes are rejected. They may still be the
// loudest.
pub type Ledger {
  pub readonly minutes: Map<MinuteId, Minute>,
  pub readonly repeated_rows: Int,
  pub readonly rejected_sounds: List<Sound>,
}

pub fn Ledger.new() -> Ledger {
  Ledger { minutes: Map(), repeated_rows: 0, rejected_sounds: [] }
}

spec fn Ledger.has_sound(self, sound: Sound) -> Bool {
  @rejected_sounds.has(sound) or any _, minute in @minutes { minute.outcome.sound() == sound }
}

// Records a row. A minute that has several rows still counts once, and is rejected if they
// disagree, since there's no telling which is right.
pub fn Ledger.record(edit self, line: Int, row: Row) {
  spec key = row.minute_id(line)
  claim @minutes.size == old @minutes.size + if (old @minutes).has(key) { 0 } else { 1 }
  claim @minutes.size + @repeated_rows == old @minutes.size + old @repeated_rows + 1
  claim @minutes.get(key) is some(minute)
    and minute.outcome == match (old @minutes).get(key) {
      some(earlier) if earlier.outcome != row.outcome() => :rejected(:conflicting_rows)
      else => row.outcome()
    }

  claim every other: MinuteId {
    other == key or @minutes.get(other) == (old @minutes).get(other)
  }

  // Rows that are damaged or disagree lose their minute, but not their sounds.
  claim every sound: Sound {
    @has_sound(sound) == ((old self).has_sound(sound) or row.sound() == sound)
  }

  id = row.minute_id(line)
  outcome = row.outcome()
  if outcome is :rejected(_) and row.sound() is some(sound) { @rejected_sounds.push(sound) }

  if edit @minutes.get(id) is some(earlier) {
    if earlier.outcome != outcome {
      if earlier.outcome.sound() is some(sound) { @rejected_sounds.push(sound) }
      if outcome.sound() is some(sound) { @rejected_sounds.push(sound) }
      earlier.outcome = :rejected(:conflicting_rows)
    }

    @repeated_rows += 1
  } else {
    @minutes[id] = Minute { line, outcome }
  }
}

pub data Groups { working: List<Reading>, quiet: List<Reading>, rejected: List<Reason> }

// Sorts every minute into its one group.
pub fn Ledger.groups(self) -> Groups {
  claim result.working.size + result.quiet.size + result.rejected.size == @minutes.size
  claim result.working.size == @minutes.values().count(minute => minute.outcome is :working(_))
  claim result.quiet.size == @minutes.values().count(minute => minute.outcome is :quiet(_))

  // Each group has just its own minutes, unchanged and in the order of the file.
  claim result.working == @minutes.values().filter_map(minute => {
    if minute.outcome is :working(reading) { some(reading) } else { none }
  })

  claim result.quiet == @minutes.values().filter_map(minute => {
    if minute.outcome is :quiet(reading) { some(reading) } else { none }
  })

  claim result.rejected == @minutes.values().filter_map(minute => {
    if minute.outcome is :rejected(reason) { some(reason) } else { none }
  })

  var groups = Groups { working: [], quiet: [], rejected: [] }
  for minute in @minutes.values() {
    match minute.outcome {
      :working(reading) => groups.working.push(reading)
      :quiet(reading) => groups.quiet.push(reading)
      :rejected(reason) => groups.rejected.push(reason)
    }
  }

  groups
}
