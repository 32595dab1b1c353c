// The command line, and all the reading and writing of files.
import cli
import file_details
import io
import system
import time
import ./bands { Spacing }
import ./chart
import ./comparison { Margin }
import ./correction { Correction }
import ./days { Steady }
import ./energy { Decibels }
import ./headers
import ./hearing { Hearing }
import ./matching { MinQuiet, Rule, Tolerance }
import ./noise_floor { BadFloor, Floor }
import ./permit { Limit, MinHeard, Noise }
import ./sample
import ./study { Settings, Study }
import ./survey { HeaderProblem, LevelUnit, Survey }
import ./tables

// Shows which pitches construction work raises above the sea's background. SPECTRA is a CSV file,
// or - for standard input, with the columns time,activity,tide,wind and then one for each
// frequency.
data Options {
  out: cli.File?,  // save to this file, and don't print
  floor: cli.File?,  // the instrument's own noise, as CSV with the columns frequency,level
  levels: LevelUnit = :density,  // whether a level is per hertz, or its column's total
  spacing: Spacing = :third,  // third-octave or octave bands
  tide_within: Tolerance = 0.25,  // how far apart similar tides may be, in metres
  wind_within: Tolerance = 1,  // how far apart similar winds may be, in m/s (less below 5 m/s)
  min_quiet: MinQuiet = 3,  // how many similar quiet minutes a working minute needs
  margin: Margin = 3,  // the smallest rise that counts as louder, in dB
  command: Command,
}

type Command =
  | chart(spectra: cli.FileOrDash)  // draw the chart, as SVG
  | bands(spectra: cli.FileOrDash)  // list each band's levels and verdict, as CSV
  | minutes(spectra: cli.FileOrDash)  // list how each minute was counted, as CSV
  | exposure(spectra: cli.FileOrDash, ExposureOptions)  // list each day's sound exposure, as CSV
  | sample  // make up three days of spectra, to try the other commands on

// Only `exposure` takes these options.
data ExposureOptions {
  hearing: Hearing = :unweighted,  // weight for baleen whales, dolphins, porpoises or seals
  correction: Correction = 0,      // what to add to each working minute's exposure, in dB
  day_starts: time.Hour = 0,       // the UTC hour at which a day starts
  limit: Decibels?,                // the exposure that a day has to stay below, in dB re 1 µPa²·s
  min_heard: MinHeard = 1296,      // how many heard minutes a day needs to be under the limit
}

Options is cli.Cli {
  out as "-o --out FILE", levels as "--levels", spacing as "--bands", command as "COMMAND"
}

ExposureOptions is cli.Cli { hearing as "--hearing" }

// An input that can't be used, with the message for the user.
type BadInput { message: Text }

fn refuse_to_overwrite(input: io.Stat?, options: Options) {
  (some(source), some(out)) = (input, options.out) else return
  written = io.stat(out.path()) else return
  if source.is_same_file(written) { fail BadInput { message: "--out is one of the inputs" } }
}

// A pipe doesn't say which files it was filled from, and nor does a deleted file, which is how a
// shell passes a large here-string.
fn is_untraceable(input: Path) -> Bool {
  source = file_details.metadata(input, follow: true) else return false
  source.kind is :pipe | :socket or (source.kind is :file and source.links == 0)
}

fn has_untraceable_input(options: Options) -> Bool {
  if options.floor is some(floor) and is_untraceable(floor.path()) { return true }

  match options.command {
    :chart(file) | :bands(file) | :minutes(file) | :exposure(file, _) =>
      is_untraceable(file.path() else "/dev/stdin")
    :sample => false
  }
}

// An untraceable input could be any file but an earlier result. This has to wait until the inputs
// have ended, since `tee` may be saving one to `out`, and would be cut short if the run stopped.
fn refuse_to_overwrite_untraceable(out: Path, options: Options) {
  is_floor_unread = options.command is :minutes(_) | :sample
  if is_floor_unread and options.floor is some(floor) and io.stat(floor.path())?.kind == :pipe {
    _ = io.read(floor.path())
  }

  written = io.stat(out) else return
  if written.kind is :file and written.size > 0 and not is_earlier_result(out) {
    fail BadInput { message: "--out may be a piped input, as it isn't an earlier result" }
  }
}

// A result to which an input has been added, as by `tee -a`, doesn't count.
fn is_earlier_result(path: Path) -> Bool {
  var file = io.reader(path)
  openings = ["<svg ", tables.bands_header, tables.minutes_header, tables.exposure_header]
  for opening in openings { _ = file.fill(opening.size) }
  if not openings.any(opening => file.buffered().starts_with(opening)) { return false }

  var has_input = false
  each_line(file, line => {
    if headers.has_names(line) or noise_floor.has_names(line) { has_input = true }
  })

  not has_input
}

// Opens a file, or standard input if there's none, unless the output would replace it.
fn open_input(path: Path?, options: Options) -> io.Reader {
  if path is some(named) {
    refuse_to_overwrite(io.stat(named), options)
    return io.reader(named)
  }

  redirected = io.open_stdin() else {
    // This is a pipe, or a file that's partly read or is open for writing too. A terminal is left
    // out, since it can safely be both the input and the output.
    if options.out is not none
        and io.stat("/dev/stdin") is some(source)
        and source.kind is not :char_device {
      refuse_to_overwrite(source, options)
    }

    return io.stdin()
  }

  refuse_to_overwrite(redirected.stat(), options)
  redirected.into_reader()
}

// A CR alone ends a line too, or the rows around it would be counted as one minute.
fn each_line<E>(take input: io.Reader, handle: fn([u8]) fails E) {
  input.each_line(lines => {
    for line in lines.split('\r') { handle(line) }
  })
}

fn read_survey(file: cli.FileOrDash, spacing: Spacing, options: Options) -> Survey {
  var started: Survey? = none, line_number = 0
  each_line(open_input(file.path(), options), line => {
    line_number += 1
    for row in headers.rows_in(line) {
      if row.trim().is_empty() { continue }

      if edit started is some(so_far) {
        so_far.add_row_or_header(line_number, row)
      } else {
        started = Survey.new(row, spacing, options.levels)
      }
    }
  }) catch HeaderProblem(problem) {
    fail BadInput { message: "{file.text()}: line {line_number}: {problem.message}" }
  }

  started else fail BadInput { message: "{file.text()}: there's no header row" }
}

fn read_floor(options: Options) -> Floor {
  file = options.floor else return Floor.unknown()
  noise_floor.parse(io.read_text(file.path())) catch BadFloor(bad) {
    fail BadInput { message: "{file.text()}: line {bad.line}: {bad.problem.message}" }
  }
}

// `summary` is for standard error, so that it can't end up in the output.
data Product { output: Text, summary: Text }

fn study_and_write(file: cli.FileOrDash, options: Options, write: fn(Study) -> Text) -> Product {
  floor = read_floor(options)
  measured = read_survey(file, options.spacing, options)
  rule = Rule { tide: options.tide_within, wind: options.wind_within, min_quiet: options.min_quiet }
  results =
    Study.new(measured, floor, Settings { spacing: options.spacing, rule, margin: options.margin })
  counts = tables.counts_line(results.groups, measured.ledger.repeated_rows)
  Product { output: write(results), summary: "{counts}\n{results.matching_line()}" }
}

fn list_exposure(file: cli.FileOrDash, own: ExposureOptions, options: Options) -> Product {
  floor = read_floor(options)
  measured = read_survey(file, :third, options)
  gains = bands.describe(measured.bands, :third).map(band => own.hearing.gain_in(band))
  factor = correction.factor_of(own.correction)
  noise = Noise {
    floor: Steady.new(floor.known_energies(measured.bands), gains, factor),
    regrouped: Steady.new(
      floor.regrouped_energies(measured.columns, measured.bands),
      gains,
      factor,
    ),
  }

  limit = own.limit.map(level => Limit { level, min_heard: own.min_heard })
  diary = days.diary_of(measured.ledger, gains, factor, own.day_starts)
  summary = tables.counts_line(measured.ledger.groups(), measured.ledger.repeated_rows)
  Product { output: tables.exposure_csv(diary, noise, limit), summary }
}

fn make(options: Options) -> Product {
  if options.floor is some(file) { refuse_to_overwrite(io.stat(file.path()), options) }

  // A named pipe may be gone once it has been read.
  may_hide_out = options.out is not none and has_untraceable_input(options)
  product = match options.command {
    :chart(file) => study_and_write(file, options, chart.svg)
    :bands(file) => study_and_write(file, options, results => tables.bands_csv(results.comparison))
    :minutes(file) => {
      ledger = read_survey(file, options.spacing, options).ledger
      summary = tables.counts_line(ledger.groups(), ledger.repeated_rows)
      Product { output: tables.minutes_csv(ledger), summary }
    }
    :exposure(file, own) => list_exposure(file, own, options)
    :sample => Product { output: sample.spectra_csv(), summary: "These spectra are made up" }
  }

  if may_hide_out and options.out is some(out) {
    refuse_to_overwrite_untraceable(out.path(), options)
  }

  product
}

fn main() -> u8 {
  options = cli.read<Options>("seanoise") catch e { return cli.report(e) }
  product = make(options) catch e {
    return match e {
      BadInput(bad) => io.report(1, "seanoise: {system.unquoted_line(bad.message)}")
      io.Error(reason) => io.report(2, "seanoise: {reason}")
    }
  }

  io.save_or_print(options.out?.path(), add => add(product.output)) catch e {
    return io.report(3, "seanoise: the output wasn't written: {e}")
  }

  io.print_error(product.summary)
  0
}
