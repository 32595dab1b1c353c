// The command line, and what each command reads, makes and saves.
import cli
import io
import system
import time
import ./assessment { Assessment, Terms }
import ./bands { Spacing }
import ./chart
import ./comparison { Margin }
import ./correction { Correction }
import ./energy { Decibels }
import ./hearing { Hearing }
import ./inputs { BadInput }
import ./matching { MinQuiet, Rule, Tolerance }
import ./out_guard
import ./permit { Limit, MinHeard }
import ./sample
import ./study { Settings, Study }
import ./survey { LevelUnit, Survey }
import ./tables

// Shows which pitches construction work raises above the sea's background. SPECTRA is a CSV file,
// or - for standard input, with the columns time,activity,tide,wind and then one for each
// frequency.
data Options {
  out: cli.File?,  // save to this file, and don't print
  floor: cli.File?,  // the instrument's own noise, as CSV with the columns frequency,level
  levels: LevelUnit = :density,  // whether a level is per hertz, or its column's total
  spacing: Spacing = :third,  // third-octave or octave bands
  tide_within: Tolerance = 0.25,  // how far apart similar tides may be, in metres
  wind_within: Tolerance = 1,  // how far apart similar winds may be, in m/s (less below 5 m/s)
  min_quiet: MinQuiet = 3,  // how many similar quiet minutes a working minute needs
  margin: Margin = 3,  // the smallest rise that counts as louder, in dB
  command: Command,
}

type Command =
  | chart(spectra: cli.FileOrDash)  // draw the chart, as SVG
  | bands(spectra: cli.FileOrDash)  // list each band's levels and verdict, as CSV
  | minutes(spectra: cli.FileOrDash)  // list how each minute was counted, as CSV
  | exposure(spectra: cli.FileOrDash, ExposureOptions)  // list each day's sound exposure, as CSV
  | sample  // make up three days of spectra, to try the other commands on

// Only `exposure` takes these options.
data ExposureOptions {
  hearing: Hearing = :unweighted,  // weight for baleen whales, dolphins, porpoises or seals
  correction: Correction = 0,      // what to add to each working minute's exposure, in dB
  day_starts: time.Hour = 0,       // the UTC hour at which a day starts
  limit: Decibels?,                // the exposure that a day has to stay below, in dB re 1 µPa²·s
  min_heard: MinHeard = 1296,      // how many heard minutes a day needs to be under the limit
}

Options is cli.Cli {
  out as "-o --out FILE", levels as "--levels", spacing as "--bands", command as "COMMAND"
}

ExposureOptions is cli.Cli { hearing as "--hearing" }

fn read_survey(file: cli.FileOrDash, spacing: Spacing, options: Options) -> Survey {
  input = out_guard.open_spectra(file.path(), options.out?.path())
  inputs.read_survey(input, file.text(), spacing, options.levels)
}

// `summary` is for standard error, so that it can't end up in the output.
data Product { output: Text, summary: Text }

fn study_and_write(file: cli.FileOrDash, options: Options, write: fn(Study) -> Text) -> Product {
  floor = inputs.read_floor(options.floor)
  measured = read_survey(file, options.spacing, options)
  rule = Rule { tide: options.tide_within, wind: options.wind_within, min_quiet: options.min_quiet }
  results =
    Study.new(measured, floor, Settings { spacing: options.spacing, rule, margin: options.margin })
  counts = tables.counts_line(results.groups, measured.ledger.repeated_rows)
  Product { output: write(results), summary: "{counts}\n{results.matching_line()}" }
}

fn list_exposure(file: cli.FileOrDash, own: ExposureOptions, options: Options) -> Product {
  floor = inputs.read_floor(options.floor)
  measured = read_survey(file, :third, options)
  limit = own.limit.map(level => Limit { level, min_heard: own.min_heard })
  terms = Terms {
    hearing: own.hearing,
    correction: own.correction,
    day_starts: own.day_starts,
    limit,
  }

  results = Assessment.new(measured, floor, terms)
  summary = tables.counts_line(measured.ledger.groups(), measured.ledger.repeated_rows)
  Product { output: tables.exposure_csv(results), summary }
}

fn make(options: Options) -> Product {
  match options.command {
    :chart(file) => study_and_write(file, options, chart.svg)
    :bands(file) => study_and_write(file, options, results => tables.bands_csv(results.comparison))
    :minutes(file) => {
      ledger = read_survey(file, options.spacing, options).ledger
      summary = tables.counts_line(ledger.groups(), ledger.repeated_rows)
      Product { output: tables.minutes_csv(ledger), summary }
    }
    :exposure(file, own) => list_exposure(file, own, options)
    :sample => Product { output: sample.spectra_csv(), summary: "These spectra are made up" }
  }
}

// Fails if saving the product could replace an input.
fn make_guarded(options: Options) -> Product {
  spectra: Path? = match options.command {
    :chart(file) | :bands(file) | :minutes(file) | :exposure(file, _) =>
      file.path() else "/dev/stdin"
    :sample => none
  }

  files = out_guard.Files {
    out: options.out?.path(),
    spectra,
    floor: options.floor?.path(),
    is_floor_used: options.command is not :minutes(_) | :sample,
  }

  out_guard.around(files, () => make(options))
}

fn main() -> u8 {
  options = cli.read<Options>("seanoise") catch e { return cli.report(e) }
  product = make_guarded(options) catch e {
    return match e {
      BadInput(bad) => io.report(1, "seanoise: {system.unquoted_line(bad.message)}")
      io.Error(reason) => io.report(2, "seanoise: {reason}")
    }
  }

  io.save_or_print(options.out?.path(), add => add(product.output)) catch e {
    return io.report(3, "seanoise: the output wasn't written: {e}")
  }

  io.print_error(product.summary)
  0
}
