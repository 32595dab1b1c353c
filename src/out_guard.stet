// Keeps --out from replacing an input. An input that's a file is compared with it before being
// read. A pipe could have been filled from any file, so then --out may replace only an earlier
// result.
import file_details
import io
import ./headers
import ./inputs { BadInput }
import ./noise_floor
import ./tables

// The files that a run names. Spectra that come from standard input are at /dev/stdin.
pub data Files { out: Path?, spectra: Path?, floor: Path?, is_floor_used: Bool }

// Returns what `make` does, unless saving that could replace an input. `make` has to open the
// spectra with `open_spectra`.
pub fn around<T, E>(files: Files, make: fn() -> T fails E) -> T {
  if files.floor is some(floor) { refuse_if_same(io.stat(floor), files.out) }

  out = files.out else return make()

  // This is asked first, since a named pipe may be gone once it has been read.
  could_be_out = is_untraceable(files.floor) or is_untraceable(files.spectra)
  made = make()
  if not could_be_out { return made }

  // `tee` may be saving an input to `out`, so that's judged only once every input has ended.
  if not files.is_floor_used and files.floor is some(floor) { drain_if_pipe(floor) }
  if not is_replaceable(out) {
    fail BadInput { message: "--out may be a piped input, as it isn't an earlier result" }
  }

  made
}

// Opens a file, or standard input if there's none, unless the output would replace it.
pub fn open_spectra(path: Path?, out: Path?) -> io.Reader {
  if path is some(named) {
    refuse_if_same(io.stat(named), out)
    return io.reader(named)
  }

  redirected = io.open_stdin() else {
    // This is a pipe, or a file that's partly read or is open for writing too. A terminal is left
    // out, since it can safely be both the input and the output.
    if out is not none
        and io.stat("/dev/stdin") is some(source)
        and source.kind is not :char_device {
      refuse_if_same(source, out)
    }

    return io.stdin()
  }

  refuse_if_same(redirected.stat(), out)
  redirected.into_reader()
}

fn refuse_if_same(input: io.Stat?, out: Path?) {
  (some(source), some(path)) = (input, out) else return
  if io.stat(path) is some(written) and source.is_same_file(written) {
    fail BadInput { message: "--out is one of the inputs" }
  }
}

// A pipe doesn't say which files it was filled from, and nor does a deleted file, which is how a
// shell passes a large here-string.
fn is_untraceable(input: Path?) -> Bool {
  path = input else return false
  source = file_details.metadata(path, follow: true) else return false
  source.kind is :pipe | :socket or (source.kind is :file and source.links == 0)
}

// Reads a pipe to its end, so that whatever is writing it finishes, and isn't cut short.
fn drain_if_pipe(input: Path) {
  if io.stat(input)?.kind == :pipe { _ = io.read(input) }
}

// Whether nothing but an earlier result would be lost.
fn is_replaceable(out: Path) -> Bool {
  written = io.stat(out) else return true
  written.kind is not :file or written.size == 0 or is_earlier_result(out)
}

// A result to which an input has been added, as by `tee -a`, doesn't count.
fn is_earlier_result(path: Path) -> Bool {
  var file = io.reader(path)
  openings = ["<svg ", tables.bands_header, tables.minutes_header, tables.exposure_header]
  for opening in openings { _ = file.fill(opening.size) }
  if not openings.any(opening => file.buffered().starts_with(opening)) { return false }

  var has_input = false
  inputs.each_line(file, line => {
    if headers.has_names(line) or noise_floor.has_names(line) { has_input = true }
  })

  not has_input
}
