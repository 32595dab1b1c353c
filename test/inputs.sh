#!/bin/bash
# However an input reaches the program, --out can't replace it, and can replace an earlier result.
set -eu

# Blank lines can make an input too large for a pipe to hold. Then a writer that's left unread is
# cut short, and bash puts a here-string in a deleted file.
padding() { head -c "$padding_bytes" /dev/zero | tr '\0' '\n'; }

make_inputs() {
  { echo 'time,activity,tide,wind,1,2'; padding; echo '2027-01-08T10:00Z,quiet,1,4,60,60'; } > spectra
  { echo 'frequency,level'; padding; printf '1,30\n2,30\n'; } > floor
  printf '2027-01-08T10:01Z,working,1,4,70,70\n' > more_rows
  tr 'a-z' 'n-za-m' < spectra > encoded
}

# Stands for a download, which starts after the program has.
download() { sleep 0.05; cat "$1"; }

# Each route runs the program with the arguments that it's given.
by_name() { "$PROGRAM" "$@" spectra --floor floor; }
redirected() { "$PROGRAM" "$@" - < spectra; }
piped() { cat spectra more_rows | "$PROGRAM" "$@" -; }
decoded() { tr 'a-z' 'n-za-m' < encoded | "$PROGRAM" "$@" -; }
piped_by_name() { cat spectra | "$PROGRAM" "$@" /dev/stdin; }
substituted() { "$PROGRAM" "$@" <(cat spectra); }
named_pipe() {
  mkfifo pipe
  { rm pipe; cat spectra; } > pipe &
  "$PROGRAM" "$@" pipe
}
here() { "$PROGRAM" "$@" - <<< "$(cat spectra)"; }
here_by_name() { "$PROGRAM" "$@" /dev/fd/3 3<<< "$(cat spectra)"; }
floor_piped() { cat floor | "$PROGRAM" "$@" spectra --floor /dev/stdin; }
floor_substituted() { "$PROGRAM" "$@" spectra --floor <(cat floor); }
floor_here() { "$PROGRAM" "$@" spectra --floor /dev/stdin <<< "$(cat floor)"; }

# These add an input to the file raw while the program runs.
saved() { download spectra | tee -a raw | "$PROGRAM" "$@" -; }
saved_substituted() { "$PROGRAM" "$@" <(download spectra | tee -a raw); }
floor_saved() { download floor | tee -a raw | "$PROGRAM" "$@" spectra --floor /dev/stdin; }
floor_saved_substituted() { "$PROGRAM" "$@" spectra --floor <(download floor | tee -a raw); }

fail() { echo "$route $command, with $padding_bytes blank lines: $1: $(cat err)"; exit 1; }

# Expects a run whose --out is this file to be refused, and to leave what the file expected holds.
expect_spared() {
  code=0
  "$route" "$command" --out "$1" 2> err || code=$?
  cmp -s expected "$1" || fail "$1 was replaced or cut short"
  [ "$code" = 1 ] || fail "the exit code was $code"
}

expect_saves() {
  "$route" "$command" > printed 2> err
  rm -f new
  : > empty
  { cat printed; echo stale; } > earlier
  for out in new empty earlier; do
    "$route" "$command" --out "$out" 2> err || fail "$out wasn't saved"
    cmp printed "$out"
  done
}

for padding_bytes in 0 200000; do
  make_inputs
  for command in chart bands minutes exposure; do
    for pair in by_name:spectra by_name:floor redirected:spectra piped:spectra piped:more_rows \
        decoded:encoded piped_by_name:spectra substituted:spectra named_pipe:spectra \
        here:spectra here_by_name:spectra floor_piped:floor floor_substituted:floor \
        floor_here:floor; do
      route=${pair%:*} input=${pair#*:}
      cp "$input" expected
      expect_spared "$input"
      expect_saves
    done

    for pair in saved:spectra saved_substituted:spectra floor_saved:floor \
        floor_saved_substituted:floor; do
      route=${pair%:*} input=${pair#*:}
      rm -f raw
      cp "$input" expected
      expect_spared raw
      expect_saves

      # An earlier result isn't just that any more, once an input has been added to it.
      cp printed raw
      cat printed "$input" > expected
      expect_spared raw
    done

    # A file that still has its name is known not to be any other.
    route=redirected
    echo notes > other
    redirected "$command" --out other 2> err || fail "other wasn't saved"
  done
done
