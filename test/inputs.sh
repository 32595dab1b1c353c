#!/bin/bash
# However an input reaches the program, --out can't replace it, and can replace an earlier result.
set -eu

printf 'time,activity,tide,wind,1,2\n2027-01-08T10:00Z,quiet,1,4,60,60\n' > spectra
printf '2027-01-08T10:01Z,working,1,4,70,70\n' > more_rows
printf 'frequency,level\n1,30\n2,30\n' > floor
tr 'a-z' 'n-za-m' < spectra > encoded

# Each route runs the program with the arguments that it's given.
by_name() { "$PROGRAM" "$@" spectra --floor floor; }
redirected() { "$PROGRAM" "$@" - < spectra; }
piped() { cat spectra more_rows | "$PROGRAM" "$@" -; }
decoded() { tr 'a-z' 'n-za-m' < encoded | "$PROGRAM" "$@" -; }
piped_by_name() { cat spectra | "$PROGRAM" "$@" /dev/stdin; }
substituted() { "$PROGRAM" "$@" <(cat spectra); }
floor_piped() { cat floor | "$PROGRAM" "$@" spectra --floor /dev/stdin; }
floor_substituted() { "$PROGRAM" "$@" spectra --floor <(cat floor); }

fail() { echo "$route $command: $1: $(cat err)"; exit 1; }

for pair in by_name:spectra by_name:floor redirected:spectra piped:spectra piped:more_rows \
    decoded:encoded piped_by_name:spectra substituted:spectra floor_piped:floor \
    floor_substituted:floor; do
  route=${pair%:*} input=${pair#*:}
  for command in chart bands minutes exposure; do
    cp "$input" before
    code=0
    "$route" "$command" --out "$input" 2> err || code=$?
    cmp -s before "$input" || fail "$input was replaced"
    [ "$code" = 1 ] || fail "the exit code was $code"

    "$route" "$command" > printed 2> err
    rm -f new
    : > empty
    { cat printed; echo stale; } > earlier
    for out in new empty earlier; do
      "$route" "$command" --out "$out" 2> err || fail "$out wasn't saved"
      cmp printed "$out"
    done
  done
done
