#!/bin/sh
# Tests the output and exit codes of the built program, $PROGRAM. It runs in an empty folder.
set -eu

# Runs a command, saves what it prints in the files out and err, and checks its exit code.
expect_exit() {
  expected_code=$1
  shift
  code=0
  "$@" > out 2> err || code=$?
  if [ "$code" != "$expected_code" ]; then
    echo "$*: expected exit code $expected_code, but got $code: $(cat err)"
    exit 1
  fi
}

expect_text() {
  grep -qF -- "$2" "$1" || { echo "expected '$2' in $1, but got: $(cat "$1")"; exit 1; }
}

printf 'time,activity,tide,wind,1,2\n2027-01-08T10:00Z,quiet,1,4,60,60\n' > in
expect_exit 0 "$PROGRAM" minutes in --out saved
expect_text saved '2,2027-01-08T10:00:00Z,quiet,'

expect_exit 0 "$PROGRAM" minutes - < in
diff saved out
cat in | "$PROGRAM" minutes /dev/stdin --out /dev/stdout 2> err | diff saved -

ln -s in link
expect_exit 1 "$PROGRAM" minutes in --out link
expect_exit 1 "$PROGRAM" minutes - --out in < in
expect_exit 1 "$PROGRAM" minutes - --out in <> in
expect_text in 'time,activity'

# The shell reads past a title, and leaves the rest of the file to the program.
{ echo 'Station 4'; cat in; } > titled
{ read -r _title; expect_exit 1 "$PROGRAM" minutes - --out titled; } < titled
expect_text err '--out is one of the inputs'
expect_text titled 'Station 4'
{ read -r _title; expect_exit 0 "$PROGRAM" minutes - --out other; } < titled
diff saved other

cp in piped
cat piped | expect_exit 1 "$PROGRAM" bands - --out piped
cmp in piped

# The sample's hammer is loudest at 180 Hz, and can't be heard at 10 Hz or 16 kHz.
expect_exit 0 "$PROGRAM" sample --out sample.csv
expect_exit 0 "$PROGRAM" bands sample.csv
expect_text err '4,320 minutes: 1,177 working, 3,058 quiet, 85 rejected'
grep -q '^177.828,.*,louder$' out
grep -q '^11.22,.*,not_louder$' out
grep -q '^14125.375,.*,not_louder$' out

# The only copy of the spectra may be saved during the run, or be behind a large here-string.
"$PROGRAM" sample 2> sample_err | tee raw.csv | expect_exit 1 "$PROGRAM" chart - --out raw.csv
cmp sample.csv raw.csv
expect_exit 1 bash -c '"$PROGRAM" chart - --out raw.csv <<< "$(cat raw.csv)"'
cmp sample.csv raw.csv

expect_exit 0 "$PROGRAM" chart sample.csv
python3 -c 'import sys, xml.dom.minidom; xml.dom.minidom.parse(sys.stdin)' < out

expect_exit 2 "$PROGRAM" minutes missing
expect_text err 'no such file or folder'

expect_exit 0 "$PROGRAM" --help
expect_text out usage
