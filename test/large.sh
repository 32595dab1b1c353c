#!/bin/sh
# Runs a survey of real size through each command: two weeks of minutes, at every hertz up to 1 kHz.
set -eu

# Every fourth minute is working, and is 20 dB louder from 100 to 199 Hz. One in 1,000 is cut short.
awk 'BEGIN {
  printf "time,activity,tide,wind"
  for (hz = 0; hz <= 1000; hz++) {
    printf ",%d", hz
    quiet = quiet ",60"
    working = working (hz >= 100 && hz < 200 ? ",80" : ",60")
  }
  print ""
  for (m = 0; m < 20160; m++) {
    printf "2027-01-%02dT%02d:%02dZ,", 1 + int(m / 1440), int(m / 60) % 24, m % 60
    printf "%s,%.2f,%d", m % 4 ? "quiet" : "working", 2 * sin(m / 118), int(m / 200) % 15
    print m % 1000 == 1 ? ",60" : m % 4 ? quiet : working
  }
}' > spectra.csv

"$PROGRAM" minutes spectra.csv > minutes.csv 2> err
grep -qx '20,160 minutes: 5,040 working, 15,099 quiet, 21 rejected' err
test "$(wc -l < minutes.csv)" -eq 20161

# The bands hold the energy that went in, to within the 0.005 dB to which they're printed. The
# column at 0 Hz is half as wide as the others.
"$PROGRAM" bands spectra.csv > bands.csv 2> err
awk -F, '
  function is_near(a, b) { return a / b > 0.9988 && a / b < 1.0012 }
  NR > 1 { quiet += 10 ^ ($6 / 10); working += 10 ^ ($10 / 10) }
  END { exit !(is_near(quiet, 1000.5e6) && is_near(working, 900.5e6 + 100e8)) }
' bands.csv
test "$(grep -c ',louder$' bands.csv)" -eq 4

# So do the days.
"$PROGRAM" exposure spectra.csv --limit 140 > days.csv 2> err
awk -F, '
  NR > 1 { ratio += 10 ^ ($7 / 10) / 60 / (15099 * 1000.5e6 + 5040 * (900.5e6 + 100e8)) }
  END { exit !(NR == 15 && ratio > 0.9988 && ratio < 1.0012) }
' days.csv
grep -qx '2027-01-14,360,1078,2,0,143.72,144.77,144.79,,over,2027-01-14T07:57:00Z' days.csv

# A correction of 10 dB counts the working minutes ten times over, and the quiet ones once.
"$PROGRAM" exposure spectra.csv --correction 10 > corrected.csv 2> err
awk -F, '
  NR > 1 { ratio += 10 ^ ($7 / 10) / 60 / (15099 * 1000.5e6 + 50400 * (900.5e6 + 100e8)) }
  END { exit !(NR == 15 && ratio > 0.9988 && ratio < 1.0012) }
' corrected.csv

# With no wind at all, every minute is rejected, and each day is filled with the loudest row.
awk -F, -v OFS=, 'NR > 1 { $4 = "" } 1' spectra.csv | "$PROGRAM" exposure - > unheard.csv 2> err
test "$(grep -c ',0,0,1440,0,,,149.74,,,$' unheard.csv)" -eq 14

"$PROGRAM" chart spectra.csv > chart.svg 2> err
grep -q '>Construction work raised 89.1 Hz to 224 Hz,<' chart.svg
grep -q '>by up to 20 dB at the median and 20 dB at the 95th percentile<' chart.svg
