# Reviews

## 2027-01-08, of commit f9acf2e
Five bugs were seen in the built program, which wasn't changed.

### What was tried
- 400 random surveys with uneven columns, against a separate model written from README.md. Every percentile and average of `bands` that was compared agreed, as did the three exposures, under each hearing and with random corrections and day starts.
- Corrections against a floor, on days of noise alone and of clear work.
- Odd times, numbers and options, the ends of each range, and rows that resemble headers.
- Joined, repeated and cut-off files, byte order marks, and a 720 MB file whose lines end in CR.
- `--out` through links, pipes and redirection, a full disk, and the program piped into itself. No input was replaced.
- Up to 256,000 columns, a year of minutes, and the sample's chart in a browser.

### Bugs, worst first
Unless it's shown, the header is `time,activity,tide,wind,100,200,300`.

**1. A joined file whose header uses other names is read at the first file's pitches.** Give this to `exposure - --hearing vhf --limit 160 --min-heard 1`:

    time,activity,tide,wind,100,200,300
    2027-01-08T10:00Z,quiet,1,5,70,70,70
    2027-01-08T10:01Z,quiet,1,5,70,70,70
    2027-01-08T10:02Z,quiet,1,5,70,70,70
    timestamp,activity,tide_m,wind_ms,10000,20000,30000
    2027-01-09T10:00Z,working,1,5,120,70,70

- Right: exit 1. README.md says that joined headers "have to have the same frequencies, or the run is refused", and the second file is refused by itself.
- Seen: exit 0, and 2027-01-09 is `under` at 85.96 dB. At its own pitches it's `over`, at 172.28. `bands` calls 50 to 178 Hz `louder`, by up to 50 dB, for a sound at 10 kHz. The only sign is one rejected minute, whose "time can't be read".

**2. With a correction, the instrument's noise alone can make a day `over`.** The floor has the points `10,60` and `1000,60`. Each of a day's 1,440 minutes has the levels `60.1,60.1,60.1`. The first 1,380 are working, and the rest are quiet. Run `exposure --limit 130 --correction 3.06` with that floor.

- Right: `at_floor`, as it is with no correction. The day is within 0.1 dB of the instrument's noise, and rule 10 in NOTES.md says that this alone never makes a day `over`.
- Seen: `over`, reached at 04:28. So is a day with 159 working minutes at `--correction 10`, though one with 150 or 160 is `at_floor`.
- The noise needn't be above the floor. With random scatter of about 0.6 dB around a mean of exactly the floor, 1,400 working minutes a day and `--correction 3.06`, 12 of 30 days were `over`.
- NOTES.md names the thin margin at 2.9 dB, but says that rule 10 is kept. Larger corrections have it too, on days with a certain share of work.

**3. A remark in the activity cell can fail the whole run.** Put this row among good ones, and run `minutes` or `exposure`:

    2027-01-08T10:01Z,"standby, wind, tide",1,5,70,70,70

- Right: one rejected minute, and exit 0. NOTES.md says that any other activity rejects the minute, and README.md that rejected minutes don't fail a run.
- Seen: exit 1, no output, and "line 3: the header has to begin with time,activity,tide,wind". `"wind, tide"` fails too, while `"standby, wind, swell"` is rejected as it should be.

**4. `exposure` takes minutes if the floor is as fine as the spectra.** Use ten rows with a column for each hertz from 1 to 256,000, as a 512 kHz recorder gives, and a measured floor with a point at each of those frequencies.

- Right: about a second. `bands` takes 0.3 s on the same two files, and `exposure` takes 0.2 s with examples/floor.csv.
- Seen: 123 s. It takes 67 s for 192,000 columns, 16 s for 96,000, and 1.3 s for 24,000.

**5. A leap second is counted in the next day.** This one is minor. Give `minutes` a row at `2016-12-31T23:59:60Z`.

- Right: the minute 2016-12-31T23:59, since NOTES.md says that a time's seconds are ignored.
- Seen: 2017-01-01T00:00. If that minute has a row of its own with other levels, both are lost as "rows that disagree".

### For the owner to decide
Each of these follows a rule or a limit that's written down, and could still hurt a user.

- **A failed wind gauge can make a loud day `under`.** Take 1,320 quiet minutes at 70 dB, and 120 working ones at 140 dB whose wind cell is empty. With `--limit 170` the day is `under`, with a `with_gaps` of 144.14. With the wind filled in it's `over`, at 203.34. The levels are in the file, and exposure doesn't use the wind. Should readable levels in a rejected minute keep a day from being `under`?
- **Should `floor` be corrected?** This is the open question in NOTES.md, and it bears on bug 2. Over that bug's floor, with `--limit 130`, a day of work at 80 dB is 20 dB clear of the noise, but is `at_floor` with `--correction -18`. A day that's half work at 60 dB and half quiet at 70 is `over` with no correction, and `at_floor` with 10.
- **A floor at just the header's frequencies doesn't cover the measured pitches,** since the end columns reach further. With the floor `100,74`, `200,65` and `300,60`, a quiet day of exactly those levels is 4.15 dB above `floor`, and is `over` at `--limit 130`. Nothing warns that a floor falls short, even if it misses every column.
- **One loud quiet minute can take away the hatching,** though README.md says that "one loud minute never decides". At one tide, take 100 quiet minutes and 100 working ones, of which 20 are 30 dB louder. At another, take 3 quiet minutes and 20 ordinary working ones. Every band is `louder_at_times`. Raise one of those 3 quiet minutes by 30 dB, and every band is `not_louder`.
- **Octave columns can get the instrument's noise shaded, with a small margin.** Take the columns 1000, 2000 and 4000, and the floor `500,70` and `8000,30`. Three quiet minutes have `59.5,49.5,39.5`, and a working one has `60.5,50.5,40.5`, all within 1 dB of the floor. With `--margin 1`, the top third of each octave is `louder`, against rule 6. With `--bands octave`, all are `at_floor`.
- **One odd column makes all the standard ones leak.** With the columns 80, 100, 125 and 200, and `--levels total`, a rise of 40 dB at 100 Hz alone also shades the next band, by 23.54 dB. Nothing says that the columns weren't taken as standard bands.
- **A dropout that's written as 0 is taken for a measurement.** Three quiet minutes of zeros make ordinary work at 70 dB `louder` by 70 dB.
- **Matching a year takes two minutes,** if half of its minutes are working. That's in line with the times in README.md.

## 2027-01-08, a second review, of commit b35e6bf
Two more bugs were seen in the built program, which wasn't changed. The code is the same as above, so those five still stand.

### What was tried
- Silent work in made-up seas, with uneven numbers of minutes and two kinds of weather. In the sample's own sea, none of 141 silent shifts of 1 to 10 hours got either shading.
- 2,500 random runs at the ends of the ranges of frequency, level, floor and date, a fifth of them with damaged bytes. None crashed, and every chart was well-formed.
- Charts in a browser, with a band from 0 Hz, a sliver, a single band, falling levels, and long counts and footnotes.
- An `--out` that changes during the run, closed standard streams, and earlier results joined to the spectra.
- Floors with byte order marks and blank lines, repeated options, more forms of time, and the earlier tickets' rules.
- Levels with up to 25 decimal places, and two years of shuffled minutes. The times and memory were in line with README.md.

### Bugs, worst first
**1. `--out` can replace the piped spectra, if they're being saved during the run.** With no raw.csv yet, run this. `sample` stands for a download from the recorder.

    tmp/main sample | tee raw.csv | tmp/main chart - --out raw.csv

- Right: exit 1, and raw.csv keeps the spectra, as it does with `cat raw.csv |`. NOTES.md says that a run never overwrites its own input, and that with a piped input `--out` replaces only an empty file or an earlier result.
- Seen: exit 0 in 10 of 10 runs. raw.csv holds the chart, and the only copy of the spectra is gone. `bands`, `minutes` and `exposure` do the same.
- In bash 5.2, `chart - --out raw.csv <<< "$(cat raw.csv)"` also replaces the sample's spectra, though it's refused for a file of three lines.

**2. A line with only a space in the floor fails the run.** This one is minor. Make the floor with `printf 'frequency,level\n10,60\n1000,60\n \n'`.

- Right: the line is skipped, as it is in the spectra. NOTES.md says that blank lines are skipped.
- Seen: exit 1, and "line 4: a row has to have a frequency and a level".

### For the owner to decide
Each of these follows a rule that's written down, and could still hurt a user. The columns are 80, 100 and 125, with the same level in each, and the tide is the same throughout unless it's given.

- **With two kinds of weather, one loud minute can shade every band,** though README.md says that "one loud minute never decides" the hatching. Let calm minutes be 70 dB at 5 m/s, and windy ones 85 dB at 15 m/s, with 50 quiet minutes of each. Silent work in 30 calm minutes and 1 windy one is `not_louder`. Raise one calm working minute to 100 dB, and every band is `louder_at_times`, "by up to 15 dB". With 100 working minutes of each, that one minute makes every band `louder` by 15 dB. Those 15 dB are the wind's.
- **Silent work is often shaded by chance, and README.md warns only of hatching with 20 minutes.** Each line below is 1,000 trials in which the level has a standard deviation of 3.5 dB, as there. A few quiet minutes can carry nearly all the votes, and neither the count of matched minutes nor the chart shows it.

  | Minutes | `louder` | `louder_at_times` |
  |-|-|-|
  | 100 working and 100 quiet, all alike | 0 | 0 |
  | 100 working and 3 quiet, all alike | 83 | 0 |
  | 99 working and 3 quiet at one tide, 1 and 97 at another | 108 | 404 |
  | 90 working and 97 quiet in a calm, 10 and 3 in a gale that's 12 dB louder | 0 | 96 |
  | 200 working and 20 quiet in a calm, and as many in a gale that's 20 dB louder | 490 | 18 |
  | The same, but with 190 working in the calm and 210 in the gale | 104 | 5 |

- **Times that are a millisecond early can make a loud day `under`.** Take a day of quiet minutes at 70 dB, with the columns 100, 200 and 300, and an hour of work from 10:00 at 140 and 140.1 dB in turn. Write every other working time as 10:00:59.999, 10:02:59.999 and so on, as a time that was stored as a float can be. Each pair is rejected as "rows that disagree", and with `--limit 170` the day is `under`, with a `with_gaps` of 144.19. With exact times it's `over`, at 200.38. As with the failed wind gauge above, the loud levels are in the file.
- **The headline can say "No band is shown to be louder" of work that was 60 dB louder.** It does in each of these cases, with no "Only … could be compared":
  - 72 of 1,440 working minutes are loud. The working average in `bands` is 47 dB up, but the chart doesn't show it.
  - 450 of 1,000 are loud, and there are 19 quiet minutes. The verdict is `not_louder`, though there were too few to judge the 95th percentile.
  - 50 of 51 are loud, and have an empty wind cell. The line below counts 50 rejected, and says "1 of 1 working minute matched".
- **A day on which the recorder was dead has no line.** Give `exposure --limit 170` all of the 8th and the 10th, and nothing of the 9th. Every line is `under` with 0 missing, so a search for `over` or `unsure` finds nothing.
- **The legend can say "Noise floor unknown" while the floor decides the verdict.** Take the columns 800, 1000 and 1250, `--bands octave`, and the floor `900,60` and `1100,60`. With three quiet minutes at 40 dB and three working ones at 55, a rise of 15 dB is left unshaded, and only the bar's tooltip says why.
