# seanoise

seanoise shows which pitches construction work raises above the sea's ordinary background. It's for a survey team that has a hydrophone spectrum for each minute, and knows when the work was going on.

It regroups the spectra into third-octave bands, matches working minutes with quiet ones at a similar tide and wind, and draws both in an SVG chart. It can also report each day's sound exposure against a permit's limit.

## Make a chart
Run these commands in the project's folder. The first builds the program as tmp/main, the second makes up three days of spectra, and the third draws them.

    stet build
    tmp/main sample --out tmp/spectra.csv
    tmp/main chart tmp/spectra.csv --floor examples/floor.csv --out tmp/chart.svg

The last command prints these counts to standard error:

    4,320 minutes: 1,177 working, 3,058 quiet, 85 rejected
    1,017 of 1,177 working minutes matched with 2,231 quiet minutes

Open tmp/chart.svg in a browser. Its headline says that construction work raised 35.5 Hz to 7.08 kHz. The curves show the 5th, 50th and 95th percentiles of the working and the quiet minutes. Bands that the work made louder are shaded, those that it made louder at times are hatched, and the instrument's noise floor is gray.

To chart your own survey, write it as CSV with a row for each minute. The activity is `working` or `quiet`, the tide is in metres, and the wind is in m/s. Each later column is headed by its frequency in hertz, and holds levels in dB re 1 µPa²/Hz.

    time,activity,tide,wind,100,200,300
    2027-01-08T10:00Z,quiet,1.20,4.5,71.2,69.0,66.4
    2027-01-08T10:01Z,working,1.21,4.7,98.3,101.5,97.0

The floor is the instrument's own noise, and you can leave it out. It's CSV too, with the columns `frequency,level`, and its levels are always in dB re 1 µPa²/Hz. A few points from a data sheet will do, as in examples/floor.csv.

Before you rely on a result, read [what's proved](#whats-proved-and-whats-tested) and the [limits](#limits).

## Commands and options
Three more commands print CSV. `bands` lists the chart's numbers, along with each band's energy average. `minutes` lists how each minute was counted, and why any was rejected. `exposure` lists each day's sound energy, and has [options of its own](#daily-exposure).

    tmp/main bands tmp/spectra.csv --floor examples/floor.csv
    tmp/main minutes tmp/spectra.csv
    tmp/main exposure tmp/spectra.csv --floor examples/floor.csv --hearing lf --limit 170

To read the spectra from standard input, write `-` in place of their file.

| Option | Default | Meaning |
|-|-|-|
| `--out FILE` | print | Where to save the output |
| `--floor FILE` | unknown | The instrument's own noise |
| `--levels total` | `density` | Each level is its whole column's, in dB re 1 µPa² |
| `--bands octave` | `third` | The width of the bands (IEC 61260, base ten) |
| `--tide-within` | 0.25 | How far apart similar tides may be, in metres |
| `--wind-within` | 1 | How far apart similar winds may be, in m/s, if the lighter is 5 m/s or more |
| `--min-quiet` | 3 | How many similar quiet minutes a working minute needs |
| `--margin` | 3 | The smallest rise of the median, or of the 95th percentile, that counts as louder, in dB |

The exit code is 1 for a header or a floor that can't be used, or an `--out` that may be an input. It's 2 for a wrong option or a file that can't be read, and 3 if the output can't be written. Rejected minutes don't fail a run.

If an input comes by a pipe or a here-string, `--out` has to be a new file, an empty one or an earlier result when that input ends. So a copy that `tee` saves is safe.

## How it reads the spectra
If there are three or more frequencies, and they're successive standard third-octave centers or successive standard octave centers, each column is exactly that band. Each may be up to 2% from its exact center, so 31.5, 125 and 160 count. Otherwise every column reaches halfway to its neighbors.

Files can be joined, as in `cat day*.csv | tmp/main chart -`. Their headers have to have the same names and frequencies, or the run is refused. Wrong names refuse it whatever the frequencies. A later line is a header in either of these cases, even if it runs on from a whole row before it:
- Two of the names `time`, `activity`, `tide` and `wind` are among its cells. A quoted remark in the activity cell, such as `"standby, wind, tide"`, doesn't count, and only rejects its minute.
- Its first four cells each begin with a letter, none of them is `working` or `quiet`, and the rest are two or more rising frequencies.

## How it compares
Each working minute has one vote, which it splits among the quiet minutes like it. Weighted by those votes, the quiet curves have the same mix of weather as the work, so a windy working day isn't mistaken for noise. A working minute with too few counterparts is still counted, but is left out of the curves. Each band then gets a verdict:

| Verdict | Meaning |
|-|-|
| `louder` | The working median is at least the margin above the quiet one, and 3 dB clear of the noise floor. These are shaded with a plain color. |
| `louder_at_times` | It isn't `louder`, but the working 95th percentile is at least the margin above the quiet one, and 3 dB clear of the noise floor. At least 20 working and 20 quiet minutes have to be matched. That makes it harder for one loud minute to decide, though [it still can](#limits-of-the-comparison). These are hatched. |
| `not_louder` | It's neither. |
| `at_floor` | It's neither, and the working median isn't 3 dB clear of the noise floor, so there's no telling. |
| `not_compared` | No working minute was matched. The curves then show all working and quiet minutes. |

The sea's noise climbs fastest in light winds. So if the lighter of two winds is under 5 m/s, `--wind-within` is multiplied by that wind divided by 5 m/s, counting a wind under 1 m/s as 1. By default that allows 0.4 m/s at 2 m/s, and 0.2 m/s in a flat calm.

The headline's pitches cover both kinds of louder band. It gives the largest rise of the 95th percentile among them, and of the median among those that are `louder`. The `rise` in `bands` is always the median's.

If some working minutes are matched, but fewer than half, the headline begins as in "Only 1 of 51 working minutes could be compared". The verdicts are then about just those minutes.

## Daily exposure
`exposure` lists each day that has a row, in date order. It counts the day's `working`, `quiet` and `rejected` minutes, and those that are `missing` because they have no row. Rows whose time can't be read share a last line.

These options go after the word `exposure`, and no other command takes them.

| Option | Default | Meaning |
|-|-|-|
| `--hearing` | `none` | Whose hearing to weight for: `lf`, `hf`, `vhf` or `pcw` |
| `--correction` | 0 | How much louder the work is at the permit's distance than at the hydrophone, from -40 to 40 dB, with at most two decimal places |
| `--day-starts` | 0 | The UTC hour at which a day starts, from 0 to 23. A day is named by its starting date |
| `--limit` | no verdicts | The level that a day has to stay below, in dB re 1 µPa²·s |
| `--min-heard` | 1296 | How many heard minutes a day needs to be `under`, from 1 to 1440 |

Every working or quiet minute is heard, matched or not. Its exposure is the sum of its weighted third-octave energies, whatever `--bands` says, times 60 seconds. The levels are in dB re 1 µPa²·s, and each is rounded to 0.01 dB before it's compared. A cell with nothing to add up is empty.

A permit sets its limit at a distance from the work, often 750 m, and the hydrophone is rarely just there. If it's at 1,200 m, a loss of 15 dB for each tenfold distance makes 15 × log₁₀(1200 / 750) = 3.06 dB:

    tmp/main exposure tmp/spectra.csv --correction 3.06 --limit 170

That multiplies the whole of each working minute's exposure, after weighting, by 10^(3.06/10). Quiet minutes aren't corrected, since the sea is no louder nearer the work. The verdicts and `reached` go by the corrected levels, and the counts don't change.

| Level | What it adds up |
|-|-|
| `working_exposure` | The day's working minutes |
| `exposure` | Its heard minutes |
| `with_gaps` | Those, and for each rejected or missing minute the whole input's loudest row, after weighting and correcting, which may be a quiet one |
| `floor` | The instrument's noise over the heard minutes, weighted alike, in as much of each band as `--floor` covers. It's corrected in the working minutes, and not in the quiet ones |

The loudest row is any that says `working` or `quiet`, has the right number of cells, and has only possible levels. It counts even if its time, tide or wind can't be used, or it disagrees with another row, so a failed wind gauge can't hide loud work. Its own minute stays rejected, and adds nothing to `exposure`.

| Verdict | Meaning |
|-|-|
| `over` | `exposure` is at least the limit, and at least 3 dB above any `floor`. `reached` is the earliest minute by whose end it was at least the limit. |
| `at_floor` | It's at least the limit, but not that far above `floor`. |
| `under` | `with_gaps` is below the limit, and at least `--min-heard` minutes were heard. |
| `unsure` | Any other day. |

No verdict changes the exit code. Very wide columns can spread the instrument's noise to pitches that have more weight. If that alone would lift it 3 dB above `floor`, a day has to be 3 dB above the lifted level to be `over`. The lifted noise is corrected as `floor` is.

Weighting multiplies a band's energy by the factor below. Here f is the geometric mean of the band's edges, or half its upper edge if it starts at 0 Hz.

    10^(C/10) × x^a / ((1 + x)^a × (1 + y)²), where x = (f/f1)² and y = (f/f2)²

| `--hearing` | a | f1 | f2 | C |
|-|-|-|-|-|
| `lf` (baleen whales) | 1 | 200 Hz | 19 kHz | 0.13 |
| `hf` (dolphins) | 1.6 | 8.8 kHz | 110 kHz | 1.20 |
| `vhf` (porpoises) | 1.8 | 12 kHz | 140 kHz | 1.36 |
| `pcw` (seals) | 1 | 1.9 kHz | 30 kHz | 0.75 |

## What's proved, and what's tested
The compiler proves the rules below for every input, and they hold in every run that finishes. Each proof is about one step, and takes what it's given as right. So these jobs, which feed the steps or use their answers, are only tested:
- Reading the input: splitting it into rows, telling which are headers, reading times and cells, and telling whether a row is damaged.
- Placing the edges of the columns and bands, and telling whether the columns are standard bands.
- Converting between decibels and energy, which rounds. That includes the hearing weights, and the factor that `--correction` multiplies by.
- Working out the instrument's noise, in a band or over a day, and so that a correction moves `floor` as it does `exposure`.
- Passing the options, and each step's results, on to the next step.
- The tables, the drawing and its shading, and the headline, including that it fits the page in Helvetica or Arial.
- That a run doesn't crash, and that `--out` never replaces an input.

Proved of the bands and the counts:
- Regrouping adds and loses no energy, and each band gets exactly the energy between its edges.
- Each row that isn't taken for a header is recorded, as a new minute or as a repeat of one. Each minute is then counted once, as working, quiet or rejected.

Proved of the comparison:
- A working minute is matched exactly if at least `--min-quiet` quiet minutes have a similar tide and wind. A quiet minute is matched exactly if it's similar to a matched working one. The counts of matched minutes are right.
- Each matched working minute has one vote, and splits it evenly among its quiet minutes. Rounding adds less than a millionth to a vote that's split among up to half a year of minutes. Unmatched minutes have no say, unless none is matched, and then all count equally.
- A band's percentiles and average come from its energy in each minute, weighted by those votes. A percentile is the lowest level that has its share of the votes, less a millionth, at or below it. The average is that of the energy.
- A band has a `rise` exactly if some working minute is matched. The medians and 95th percentiles that are compared were all measured in matched minutes.
- A band is `louder` or `louder_at_times` exactly as the table of verdicts says, going by as much of the floor as is known in the band. Which of the other three verdicts it gets is only tested.
- A band is never `louder` or `louder_at_times` without quiet minutes from similar conditions. Where its floor is known, some matched work also has to be 3 dB above that.
- The bands that are picked for each shading are exactly those with its verdict.

Proved of `exposure`:
- The days are in date order, and every minute is on exactly one line.
- Each day counts and adds up exactly the minutes that start in it, with the working ones corrected and the quiet ones left alone. Its `missing` count is only tested.
- With no weighting or correction, the days add up to exactly the energy that was heard. A rejected minute adds nothing, even if its levels could be read.
- `with_gaps` fills each of a day's 1,440 minutes that wasn't heard with the loudest of the heard minutes and of the rejected rows that were kept, after weighting and correcting. A rejected row is always kept if its activity and levels were read. Reading them is only tested.
- A correction changes no day's working, quiet or rejected count, nor the `exposure` of a day with no working minute.
- A larger correction never lowers a day's `exposure` or `with_gaps`. For `with_gaps` that rests on a day having at most 1,440 heard minutes, which is only tested.
- A day is `under` exactly if enough minutes were heard, and both its `exposure` and its `with_gaps` are below the limit.
- A day is `over` or `at_floor` exactly as [Daily exposure](#daily-exposure) says. The time in `reached` is only tested.
- A day that has a `floor` is never `over` if it's less than 3 dB above that, or no louder than the given noise alone would make it. With very wide columns, that [promises no margin](#limits-of-the-noise-floor).

To test the steps together, generated surveys are run through the whole command and compared with a plain model, src/model.tests. That covers every cell of `bands`, the counts, the headline's decibels, and where the chart's shading, hatching, curves, floor and bars lie, and every cell of `exposure`, whose surveys have damaged rows too. Those surveys have up to 60 rows, one set of frequencies and a flat floor. Generated frequencies, runs of standard bands and sloping floors are compared with plain sums in tests of their own.

## Limits
### Limits of the comparison
- **One minute can decide a shading** where the work spans two kinds of weather, or where a few quiet minutes carry many votes. Silent work can then be shaded by chance, and neither the counts nor the chart shows that.
- **As few as 20 minutes can hatch silent work by chance,** since their 95th percentile is the second loudest. In a made-up sea whose level has a standard deviation of 3.5 dB, silent work was hatched in 76 of 1,000 trials with 20 minutes of each kind, and in 1 with 100.
- **Work that's loud in 5% of the minutes or fewer isn't shaded,** however loud it is. The working average in `bands` may still show it.
- **A similar tide is a similar height, so flood and ebb aren't told apart.** If the current's noise differs between them, it can be mistaken for the work's. Where that matters, put a signed current in the tide column instead.
- **One odd column stops the rest from being standard bands,** with no warning. With the columns 80, 100, 125 and 200, a rise at 100 Hz alone can shade the next band too.

### Limits of the noise floor
- **The noise isn't guessed where the floor doesn't reach,** so give one that covers all the measured pitches. A floor at just the header's frequencies doesn't cover the end columns, which reach further. Nothing warns of that, and a day of just the instrument's noise can then be `over`.
- **The legend can say "Noise floor unknown" though the floor decides a verdict.** A floor is drawn only in the bands that it wholly covers, but it counts in those that it partly covers too.
- **With a small `--margin`, octave columns can get the instrument's noise shaded,** since each is spread evenly over three bands. `--bands octave` avoids that.
- **Very wide columns can use up a day's margin over the noise.** They can lift the noise 2.99 dB above `floor`, so a day that's only 0.01 dB louder than that noise can be `over`, and a real instrument's noise varies by more.
- **Where the quiet curve lies on the floor, the true rise is larger,** since the sea is quieter than the instrument can show.

### Limits of the daily exposure
- **A day with no row has no line.** So a search for `over` and `unsure` won't find a day on which the recorder was dead.
- **The levels are the hydrophone's, apart from `--correction`, and over the measured pitches only.** An animal somewhere else, or one that hears other pitches, may get more.
- **One correction serves every pitch and every day,** though the real loss with distance varies with both.
- **A gap may have been louder than any row,** as when a hammer overloads the recorder. So `with_gaps` is an estimate, and not an upper bound.
- **Work that spans a day's start is split** between two days, and each may be `under` though the whole job wouldn't be.

### Limits of the files
- **A dropout that's written as 0 is taken for a measurement.** Leave its cells empty, or write -999, to have its minute rejected.
- **A damaged row that looks just like a header refuses the run.** `NaT,ship,NaN,NaN,70,71,72` is one, even if its activity is quoted. The message names its line, so that you can remove it.
- **A later header that fits neither [rule](#how-it-reads-the-spectra) goes unnoticed.** It counts as one rejected minute, and the rows below it are read at the first file's pitches.
- Two rows with no line ending between them count as one rejected minute, and a file that's cut off inside its last number isn't seen to be damaged.
- A leap second, such as 23:59:60, counts in the next minute.
- A line of only a space in the floor fails the run.
- `--out` can't see an input in a file that another program only fills after that input has ended. Nothing stops the shell's own redirection, such as `>`, from writing onto an input.

### Limits of speed
- Reading 5,000 spectra of 24,000 frequencies takes about 10 seconds.
- Matching takes time in proportion to the working minutes times the quiet ones. That's about a second for a month, and half a minute for half a year.
- `exposure` takes about 10 seconds and 1.7 GB for two years of minutes in 41 bands.
- `exposure` is slow with a floor as fine as the spectra. That takes about a second at 24,000 frequencies, and two minutes at 256,000. A floor of a few points avoids it.

## Changing the program
NOTES.md has the rules that must always hold. Check a change with `stet prove --thorough`, and then `stet test --thorough --scripts`.

src/main.stet has the commands. They read their files through src/inputs.stet, and src/out_guard.stet keeps `--out` off those. src/study.stet leads to the code behind `chart` and `bands`, and src/assessment.stet to the code behind `exposure`.

A module's own tests are beside it. Those in src/commands/ run whole commands, with a file for each subject, and the scripts in test/ run the built program. The spec functions and src/model.tests repeat the rules on purpose, so keep them apart from the code that they check.
