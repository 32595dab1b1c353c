# Notes

## Rules that must always hold
1. Levels are combined as energy, and never by adding or averaging decibels.
2. Regrouping into bands neither adds nor loses energy, and moves none to another pitch. When the columns are standard bands, none leaves its column's band.
3. Every minute is counted once, as working, quiet or rejected.
4. A band is never shaded, as louder or as louder at times, unless there are quiet minutes from a similar tide and wind to compare it with.
5. Weather isn't blamed on the work: a minute with no counterpart in similar conditions has no say in the comparison.
6. Where the instrument's own noise is given, it never gets either shading.
7. A run never overwrites its own input.
8. Unheard minutes are never taken for silence: no day is `under` unless enough was heard and it stays below the limit with its gaps filled.
9. Each minute counts on exactly one line of `exposure`, and with no weighting or correction the days' exposures add up to all the energy that was heard.
10. Where the instrument's noise is given, it alone never makes a day `over`.
11. A correction of 0 changes no answer, and no correction changes a count, or the `exposure` of a day with no working minute.
12. Raising the correction never lowers a day's `exposure` or `with_gaps`.
13. Emptying a row's tide or wind never lowers any day's `with_gaps`, and never turns a day into `under`.
14. On a day whose heard minutes are all working, a correction moves `exposure` and `floor` alike, apart from rounding.

## Other rules
- A line ends with LF, CR LF or CR, in any mix, and blank lines are skipped. A line is one row, even if it ends inside quotes.
- A header's name may begin with a letter of any alphabet, in UTF-8. A header with other names is found at the end of a row only if that row has all its cells, and ends in a number.
- A time with no offset is in UTC, and its seconds are ignored. A row whose time can't be read counts as one rejected minute.
- Rows for the same minute count once. If they differ in activity, conditions or band energies, or one is damaged, the minute is rejected.
- An activity other than `working` or `quiet`, in any case, rejects the minute. That's how to leave out a passing ship.
- One missing or impossible value rejects its whole minute, so that fill values such as -999 are never used. A level has to be from -40 to 210 dB per hertz, a tide from -50 to 50 m, and a wind from 0 to 90 m/s.
- A row that isn't valid CSV is rejected, but can still fill the gaps if a stray quote or byte spoils just its time, tide or wind. Quotes then protect a comma only if they enclose its whole cell.
- The last row needs no line ending.
- Tide and wind are read to three decimal places, and a difference that equals the tolerance is similar. The tolerance for a light wind isn't rounded.
- A spectrum has two or more rising frequencies, from 0 to 1 MHz, which are read to the millihertz. They needn't be evenly spaced.
- A column's energy is spread evenly across it, even if it's a standard octave. So bands that are narrower than a column show no more detail than it has.
- The first and last bands keep whatever lies outside the whole ones, and are drawn at least 4 pixels wide, past the axis's end if need be. A column that reaches 0 Hz stays in one piece, in a band that's drawn one octave wide.
- A percentile is always a level that was measured, and an even split takes the lower one, as does a split within a millionth of even. Levels are rounded to 0.01 dB before they're compared.
- The floor runs straight between its points on a logarithmic axis. A band that it doesn't wholly cover has no floor drawn or listed, but to get either shading it still has to be 3 dB clear of the noise in the part that's covered. The rest isn't guessed.
- The bars show the median's rise, so only a `louder` band's is colored.
- The headline's two figures may come from different bands. The 95th percentile's is given even if it's zero or negative, as it can be where only the median rose.
- A file that's redirected to standard input is an input, so `--out` can't name it. Any file could be behind a pipe, a here-string or a deleted file. So if an input comes that way, `--out` replaces only an empty file, or one that begins as a chart or one of the tables does and holds no input's header. That's judged once the inputs have ended, so `minutes` and `sample` then read a piped floor too, though they don't use it.
- `exposure` compares a minute's repeated rows in third-octaves, whatever `--bands` says. So it rejects a minute whose rows agree only in octaves.
- `--limit` has at most two decimal places. Unlike `--margin`, it may be zero or negative, as a weighted level can be.
- A day that starts before the year 0 is named -0001-12-31.
