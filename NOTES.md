# Notes

## Rules that must always hold
The limits in README.md give the known inputs on which one of these falls short.

1. Levels are combined as energy, and never by adding or averaging decibels.
2. No energy is added or lost. Regrouping moves none to another pitch, and none leaves its band if the columns are standard bands. With no weighting or correction, the days' exposures add up to all that was heard.
3. Every minute is counted once, as working, quiet or rejected, and on exactly one line of `exposure`.
4. Weather isn't blamed on the work. A minute with no counterpart at a similar tide and wind has no say in the comparison, and no band gets either shading without such quiet minutes to compare it with.
5. Where the instrument's own noise is given, it alone never gets either shading, and never makes a day `over`.
6. A run never overwrites its own input.
7. Unheard minutes are never taken for silence. No day is `under` unless enough was heard and it stays below the limit with its gaps filled. Emptying a row's tide or wind never lowers any day's `with_gaps`, and never turns a day into `under`.
8. A correction is for the work alone. It changes no count, nor the `exposure` of a day with no working minute. On a day whose heard minutes are all working, it moves `exposure` and `floor` alike, apart from rounding.
9. Raising the correction never lowers a day's `exposure` or `with_gaps`.

## Other rules
### Reading
- A line ends with LF, CR LF or CR, in any mix, and the last needs no ending. Blank lines are skipped. A line is one row, even if it ends inside quotes.
- A header's name may begin with a letter of any alphabet, in UTF-8. A header with other names is found at the end of a row only if that row has all its cells, and ends in a number.
- A spectrum has two or more rising frequencies, from 0 to 1 MHz, which are read to the millihertz. They needn't be evenly spaced.
- A time with no offset is in UTC, and its seconds are ignored. A row whose time can't be read counts as one rejected minute.
- The activity may be in upper or lower case. Any but `working` or `quiet` rejects the minute, which is how to leave out a passing ship.
- One missing or impossible value rejects its whole minute. A level has to be from -40 to 210 dB per hertz, a tide from -50 to 50 m, and a wind from 0 to 90 m/s.
- A row that isn't valid CSV is rejected, but can still fill the gaps if a stray quote or byte spoils just its time, tide or wind. Quotes then protect a comma only if they enclose its whole cell.
- A minute with several rows is rejected if they differ in activity, conditions or band energies, or one is damaged. `exposure` compares them in third-octaves, so it rejects a minute whose rows agree only in octaves.

### Bands and the chart
- A column's energy is spread evenly across it, so bands that are narrower than a column show no more detail than it has.
- The first and last bands keep whatever lies outside the whole ones, and are drawn at least 4 pixels wide, past the axis's end if need be. A column that reaches 0 Hz stays in one piece, in a band that's drawn one octave wide.
- Tide and wind are read to three decimal places, and a difference that equals the tolerance is similar. The tolerance for a light wind isn't rounded.
- A band's levels are rounded to 0.01 dB before they're compared.
- The floor runs straight between its points on a logarithmic axis. `bands` lists it only for a band that it wholly covers.
- The bars show the median's rise, so only a `louder` band's is colored.
- The headline's two figures may come from different bands. The 95th percentile's is given even if it's zero or negative, as it can be where only the median rose.

### Days
- `--limit` has at most two decimal places. Unlike `--margin`, it may be zero or negative, as a weighted level can be.
- A day that starts before the year 0 is named -0001-12-31.

### Saving
- A file that's redirected to standard input is an input, so `--out` can't name it. An input that's a deleted file counts as a pipe.
- An earlier result is a file that begins as a chart or one of the tables does, and holds no input's header.
- With `--out`, `minutes` and `sample` read a piped floor to its end, though they don't use it.
