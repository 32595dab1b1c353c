# Notes

## Open questions about the spec
- **What do the team's files look like?** The spec gives no format. The program reads CSV with a row for each minute, and expects calibrated levels per hertz.
- **What is a similar tide?** It's taken to be a similar height, so flood and ebb aren't told apart. A team that cares about flow noise can put a signed current in that column instead.
- **How much louder is louder?** The working median has to be 3 dB above the quiet one, which is twice the energy. So noise that's heard in fewer than half of the working minutes isn't shaded, though it shows in the 95th percentile.

## Rules that must always hold
1. Levels are combined as energy, and never by adding or averaging decibels.
2. Regrouping into bands neither adds nor loses energy, and moves none to another pitch.
3. Every minute is counted once, as working, quiet or rejected.
4. A band is never shaded as louder unless there are quiet minutes from a similar tide and wind to compare it with.
5. Weather isn't blamed on the work: a minute with no counterpart in similar conditions has no say in the comparison.
6. The instrument's own noise is never shaded as the work's.
7. A run never overwrites its own input.
