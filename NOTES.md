# Notes

## Rules that must always hold
1. The recommended setting's margin box never contains a failed test, even on its edge, and never
   reaches outside the tested area. The same goes for the room in power that the report gives.
2. A setting that both passed and failed counts as failed.
3. The recommended setting and the suggested tests, which include a trial's cuts, fall on the
   machine's whole-number steps. A suggestion never repeats an existing test or another suggestion,
   and there are never more than were asked for. A trial's cuts never exceed the machine's limits,
   and no other suggestion leaves the tested ranges.
4. If any setting keeps the margin, the fastest that does is recommended. With `--back-off N`, only
   the speeds that are at least N percent below that one count.
5. If a trial's cuts are logged as clean, a run with the same margins and steps recommends exactly
   the setting that was promised, and it's faster than today's. `--back-off` starts from that one.
6. `--faster` and `--back-off` change no count or region, and change nothing if nothing would be
   recommended without them. A planned cut is no evidence, so `--faster` never changes the
   recommendation or the exit code. `--back-off` never changes the suggestions.
7. The order of the rows never changes the answer.
8. Every line after the headings is a counted cut or a blank row, or the log is refused.
9. Saving a plot never destroys a file that isn't an SVG.

## Other rules that a user would notice
### The log
- The separator may be a comma, semicolon, tab or bar. Case, spaces around cells, blank rows and
  other columns are ignored. Any other bad row stops the run, since it may be a failed cut. That
  includes a row with too few cells, or with an inch mark in an unquoted note, as in `1/4" plate`.
- A CR on its own counts as a line break inside quotes, and is refused outside them too.
- Cuts in the log needn't be on the machine's steps.
- Of different failures at one setting, the worst is shown: unfinished, then burned, then burred.

### The region and the recommendation
- Distances are measured with each axis stretched to its tested range, so units don't matter.
- Where a grid cell could be split either way, the diagonal joins like outcomes, failures first.
- Tests that all lie on one line are plotted and get suggestions, but have no dependable region.
- A margin box may touch the dependable region's outline, but not cross it.
- A margin that the program chooses, for "the most room" or "the most that fits", is rounded up to
  whole numbers.

### Suggested tests
- A suggestion is nearer to both of the tests that it's between than they are to each other. Those
  beside a clean test come first, then those farthest from any test or earlier suggestion, then the
  faster, then the lower power.
- There may be fewer than were asked for, and there are none if every test had the same outcome. If
  it's the steps that leave none, the report doesn't say so.

### Trials
- A setting's *trial box* reaches each margin, rounded up to whole steps, each way. A setting on the
  steps is *promising* if its box goes neither above the limits nor below the lowest tested speed or
  power, holds no failed test, even on its edge, and has each corner strictly nearer to some clean
  test than to every failed one. Distances go by the ranges in the log, and not by the limits.
- `--faster` considers the recommended speed plus 1, 2, 4, 8 and so on steps, fastest first. At each
  it takes the middle promising power, or the lower of the two middle ones. The cuts are that box's
  corners that aren't in the log, and they're the trial if a run with them added as clean would
  recommend that speed or a faster one. No other speed or power is tried.
- A trial's cuts replace the usual suggestions, or the line that every test is clean. They're
  ordered by speed, then power. The setting that they'd earn needn't be the middle of their box.
- With no trial, the report gives the limits in force.
- A limit below the log's highest value is bad input, even when nothing is recommended.

### The plot
- The axes widen to show a trial's cuts, and nothing outside the tested area is shaded.
- A trial's numbers all stand off from their corners if they would hide each other or the box, or
  lie under the star.
- Any other number stands off if its disc, ring and all, would overlap the star or an earlier number
  that stayed put. It goes to the nearest room in the plotting area, and may cover a test's mark.
- The legend lists the first eight suggestions. The plot and the report have them all.

### Saving the plot
- An `--out` whose first row names the three columns is refused, even if it begins with `<svg`. One
  that can't be read is kept too, with exit code 3.
- An `--out` of /dev/stdout, /dev/fd/1 or /proc/self/fd/1 sends the report to standard error. Those
  names, and the same three for standard error, add the plot to any file that the stream leads to,
  unless it's a log. A link to one of them counts as neither.
