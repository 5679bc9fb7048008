# Notes

## Open questions about the spec
None.

## Rules that must always hold
1. The recommended setting's margin box never contains a failed test, even on its edge.
2. That box never reaches outside the tested area. This rule and the first also hold for the room in
   power that the report gives.
3. A setting that both passed and failed counts as failed.
4. Suggested tests and the recommended setting fall on the machine's whole-number steps.
5. A suggested test never repeats an existing test, or another suggestion, and there are never more
   than were asked for.
6. No faster setting keeps the margin, and if any setting keeps it, one is recommended. With
   `--back-off`, both hold among the settings that rule 12 allows.
7. The order of the rows never changes the answer.
8. Every line after the headings is a counted cut or a blank row, or the log is refused.
9. If a trial's cuts are logged as clean, a run with the same margins and steps recommends exactly
   the setting that was promised, and it's faster than today's. `--back-off` starts from that one.
10. A trial's cuts are suggested tests, so rules 4 and 5 hold for them. They never exceed the
    machine's limits, and no other suggestion leaves the tested ranges.
11. A planned cut is no evidence. Today's recommendation, regions, counts and exit code are the same
    with `--faster` as without.
12. With `--back-off N`, the recommended speed is at least N percent below the one without it.
13. `--back-off` changes no count, region or suggested test. If nothing would be recommended without
    it, it changes nothing.
14. Saving a plot never destroys a file that isn't an SVG.

## Other rules that a user would notice
- The log's separator may be a comma, semicolon, tab or bar. Case, spaces around cells, blank rows
  and other columns are ignored. Any other bad row stops the run, since it may be a failed cut. That
  includes a row with too few cells, or with an inch mark in an unquoted note, as in `1/4" plate`.
- A CR on its own counts as a line break inside quotes, and is refused outside them too.
- The limit of 1,000,000 isn't in the spec. It keeps the geometry exact, and is beyond any machine.
- Cuts in the log needn't be on the machine's steps.
- Of different failures at one setting, the worst is shown: unfinished, then burned, then burred.
- Distances are measured with each axis stretched to its tested range, so units don't matter.
- Where a grid cell could be split either way, the diagonal joins like outcomes, failures first.
- Failure may begin anywhere between a clean test and a failed neighbor, so only triangles with
  three clean corners are dependable. One is trusted even right beside a failure.
- A margin box may touch the dependable region's outline, but not cross it.
- Of equally fast settings, the one with most room in power wins, and then the lowest power.
- `--back-off` settles the speed first. It keeps the power if that keeps the margin at the new speed,
  even where another has more room. If not, the power is chosen as in the line above.
- With no margins, room is the same share of the tested range on both axes, rounded up, and the
  fastest setting with the most room wins.
- If the margin doesn't fit, nothing is recommended. The report gives the widest that does fit, in
  the same proportions.
- Tests that all lie on one line are plotted and get suggestions, but have no dependable region.
- A suggestion is less than a step, on each axis, from the middle of two neighboring tests that
  differ, and is nearer to both than they are to each other. Those beside a clean test come first,
  then those farthest from any test or earlier suggestion, then the faster, then the lower power.
- Nothing is suggested between two neighboring tests once an earlier suggestion is less than a step,
  on each axis, from their middle, even one that was made for another pair.
- Those suggestions stay within the tested ranges of speed and power, whatever the machine's limits.
  There may be fewer than were asked for, and there are none if every test had the same outcome.
  If it's the steps that leave none, the report doesn't say so.
- A setting's *trial box* reaches each margin, rounded up to whole steps, each way. A setting on the
  steps is *promising* if its box goes neither above the limits nor below the lowest tested speed or
  power, holds no failed test, even on its edge, and has each corner strictly nearer to some clean
  test than to every failed one. Distances go by the ranges in the log, and not by the limits.
- `--faster` considers the recommended speed plus 1, 2, 4, 8 and so on steps, fastest first. At each
  it takes the middle promising power, or the lower of the two middle ones. The cuts are that box's
  corners that aren't in the log, and they're the trial if a run with them added as clean would
  recommend that speed or a faster one. No other speed or power is tried.
- A limit below the log's highest value is bad input, even when nothing is recommended.
- A trial's cuts replace the usual suggestions, or the line that every test is clean. They're
  ordered by speed, then power. The setting that they'd earn needn't be the middle of their box.
- With no trial, the report gives the limits in force, and the rest is as usual. If nothing is
  recommended, `--faster` changes nothing.
- The plot outlines the trial box and doesn't fill it. The axes widen to show the trial's cuts, and
  nothing outside the tested area is shaded. Where the numbers would hide each other or the box, or
  lie under the star, they stand off from their corners, each on a short line.
- Any other number stands off if its disc, ring and all, would overlap the star or an earlier number
  that stayed put. It goes to the nearest room in the plotting area, and may cover a test's mark.
- The legend lists the first eight suggestions. The plot and the report have them all.
- An `--out` whose first row names the three columns is refused, even if it begins with `<svg`. One
  that can't be read is kept too, with exit code 3.
- An `--out` of /dev/stdout, /dev/fd/1 or /proc/self/fd/1 sends the report to standard error. Those
  names, and the same three for standard error, add the plot to any file that the stream leads to,
  unless it's a log. A link to one of them counts as neither.
