# Notes

## Open questions about the spec
- **Fastest, or most room?** The spec's summary asks for the setting with most room for error, and
  its body for the fastest that keeps a margin. With a margin, speed comes first and room breaks
  the tie. With no margin, room comes first.
- **Where does failure begin?** It could be anywhere between a clean test and a failed neighbor, so
  only triangles with three clean corners are dependable, and the margin box has to stay in them.
  Trusting the shading, which changes halfway, would give faster but riskier settings.
- **Should a triangle be trusted right beside a failure?** It is today. With clean cuts at speed
  5000, powers 1000 and 1400, and at speed 1000, power 1200, an unfinished cut at speed 5050, power
  1200 doesn't stop speed 4980, power 1200 from being recommended for margins of 20. Also requiring
  the box to be nearer clean tests than failed ones would be safer, and would recommend slower
  settings.
- **What is the tested area?** It's taken to be the convex hull of the tests, and not the rectangle
  around them, whose corners may be far from any test.

## Rules that must always hold
1. The recommended setting's margin box never contains a failed test, even on its edge.
2. That box never reaches outside the tested area. This rule and the first also hold for the room in
   power that the report gives.
3. A setting that both passed and failed counts as failed.
4. Suggested tests and the recommended setting fall on the machine's whole-number steps.
5. A suggested test never repeats an existing test, or another suggestion, and there are never more
   than were asked for.
6. No faster setting keeps the margin, and if any setting keeps it, one is recommended.
7. The order of the rows never changes the answer.
8. Every cut in the log is read, or the log is refused.

## Other rules that a user would notice
- The log's separator may be a comma, semicolon, tab or bar. Case, spaces around cells, blank rows
  and other columns are ignored. Any other bad row stops the run, since it may be a failed cut. That
  includes a row with too few cells, or with an inch mark in an unquoted note, as in `1/4" plate`.
- A quoted note may have several lines. Such a row is refused if two numbers or outcomes stand
  between separators inside its quotes, since a stray quote or a ditto mark may be hiding a cut.
- The limit of 1,000,000 isn't in the spec. It keeps the geometry exact, and is beyond any machine.
- Cuts in the log needn't be on the machine's steps.
- Of different failures at one setting, the worst is shown: unfinished, then burned, then burred.
- Distances are measured with each axis stretched to its tested range, so units don't matter.
- Where a grid cell could be split either way, the diagonal joins like outcomes, failures first.
- A margin box may touch the dependable region's outline, but not cross it.
- Of equally fast settings, the one with most room in power wins, and then the lowest power.
- With no margins, room is the same share of the tested range on both axes, rounded up, and the
  fastest setting with the most room wins.
- If the margin doesn't fit, nothing is recommended. The report gives the widest that does fit, in
  the same proportions.
- Tests that all lie on one line are plotted and get suggestions, but have no dependable region.
- A suggestion is less than a step, on each axis, from the middle of two neighboring tests that
  differ, and is nearer to both than they are to each other. Those beside a clean test come first,
  then those farthest from any test or earlier suggestion, then the faster, then the lower power.
- Suggestions stay within the tested ranges of speed and power, as the machine's limits are unknown.
  There may be fewer than were asked for, and there are none if every test had the same outcome.
- The legend lists the first eight suggestions. The plot and the report have them all.
- An `--out` whose first row names the three columns is refused, so that the plot can't replace this
  log or any other. Any other file is replaced.
- An `--out` of /dev/stdout, /dev/fd/1 or /proc/self/fd/1 sends the report to standard error.
