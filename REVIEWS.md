# Reviews

## 2027-01-08, of 321c1cd
Two bugs, both in the handling of files. None was found in the choice of a setting.

### What was tried
- 4,000 random logs of up to 45 cuts, with repeats, grids, lines and values near 0 and 1,000,000,
  against a separate brute-force model. The triangles, the recommendation, its room in power and
  `--back-off` all matched. Suggestions were new and on the steps, shuffling the rows changed
  nothing, and all 1,955 trials kept their promise.
- Logs that were cut short, doubled, in other encodings or line endings, or had quotes in their
  notes. Bad values of `--back-off`, markup in the title, and an `--out` that was a log, a link, a
  pipe or a folder. A full disk, and the plot piped back in. Three plots were looked at.
- 65 large or awkward jobs, of up to a million rows. All but one took under 5 s (question 5).

Below, `OPTIONS` is `--speed-margin 200 --power-margin 100 --speed-step 50 --power-step 50`.

### Bugs
**1. Ditto marks can still hide a failed cut, and its setting is recommended.** Run
`tmp/main log.csv OPTIONS -o plot.svg` on this log, whose last row is a second try at the setting
above it, with the speed and power left blank:

    speed,power,outcome,note
    1000,1000,clean,
    1000,2000,clean,
    2000,1000,clean,
    2000,2000,clean,new nozzle
    1800,1500,clean,"
    ,,burned,"

- *Right:* refuse it with exit code 2, as happens without the ditto marks. NOTES.md says that every
  cut is read or the log is refused (rule 8), and that a bad row stops the run.
- *Seen:* "5 cuts at 5 settings: 5 clean", "Recommended: speed 1800, power 1500" and "Every test is
  clean", with exit code 0 and no warning. That's the setting that burned. A last row of
  `1800.0,1500,burnt,"` is lost too. It takes both the quotes and a row with two bad cells, so it's
  outside the narrower rule about "two numbers or outcomes" in NOTES.md.

**2. `--out` destroys a log whose first row it can't read.** Make old.csv in any of these ways, and
run `tmp/main examples/mild-steel.csv -o old.csv`:

    iconv -t UTF-16 examples/mild-steel.csv > old.csv           # a spreadsheet's Unicode text
    tr '\n' '\r' < examples/mild-steel.csv > old.csv            # old Mac line endings
    sed 's/$/\r\r/' examples/mild-steel.csv > old.csv           # CR CR LF, from Python on Windows
    sed '1s|note|1/4" plate|' examples/mild-steel.csv > old.csv # an inch mark in another heading

- *Right:* "--out is a log of test cuts", exit code 2, and the file kept. Each first row names the
  three columns, and NOTES.md says that the plot then "can't replace this log or any other". A log
  with that inch mark in a later row is kept.
- *Seen:* exit code 0, and the 57 cuts are replaced by the SVG.

### For the owner to decide
Each of these is as README.md or NOTES.md describes it, but could hurt a user.
1. **Should the report say when `--back-off` moves the power?** On the example log,
   `OPTIONS --back-off 50` takes it from 2400 to 1700, and the old power appears nowhere. An operator
   who turns the one dial cuts at speed 1900 and power 2400, between a clean test and burned ones.
2. **Should it say when it backs off far more than was asked?** Take a grid of speeds from 1000 to
   6000 by 500, at powers 1000, 1500 and 2000, that's burred from 2500 to 5000 and otherwise clean.
   `OPTIONS --back-off 5` goes from 5800 to 1800, which is 69%. The report says "at least 5% below",
   and the plot says "backed off 5%".
3. **Should a trial be held near the tests?** With four clean cuts, at speeds and powers of 1000 and
   2000, `OPTIONS --faster --max-speed 60000` asks for cuts at speeds 52800 and 53200. Once they're
   logged as clean, all that lies between is dependable: `--back-off 50` recommends 26500, though no
   cut was made between 2000 and 52800.
4. **Should a setting be recommended if the nearest test failed?** Take clean cuts at 1500/1000,
   3000/2500, 3000/2750, 3500/3000 and 5000/3000, and an unfinished one at 3500/2750. `OPTIONS` gives
   3800/2550 with no warning, though the nearest clean test is 1.75 times as far as the failed one.
5. **Is a minute acceptable for 40,000 cuts at two speeds?** They took 64 s, and 10,000 took 5 s. No
   shop is likely to have such a log.
6. **Should `--out` only replace a file that's a plot?** A log with a title row above its headings is
   replaced without a word, like any other file.
7. **Should a link to /dev/stdout count as that name?** As `--out`, it puts the report after the
   plot on standard output, and the two together aren't valid SVG.

## 2027-01-08, of 55146af
A second look at the same code, in the places that the first left out. It found one small bug, in the
plot. The two bugs and seven questions above are still open, and the numbers go on from theirs.

### What was tried
- The plot. Its shading added up to the tested area on 3,000 random logs. The places of its numbers
  were measured on 2,000 small grids, and four plots were looked at in a browser.
- 500 simulated shops, which made the suggested cuts and ran again, for up to 12 rounds.
- Those 3,000 logs against the build from before `--back-off`, with no margins, with margins and with
  `--faster`. The plots, reports and exit codes were the same, byte for byte.
- 1,860 plans from `--faster`, against a separate model of NOTES.md, and all matched. Each margin
  given as "the most room" or "the most that fits" was passed back in, and did fit.
- 20,000 CSV files with odd notes, in every separator and any order of columns. Each well-formed one
  was read exactly, and each with stray quotes was read exactly or refused.
- Options in other spellings and orders, odd file names, and pipes and devices as the log or `--out`.
- 27,000 logs of slanting bands, with steps of 1 and speeds up to about 100,000. None took 0.4 s.

### Bugs
**3. One suggested test's number can hide another's in the plot.** Run `tmp/main log.csv -o plot.svg`
on this log:

    speed,power,outcome
    1000,1000,clean
    1000,2000,clean
    2125,1000,clean
    2125,2000,clean
    3250,1000,unfinished
    3250,2000,clean

- *Right:* each suggestion's number can be read in the plot. SPEC.md says that the SVG numbers them,
  and NOTES.md that "the plot and the report have them all". A trial's numbers are kept apart.
- *Seen:* the report and the legend list three, but the plot shows only 1 and 3. Number 2 is at speed
  2688 and number 3 at 2687, so 3's white disc is drawn over 2, 0.3 pixels from it. It's the more
  useful test that's hidden. On 320 of the 2,000 grids, which had 2 to 4 tests a side and steps of 1,
  10 or 50, two of these 20-pixel discs were less than 6 pixels apart.

### For the owner to decide
Each of these follows the rules in NOTES.md, but could hurt a user.

8. **Should two suggestions be one step apart?** In bug 3, cuts at 2687 and 2688 are the same test
   for any real machine, so the second wastes metal. Rule 5 only forbids an exact repeat.
9. **Should one distant failure move the recommendation?** It stretches an axis, which redraws the
   triangles everywhere. In the example log, mistype the burred cut at 5000/3400 as 5000/34000, and
   `OPTIONS` goes from 3850/2400 to 1950/1700, with no warning and the same counts.
10. **Should a failed cut ever earn a faster setting?** Take clean cuts at 2500/2000, 2500/3000,
    3000/2500 and 4000/2000, and a burred one at 3500/1000. `OPTIONS` gives 2750/2550. Add a burned
    cut at 5500/3000, and it gives 3400/2100, though nothing more has cut clean.
11. **Should the report say why it suggests nothing?** Take cuts at power 50 that are burned at speed
    1000, clean at 1500 and 2000, and burred at 2500. With `--power-step 20`, it says that no setting
    is dependable yet, and ends there. Nothing says that the step is why there's no "Test next".

## Since then
The three bugs are fixed. So are questions 1, 2, 6 and 8, as the owner asked on 2027-01-08. The owner
settled the other questions as the program works, and README.md warns of 9 and 10.
