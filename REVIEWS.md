# Reviews

## 2027-01-08, of 321c1cd
Two bugs, both in the handling of files. None was found in the choice of a setting.

### What was tried
- 4,000 random logs of up to 45 cuts, with repeats, grids, lines and values near 0 and 1,000,000,
  against a separate brute-force model. The triangles, the recommendation, its room in power and
  `--back-off` all matched. Suggestions were new and on the steps, shuffling the rows changed
  nothing, and all 1,955 trials kept their promise.
- Logs that were cut short, doubled, in other encodings or line endings, or had quotes in their
  notes. Bad values of `--back-off`, markup in the title, and an `--out` that was a log, a link, a
  pipe or a folder. A full disk, and the plot piped back in. Three plots were looked at.
- 65 large or awkward jobs, of up to a million rows. All but one took under 5 s (question 5).

Below, `OPTIONS` is `--speed-margin 200 --power-margin 100 --speed-step 50 --power-step 50`.

### Bugs
**1. Ditto marks can still hide a failed cut, and its setting is recommended.** Run
`tmp/main log.csv OPTIONS -o plot.svg` on this log, whose last row is a second try at the setting
above it, with the speed and power left blank:

    speed,power,outcome,note
    1000,1000,clean,
    1000,2000,clean,
    2000,1000,clean,
    2000,2000,clean,new nozzle
    1800,1500,clean,"
    ,,burned,"

- *Right:* refuse it with exit code 2, as happens without the ditto marks. NOTES.md says that every
  cut is read or the log is refused (rule 8), and that a bad row stops the run.
- *Seen:* "5 cuts at 5 settings: 5 clean", "Recommended: speed 1800, power 1500" and "Every test is
  clean", with exit code 0 and no warning. That's the setting that burned. A last row of
  `1800.0,1500,burnt,"` is lost too. It takes both the quotes and a row with two bad cells, so it's
  outside the narrower rule about "two numbers or outcomes" in NOTES.md.

**2. `--out` destroys a log whose first row it can't read.** Make old.csv in any of these ways, and
run `tmp/main examples/mild-steel.csv -o old.csv`:

    iconv -t UTF-16 examples/mild-steel.csv > old.csv           # a spreadsheet's Unicode text
    tr '\n' '\r' < examples/mild-steel.csv > old.csv            # old Mac line endings
    sed 's/$/\r\r/' examples/mild-steel.csv > old.csv           # CR CR LF, from Python on Windows
    sed '1s|note|1/4" plate|' examples/mild-steel.csv > old.csv # an inch mark in another heading

- *Right:* "--out is a log of test cuts", exit code 2, and the file kept. Each first row names the
  three columns, and NOTES.md says that the plot then "can't replace this log or any other". A log
  with that inch mark in a later row is kept.
- *Seen:* exit code 0, and the 57 cuts are replaced by the SVG.

### For the owner to decide
Each of these is as README.md or NOTES.md describes it, but could hurt a user.
1. **Should the report say when `--back-off` moves the power?** On the example log,
   `OPTIONS --back-off 50` takes it from 2400 to 1700, and the old power appears nowhere. An operator
   who turns the one dial cuts at speed 1900 and power 2400, between a clean test and burned ones.
2. **Should it say when it backs off far more than was asked?** Take a grid of speeds from 1000 to
   6000 by 500, at powers 1000, 1500 and 2000, that's burred from 2500 to 5000 and otherwise clean.
   `OPTIONS --back-off 5` goes from 5800 to 1800, which is 69%. The report says "at least 5% below",
   and the plot says "backed off 5%".
3. **Should a trial be held near the tests?** With four clean cuts, at speeds and powers of 1000 and
   2000, `OPTIONS --faster --max-speed 60000` asks for cuts at speeds 52800 and 53200. Once they're
   logged as clean, all that lies between is dependable: `--back-off 50` recommends 26500, though no
   cut was made between 2000 and 52800.
4. **Should a setting be recommended if the nearest test failed?** Take clean cuts at 1500/1000,
   3000/2500, 3000/2750, 3500/3000 and 5000/3000, and an unfinished one at 3500/2750. `OPTIONS` gives
   3800/2550 with no warning, though the nearest clean test is 1.75 times as far as the failed one.
5. **Is a minute acceptable for 40,000 cuts at two speeds?** They took 64 s, and 10,000 took 5 s. No
   shop is likely to have such a log.
6. **Should `--out` only replace a file that's a plot?** A log with a title row above its headings is
   replaced without a word, like any other file.
7. **Should a link to /dev/stdout count as that name?** As `--out`, it puts the report after the
   plot on standard output, and the two together aren't valid SVG.
