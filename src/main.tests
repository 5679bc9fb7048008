// These tests run the real main on a simulated machine.
import server/scenarios { CommandResult, read_file, read_file_bytes, run_command, write_file }
import ./drawing { distance, seen_at }
import ./samples { back_off_job, faster_job, random_job }

const square = """
  speed,power,outcome
  100,10,clean
  300,10,clean
  100,50,clean
  300,50,clean
  500,10,unfinished
  500,50,burred
  """

const mild_steel: [u8] = embed "../examples/mild-steel.csv"

fn with_tool(scene: fn()) {
  scenarios.run(main, autostart: false, files: [("cuts.csv", square)], scene)
}

fn run_saving(arguments: Str, input: [u8] = "") -> CommandResult {
  run_command("{arguments} -o plot.svg", input: input)
}

fn refusal(message: Str) -> CommandResult {
  CommandResult { exit_code: 2, stderr: "process-window: {message}\n" }
}

const margins = "--speed-margin 50 --power-margin 5"

test "the report gives the fastest setting" with scenarios {
  with_tool(() => {
    stdout = """
      6 cuts at 6 settings: 4 clean, 1 burred, 0 burned, 1 unfinished

      Recommended: speed 250, power 30
        the fastest setting that keeps ±50 speed and ±5 power
        margin box: speed 200 to 300, power 25 to 35
        power has room for ±20

      Test next:
        1. speed 400, power 30 (between clean and unfinished)
        2. speed 400, power 10 (between clean and unfinished)
        3. speed 400, power 50 (between clean and burred)
        4. speed 500, power 30 (between burred and unfinished)

      """
    expect run_saving("cuts.csv {margins}") == CommandResult { stdout }
    expect run_saving("- {margins}", input: square) == CommandResult { stdout }
  })
}

test "the recommendation is on the machine's steps" with scenarios {
  with_tool(() => {
    expect run_saving("cuts.csv {margins} --speed-step 100 --power-step 7").stdout
      .contains("Recommended: speed 200, power 28\n")
  })
}

test "the number of suggestions can be chosen" with scenarios {
  with_tool(() => {
    expect run_saving("cuts.csv --suggest 2").stdout.count("between") == 2
    expect not run_saving("cuts.csv --suggest 0").stdout.contains("Test next")
  })
}

test "a log with one outcome calls for a wider range" with scenarios {
  with_tool(() => {
    expect run_saving("-", input: "speed,power,outcome\n5,5,burned").stdout
      .contains("Every test is burned, so test a wider range to find the boundary.\n")
  })
}

test "a margin that doesn't fit exits with 1" with scenarios {
  with_tool(() => {
    ran = run_saving("cuts.csv --speed-margin 200 --power-margin 10")
    expect ran.exit_code == 1
    expect ran.stdout.contains("No setting on the machine's steps keeps ±200 speed and ±10 power.")
    expect ran.stdout.contains("the most that fits is ±100 speed and ±5 power\n")
  })
}

test "with no margins, the setting with the most room is recommended" with scenarios {
  with_tool(() => {
    ran = run_saving("cuts.csv")
    expect ran.exit_code == 0
    expect ran.stdout.contains("Recommended: speed 200, power 30\n")
    expect ran.stdout.contains("the most room: ±100 speed and ±10 power\n")
  })
}

test "steps that miss the region leave no setting" with scenarios {
  with_tool(() => {
    ran = run_saving("cuts.csv --speed-step 300 {each("", margins)}")
    expect ran.exit_code == 1
    expect ran.stdout.contains("No setting on the machine's steps has a margin on both axes.")
  })
}

test "one margin without the other is refused" with scenarios {
  with_tool(() => {
    expect run_saving("cuts.csv --speed-margin 5")
      == refusal("give both margins, or neither (see --help)")
  })
}

test "a setting that passed and failed is named, and counts as failed" with scenarios {
  with_tool(() => {
    ran = run_saving("- {margins}", input: square + "\n100,10,burned\n100,50,burred")
    expect ran.exit_code == 1
    expect ran.stdout.contains("speed 100, power 10 passed and failed, so it counts as burned\n")
    expect ran.stdout.contains("No setting is dependable yet.")
  })
}

test "the report names a setting that passed and failed, whichever way it failed" with scenarios {
  failure = each("burred", "burned", "unfinished")
  with_tool(() => {
    expect run_saving("-", input: square + "\n300,50,{failure}").stdout
      .contains("  speed 300, power 50 passed and failed, so it counts as {failure}\n")
  })
}

test "a missing or bad log is refused" with scenarios {
  with_tool(() => {
    expect run_saving("x {margins}") == refusal("\"x\": no such file or folder")
    expect run_saving("- {margins}", input: "speed,power,outcome\n")
      == refusal("there are no test cuts")
  })
}

test "a margin or a step has to be a positive whole number" with scenarios {
  value = each("0", "-1", "2.5", "1000001")
  with_tool(() => {
    expect run_saving("cuts.csv --speed-margin {value} --power-margin 5").exit_code == 2
    expect run_saving("cuts.csv {margins} --power-step {value}").exit_code == 2
  })
}

test "without --out, the plot is printed and the report goes to standard error" with scenarios {
  with_tool(() => {
    stderr = run_saving("cuts.csv --title Brass").stdout
    stdout = read_file("plot.svg") else panic("the plot is saved")
    expect stdout.starts_with("<svg") and stdout.contains(">Brass<")
    expect run_command("cuts.csv --title Brass") == CommandResult { stdout, stderr }
  })
}

test "the plot is saved even if no setting is recommended" with scenarios {
  with_tool(() => {
    expect run_saving("cuts.csv --speed-margin 999 --power-margin 1").exit_code == 1
    expect read_file("plot.svg") is not none
  })
}

const kept = "--out names a file that isn't empty or a plot, so it was left as it is"

test "the plot never replaces the log" with scenarios {
  with_tool(() => {
    expect run_command("cuts.csv -o ./cuts.csv") == refusal(kept)
    expect read_file("cuts.csv") == square
  })
}

test "the plot replaces no log, wherever the cuts came from" with scenarios {
  log = each(
    square,
    square + "\n400,30,not graded yet",
    "speed,power,outcome\n",
    "speed,power\n",
    "<svg name>,speed,power,outcome\nfirst,1,2,clean\n",
    "\u{feff};;\r\nNote; Outcome;\"Power\";SPEED\r\n;clean;1;2\r\n",
  )
  source = each("-", "cuts.csv", "other.csv")
  with_tool(() => {
    write_file("other.csv", log)
    expect run_command("{source} -o other.csv", input: square).exit_code == 2
    expect read_file("other.csv") == log
  })
}

test "the plot replaces an earlier plot, or an empty file" with scenarios {
  with_tool(() => {
    picture = run_command("cuts.csv").stdout
    earlier = run_command("cuts.csv --title speed,power,outcome").stdout
    write_file("plot.svg", each(earlier, ""))
    expect run_saving("cuts.csv").exit_code == 0
    expect read_file("plot.svg") == picture
  })
}

test "a plot that can't be saved exits with 3" with scenarios {
  with_tool(() => {
    expect run_command("cuts.csv -o missing/plot.svg").exit_code == 3
  })
}

test "whatever is wrong with --out, the exit code doesn't blame the log" with scenarios {
  out = each("closed/plot.svg", "closed", "cuts.csv/plot.svg", ".", "x".repeat(300))
  source = each("-", "cuts.csv")
  with_tool(() => {
    write_file("closed/plot.svg", "")
    scenarios.main_host().edit_disk(disk => { disk.denied = ["closed", "closed/plot.svg"] })
    expect run_command("{source} -o {out}", input: square).exit_code == 3
  })
}

test "the README's example" with scenarios {
  with_tool(() => {
    stdout = """
      57 cuts at 56 settings: 21 clean, 12 burred, 12 burned, 11 unfinished
        speed 4250, power 2800 passed and failed, so it counts as burred

      Recommended: speed 3850, power 2400
        the fastest setting that keeps ±200 speed and ±100 power
        margin box: speed 3650 to 4050, power 2300 to 2500
        power has room for ±137

      Test next:
        1. speed 3750, power 2000 (between clean and burred)
        2. speed 3250, power 2800 (between clean and burned)
        3. speed 2750, power 1600 (between clean and burred)

      """
    options = "--speed-margin 200 --power-margin 100 --speed-step 50 --power-step 50 --suggest 3"
    expect run_command("- {options} -o window.svg", input: mild_steel) == CommandResult { stdout }
  })
}

test "the README's trial" with scenarios {
  with_tool(() => {
    ending = """
      Test next, to go faster:
        1. speed 3750, power 2250
        2. speed 3750, power 2450
        3. speed 4150, power 2250
        4. speed 4150, power 2450
        if all cut clean, the recommendation becomes speed 3950, power 2350

      """
    options = "--speed-margin 200 --power-margin 100 --speed-step 50 --power-step 50 --faster"
    expect run_command("- {options} -o window.svg", input: mild_steel).stdout.ends_with(ending)
  })
}

fn command_line(request: Request) -> Text {
  var line = "--speed-step {request.steps.speed} --power-step {request.steps.power}"
  if request.margin is some(margin) {
    line += " --speed-margin {margin.speed} --power-margin {margin.power}"
  }

  if request.back_off is some(percent) { line += " --back-off {percent}" }

  // A limit of 0 can only be the default.
  if request.faster_within is some(limits) {
    line += " --faster"
    if limits.speed > 0 { line += " --max-speed {limits.speed}" }
    if limits.power > 0 { line += " --max-power {limits.power}" }
  }

  line + " --suggest {request.suggestions}"
}

// The numbers that the report should give after its first paragraph, in order.
fn numbers_to_report(found: Analysis) -> List<Int> {
  var numbers = List<Int>()
  if found.verdict.recommendation() is some(chosen) {
    (speed, power, margin) = (chosen.setting.speed, chosen.setting.power, chosen.margin)
    numbers.extend([speed, power])
    if found.verdict is :backed_off(_, from) {
      numbers.extend([from.percent, from.fastest.setting.speed])
    }

    numbers.extend([margin.speed, margin.power])
    if found.verdict is :backed_off(_, from) {
      (aim, old_power) = (from.top_speed(found.steps), from.fastest.setting.power)
      if speed < aim { numbers.extend([aim, from.drop_to(chosen.setting)]) }
      if power != old_power { numbers.extend([old_power, power]) }
    }

    numbers.extend([speed - margin.speed, speed + margin.speed])
    numbers.extend([power - margin.power, power + margin.power])
    if chosen.power_room != margin.power { numbers.push(chosen.power_room) }
  }

  if found.verdict is :none_slower(from) {
    (fastest, margin) = (from.fastest.setting, from.fastest.margin)
    numbers.extend([from.percent, fastest.speed, margin.speed, margin.power])
    numbers.extend([fastest.speed, fastest.power])
  }

  if found.verdict is :too_wide(requested, widest) {
    numbers.extend([requested.speed, requested.power, widest.speed, widest.power])
  }

  if found.plan is :none_within(limits) { numbers.extend([limits.speed, limits.power]) }
  if found.plan is :found(trial) {
    for index, cut in trial.cuts { numbers.extend([index + 1, cut.speed, cut.power]) }
    numbers.extend([trial.earns.speed, trial.earns.power])
  }

  for index, next in found.suggestions {
    numbers.extend([index + 1, next.setting.speed, next.setting.power])
  }

  numbers
}

// The proofs begin after the log and the options are read, and end before anything is printed.
test "the command prints the numbers that were proved" (seed: u32) with scenarios {
  set_time_limit(120s)
  (log, request) = each(random_job(seed), faster_job(seed), back_off_job(seed))
  found = analysis.analyze(log, request)
  rows = log.map(cut => "{cut.outcome.name},{cut.setting.power},{cut.setting.speed}\n")
  with_tool(() => {
    ran = run_saving("- {command_line(request)}", input: "outcome,power,speed\n" + rows.join(""))
    is_recommended = found.verdict is :fastest(_) | :roomiest(_) | :backed_off(_, _)
    expect ran.exit_code == if is_recommended { 0 } else { 1 }
    advice = ran.stdout.cut_text("\n\n").1 else panic("there's a verdict")
    words = advice.replace("±", "").replace("%", "").replace(",", "").replace(".", "")
    expect words.words().filter_map(word => word.to_int()) == numbers_to_report(found)
  })
}

test "each label goes on its own axis" with scenarios {
  with_tool(() => {
    picture = run_command("cuts.csv --speed-label Feed --power-label Watts").stdout
    expect picture.contains(`y="670">Feed<`) and picture.contains(`rotate(-90)">Watts<`)
  })
}

test "a note that isn't UTF-8 doesn't lose its row" with scenarios {
  with_tool(() => {
    var input = copy "speed,power,outcome,note\n5,5,burned,90".bytes
    input.push(0xb0)
    expect run_command("-", input: input).stderr
      .starts_with("1 cut at 1 setting: 0 clean, 0 burred, 1 burned")
  })
}

const twelve_cuts = """
  speed,power,outcome
  1000,1000,clean
  2000,1000,clean
  3000,1000,burred
  4000,1000,unfinished
  1000,1600,clean
  2000,1600,clean
  3000,1600,clean
  4000,1600,burred
  1000,2200,burned
  2000,2200,clean
  3000,2200,clean
  4000,2200,burred

  """

const all_clean = """
  speed,power,outcome
  1000,1000,clean
  2000,1000,clean
  1000,1600,clean
  2000,1600,clean

  """

const by_hundreds = "--speed-step 100 --power-step 100 --faster"

test "a trial's cuts replace the usual suggestions" with scenarios {
  stdout = """
    12 cuts at 12 settings: 7 clean, 3 burred, 1 burned, 1 unfinished

    Recommended: speed 2800, power 1900
      the fastest setting that keeps ±200 speed and ±100 power
      margin box: speed 2600 to 3000, power 1800 to 2000
      power has room for ±300

    Test next, to go faster:
      1. speed 3000, power 1650
      2. speed 3000, power 1850
      3. speed 3400, power 1650
      4. speed 3400, power 1850
      if all cut clean, the recommendation becomes speed 3200, power 1750

    """
  options = "--speed-margin 200 --power-margin 100 --speed-step 50 --power-step 50 --faster"
  with_tool(() => {
    expect run_saving("- {options}", input: twelve_cuts) == CommandResult { stdout }
  })
}

test "a trial goes past the tested range, and replaces the line that every test is clean"
    with scenarios {
  stdout = """
    4 cuts at 4 settings: 4 clean, 0 burred, 0 burned, 0 unfinished

    Recommended: speed 1800, power 1300
      the fastest setting that keeps ±200 speed and ±100 power
      margin box: speed 1600 to 2000, power 1200 to 1400
      power has room for ±300

    Test next, to go faster:
      1. speed 3200, power 1400
      2. speed 3200, power 1600
      3. speed 3600, power 1400
      4. speed 3600, power 1600
      if all cut clean, the recommendation becomes speed 3400, power 1500

    """
  options = "--speed-margin 200 --power-margin 100 {by_hundreds} --max-speed 4000 --max-power 2100"
  with_tool(() => {
    expect run_saving("- {options}", input: all_clean) == CommandResult { stdout }
  })
}

test "with no trial, the report gives the limits, which default to the log's highest"
    with scenarios {
  stdout = """
    4 cuts at 4 settings: 4 clean, 0 burred, 0 burned, 0 unfinished

    Recommended: speed 1800, power 1300
      the fastest setting that keeps ±200 speed and ±100 power
      margin box: speed 1600 to 2000, power 1200 to 1400
      power has room for ±300

    No faster trial within speed 2000 and power 1600.

    Every test is clean, so test a wider range to find the boundary.

    """
  options = "--speed-margin 200 --power-margin 100 {by_hundreds}"
  with_tool(() => {
    expect run_saving("- {options}", input: all_clean) == CommandResult { stdout }
  })
}

test "margins round up to whole steps, and a corner that's in the log isn't cut again"
    with scenarios {
  input = """
    speed,power,outcome
    1200,2800,burned
    1400,2000,burned
    1400,2600,burned
    2000,2800,burned
    2400,2800,burned
    2600,2000,clean
    2800,2400,clean
    3200,2000,clean
    3800,2000,clean
    4000,1400,unfinished
    4600,2200,burred
    """
  stdout = """
    11 cuts at 11 settings: 4 clean, 1 burred, 5 burned, 1 unfinished

    Recommended: speed 3200, power 2100
      the fastest setting that keeps ±150 speed and ±70 power
      margin box: speed 3050 to 3350, power 2030 to 2170
      power has room for ±80

    Test next, to go faster:
      1. speed 3800, power 1800
      2. speed 4200, power 1800
      3. speed 4200, power 2000
      if all cut clean, the recommendation becomes speed 4000, power 1900

    """
  options = "--speed-margin 150 --power-margin 70 {by_hundreds}"
  with_tool(() => {
    expect run_saving("- {options}", input: input) == CommandResult { stdout }
  })
}

test "a speed is passed over if its trial wouldn't earn it" with scenarios {
  input = """
    speed,power,outcome
    1800,1400,clean
    2200,2600,burned
    2600,2800,clean
    2600,3000,clean
    2800,1800,clean
    3000,1600,clean
    4000,1800,clean
    4000,2600,clean
    4400,2400,burred
    """
  stdout = """
    9 cuts at 9 settings: 7 clean, 1 burred, 1 burned, 0 unfinished

    Recommended: speed 3600, power 2200
      the fastest setting that keeps ±400 speed and ±100 power
      margin box: speed 3200 to 4000, power 2100 to 2300
      power has room for ±400

    Test next, to go faster:
      1. speed 3400, power 1700
      2. speed 3400, power 1900
      3. speed 4200, power 1700
      4. speed 4200, power 1900
      if all cut clean, the recommendation becomes speed 3800, power 1800

    """
  options = "--speed-margin 400 --power-margin 100 {by_hundreds}"
  with_tool(() => {
    expect run_saving("- {options}", input: input) == CommandResult { stdout }
  })
}

test "if nothing is recommended, --faster changes nothing" with scenarios {
  input = """
    speed,power,outcome
    1000,1000,clean
    2000,1000,clean
    2000,1000,burred
    1000,1600,clean
    2000,1600,burred
    """
  stdout = """
    5 cuts at 4 settings: 2 clean, 2 burred, 0 burned, 0 unfinished
      speed 2000, power 1000 passed and failed, so it counts as burred

    No setting is dependable yet. That takes a triangle of three clean tests.

    Test next:
      1. speed 1500, power 1300 (between clean and burred)
      2. speed 1500, power 1000 (between clean and burred)
      3. speed 1500, power 1600 (between clean and burred)

    """
  options = "--speed-margin 200 --power-margin 100 {by_hundreds} --max-speed 4000 --max-power 2100"
  with_tool(() => {
    expect run_saving("- {options}", input: input) == CommandResult { exit_code: 1, stdout }
  })
}

test "--faster needs both margins, and room for four cuts" with scenarios {
  with_tool(() => {
    expect run_saving(
      "- --faster {each("", "--speed-margin 5", "--power-margin 5")}",
      input: twelve_cuts,
    ) == refusal("--faster needs both --speed-margin and --power-margin (see --help)")
    expect run_saving("cuts.csv {margins} --faster --suggest 3")
      == refusal("--faster needs a --suggest of 4 or more (see --help)")
    expect run_saving("cuts.csv {margins} --faster --suggest 4").exit_code == 0
  })
}

test "a limit needs --faster, and is from 1 to 1,000,000" with scenarios {
  option = each("--max-speed", "--max-power")
  with_tool(() => {
    expect run_saving("cuts.csv {margins} {option} 900")
      == refusal("{option} needs --faster (see --help)")
    ran = run_saving("cuts.csv {margins} --faster {option} {each("0", "-1", "900.5", "1000001")}")
    expect ran.exit_code == 2 and ran.stdout == "" and ran.stderr.contains(option)
  })
}

test "a limit can't be below the log, even if nothing is recommended" with scenarios {
  (option, highest) = each(("--max-speed", 4000), ("--max-power", 2200))
  (speed_margin, exit_code) = each((200, u8(0)), (9000, u8(1)))
  command = "- --speed-margin {speed_margin} --power-margin 100 --speed-step 50 --power-step 50 --faster {option}"
  with_tool(() => {
    expect run_saving("{command} {highest - each(1, 200)}", input: twelve_cuts)
      == refusal("{option} is below {highest}, the highest in the log")
    expect read_file("plot.svg") is none
    expect run_saving("{command} {highest}", input: twelve_cuts).exit_code == exit_code
  })
}

const by_fifties = "--speed-margin 200 --power-margin 100 --speed-step 50 --power-step 50"

const wide_and_clean = """
  speed,power,outcome
  1000,1000,clean
  5000,1000,clean
  1000,2000,clean
  5000,2000,clean

  """

test "a back-off gives the new setting's box and room, and says where its speed came from"
    with scenarios {
  stdout = """
    57 cuts at 56 settings: 21 clean, 12 burred, 12 burned, 11 unfinished
      speed 4250, power 2800 passed and failed, so it counts as burred

    Recommended: speed 3450, power 2400
      at least 10% below speed 3850, the fastest that keeps ±200 speed and ±100 power
      margin box: speed 3250 to 3650, power 2300 to 2500
      power has room for ±200

    Test next:
      1. speed 3750, power 2000 (between clean and burred)
      2. speed 3250, power 2800 (between clean and burned)
      3. speed 2750, power 1600 (between clean and burred)

    """
  with_tool(() => {
    expect run_saving("- {by_fifties} --suggest 3 --back-off 10", input: mild_steel)
      == CommandResult { stdout }
  })
}

test "the largest back-off halves the speed" with scenarios {
  stdout = """
    4 cuts at 4 settings: 4 clean, 0 burred, 0 burned, 0 unfinished

    Recommended: speed 2400, power 1500
      at least 50% below speed 4800, the fastest that keeps ±200 speed and ±100 power
      margin box: speed 2200 to 2600, power 1400 to 1600
      power has room for ±500

    Every test is clean, so test a wider range to find the boundary.

    """
  with_tool(() => {
    expect run_saving("- {by_fifties} --back-off 50", input: wide_and_clean)
      == CommandResult { stdout }
  })
}

test "the smallest back-off drops a whole step" with scenarios {
  stdout = """
    4 cuts at 4 settings: 4 clean, 0 burred, 0 burned, 0 unfinished

    Recommended: speed 4000, power 1500
      at least 1% below speed 4500, the fastest that keeps ±200 speed and ±100 power
      margin box: speed 3800 to 4200, power 1400 to 1600
      power has room for ±500

    Every test is clean, so test a wider range to find the boundary.

    """
  options = "--speed-margin 200 --power-margin 100 --speed-step 500 --power-step 100 --back-off 1"
  with_tool(() => {
    expect run_saving("- {options}", input: wide_and_clean) == CommandResult { stdout }
  })
}

test "a back-off keeps the power, though a higher one would have more room" with scenarios {
  input = "speed,power,outcome\n1000,1000,clean\n1000,3000,clean\n5000,1000,clean\n"
  stdout = """
    3 cuts at 3 settings: 3 clean, 0 burred, 0 burned, 0 unfinished

    Recommended: speed 4092, power 1100
      at least 7% below speed 4400, the fastest that keeps ±200 speed and ±100 power
      margin box: speed 3892 to 4292, power 1000 to 1200

    Every test is clean, so test a wider range to find the boundary.

    """
  with_tool(() => {
    expect run_saving("- --speed-margin 200 --power-margin 100 --back-off 7", input: input)
      == CommandResult { stdout }
  })
}

test "if nothing is recommended, --back-off changes nothing" with scenarios {
  input = """
    speed,power,outcome
    1000,1000,clean
    2000,1000,burred
    1000,1600,burned
    2000,1600,clean
    """
  stdout = """
    4 cuts at 4 settings: 2 clean, 1 burred, 1 burned, 0 unfinished

    No setting is dependable yet. That takes a triangle of three clean tests.

    Test next:
      1. speed 2000, power 1300 (between clean and burred)
      2. speed 1500, power 1000 (between clean and burred)
      3. speed 1500, power 1600 (between clean and burned)
      4. speed 1000, power 1300 (between clean and burned)
      5. speed 1500, power 1300 (between burred and burned)

    """
  with_tool(() => {
    expect run_saving("- {by_fifties} --back-off 10", input: input)
      == CommandResult { exit_code: 1, stdout }
  })
}

test "a back-off lowers the power where the old one would burn" with scenarios {
  // From speed 1700 to 2100, the dependable region has all the powers from 1480 to 1960.
  advice = """
    Recommended: speed 1900, power 1700
      at least 50% below speed 3850, the fastest that keeps ±200 speed and ±100 power
      the power changes too, from 2400 to 1700
      margin box: speed 1700 to 2100, power 1600 to 1800
      power has room for ±220
    """
  with_tool(() => {
    expect run_saving("- {by_fifties} --back-off 50", input: mild_steel).stdout.contains(advice)
  })
}

test "if no setting is slow enough, none is recommended, and the report gives the fastest"
    with scenarios {
  stdout = """
    4 cuts at 4 settings: 4 clean, 0 burred, 0 burned, 0 unfinished

    No setting at least 34% below speed 1800 keeps ±200 speed and ±100 power.
      without --back-off, the recommendation is speed 1800, power 1300

    Every test is clean, so test a wider range to find the boundary.

    """
  with_tool(() => {
    expect run_saving("- {by_fifties} --back-off 34", input: all_clean)
      == CommandResult { exit_code: 1, stdout }
    expect run_saving("- {by_fifties} --back-off 33", input: all_clean).stdout
      .contains("Recommended: speed 1200, power 1300\n")
  })
}

test "--back-off needs both margins, and can't be given with --faster" with scenarios {
  too_few =
    each("--speed-step 50 --power-step 50", "--speed-margin 5", "--power-margin 5", "--faster")
  with_tool(() => {
    expect run_saving("- {too_few} --back-off 10", input: wide_and_clean)
      == refusal("--back-off needs both --speed-margin and --power-margin (see --help)")
    expect run_saving(
      "- {by_fifties} --back-off 10 --faster {each("", "--suggest 3")}",
      input: wide_and_clean,
    ) == refusal("--back-off can't be given with --faster (see --help)")
  })
}

test "--back-off is a whole percent from 1 to 50" with scenarios {
  value = each("51", "0", "-5", "7.5", "10%", "")
  with_tool(() => {
    ran = run_saving("- {by_fifties} --back-off {value}", input: wide_and_clean)
    expect ran.exit_code == 2 and ran.stdout == "" and ran.stderr.contains("--back-off")
    expect read_file("plot.svg") is none
  })
}

test "ditto marks don't hide a second try that burned" with scenarios {
  input = """
    speed,power,outcome,note
    1000,1000,clean,
    1000,2000,clean,
    2000,1000,clean,
    2000,2000,clean,new nozzle
    1800,1500,clean,"
    ,,burned,"

    """
  with_tool(() => {
    expect run_saving("- {by_fifties}", input: input) == refusal(
      "line 6: a quote there runs past the end of the line; close it, or put the note on one line"
    )
    expect read_file("plot.svg") is none
  })
}

test "a note of two lines is refused at the line where its row starts" with scenarios {
  input = """
    speed,power,outcome,note
    1000,1000,clean,
    1000,2000,clean,
    2000,1000,clean,"new nozzle,
    lens wiped"
    2000,2000,clean,

    """
  with_tool(() => {
    expect run_saving("- {by_fifties}", input: input) == refusal(
      "line 4: a quote there runs past the end of the line; close it, or put the note on one line"
    )
  })
}

test "the plot doesn't replace a log that can't be read as one" with scenarios {
  old_log = each(
    concat(["speed,power,outcome,1/4\" plate\n1000,1000,clean,\n1500,1000,burred,\n"]),
    concat([[0xff, 0xfe], square.bytes.flat_map(byte => [byte, 0])]),
    concat([square.replace("\n", "\r")]),
    concat([square.replace("\n", "\r\r\n")]),
    concat(["Mild steel, 3 mm\n", square]),
  )
  input =
    "speed,power,outcome\n1000,1000,clean\n1000,2000,clean\n2000,1000,clean\n2000,2000,clean\n"
  with_tool(() => {
    write_file("old.csv", old_log)
    expect run_command("- -o old.csv {by_fifties}", input: input) == refusal(kept)
    expect read_file_bytes("old.csv") == old_log
  })
}

test "whatever a file holds, it's replaced just if it's empty or begins with <svg" (rest: List<u8>)
    with scenarios {
  set_time_limit(120s)
  contents = concat([each("", "<sv", "<svg", " <svg", "\u{feff}<svg", "<?xml?><svg"), rest])
  with_tool(() => {
    write_file("plot.svg", contents)
    ran = run_saving("cuts.csv")
    if contents.is_empty() or contents.starts_with("<svg") {
      expect ran.exit_code == 0 and read_file("plot.svg") == run_command("cuts.csv").stdout
    } else {
      expect ran == refusal(kept)
      expect read_file_bytes("plot.svg") == contents
    }
  })
}

test "a back-off says when the power changes too" with scenarios {
  input = """
    speed,power,outcome
    1000,1000,clean
    1000,1500,clean
    4000,2500,clean
    4000,3000,clean
    """
  stdout = """
    4 cuts at 4 settings: 4 clean, 0 burred, 0 burned, 0 unfinished

    Recommended: speed 3000, power 2250
      at least 20% below speed 3800, the fastest that keeps ±200 speed and ±100 power
      the power changes too, from 2650 to 2250
      margin box: speed 2800 to 3200, power 2150 to 2350
      power has room for ±150

    Every test is clean, so test a wider range to find the boundary.

    """
  with_tool(() => {
    write_file(
      "plot.svg",
      `<svg xmlns="http://www.w3.org/2000/svg" width="1000" height="690"></svg>` + "\n",
    )
    expect run_saving("- {by_fifties} --back-off 20", input: input) == CommandResult { stdout }
  })
}

test "a back-off that has to go much slower gives the real drop, and so does the plot"
    with scenarios {
  var input = "speed,power,outcome\n"
  for speed in 1000..=6000 by 500 {
    outcome = if 2500 <= speed <= 5000 { "burred" } else { "clean" }
    for power in [1000, 1500, 2000] { input += "{speed},{power},{outcome}\n" }
  }

  stdout = """
    33 cuts at 33 settings: 15 clean, 18 burred, 0 burned, 0 unfinished

    Recommended: speed 1800, power 1500
      at least 5% below speed 5800, the fastest that keeps ±200 speed and ±100 power
      no power keeps the margin at speed 5500, so this is 68% below
      margin box: speed 1600 to 2000, power 1400 to 1600
      power has room for ±500

    """
  with_tool(() => {
    expect run_saving("- {by_fifties} --suggest 0 --back-off 5", input: input)
      == CommandResult { stdout }
    picture = read_file("plot.svg") else panic("the plot is saved")
    expect picture.contains(", backed off 68%<")
  })
}

test "a back-off that moves both dials gives the drop, and then the power" with scenarios {
  input = """
    speed,power,outcome
    1000,1000,clean
    1000,1400,clean
    1800,1000,clean
    1800,1400,clean
    2600,1200,burred
    2400,2100,burned
    3200,2000,clean
    3200,2400,clean
    4000,2000,clean
    4000,2400,clean
    """
  stdout = """
    10 cuts at 10 settings: 8 clean, 1 burred, 1 burned, 0 unfinished

    Recommended: speed 1600, power 1200
      at least 15% below speed 3800, the fastest that keeps ±200 speed and ±100 power
      no power keeps the margin at speed 3200, so this is 57% below
      the power changes too, from 2200 to 1200
      margin box: speed 1400 to 1800, power 1100 to 1300
      power has room for ±200

    """
  with_tool(() => {
    expect run_saving("- {by_fifties} --suggest 0 --back-off 15", input: input)
      == CommandResult { stdout }
  })
}

test "one test is suggested between two neighbors, and not one on each side of their middle"
    with scenarios {
  input = """
    speed,power,outcome
    1000,1000,clean
    1000,2000,clean
    2125,1000,clean
    2125,2000,clean
    3250,1000,unfinished
    3250,2000,clean
    """
  stdout = """
    6 cuts at 6 settings: 5 clean, 0 burred, 0 burned, 1 unfinished

    Recommended: speed 2800, power 1900
      the fastest setting that keeps ±200 speed and ±100 power
      margin box: speed 2600 to 3000, power 1800 to 2000

    Test next:
      1. speed 3250, power 1500 (between clean and unfinished)
      2. speed 2700, power 1000 (between clean and unfinished)

    """
  with_tool(() => {
    expect run_saving("- {by_fifties}", input: input) == CommandResult { stdout }
    by_ones = run_saving("-", input: input).stdout
    expect by_ones.ends_with("  2. speed 2688, power 1000 (between clean and unfinished)\n")
  })
}

test "two suggestions that are a few pixels apart can both be read in the plot" with scenarios {
  input = """
    speed,power,outcome
    1000,1000,clean
    1000,1040,clean
    1000,3000,clean
    3000,1000,burred
    """
  stdout = """
    4 cuts at 4 settings: 3 clean, 1 burred, 0 burned, 0 unfinished

    No setting is dependable yet. That takes a triangle of three clean tests.

    Test next:
      1. speed 2000, power 2000 (between clean and burred)
      2. speed 2000, power 1000 (between clean and burred)
      3. speed 2000, power 1020 (between clean and burred)

    """
  with_tool(() => {
    expect run_saving("-", input: input) == CommandResult { exit_code: 1, stdout }
    picture = read_file("plot.svg") else panic("the plot is saved")
    (second, third) = (seen_at(picture, `#6b2fa0">2<`), seen_at(picture, `#6b2fa0">3<`))
    expect second == [404.0, 599.5]
    expect distance(second, third) >= 22.0
  })
}
