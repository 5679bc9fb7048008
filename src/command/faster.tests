// Planning a trial with --faster.
import server/scenarios { CommandResult, read_file }
import ../main { all_clean, by_fifties, by_hundreds, margins, refusal, run_saving, with_tool }

const twelve_cuts = """
  speed,power,outcome
  1000,1000,clean
  2000,1000,clean
  3000,1000,burred
  4000,1000,unfinished
  1000,1600,clean
  2000,1600,clean
  3000,1600,clean
  4000,1600,burred
  1000,2200,burned
  2000,2200,clean
  3000,2200,clean
  4000,2200,burred

  """

test "a trial's cuts replace the usual suggestions" with scenarios {
  stdout = """
    12 cuts at 12 settings: 7 clean, 3 burred, 1 burned, 1 unfinished

    Recommended: speed 2800, power 1900
      the fastest setting that keeps ±200 speed and ±100 power
      margin box: speed 2600 to 3000, power 1800 to 2000
      power has room for ±300

    Test next, to go faster:
      1. speed 3000, power 1650
      2. speed 3000, power 1850
      3. speed 3400, power 1650
      4. speed 3400, power 1850
      if all cut clean, the recommendation becomes speed 3200, power 1750

    """
  options = "{by_fifties} --faster"
  with_tool(() => {
    expect run_saving("- {options}", input: twelve_cuts) == CommandResult { stdout }
  })
}

test "a trial goes past the tested range, and replaces the line that every test is clean"
    with scenarios {
  stdout = """
    4 cuts at 4 settings: 4 clean, 0 burred, 0 burned, 0 unfinished

    Recommended: speed 1800, power 1300
      the fastest setting that keeps ±200 speed and ±100 power
      margin box: speed 1600 to 2000, power 1200 to 1400
      power has room for ±300

    Test next, to go faster:
      1. speed 3200, power 1400
      2. speed 3200, power 1600
      3. speed 3600, power 1400
      4. speed 3600, power 1600
      if all cut clean, the recommendation becomes speed 3400, power 1500

    """
  options = "{by_hundreds} --faster --max-speed 4000 --max-power 2100"
  with_tool(() => {
    expect run_saving("- {options}", input: all_clean) == CommandResult { stdout }
  })
}

test "with no trial, the report gives the limits, which default to the log's highest"
    with scenarios {
  stdout = """
    4 cuts at 4 settings: 4 clean, 0 burred, 0 burned, 0 unfinished

    Recommended: speed 1800, power 1300
      the fastest setting that keeps ±200 speed and ±100 power
      margin box: speed 1600 to 2000, power 1200 to 1400
      power has room for ±300

    No faster trial within speed 2000 and power 1600.

    Every test is clean, so test a wider range to find the boundary.

    """
  options = "{by_hundreds} --faster"
  with_tool(() => {
    expect run_saving("- {options}", input: all_clean) == CommandResult { stdout }
  })
}

test "margins round up to whole steps, and a corner that's in the log isn't cut again"
    with scenarios {
  input = """
    speed,power,outcome
    1200,2800,burned
    1400,2000,burned
    1400,2600,burned
    2000,2800,burned
    2400,2800,burned
    2600,2000,clean
    2800,2400,clean
    3200,2000,clean
    3800,2000,clean
    4000,1400,unfinished
    4600,2200,burred
    """
  stdout = """
    11 cuts at 11 settings: 4 clean, 1 burred, 5 burned, 1 unfinished

    Recommended: speed 3200, power 2100
      the fastest setting that keeps ±150 speed and ±70 power
      margin box: speed 3050 to 3350, power 2030 to 2170
      power has room for ±80

    Test next, to go faster:
      1. speed 3800, power 1800
      2. speed 4200, power 1800
      3. speed 4200, power 2000
      if all cut clean, the recommendation becomes speed 4000, power 1900

    """
  options = "--speed-margin 150 --power-margin 70 --speed-step 100 --power-step 100 --faster"
  with_tool(() => {
    expect run_saving("- {options}", input: input) == CommandResult { stdout }
  })
}

test "a speed is passed over if its trial wouldn't earn it" with scenarios {
  input = """
    speed,power,outcome
    1800,1400,clean
    2200,2600,burned
    2600,2800,clean
    2600,3000,clean
    2800,1800,clean
    3000,1600,clean
    4000,1800,clean
    4000,2600,clean
    4400,2400,burred
    """
  stdout = """
    9 cuts at 9 settings: 7 clean, 1 burred, 1 burned, 0 unfinished

    Recommended: speed 3600, power 2200
      the fastest setting that keeps ±400 speed and ±100 power
      margin box: speed 3200 to 4000, power 2100 to 2300
      power has room for ±400

    Test next, to go faster:
      1. speed 3400, power 1700
      2. speed 3400, power 1900
      3. speed 4200, power 1700
      4. speed 4200, power 1900
      if all cut clean, the recommendation becomes speed 3800, power 1800

    """
  options = "--speed-margin 400 --power-margin 100 --speed-step 100 --power-step 100 --faster"
  with_tool(() => {
    expect run_saving("- {options}", input: input) == CommandResult { stdout }
  })
}

test "if nothing is recommended, --faster changes nothing" with scenarios {
  input = """
    speed,power,outcome
    1000,1000,clean
    2000,1000,clean
    2000,1000,burred
    1000,1600,clean
    2000,1600,burred
    """
  stdout = """
    5 cuts at 4 settings: 2 clean, 2 burred, 0 burned, 0 unfinished
      speed 2000, power 1000 passed and failed, so it counts as burred

    No setting is dependable yet. That takes a triangle of three clean tests.

    Test next:
      1. speed 1500, power 1300 (between clean and burred)
      2. speed 1500, power 1000 (between clean and burred)
      3. speed 1500, power 1600 (between clean and burred)

    """
  options = "{by_hundreds} --faster --max-speed 4000 --max-power 2100"
  with_tool(() => {
    expect run_saving("- {options}", input: input) == CommandResult { exit_code: 1, stdout }
  })
}

test "--faster needs both margins, and room for four cuts" with scenarios {
  with_tool(() => {
    expect run_saving(
      "- --faster {each("", "--speed-margin 5", "--power-margin 5")}",
      input: twelve_cuts,
    ) == refusal("--faster needs both --speed-margin and --power-margin (see --help)")
    expect run_saving("cuts.csv {margins} --faster --suggest 3")
      == refusal("--faster needs a --suggest of 4 or more (see --help)")
    expect run_saving("cuts.csv {margins} --faster --suggest 4").exit_code == 0
  })
}

test "a limit needs --faster, and is from 1 to 1,000,000" with scenarios {
  option = each("--max-speed", "--max-power")
  with_tool(() => {
    expect run_saving("cuts.csv {margins} {option} 900")
      == refusal("{option} needs --faster (see --help)")
    ran = run_saving("cuts.csv {margins} --faster {option} {each("0", "-1", "900.5", "1000001")}")
    expect ran.exit_code == 2 and ran.stdout == "" and ran.stderr.contains(option)
  })
}

test "a limit can't be below the log, even if nothing is recommended" with scenarios {
  (option, highest) = each(("--max-speed", 4000), ("--max-power", 2200))
  (speed_margin, exit_code) = each((200, u8(0)), (9000, u8(1)))
  command = "- --speed-margin {speed_margin} --power-margin 100 --speed-step 50 --power-step 50 --faster {option}"
  with_tool(() => {
    expect run_saving("{command} {highest - each(1, 200)}", input: twelve_cuts)
      == refusal("{option} is below {highest}, the highest in the log")
    expect read_file("plot.svg") is none
    expect run_saving("{command} {highest}", input: twelve_cuts).exit_code == exit_code
  })
}
