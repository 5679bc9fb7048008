// Slowing down with --back-off.
import server/scenarios { CommandResult, read_file, write_file }
import ../main { all_clean, by_fifties, mild_steel, one_burred, refusal, run_saving, with_tool }

const wide_and_clean = """
  speed,power,outcome
  1000,1000,clean
  5000,1000,clean
  1000,2000,clean
  5000,2000,clean

  """

test "a back-off gives the new setting's box and room, and says where its speed came from"
    with scenarios {
  stdout = """
    57 cuts at 56 settings: 21 clean, 12 burred, 12 burned, 11 unfinished
      speed 4250, power 2800 passed and failed, so it counts as burred

    Recommended: speed 3450, power 2400
      at least 10% below speed 3850, the fastest that keeps ±200 speed and ±100 power
      margin box: speed 3250 to 3650, power 2300 to 2500
      power has room for ±200

    Test next:
      1. speed 3750, power 2000 (between clean and burred)
      2. speed 3250, power 2800 (between clean and burned)
      3. speed 2750, power 1600 (between clean and burred)

    """
  with_tool(() => {
    expect run_saving("- {by_fifties} --suggest 3 --back-off 10", input: mild_steel)
      == CommandResult { stdout }
  })
}

test "the largest back-off halves the speed" with scenarios {
  stdout = """
    4 cuts at 4 settings: 4 clean, 0 burred, 0 burned, 0 unfinished

    Recommended: speed 2400, power 1500
      at least 50% below speed 4800, the fastest that keeps ±200 speed and ±100 power
      margin box: speed 2200 to 2600, power 1400 to 1600
      power has room for ±500

    Every test is clean, so test a wider range to find the boundary.

    """
  with_tool(() => {
    expect run_saving("- {by_fifties} --back-off 50", input: wide_and_clean)
      == CommandResult { stdout }
  })
}

test "the smallest back-off drops a whole step" with scenarios {
  stdout = """
    4 cuts at 4 settings: 4 clean, 0 burred, 0 burned, 0 unfinished

    Recommended: speed 4000, power 1500
      at least 1% below speed 4500, the fastest that keeps ±200 speed and ±100 power
      margin box: speed 3800 to 4200, power 1400 to 1600
      power has room for ±500

    Every test is clean, so test a wider range to find the boundary.

    """
  options = "--speed-margin 200 --power-margin 100 --speed-step 500 --power-step 100 --back-off 1"
  with_tool(() => {
    expect run_saving("- {options}", input: wide_and_clean) == CommandResult { stdout }
  })
}

test "a back-off keeps the power, though a higher one would have more room" with scenarios {
  input = "speed,power,outcome\n1000,1000,clean\n1000,3000,clean\n5000,1000,clean\n"
  stdout = """
    3 cuts at 3 settings: 3 clean, 0 burred, 0 burned, 0 unfinished

    Recommended: speed 4092, power 1100
      at least 7% below speed 4400, the fastest that keeps ±200 speed and ±100 power
      margin box: speed 3892 to 4292, power 1000 to 1200

    Every test is clean, so test a wider range to find the boundary.

    """
  with_tool(() => {
    expect run_saving("- --speed-margin 200 --power-margin 100 --back-off 7", input: input)
      == CommandResult { stdout }
  })
}

test "a back-off says when the power changes too" with scenarios {
  input = """
    speed,power,outcome
    1000,1000,clean
    1000,1500,clean
    4000,2500,clean
    4000,3000,clean
    """
  stdout = """
    4 cuts at 4 settings: 4 clean, 0 burred, 0 burned, 0 unfinished

    Recommended: speed 3000, power 2250
      at least 20% below speed 3800, the fastest that keeps ±200 speed and ±100 power
      the power changes too, from 2650 to 2250
      margin box: speed 2800 to 3200, power 2150 to 2350
      power has room for ±150

    Every test is clean, so test a wider range to find the boundary.

    """
  with_tool(() => {
    write_file(
      "plot.svg",
      `<svg xmlns="http://www.w3.org/2000/svg" width="1000" height="690"></svg>` + "\n",
    )
    expect run_saving("- {by_fifties} --back-off 20", input: input) == CommandResult { stdout }
  })
}

test "a back-off lowers the power where the old one would burn" with scenarios {
  // From speed 1700 to 2100, the dependable region has all the powers from 1480 to 1960.
  advice = """
    Recommended: speed 1900, power 1700
      at least 50% below speed 3850, the fastest that keeps ±200 speed and ±100 power
      the power changes too, from 2400 to 1700
      margin box: speed 1700 to 2100, power 1600 to 1800
      power has room for ±220
    """
  with_tool(() => {
    expect run_saving("- {by_fifties} --back-off 50", input: mild_steel).stdout.contains(advice)
  })
}

test "a back-off that has to go much slower gives the real drop, and so does the plot"
    with scenarios {
  var input = "speed,power,outcome\n"
  for speed in 1000..=6000 by 500 {
    outcome = if 2500 <= speed <= 5000 { "burred" } else { "clean" }
    for power in [1000, 1500, 2000] { input += "{speed},{power},{outcome}\n" }
  }

  stdout = """
    33 cuts at 33 settings: 15 clean, 18 burred, 0 burned, 0 unfinished

    Recommended: speed 1800, power 1500
      at least 5% below speed 5800, the fastest that keeps ±200 speed and ±100 power
      no power keeps the margin at speed 5500, so this is 68% below
      margin box: speed 1600 to 2000, power 1400 to 1600
      power has room for ±500

    """
  with_tool(() => {
    expect run_saving("- {by_fifties} --suggest 0 --back-off 5", input: input)
      == CommandResult { stdout }
    picture = read_file("plot.svg") else panic("the plot is saved")
    expect picture.contains(", backed off 68%<")
  })
}

test "a back-off that moves both dials gives the drop, and then the power" with scenarios {
  input = """
    speed,power,outcome
    1000,1000,clean
    1000,1400,clean
    1800,1000,clean
    1800,1400,clean
    2600,1200,burred
    2400,2100,burned
    3200,2000,clean
    3200,2400,clean
    4000,2000,clean
    4000,2400,clean
    """
  stdout = """
    10 cuts at 10 settings: 8 clean, 1 burred, 1 burned, 0 unfinished

    Recommended: speed 1600, power 1200
      at least 15% below speed 3800, the fastest that keeps ±200 speed and ±100 power
      no power keeps the margin at speed 3200, so this is 57% below
      the power changes too, from 2200 to 1200
      margin box: speed 1400 to 1800, power 1100 to 1300
      power has room for ±200

    """
  with_tool(() => {
    expect run_saving("- {by_fifties} --suggest 0 --back-off 15", input: input)
      == CommandResult { stdout }
  })
}

test "if no setting is slow enough, none is recommended, and the report gives the fastest"
    with scenarios {
  stdout = """
    4 cuts at 4 settings: 4 clean, 0 burred, 0 burned, 0 unfinished

    No setting at least 34% below speed 1800 keeps ±200 speed and ±100 power.
      without --back-off, the recommendation is speed 1800, power 1300

    Every test is clean, so test a wider range to find the boundary.

    """
  with_tool(() => {
    expect run_saving("- {by_fifties} --back-off 34", input: all_clean)
      == CommandResult { exit_code: 1, stdout }
    expect run_saving("- {by_fifties} --back-off 33", input: all_clean).stdout
      .contains("Recommended: speed 1200, power 1300\n")
  })
}

test "with nothing to back off to and no suggestions, the report ends with the fastest"
    with scenarios {
  stdout = """
    5 cuts at 5 settings: 4 clean, 1 burred, 0 burned, 0 unfinished

    No setting at least 40% below speed 1800 keeps ±200 speed and ±100 power.
      without --back-off, the recommendation is speed 1800, power 1300

    """
  with_tool(() => {
    expect run_saving("- {by_fifties} --suggest 0 --back-off 40", input: one_burred)
      == CommandResult { exit_code: 1, stdout }
  })
}

test "if nothing is recommended, --back-off changes nothing" with scenarios {
  input = """
    speed,power,outcome
    1000,1000,clean
    2000,1000,burred
    1000,1600,burned
    2000,1600,clean
    """
  stdout = """
    4 cuts at 4 settings: 2 clean, 1 burred, 1 burned, 0 unfinished

    No setting is dependable yet. That takes a triangle of three clean tests.

    Test next:
      1. speed 2000, power 1300 (between clean and burred)
      2. speed 1500, power 1000 (between clean and burred)
      3. speed 1500, power 1600 (between clean and burned)
      4. speed 1000, power 1300 (between clean and burned)
      5. speed 1500, power 1300 (between burred and burned)

    """
  with_tool(() => {
    expect run_saving("- {by_fifties} --back-off 10", input: input)
      == CommandResult { exit_code: 1, stdout }
  })
}

test "--back-off needs both margins, and can't be given with --faster" with scenarios {
  too_few =
    each("--speed-step 50 --power-step 50", "--speed-margin 5", "--power-margin 5", "--faster")
  with_tool(() => {
    expect run_saving("- {too_few} --back-off 10", input: wide_and_clean)
      == refusal("--back-off needs both --speed-margin and --power-margin (see --help)")
    expect run_saving(
      "- {by_fifties} --back-off 10 --faster {each("", "--suggest 3")}",
      input: wide_and_clean,
    ) == refusal("--back-off can't be given with --faster (see --help)")
  })
}

test "--back-off is a whole percent from 1 to 50" with scenarios {
  value = each("51", "0", "-5", "7.5", "10%", "")
  with_tool(() => {
    ran = run_saving("- {by_fifties} --back-off {value}", input: wide_and_clean)
    expect ran.exit_code == 2 and ran.stdout == "" and ran.stderr.contains("--back-off")
    expect read_file("plot.svg") is none
  })
}
