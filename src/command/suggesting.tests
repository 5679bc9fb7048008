// The further tests that are suggested.
import server/scenarios { CommandResult }
import ../main { by_fifties, run_saving, with_tool }

test "the number of suggestions can be chosen" with scenarios {
  with_tool(() => {
    expect run_saving("cuts.csv --suggest 2").stdout.count("between") == 2
    expect not run_saving("cuts.csv --suggest 0").stdout.contains("Test next")
  })
}

test "a log with one outcome calls for a wider range" with scenarios {
  with_tool(() => {
    expect run_saving("-", input: "speed,power,outcome\n5,5,burned").stdout
      .contains("Every test is burned, so test a wider range to find the boundary.\n")
  })
}

test "tests on one line have no dependable region, but get suggestions" with scenarios {
  input = """
    speed,power,outcome
    1000,1500,burned
    2000,1500,clean
    2600,1500,clean
    4000,1500,burred
    4400,1500,unfinished

    """
  stdout = """
    5 cuts at 5 settings: 2 clean, 1 burred, 1 burned, 1 unfinished

    No setting is dependable yet. That takes a triangle of three clean tests.

    Test next:
      1. speed 3300, power 1500 (between clean and burred)
      2. speed 1500, power 1500 (between clean and burned)
      3. speed 4200, power 1500 (between burred and unfinished)

    """
  with_tool(() => {
    expect run_saving("- {by_fifties}", input: input) == CommandResult { exit_code: 1, stdout }
  })
}

test "one test is suggested between two neighbors, and not one on each side of their middle"
    with scenarios {
  input = """
    speed,power,outcome
    1000,1000,clean
    1000,2000,clean
    2125,1000,clean
    2125,2000,clean
    3250,1000,unfinished
    3250,2000,clean
    """
  stdout = """
    6 cuts at 6 settings: 5 clean, 0 burred, 0 burned, 1 unfinished

    Recommended: speed 2800, power 1900
      the fastest setting that keeps ±200 speed and ±100 power
      margin box: speed 2600 to 3000, power 1800 to 2000

    Test next:
      1. speed 3250, power 1500 (between clean and unfinished)
      2. speed 2700, power 1000 (between clean and unfinished)

    """
  with_tool(() => {
    expect run_saving("- {by_fifties}", input: input) == CommandResult { stdout }
    by_ones = run_saving("-", input: input).stdout
    expect by_ones.ends_with("  2. speed 2688, power 1000 (between clean and unfinished)\n")
  })
}
