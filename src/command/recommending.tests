// The recommended setting, with margins and without.
import server/scenarios { CommandResult }
import ../main { margins, one_burred, refusal, run_saving, square, with_tool }

test "the report gives the fastest setting" with scenarios {
  with_tool(() => {
    stdout = """
      6 cuts at 6 settings: 4 clean, 1 burred, 0 burned, 1 unfinished

      Recommended: speed 250, power 30
        the fastest setting that keeps ±50 speed and ±5 power
        margin box: speed 200 to 300, power 25 to 35
        power has room for ±20

      Test next:
        1. speed 400, power 30 (between clean and unfinished)
        2. speed 400, power 10 (between clean and unfinished)
        3. speed 400, power 50 (between clean and burred)
        4. speed 500, power 30 (between burred and unfinished)

      """
    expect run_saving("cuts.csv {margins}") == CommandResult { stdout }
    expect run_saving("- {margins}", input: square) == CommandResult { stdout }
  })
}

test "the recommendation is on the machine's steps" with scenarios {
  with_tool(() => {
    expect run_saving("cuts.csv {margins} --speed-step 100 --power-step 7").stdout
      .contains("Recommended: speed 200, power 28\n")
  })
}

test "a margin that doesn't fit still gets its suggestions" with scenarios {
  stdout = """
    5 cuts at 5 settings: 4 clean, 1 burred, 0 burned, 0 unfinished

    No setting on the machine's steps keeps ±800 speed and ±200 power.
      in those proportions, the most that fits is ±500 speed and ±125 power

    Test next:
      1. speed 2500, power 1200 (between clean and burred)

    """
  options = "--speed-margin 800 --power-margin 200 --speed-step 50 --power-step 50 --suggest 1"
  with_tool(() => {
    expect run_saving("- {options}", input: one_burred) == CommandResult { exit_code: 1, stdout }
  })
}

test "with no margins, the setting with the most room is recommended" with scenarios {
  with_tool(() => {
    ran = run_saving("cuts.csv")
    expect ran.exit_code == 0
    expect ran.stdout.contains("Recommended: speed 200, power 30\n")
    expect ran.stdout.contains("the most room: ±100 speed and ±10 power\n")
  })
}

test "a margin that doesn't fit exits with 1" with scenarios {
  with_tool(() => {
    ran = run_saving("cuts.csv --speed-margin 200 --power-margin 10")
    expect ran.exit_code == 1
    expect ran.stdout.contains("No setting on the machine's steps keeps ±200 speed and ±10 power.")
    expect ran.stdout.contains("the most that fits is ±100 speed and ±5 power\n")
  })
}

test "the most room is the same share of each range, though the power may have more"
    with scenarios {
  stdout = """
    5 cuts at 5 settings: 4 clean, 1 burred, 0 burned, 0 unfinished

    Recommended: speed 1500, power 1300
      the setting with the most room: ±500 speed and ±150 power
      margin box: speed 1000 to 2000, power 1150 to 1450
      power has room for ±300

    Test next:
      1. speed 2500, power 1200 (between clean and burred)
      2. speed 2500, power 1500 (between clean and burred)

    """
  with_tool(() => {
    expect run_saving("- --speed-step 50 --power-step 50 --suggest 3", input: one_burred)
      == CommandResult { stdout }
  })
}

test "steps that miss the region leave no setting" with scenarios {
  with_tool(() => {
    ran = run_saving("cuts.csv --speed-step 300 {each("", margins)}")
    expect ran.exit_code == 1
    expect ran.stdout.contains("No setting on the machine's steps has a margin on both axes.")
  })
}

test "one margin without the other is refused" with scenarios {
  with_tool(() => {
    expect run_saving("cuts.csv --speed-margin 5")
      == refusal("give both margins, or neither (see --help)")
  })
}

test "a margin or a step has to be a positive whole number" with scenarios {
  value = each("0", "-1", "2.5", "1000001")
  with_tool(() => {
    expect run_saving("cuts.csv --speed-margin {value} --power-margin 5").exit_code == 2
    expect run_saving("cuts.csv {margins} --power-step {value}").exit_code == 2
  })
}
