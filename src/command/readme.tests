// The examples in README.md.
import server/scenarios { CommandResult, run_command }
import ../main { by_fifties, mild_steel, with_tool }

test "the README's example" with scenarios {
  with_tool(() => {
    stdout = """
      57 cuts at 56 settings: 21 clean, 12 burred, 12 burned, 11 unfinished
        speed 4250, power 2800 passed and failed, so it counts as burred

      Recommended: speed 3850, power 2400
        the fastest setting that keeps ±200 speed and ±100 power
        margin box: speed 3650 to 4050, power 2300 to 2500
        power has room for ±137

      Test next:
        1. speed 3750, power 2000 (between clean and burred)
        2. speed 3250, power 2800 (between clean and burned)
        3. speed 2750, power 1600 (between clean and burred)

      """
    options = "{by_fifties} --suggest 3"
    expect run_command("- {options} -o window.svg", input: mild_steel) == CommandResult { stdout }
  })
}

test "the README's trial" with scenarios {
  with_tool(() => {
    ending = """
      Test next, to go faster:
        1. speed 3750, power 2250
        2. speed 3750, power 2450
        3. speed 4150, power 2250
        4. speed 4150, power 2450
        if all cut clean, the recommendation becomes speed 3950, power 2350

      """
    options = "{by_fifties} --faster"
    expect run_command("- {options} -o window.svg", input: mild_steel).stdout.ends_with(ending)
  })
}
