// What the command puts in the plot.
import server/scenarios { CommandResult, read_file, run_command }
import ../drawing { distance, seen_at }
import ../main { run_saving, with_tool }

test "each label goes on its own axis" with scenarios {
  with_tool(() => {
    picture = run_command("cuts.csv --speed-label Feed --power-label Watts").stdout
    expect picture.contains(`y="670">Feed<`) and picture.contains(`rotate(-90)">Watts<`)
  })
}

test "two suggestions that are a few pixels apart can both be read in the plot" with scenarios {
  input = """
    speed,power,outcome
    1000,1000,clean
    1000,1040,clean
    1000,3000,clean
    3000,1000,burred
    """
  stdout = """
    4 cuts at 4 settings: 3 clean, 1 burred, 0 burned, 0 unfinished

    No setting is dependable yet. That takes a triangle of three clean tests.

    Test next:
      1. speed 2000, power 2000 (between clean and burred)
      2. speed 2000, power 1000 (between clean and burred)
      3. speed 2000, power 1020 (between clean and burred)

    """
  with_tool(() => {
    expect run_saving("-", input: input) == CommandResult { exit_code: 1, stdout }
    picture = read_file("plot.svg") else panic("the plot is saved")
    (second, third) = (seen_at(picture, `#6b2fa0">2<`), seen_at(picture, `#6b2fa0">3<`))
    expect second == [404.0, 599.5]
    expect distance(second, third) >= 22.0
  })
}
