// Reading the log.
import server/scenarios { CommandResult, read_file, run_command }
import ../main { by_fifties, margins, refusal, run_saving, square, with_tool }

test "a missing or bad log is refused" with scenarios {
  with_tool(() => {
    expect run_saving("x {margins}") == refusal("\"x\": no such file or folder")
    expect run_saving("- {margins}", input: "speed,power,outcome\n")
      == refusal("there are no test cuts")
  })
}

test "a mistyped outcome is refused at its line, and a blank line counts as one" with scenarios {
  with_tool(() => {
    expect run_saving("-", input: "speed,power,outcome\n1000,1000,clean\n\n2000,1000,burnt\n")
      == refusal("line 4: the outcome should be clean, burred, burned or unfinished, not 'burnt'")
  })
}

test "an untidy export is read, and each setting counts as its worst outcome" with scenarios {
  input = "\u{feff}" + """
    ;;;
    Outcome; "Gas, bar, nozzle, focus" ; Power ;SPEED
    Clean;"N2; 12 bar";1000;1000
    CLEAN;"1/4"" plate";1000;2000
    ;;;
    clean;;1600;1000
     clean ;;1600;2000
    burred;;1000;3000
    Unfinished;;1000;3000
    burned;;1000;3000
    clean;;1600;3000
    burned;;1600;3000
    burred;;1600;3000

    """
  stdout = """
    10 cuts at 6 settings: 4 clean, 0 burred, 1 burned, 1 unfinished
      speed 3000, power 1600 passed and failed, so it counts as burned

    Recommended: speed 1800, power 1300
      the fastest setting that keeps ±200 speed and ±100 power
      margin box: speed 1600 to 2000, power 1200 to 1400
      power has room for ±300

    """
  with_tool(() => {
    expect run_saving("- {by_fifties} --suggest 0", input: input.replace("\n", "\r\n"))
      == CommandResult { stdout }
  })
}

test "a note that isn't UTF-8 doesn't lose its row" with scenarios {
  with_tool(() => {
    var input = copy "speed,power,outcome,note\n5,5,burned,90".bytes
    input.push(0xb0)
    expect run_command("-", input: input).stderr
      .starts_with("1 cut at 1 setting: 0 clean, 0 burred, 1 burned")
  })
}

test "a setting that passed and failed is named, and counts as failed" with scenarios {
  with_tool(() => {
    ran = run_saving("- {margins}", input: square + "\n100,10,burned\n100,50,burred")
    expect ran.exit_code == 1
    expect ran.stdout.contains("speed 100, power 10 passed and failed, so it counts as burned\n")
    expect ran.stdout.contains("No setting is dependable yet.")
  })
}

test "the report names a setting that passed and failed, whichever way it failed" with scenarios {
  failure = each("burred", "burned", "unfinished")
  with_tool(() => {
    expect run_saving("-", input: square + "\n300,50,{failure}").stdout
      .contains("  speed 300, power 50 passed and failed, so it counts as {failure}\n")
  })
}

test "ditto marks don't hide a second try that burned" with scenarios {
  input = """
    speed,power,outcome,note
    1000,1000,clean,
    1000,2000,clean,
    2000,1000,clean,
    2000,2000,clean,new nozzle
    1800,1500,clean,"
    ,,burned,"

    """
  with_tool(() => {
    expect run_saving("- {by_fifties}", input: input) == refusal(
      "line 6: a quote there runs past the end of the line; close it, or put the note on one line"
    )
    expect read_file("plot.svg") is none
  })
}

test "a note of two lines is refused at the line where its row starts" with scenarios {
  input = """
    speed,power,outcome,note
    1000,1000,clean,
    1000,2000,clean,
    2000,1000,clean,"new nozzle,
    lens wiped"
    2000,2000,clean,

    """
  with_tool(() => {
    expect run_saving("- {by_fifties}", input: input) == refusal(
      "line 4: a quote there runs past the end of the line; close it, or put the note on one line"
    )
  })
}
