// Where the plot goes, and what --out may replace.
import server/scenarios { CommandResult, read_file, read_file_bytes, run_command, write_file }
import ../main { by_fifties, one_burred, refusal, run_saving, square, with_tool }

const kept = "--out names a file that isn't empty or a plot, so it was left as it is"

test "without --out, the plot is printed and the report goes to standard error" with scenarios {
  with_tool(() => {
    stderr = run_saving("cuts.csv --title Brass").stdout
    stdout = read_file("plot.svg") else panic("the plot is saved")
    expect stdout.starts_with("<svg") and stdout.contains(">Brass<")
    expect run_command("cuts.csv --title Brass") == CommandResult { stdout, stderr }
  })
}

test "the plot is saved even if no setting is recommended" with scenarios {
  with_tool(() => {
    expect run_saving("cuts.csv --speed-margin 999 --power-margin 1").exit_code == 1
    expect read_file("plot.svg") is not none
  })
}

test "the plot replaces an earlier plot, or an empty file" with scenarios {
  with_tool(() => {
    picture = run_command("cuts.csv").stdout
    earlier = run_command("cuts.csv --title speed,power,outcome").stdout
    write_file("plot.svg", each(earlier, ""))
    expect run_saving("cuts.csv").exit_code == 0
    expect read_file("plot.svg") == picture
  })
}

test "the plot never replaces the log" with scenarios {
  with_tool(() => {
    expect run_command("cuts.csv -o ./cuts.csv") == refusal(kept)
    expect read_file("cuts.csv") == square
  })
}

test "the plot replaces no log, wherever the cuts came from" with scenarios {
  log = each(
    square,
    square + "\n400,30,not graded yet",
    "speed,power,outcome\n",
    "speed,power\n",
    "<svg name>,speed,power,outcome\nfirst,1,2,clean\n",
    "\u{feff};;\r\nNote; Outcome;\"Power\";SPEED\r\n;clean;1;2\r\n",
  )
  source = each("-", "cuts.csv", "other.csv")
  with_tool(() => {
    write_file("other.csv", log)
    expect run_command("{source} -o other.csv", input: square).exit_code == 2
    expect read_file("other.csv") == log
  })
}

test "a log that begins with <svg is kept, even if a heading runs over two lines" with scenarios {
  headings = each("<svg file>", "<svg file>,\"first\nsecond\"", "<svg file>,\"first\rsecond\"")
  old_log = "{headings},speed,power,outcome\nbracket,1000,1000,clean\n"
  with_tool(() => {
    write_file("old.csv", old_log)
    expect run_command("- -o old.csv", input: one_burred) == refusal(kept)
    expect read_file("old.csv") == old_log
  })
}

test "the plot doesn't replace a log that can't be read as one" with scenarios {
  old_log = each(
    concat(["speed,power,outcome,1/4\" plate\n1000,1000,clean,\n1500,1000,burred,\n"]),
    concat([[0xff, 0xfe], square.bytes.flat_map(byte => [byte, 0])]),
    concat([square.replace("\n", "\r")]),
    concat([square.replace("\n", "\r\r\n")]),
    concat(["Mild steel, 3 mm\n", square]),
  )
  input =
    "speed,power,outcome\n1000,1000,clean\n1000,2000,clean\n2000,1000,clean\n2000,2000,clean\n"
  with_tool(() => {
    write_file("old.csv", old_log)
    expect run_command("- -o old.csv {by_fifties}", input: input) == refusal(kept)
    expect read_file_bytes("old.csv") == old_log
  })
}

test "whatever a file holds, it's replaced just if it's empty or begins with <svg" (rest: List<u8>)
    with scenarios {
  set_time_limit(120s)
  contents = concat([each("", "<sv", "<svg", " <svg", "\u{feff}<svg", "<?xml?><svg"), rest])
  with_tool(() => {
    write_file("plot.svg", contents)
    ran = run_saving("cuts.csv")
    if contents.is_empty() or contents.starts_with("<svg") {
      expect ran.exit_code == 0 and read_file("plot.svg") == run_command("cuts.csv").stdout
    } else {
      expect ran == refusal(kept)
      expect read_file_bytes("plot.svg") == contents
    }
  })
}

test "a plot that can't be saved exits with 3" with scenarios {
  with_tool(() => {
    ran = run_command("cuts.csv -o missing/plot.svg")
    expect ran.exit_code == 3 and ran.stdout == "" and ran.stderr.contains("missing")
  })
}

test "whatever is wrong with --out, the exit code doesn't blame the log" with scenarios {
  out = each("closed/plot.svg", "closed", "cuts.csv/plot.svg", ".", "x".repeat(300))
  source = each("-", "cuts.csv")
  with_tool(() => {
    write_file("closed/plot.svg", "")
    scenarios.main_host().edit_disk(disk => { disk.denied = ["closed", "closed/plot.svg"] })
    expect run_command("{source} -o {out}", input: square).exit_code == 3
  })
}
