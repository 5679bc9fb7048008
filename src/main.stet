// The command line: reads the log of test cuts, and writes what the other modules make of it.
import cli
import io
import system
import ./analysis { Request }
import ./cuts { BadLog, Cut }
import ./plane { Margin, Span, Steps }
import ./report

// Finds a laser's process window from a CSV of test cuts, with columns speed, power and outcome.
// It recommends the fastest setting that keeps both margins, or with none, the one with most room.
data Options {
  file: cli.FileOrDash,  // the test cuts, or - for standard input
  speed_margin: Span?,   // how far the speed may drift each way
  power_margin: Span?,   // how far the power may drift each way
  speed_step: Span = 1,  // the machine's speeds are multiples of this
  power_step: Span = 1,  // the machine's powers are multiples of this
  suggest: Size = 5,     // how many further tests to suggest, at most
} where (speed_margin is none) == (power_margin is none), "give both margins, or neither"

Options is cli.Cli { file as "FILE" }

fn Options.request(self) -> Request {
  steps = Steps { speed: @speed_step, power: @power_step }
  Request { margin: @margin(), steps, suggestions: @suggest }
}

fn Options.margin(self) -> Margin? {
  Margin { speed: try @speed_margin, power: try @power_margin }
}

table Exit    | code: u8 {
  recommended | 0
  no_setting  | 1
  bad_input   | 2
  lost_output | 3
}

fn read_cuts(file: cli.FileOrDash) -> List<Cut> {
  bytes = io.reader_or_stdin(file.path()).read_all()

  // An older spreadsheet's notes may not be UTF-8, but the columns that matter are ASCII.
  cuts.parse(bytes.utf8_lossy())
}

fn stop(exit: Exit, message: Str) -> u8 {
  io.report(exit.code, "process-window: {system.unquoted_line(message)}")
}

fn main() -> u8 {
  options = cli.read<Options>("process-window") catch e { return cli.report(e) }
  log = read_cuts(options.file) catch e {
    return match e {
      BadLog(bad) => stop(:bad_input, bad.message)
      io.Error(reason) => stop(:bad_input, "{reason}")
    }
  }

  found = analysis.analyze(log, options.request())
  io.write_stdout(report.text(found)) catch e { return stop(:lost_output, "{e}") }

  if found.verdict.recommendation() is none { Exit.no_setting.code } else { Exit.recommended.code }
}
