// The command line: reads the log of test cuts, and writes what the other modules make of it.
import cli
import io
import system
import ./analysis { Analysis, Request }
import ./cuts { BadLog, Cut }
import ./plane { Margin, Span, Steps }
import ./plot { Labels }
import ./report

// Finds a laser's process window from a CSV of test cuts, with columns speed, power and outcome.
// It recommends the fastest setting that keeps both margins, or with none, the one with most room.
data Options {
  file: cli.FileOrDash,  // the test cuts, or - for standard input
  out: cli.File?,  // save the SVG here; without this it's printed, and the report goes to stderr
  speed_margin: Span?,  // how far the speed may drift each way
  power_margin: Span?,  // how far the power may drift each way
  speed_step: Span = 1,  // the machine's speeds are multiples of this
  power_step: Span = 1,  // the machine's powers are multiples of this
  suggest: Size = 5,  // how many further tests to suggest, at most
  title: Text = "Process window",  // the plot's title
  speed_label: Text = "Speed",  // the name of the speed axis, with its unit if you like
  power_label: Text = "Power",  // the name of the power axis
} where (speed_margin is none) == (power_margin is none), "give both margins, or neither"

Options is cli.Cli { file as "FILE", out as "-o --out" }

fn Options.request(self) -> Request {
  steps = Steps { speed: @speed_step, power: @power_step }
  Request { margin: @margin(), steps, suggestions: @suggest }
}

fn Options.margin(self) -> Margin? {
  Margin { speed: try @speed_margin, power: try @power_margin }
}

fn Options.labels(self) -> Labels {
  Labels { title: @title, speed: @speed_label, power: @power_label }
}

fn Options.refuse_to_overwrite(self, log: io.Stat?) {
  if log is some(input) and @out is some(out) and io.stat(out.path()) is some(output) {
    if input.is_same_file(output) { fail BadLog { message: "--out is the log of test cuts" } }
  }
}

table Exit    | code: u8 {
  recommended | 0
  no_setting  | 1
  bad_input   | 2
  lost_output | 3
}

fn read_log(options: Options) -> List<u8> {
  if options.file.path() is some(path) {
    bytes = io.reader(path).read_all()
    options.refuse_to_overwrite(io.stat(path))
    return bytes
  }

  // After `< cuts.csv`, standard input is a file that --out could name too.
  file = io.open_stdin() else return io.read_stdin()
  options.refuse_to_overwrite(file.stat())
  file.read_all()
}

fn read_cuts(options: Options) -> List<Cut> {
  // An older spreadsheet's notes may not be UTF-8, but the columns that matter are ASCII.
  cuts.parse(read_log(options).utf8_lossy())
}

fn write_results(found: Analysis, options: Options) {
  picture = plot.svg(found, options.labels())
  io.save_or_print(options.out?.path(), add => add(picture))

  words = report.text(found)
  if options.out is none { io.print_error(words.trim_end()) } else { io.write_stdout(words) }
}

fn stop(exit: Exit, message: Str) -> u8 {
  io.report(exit.code, "process-window: {system.unquoted_line(message)}")
}

fn main() -> u8 {
  options = cli.read<Options>("process-window") catch e { return cli.report(e) }
  log = read_cuts(options) catch e {
    return match e {
      BadLog(bad) => stop(:bad_input, bad.message)
      io.Error(reason) => stop(:bad_input, "{reason}")
    }
  }

  found = analysis.analyze(log, options.request())
  write_results(found, options) catch e { return stop(:lost_output, "{e}") }

  if found.verdict.recommendation() is none { Exit.no_setting.code } else { Exit.recommended.code }
}
