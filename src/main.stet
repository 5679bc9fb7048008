// The command line: reads the log of test cuts, and writes what the other modules make of it.
import cli
import io
import system
import ./analysis { Analysis, Request }
import ./back_off { Percent }
import ./cuts { BadLog, Cut }
import ./destination
import ./plane { Level, Margin, Rect, Setting, Span, Steps }
import ./plot { Labels }
import ./report

// Finds a laser's process window from a CSV of test cuts, with columns speed, power and outcome.
// It recommends the fastest setting that keeps both margins, or with none, the one with most room.
data Options {
  file: cli.FileOrDash,  // the test cuts, or - for standard input
  out: cli.File?,  // save the SVG here; without this it's printed, and the report goes to stderr
  speed_margin: Span?,  // how far the speed may drift each way
  power_margin: Span?,  // how far the power may drift each way
  speed_step: Span = 1,  // the machine's speeds are multiples of this
  power_step: Span = 1,  // the machine's powers are multiples of this
  suggest: Size = 5,  // how many further tests to suggest, at most
  back_off: Percent?,  // recommend a speed at least this percent below the fastest
  faster: Bool,  // suggest a trial that would earn a faster setting; this needs both margins
  max_speed: Span?,  // the machine's top speed, for --faster; by default, the log's highest
  max_power: Span?,  // the machine's top power, for --faster; by default, the log's highest
  title: Text = "Process window",  // the plot's title
  speed_label: Text = "Speed",  // the name of the speed axis, with its unit if you like
  power_label: Text = "Power",  // the name of the power axis
}
  where back_off is none or (speed_margin is not none and power_margin is not none),
    "--back-off needs both --speed-margin and --power-margin",
    back_off is none or not faster, "--back-off can't be given with --faster",
    not faster or (speed_margin is not none and power_margin is not none),
    "--faster needs both --speed-margin and --power-margin",
    not faster or suggest >= 4, "--faster needs a --suggest of 4 or more",
    faster or max_speed is none, "--max-speed needs --faster",
    faster or max_power is none, "--max-power needs --faster",
    (speed_margin is none) == (power_margin is none), "give both margins, or neither"

Options is cli.Cli { file as "FILE", out as "-o --out" }

fn Options.request(self, log: [Cut]) -> Request {
  steps = Steps { speed: @speed_step, power: @power_step }
  Request {
    margin: @margin(),
    steps,
    suggestions: @suggest,
    faster_within: @limits(log),
    back_off: @back_off,
  }
}

fn Options.limits(self, log: [Cut]) -> Setting? {
  if not @faster { return none }
  highest = Rect.around(log.map(cut => cut.setting)).high
  Setting {
    speed: limit_in_force("--max-speed", @max_speed, highest.speed),
    power: limit_in_force("--max-power", @max_power, highest.power),
  }
}

// One of the machine's limits is below a level that it has already cut at.
data LowLimit { option: Text, highest: Level }

fn limit_in_force(option: Str, given: Span?, highest: Level) -> Level {
  limit = given else return highest
  if limit < highest { fail LowLimit { option, highest } }
  limit
}

fn Options.margin(self) -> Margin? {
  Margin { speed: try @speed_margin, power: try @power_margin }
}

fn Options.labels(self) -> Labels {
  Labels { title: @title, speed: @speed_label, power: @power_label }
}

table Exit    | code: u8 {
  recommended | 0
  no_setting  | 1
  bad_input   | 2
  lost_output | 3
}

// An older spreadsheet's notes may not be UTF-8, but the columns that matter are ASCII.
fn read_text(path: Path?) -> Text { io.reader_or_stdin(path).read_all().utf8_lossy() }

fn read_log(path: Path?) -> List<Cut> {
  cuts.parse(read_text(path)) catch io.Error(reason) { fail BadLog { message: "{reason}" } }
}

fn write_results(found: Analysis, options: Options) {
  out = destination.for_plot(options.out)
  picture = plot.svg(found, options.labels())
  io.save_or_print(out, add => add(picture))

  words = report.text(found)
  if out is none { io.print_error(words.trim_end()) } else { io.write_stdout(words) }
}

fn run(options: Options) -> Exit {
  log = read_log(options.file.path())
  found = analysis.analyze(log, options.request(log))
  write_results(found, options)
  if found.verdict.recommendation() is none { :no_setting } else { :recommended }
}

fn stop(exit: Exit, message: Str) -> u8 {
  io.report(exit.code, "process-window: {system.unquoted_line(message)}")
}

fn main() -> u8 {
  options = cli.read<Options>("process-window") catch e { return cli.report(e) }
  run(options).code catch e {
    match e {
      BadLog(bad) => stop(:bad_input, bad.message)
      LowLimit(low) =>
        stop(:bad_input, "{low.option} is below {low.highest}, the highest in the log")
      destination.Refused(_) =>
        stop(:bad_input, "--out names a file that isn't empty or a plot, so it was left as it is")

      // A log that can't be read is a BadLog, so this came from the output.
      io.Error(reason) => stop(:lost_output, "{reason}")
    }
  }
}
