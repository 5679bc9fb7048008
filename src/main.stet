// The command line: reads the log of test cuts, and writes what the other modules make of it.
import cli
import io
import system
import ./cuts { BadLog, Cut }
import ./survey

// Finds a laser's process window from a CSV of test cuts, with columns speed, power and outcome.
data Options {
  file: cli.FileOrDash,  // the test cuts, or - for standard input
}

Options is cli.Cli { file as "FILE" }

table Exit    | code: u8 {
  done        | 0
  bad_input   | 2
  lost_output | 3
}

fn read_cuts(file: cli.FileOrDash) -> List<Cut> {
  bytes = io.reader_or_stdin(file.path()).read_all()

  // An older spreadsheet's notes may not be UTF-8, but the columns that matter are ASCII.
  cuts.parse(bytes.utf8_lossy())
}

fn stop(exit: Exit, message: Str) -> u8 {
  io.report(exit.code, "process-window: {system.unquoted_line(message)}")
}

fn main() -> u8 {
  options = cli.read<Options>("process-window") catch e { return cli.report(e) }
  log = read_cuts(options.file) catch e {
    return match e {
      BadLog(bad) => stop(:bad_input, bad.message)
      io.Error(reason) => stop(:bad_input, "{reason}")
    }
  }

  settings = survey.merge(log).size.with_noun("setting", "settings")
  io.write_stdout("{log.size.with_noun("cut", "cuts")} at {settings}\n") catch e {
    return stop(:lost_output, "{e}")
  }

  Exit.done.code
}
