// Where the plot goes, and which files --out may write to.
import cli
import io
import ./cuts

// --out names a file that has to be kept.
pub data Refused {}

// Returns the path to save the plot at, or none to print it, which --out can ask for by name.
pub fn for_plot(out: cli.File?) -> Path? {
  file = try out
  if not may_write_to(file) { fail Refused {} }
  if names_stdout(file) { none } else { file.path() }
}

// This goes by what's in the file, since a pipe doesn't say where the cuts came from.
fn may_write_to(file: cli.File) -> Bool {
  path = file.path()

  // A new name, a device or a pipe has nothing to lose.
  if io.stat(path)?.kind != :file { return true }

  // The file that a standard stream leads to is only added to, but that would spoil a log.
  if names_stdout(file) or names_stderr(file) { return not holds_log(path) }

  // Any other is replaced. A log can look like a plot, if its first heading begins with "<svg".
  is_empty_or_svg(path) and not holds_log(path)
}

fn names_stdout(file: cli.File) -> Bool {
  file.text() is "/dev/stdout" | "/dev/fd/1" | "/proc/self/fd/1"
}

fn names_stderr(file: cli.File) -> Bool {
  file.text() is "/dev/stderr" | "/dev/fd/2" | "/proc/self/fd/2"
}

fn is_empty_or_svg(path: Path) -> Bool {
  var file = io.reader(path)
  file.fill("<svg".size) == 0 or file.buffered().starts_with("<svg")
}

fn holds_log(path: Path) -> Bool { cuts.is_log(io.reader(path).read_all().utf8_lossy()) }
