// Reads the shop's log of test cuts.
import csv
import ./plane { Level, Setting, max_level }

pub type Outcome = clean | burred | burned | unfinished

// One row of the log. Several cuts may share a setting.
pub data Cut { setting: Setting, outcome: Outcome }

pub data BadLog { message: Text }

// Reads CSV with the columns speed, power and outcome, in any order and among any others.
pub fn parse(text: Str) -> List<Cut> {
  cuts = read_rows(text) catch csv.ParseError(e) { fail BadLog { message: "{e}" } }
  if cuts.is_empty() { fail BadLog { message: "there are no test cuts" } }
  cuts
}

fn read_rows(text: Str) -> List<Cut> {
  separator = csv.guess_separator(text)
  var rows = csv.named_reader(text, separator)
  refuse_hidden_cut(rows.names, rows.line, separator)
  rows.rename_columns(name => name.trim().lower_ascii())

  var cuts = List<Cut>()
  while rows.next() {
    // Spreadsheets export a blank row as a line of separators.
    if rows.row.all(cell => cell.is_blank()) { continue }
    refuse_hidden_cut(rows.row, rows.line, separator)
    setting = Setting { speed: read_level(rows, "speed"), power: read_level(rows, "power") }
    cuts.push(Cut { setting, outcome: read_outcome(rows) })
  }

  cuts
}

// A quote in a note, such as a ditto mark, makes one cell of all that's before the next quote,
// which is valid CSV. So a row of several lines mustn't have what looks like a cut inside its
// quotes. Two of a cut's three cells are enough, since the third may be mistyped.
fn refuse_hidden_cut(row: [Text], line: Size, separator: csv.Separator) {
  if not row.any(cell => cell.has('\n')) { return }
  quoted = row.filter(cell => cell.has(separator)).join("\n")
  if quoted.lines().sum(each => each.split(separator).list().count(could_be_in_cut)) >= 2 {
    problem = "a quote there runs on over another cut; close it, or put the note on one line"
    fail BadLog { message: "line {line}: {problem}" }
  }
}

fn could_be_in_cut(cell: Str) -> Bool {
  word = cell.trim().lower_ascii()
  word.to_int() is not none or Outcome.from_name(word) is not none
}

fn read_cell(rows: csv.Reader, column: Str) -> Text {
  cell = rows.get(column) else fail BadLog { message: "the first line names no {column} column" }
  cell.trim()
}

fn read_level(rows: csv.Reader, column: Str) -> Level {
  cell = read_cell(rows, column)
  if cell.to_int() is some(number) and Level.of(number) is some(level) { return level }
  fail bad_cell(rows, column, cell, "a whole number from 0 to {max_level}")
}

fn read_outcome(rows: csv.Reader) -> Outcome {
  cell = read_cell(rows, "outcome")
  Outcome.from_name(cell.lower_ascii())
    else fail bad_cell(rows, "outcome", cell, "clean, burred, burned or unfinished")
}

fn bad_cell(rows: csv.Reader, column: Str, cell: Str, expected: Str) -> BadLog {
  BadLog { message: "line {rows.line}: the {column} should be {expected}, not '{cell}'" }
}
