// Reads the shop's log of test cuts.
import csv
import ./plane { Level, Setting, max_level }

pub type Outcome = clean | burred | burned | unfinished

// One row of the log. Several cuts may share a setting.
pub data Cut { setting: Setting, outcome: Outcome }

pub data BadLog { message: Text }

// Reads CSV with the columns speed, power and outcome, in any order and among any others.
pub fn parse(text: Str) -> List<Cut> {
  cuts = read_rows(text) catch csv.ParseError(e) { fail BadLog { message: "{e}" } }
  if cuts.is_empty() { fail BadLog { message: "there are no test cuts" } }
  cuts
}

fn read_rows(text: Str) -> List<Cut> {
  var rows = csv.named_reader(text, csv.guess_separator(text))
  rows.rename_columns(name => name.trim().lower_ascii())

  var cuts = List<Cut>()
  while rows.next() {
    // Spreadsheets export a blank row as a line of separators.
    if rows.row.all(cell => cell.is_blank()) { continue }
    setting = Setting { speed: read_level(rows, "speed"), power: read_level(rows, "power") }
    cuts.push(Cut { setting, outcome: read_outcome(rows) })
  }

  cuts
}

fn read_cell(rows: csv.Reader, column: Str) -> Text {
  cell = rows.get(column) else fail BadLog { message: "the first line names no {column} column" }
  cell.trim()
}

fn read_level(rows: csv.Reader, column: Str) -> Level {
  cell = read_cell(rows, column)
  if cell.to_int() is some(number) and Level.of(number) is some(level) { return level }
  fail bad_cell(rows, column, cell, "a whole number from 0 to {max_level}")
}

fn read_outcome(rows: csv.Reader) -> Outcome {
  cell = read_cell(rows, "outcome")
  Outcome.from_name(cell.lower_ascii())
    else fail bad_cell(rows, "outcome", cell, "clean, burred, burned or unfinished")
}

fn bad_cell(rows: csv.Reader, column: Str, cell: Str, expected: Str) -> BadLog {
  BadLog { message: "line {rows.line}: the {column} should be {expected}, not '{cell}'" }
}
