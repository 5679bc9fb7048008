// Reads the shop's log of test cuts.
import csv
import unicode
import ./plane { Level, Setting, max_level }

pub type Outcome = clean | burred | burned | unfinished

// One row of the log. Several cuts may share a setting.
pub data Cut { setting: Setting, outcome: Outcome }

pub data BadLog { message: Text }

// Reads CSV with the columns speed, power and outcome, in any order and among any others.
pub fn parse(text: Str) -> List<Cut> {
  cuts = read_rows(text) catch csv.ParseError(e) { fail BadLog { message: "{e}" } }
  if cuts.is_empty() { fail BadLog { message: "there are no test cuts" } }
  cuts
}

// Whether the first row names the three columns, even if the rest can't be read.
pub fn is_log(text: Str) -> Bool { find_separator(text) is not none }

fn read_rows(text: Str) -> List<Cut> {
  // With no header, the likeliest separator gives the most helpful complaint.
  separator = find_separator(text) else csv.guess_separator(text)
  strict = without_spaces_around_quotes(text, separator)
  var rows = csv.reader(strict, separator), cuts = List<Cut>()
  if not next_row(edit rows) { return cuts }
  refuse_hidden_cut(rows, separator)
  columns = read_header(rows)

  while next_row(edit rows) {
    refuse_hidden_cut(rows, separator)
    cuts.push(read_cut(rows, columns))
  }

  cuts
}

const separators: List<csv.Separator> = [',', ';', '\t', '|']

// The separator with which the first row names the three columns.
fn find_separator(text: Str) -> csv.Separator? {
  for separator in separators {
    strict = without_spaces_around_quotes(text, separator)
    var rows = csv.reader(strict, separator)
    _ = next_row(edit rows) catch _ { continue }
    names = rows.row.map(cell => word(cell))
    if names.has("speed") and names.has("power") and names.has("outcome") { return separator }
  }

  none
}

fn without_spaces_around_quotes(text: Str, separator: csv.Separator) -> Text {
  csv.repair(text, separator, csv.Leniency { trim_around_quotes: true })
}

// Skips blank rows, which spreadsheets export as a line of separators.
fn next_row(edit rows: csv.Reader) -> Bool {
  while rows.next() {
    if rows.row.any(cell => not word(cell).is_empty()) { return true }
  }

  false
}

fn word(cell: Str) -> Text { unicode.trim(cell).lower_ascii() }

// A quote in a note, such as a ditto mark, makes one cell of all that's before the next quote,
// which is valid CSV. So a row of several lines mustn't have what looks like a cut inside its
// quotes. Two of a cut's three cells are enough, since the third may be mistyped.
fn refuse_hidden_cut(rows: csv.Reader, separator: csv.Separator) {
  if not rows.row.any(cell => cell.has('\n')) { return }
  quoted = rows.row.filter(cell => cell.has(separator)).join("\n")
  if quoted.lines().sum(each => each.split(separator).list().count(could_be_in_cut)) >= 2 {
    problem = "a quote there runs on over another cut; close it, or put the note on one line"
    fail BadLog { message: "line {rows.line}: {problem}" }
  }
}

fn could_be_in_cut(cell: Str) -> Bool {
  word(cell).to_int() is not none or Outcome.from_name(word(cell)) is not none
}

// Where each row has the three cells that matter, and how many it has in all.
data Columns { speed: Size, power: Size, outcome: Size, count: Size }

fn read_header(rows: csv.Reader) -> Columns {
  Columns {
    speed: find_column(rows, "speed"),
    power: find_column(rows, "power"),
    outcome: find_column(rows, "outcome"),
    count: rows.row.size,
  }
}

fn find_column(rows: csv.Reader, name: Str) -> Size {
  if rows.row.count(cell => word(cell) == name) > 1 {
    fail csv.ParseError { line: rows.line, kind: :duplicate_column }
  }

  rows.row.find_where(cell => word(cell) == name)
    else fail BadLog { message: "the first line names no {name} column" }
}

fn read_cut(rows: csv.Reader, columns: Columns) -> Cut {
  if rows.row.size != columns.count {
    fail csv.ParseError { line: rows.line, kind: :wrong_cell_count }
  }

  speed = read_level(rows.row[columns.speed], "speed", rows.line)
  power = read_level(rows.row[columns.power], "power", rows.line)
  outcome = read_outcome(rows.row[columns.outcome], rows.line)
  Cut { setting: Setting { speed, power }, outcome }
}

fn read_level(cell: Str, column: Str, line: Size) -> Level {
  if word(cell).to_int() is some(number) and Level.of(number) is some(level) { return level }
  fail bad_cell(cell, column, line, "a whole number from 0 to {max_level}")
}

fn read_outcome(cell: Str, line: Size) -> Outcome {
  Outcome.from_name(word(cell))
    else fail bad_cell(cell, "outcome", line, "clean, burred, burned or unfinished")
}

fn bad_cell(cell: Str, column: Str, line: Size, expected: Str) -> BadLog {
  BadLog { message: "line {line}: the {column} should be {expected}, not '{unicode.trim(cell)}'" }
}
