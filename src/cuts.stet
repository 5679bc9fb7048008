// Reads the shop's log of test cuts.
import csv
import unicode
import ./plane { Level, Setting, max_level }

pub type Outcome = clean | burred | burned | unfinished

// One row of the log. Several cuts may share a setting.
pub data Cut { setting: Setting, outcome: Outcome }

pub data BadLog { message: Text }

// Reads CSV with the columns speed, power and outcome, in any order and among any others.
pub fn parse(text: Str) -> List<Cut> {
  cuts = read_rows(text) catch csv.ParseError(e) { fail BadLog { message: "{e}" } }
  if cuts.is_empty() { fail BadLog { message: "there are no test cuts" } }
  cuts
}

// Whether the first row names the three columns, even if the rest can't be read.
pub fn is_log(text: Str) -> Bool { find_separator(text) is not none }

// Each line is read by itself, so that a quote in a note, such as a ditto mark, can't make one cell
// of the lines below it.
fn read_rows(text: Str) -> List<Cut> {
  // With no header, the likeliest separator gives the most helpful complaint.
  separator = find_separator(text) else csv.guess_separator(text)
  strict = without_spaces_around_quotes(text, separator)
  var header: Columns? = none, cuts = List<Cut>()
  for index, line in strict.trim_prefix("\u{feff}").lines() {
    row = read_row(line, index + 1, separator)
    if is_blank(row.cells) { continue }
    if header is some(columns) {
      cuts.push(read_cut(row, columns))
    } else {
      header = read_header(row)
    }
  }

  cuts
}

data Row { line: Size, cells: List<Text> }

fn read_row(text: Str, line: Size, separator: csv.Separator) -> Row {
  // A CR on its own is a line break too, but not one that may end a row.
  (before_cr, after_cr) = text.cut('\r')
  var reader = csv.reader_with_blank_lines(before_cr, separator)
  _ = reader.next() catch e {
    if e.kind is :unclosed_quote { fail runs_on(line) }
    fail csv.ParseError { line, kind: e.kind }
  }

  if after_cr is not none { fail csv.ParseError { line, kind: :bare_cr } }
  Row { line, cells: reader.row }
}

fn runs_on(line: Size) -> BadLog {
  problem = "a quote there runs past the end of the line; close it, or put the note on one line"
  BadLog { message: "line {line}: {problem}" }
}

const separators: List<csv.Separator> = [',', ';', '\t', '|']

// The separator with which the first row names the three columns.
fn find_separator(text: Str) -> csv.Separator? {
  for separator in separators {
    strict = without_spaces_around_quotes(text, separator)
    var rows = csv.reader(strict, separator)
    _ = next_row(edit rows) catch _ { continue }
    names = rows.row.map(cell => word(cell))
    if names.has("speed") and names.has("power") and names.has("outcome") { return separator }
  }

  none
}

fn without_spaces_around_quotes(text: Str, separator: csv.Separator) -> Text {
  csv.repair(text, separator, csv.Leniency { trim_around_quotes: true })
}

fn next_row(edit rows: csv.Reader) -> Bool {
  while rows.next() {
    if not is_blank(rows.row) { return true }
  }

  false
}

// Spreadsheets export a blank row as a line of separators.
fn is_blank(cells: [Text]) -> Bool { cells.all(cell => word(cell).is_empty()) }

fn word(cell: Str) -> Text { unicode.trim(cell).lower_ascii() }

// Where each row has the three cells that matter, and how many it has in all.
data Columns { speed: Size, power: Size, outcome: Size, count: Size }

fn read_header(row: Row) -> Columns {
  Columns {
    speed: find_column(row, "speed"),
    power: find_column(row, "power"),
    outcome: find_column(row, "outcome"),
    count: row.cells.size,
  }
}

fn find_column(row: Row, name: Str) -> Size {
  if row.cells.count(cell => word(cell) == name) > 1 {
    fail csv.ParseError { line: row.line, kind: :duplicate_column }
  }

  row.cells.find_where(cell => word(cell) == name)
    else fail BadLog { message: "the first line names no {name} column" }
}

fn read_cut(row: Row, columns: Columns) -> Cut {
  if row.cells.size != columns.count {
    fail csv.ParseError { line: row.line, kind: :wrong_cell_count }
  }

  speed = read_level(row.cells[columns.speed], "speed", row.line)
  power = read_level(row.cells[columns.power], "power", row.line)
  outcome = read_outcome(row.cells[columns.outcome], row.line)
  Cut { setting: Setting { speed, power }, outcome }
}

fn read_level(cell: Str, column: Str, line: Size) -> Level {
  if word(cell).to_int() is some(number) and Level.of(number) is some(level) { return level }
  fail bad_cell(cell, column, line, "a whole number from 0 to {max_level}")
}

fn read_outcome(cell: Str, line: Size) -> Outcome {
  Outcome.from_name(word(cell))
    else fail bad_cell(cell, "outcome", line, "clean, burred, burned or unfinished")
}

fn bad_cell(cell: Str, column: Str, line: Size, expected: Str) -> BadLog {
  BadLog { message: "line {line}: the {column} should be {expected}, not '{unicode.trim(cell)}'" }
}
