// Reads the shop's log of test cuts.
import csv
import unicode
import ./plane { Level, Setting, max_level }

pub type Outcome = clean | burred | burned | unfinished

// One row of the log. Several cuts may share a setting.
pub data Cut { setting: Setting, outcome: Outcome }

pub data BadLog { message: Text }

// Reads CSV with the columns speed, power and outcome, in any order and among any others.
pub fn parse(text: Str) -> List<Cut> {
  cuts = read_cuts(text) catch csv.ParseError(e) { fail BadLog { message: "{e}" } }
  if cuts.is_empty() { fail BadLog { message: "there are no test cuts" } }
  cuts
}

// Whether the headings name the three columns. `parse` may still refuse the log.
pub fn is_log(text: Str) -> Bool { find_separator(text) is not none }

fn read_cuts(text: Str) -> List<Cut> {
  // With no headings, the likeliest separator gives the most helpful complaint.
  separator = find_separator(text) else csv.guess_separator(text)
  strict = without_spaces_around_quotes(text, separator)
  var rows = Rows { lines: strict.trim_prefix("\u{feff}").lines(), separator }
  headings = rows.next() else return []
  columns = find_columns(headings)

  var cuts = List<Cut>()
  while rows.next() is some(row) { cuts.push(read_cut(row, columns)) }
  cuts
}

const separators: List<csv.Separator> = [',', ';', '\t', '|']

// The separator with which the headings name the three columns.
fn find_separator(text: Str) -> csv.Separator? {
  start = unwrapped_start(text)
  for separator in separators {
    strict = without_spaces_around_quotes(start, separator)
    var rows = Rows { lines: strict.lines(), separator }
    some(headings) = rows.next() catch _ { none } else continue
    if column_names.all(name => not headings.columns_named(name).is_empty()) { return separator }
  }

  none
}

// The text as far as the first line with a letter, which is enough to hold the headings. A line
// break inside quotes becomes a space, since a log whose heading wraps is still a log: it has to be
// safe from --out, and to be refused for that line break and not for its separator.
fn unwrapped_start(text: Str) -> Text {
  var start = "", is_quoted = false, has_letter = false
  for char in text.chars {
    if char == '"' { is_quoted = not is_quoted }
    if char is 'a'..='z' | 'A'..='Z' { has_letter = true }
    start.push_char(if is_quoted and char is '\r' | '\n' { ' ' } else { char })
    if char == '\n' and has_letter and not is_quoted { break }
  }

  start
}

fn without_spaces_around_quotes(text: Str, separator: csv.Separator) -> Text {
  csv.repair(text, separator, csv.Leniency { trim_around_quotes: true })
}

data Row { line: Size, cells: List<Text> }

// The rows that aren't blank, of which the first is the headings. Each line is read by itself, so
// that a quote in a note, such as a ditto mark, can't make one cell of the lines below it.
type Rows { lines: List<Str>, separator: csv.Separator, lines_read: Size = 0 }

fn Rows.next(edit self) -> Row? {
  while @lines.get(@lines_read) is some(text) {
    @lines_read += 1
    row = read_row(text, @lines_read, @separator)
    if not is_blank(row.cells) { return row }
  }

  none
}

fn read_row(text: Str, line: Size, separator: csv.Separator) -> Row {
  // A CR on its own is a line break too, but not one that may end a row.
  (before_cr, after_cr) = text.cut('\r')
  var reader = csv.reader_with_blank_lines(before_cr, separator)
  _ = reader.next() catch e {
    if e.kind is :unclosed_quote { fail runs_on(line) }
    fail csv.ParseError { line, kind: e.kind }
  }

  if after_cr is not none { fail csv.ParseError { line, kind: :bare_cr } }
  Row { line, cells: reader.row }
}

fn runs_on(line: Size) -> BadLog {
  problem = "a quote there runs past the end of the line; close it, or put the note on one line"
  BadLog { message: "line {line}: {problem}" }
}

// Spreadsheets export a blank row as a line of separators.
fn is_blank(cells: [Text]) -> Bool { cells.all(cell => word(cell).is_empty()) }

fn word(cell: Str) -> Text { unicode.trim(cell).lower_ascii() }

const column_names: [Str; 3] = ["speed", "power", "outcome"]

// Where each row has the three cells that matter, and how many it has in all.
data Columns { speed: Size, power: Size, outcome: Size, count: Size }

fn find_columns(headings: Row) -> Columns {
  [speed, power, outcome] =
    column_names.map(name => find_column(headings, name)) else panic("there are three names")
  Columns { speed, power, outcome, count: headings.cells.size }
}

fn find_column(headings: Row, name: Str) -> Size {
  match headings.columns_named(name) {
    [column] => column
    [] => fail BadLog { message: "the first line names no {name} column" }
    else => fail csv.ParseError { line: headings.line, kind: :duplicate_column }
  }
}

fn Row.columns_named(self, name: Str) -> List<Size> {
  var columns = List<Size>()
  for column, cell in @cells {
    if word(cell) == name { columns.push(column) }
  }

  columns
}

fn read_cut(row: Row, columns: Columns) -> Cut {
  if row.cells.size != columns.count {
    fail csv.ParseError { line: row.line, kind: :wrong_cell_count }
  }

  speed = read_level(row.cells[columns.speed], "speed", row.line)
  power = read_level(row.cells[columns.power], "power", row.line)
  outcome = read_outcome(row.cells[columns.outcome], row.line)
  Cut { setting: Setting { speed, power }, outcome }
}

fn read_level(cell: Str, column: Str, line: Size) -> Level {
  if word(cell).to_int() is some(number) and Level.of(number) is some(level) { return level }
  fail bad_cell(cell, column, line, "a whole number from 0 to {max_level}")
}

fn read_outcome(cell: Str, line: Size) -> Outcome {
  Outcome.from_name(word(cell))
    else fail bad_cell(cell, "outcome", line, "clean, burred, burned or unfinished")
}

fn bad_cell(cell: Str, column: Str, line: Size, expected: Str) -> BadLog {
  BadLog { message: "line {line}: the {column} should be {expected}, not '{unicode.trim(cell)}'" }
}
