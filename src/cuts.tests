import random
import ./samples { random_log }

fn complaint(text: Str) -> Text {
  _ = parse(text) catch e { return e.message }
  "accepted"
}

test "a log reads back as it was written" (first: Cut, rest: List<Cut>) {
  cuts = [first] + rest
  rows = cuts.map(cut => "{cut.setting.speed},{cut.setting.power},{cut.outcome.name}\n")
  expect parse("speed,power,outcome\n" + rows.join("")) == cuts
}

test "a spreadsheet's export is read, whatever its case, separator and other columns" {
  text = "\u{feff}Outcome;Note; Power ;SPEED\r\n Burred ;edge, left;80; 1200\r\n;;;\r\n"
  expect parse(text) == [Cut { setting: Setting { speed: 1200, power: 80 }, outcome: :burred }]
}

test "each separator is read, and a row is only skipped if all of it is blank" {
  separator = each(",", ";", "\t", "|")
  text = "speed,power,outcome\n1,2,clean\n\n , ,\n3,4,burned\n"
  expect parse(text.replace(",", separator)).map(cut => cut.outcome) == [:clean, :burned]
  expect complaint((text + ",,burned\n").replace(",", separator))
    == "line 6: the speed should be a whole number from 0 to 1000000, not ''"
}

test "a number has to be whole and in range" {
  cell = each("12.5", "-1", "1000001", "99999999999999999999", "fast", "")
  expect complaint("speed,power,outcome\n1,1,clean\n{cell},1,clean\n")
    == "line 3: the speed should be a whole number from 0 to 1000000, not '{cell}'"
}

test "a cut with an unknown grade, or none, is refused" {
  cell = each("ok", "")
  expect complaint("speed,power,outcome\n1,1,{cell}\n")
    == "line 2: the outcome should be clean, burred, burned or unfinished, not '{cell}'"
}

expect complaint("") == "there are no test cuts"
expect complaint("speed,power,outcome\n") == "there are no test cuts"
expect complaint("speed,watts,outcome\n1,1,clean\n") == "the first line names no power column"

expect complaint("speed,power,outcome\n1,1\n")
  == "a row has a different number of cells than the header, on line 2"

test "a damaged log is read or refused, and never crashes" (position: u8, byte: u8) {
  var log = copy "speed,power,outcome\n10,20,clean\n\"30\",40,burned\n".bytes
  log[Int(position) % log.size] = byte
  _ = complaint(log.utf8_lossy())
}

const put_on_one_line =
  "a quote there runs past the end of the line; close it, or put the note on one line"

test "ditto marks in a column of notes don't hide the failed cut between them" {
  text = """
    speed,power,outcome,note
    0,0,clean,new nozzle
    40,0,clean,"
    20,20,burned,"
    0,40,clean,
    """
  expect complaint(text) == "line 3: {put_on_one_line}"
}

fn random_cell(edit rng: random.Rng, column: Str, cut: Cut, notes: [Text]) -> Text {
  match column {
    "speed" => "{cut.setting.speed}"
    "power" => "{cut.setting.power}"
    "outcome" => cut.outcome.name
    else => notes[rng.below(notes.size)]
  }
}

// A line of a log, and the cut that it records. With this chance, some of its cells are blank or
// mistyped, and then it records none.
fn typed_line(edit rng: random.Rng, columns: [Text], cut: Cut, typos: F64) -> (List<Text>, Cut?) {
  notes: List<Text> = ["", "", "ok", "3", `"`, `"`, ` "`, `"rough`, `1/4"`, `"rough"`]
  var cells = columns.map(name => random_cell(edit rng, name, cut, notes))
  if not rng.chance(typos) { return (cells, cut) }

  var is_whole = true
  for at, name in columns {
    if name is not "speed" | "power" | "outcome" or rng.chance(0.2) { continue }
    cells[at] = ["", "", "1800.0", "burnt"][rng.below(4)]
    is_whole = false
  }

  (cells, if is_whole { cut } else { none })
}

// A log with stray quotes in its notes, and what each line that isn't blank records. Its columns
// are in any order. Some logs have mistyped cells too, and some have mixed line endings.
fn typed_log(seed: u64) -> (Text, List<Cut?>) {
  var rng = random.new(seed), columns: List<Text> = ["speed", "power", "outcome", "note"]
  more: List<Text> = ["gas", "nozzle", `"by`]
  if rng.chance(0.5) { columns.extend(more.first_items(rng.between(1, 3))) }
  rng.shuffle(edit columns)
  separator = [",", ";", "\t", "|"][rng.below(4)]
  typos = [0.0, 0.3][rng.below(2)]
  endings: List<Text> = if rng.chance(0.5) { ["\n"] } else { ["\n", "\n", "\r\n", "\r"] }

  var text = columns.join(separator), recorded = List<Cut?>()
  for cut in random_log(seed).first_items(rng.between(1, 5)) {
    (cells, meant) = typed_line(edit rng, columns, cut, typos)
    text += endings[rng.below(endings.size)] + cells.join(separator)
    if cells.any(cell => not cell.is_empty()) { recorded.push(meant) }
  }

  (if rng.chance(0.5) { text + "\n" } else { text }, recorded)
}

test "every line after the headings is a counted cut or a blank row, or the log is refused" {
  set_time_limit(120s)
  var accepted = 0
  for seed in 0..80_000 {
    (text, recorded) = typed_log(u64(seed))
    found = parse(text) catch _ { continue }
    expect (text, found.map(cut => some(cut))) == (text, recorded)
    accepted += 1
  }

  expect accepted > 2000
}

test "a quoted cell with a line break is refused at its row's first line, whatever it holds" {
  line_break = each("\n", "\r\n", "\r")
  cell = each(
    `"clean/but slow"`,
    `"rough, dull; thin/see ""photo"""`,
    `"1/2/3"`,
    `"/"`,
    ` "spaced/out" `,
    `"text/after" it`,
  ).replace("/", line_break)
  (text, line) = each(
    ("speed,power,outcome,{cell}\n1,2,clean,\n", 1),
    ("\n{cell};speed;power;outcome\n;1;2;clean\n", 2),
    ("{cell}\nspeed,power,outcome\n1,2,clean\n", 1),
    ("speed,power,outcome,note\n\n1,2,clean,{cell}\n3,4,burned,\n", 3),
    ("speed,power,outcome,note\n1,2,clean,\n,,,{cell}", 3),
    ("speed,power,outcome\n1,{cell},clean\n", 2),
  )
  expect (text, complaint(text)) == (text, "line {line}: {put_on_one_line}")
}

test "a line break in a heading is what's refused, though the rows look comma-separated" {
  text = "speed;power;outcome;\"gas{each("\n", "\r\n", "\r")}used\"\n" + "N2,12,1\n".repeat(5)
  expect is_log(text)
  expect complaint(text) == "line 1: {put_on_one_line}"
}

test is_log {
  "speed,power,outcome"                   => true
  "\u{feff};;\r\n\nOutcome; Power ;SPEED" => true
  "speed|speed|power|outcome\n\"bad row"  => true
  "\"\n\"\nspeed,power,outcome"           => true
  ""                                      => false
  "speed,power\noutcome"                  => false
  "Mild steel\nspeed,power,outcome"       => false
  "speed,power,outcome,\"never closed\n1" => false
}

test "a blank row, a repeated heading or a space doesn't stop a good log" {
  text = each(
    "speed,power,outcome\n1,2,burned\n  \n",
    "speed,power,outcome,note\n,,\n1,2,burned,\n",
    ",,\nspeed,power,outcome\n1,2,burned\n",
    "speed,unit,power,unit,outcome\n1,mm/min,2,W,burned\n",
    "speed, power, outcome, note\n1, 2, burned, \"rough, dull\"\n",
    "speed,power,outcome\n1,2,burned\u{a0}\n",
    "speed;power;outcome;gas, bar, nozzle, focus, mm\n1;2;burned;N2, 12, 1, 2, 3\n",
  )
  expect parse(text) == [Cut { setting: Setting { speed: 1, power: 2 }, outcome: :burned }]
}

// Writes a row in any case, with any spaces around its cells, and with quotes where they're needed
// and sometimes where they aren't.
fn untidy_row(edit rng: random.Rng, cells: [Text], separator: Str) -> Text {
  var written = List<Text>()
  for cell in cells {
    inside = ["", "", " ", "\u{a0}"][rng.below(4)]
    var text = inside + (if rng.chance(0.3) { cell.upper_ascii() } else { cell }) + inside
    if cell.contains(separator) or rng.chance(0.2) { text = "\"{text}\"" }
    written.push(" ".repeat(rng.below(2)) + text + " ".repeat(rng.below(2)))
  }

  written.join(separator) + ["\n", "\r\n"][rng.below(2)]
}

test "a log reads the same, whatever is done to it that should be ignored" (seed: u32) {
  var rng = random.new(seed), columns: List<Text> = ["speed", "power", "outcome"]
  notes: List<Text> = ["", "unit", "7", "a,b,c,d,e,f,g,h", "a;b;c;d;e;f;g;h", "a|b|c|d|e|f|g|h"]
  for _ in 0..rng.below(4) { columns.push(notes[rng.below(notes.size)]) }
  rng.shuffle(edit columns)

  cuts = copy random_log(seed).first_items(rng.between(1, 5))
  var rows: List<List<Text>> = [columns]
  for cut in cuts {
    rows.push(columns.map(name => random_cell(edit rng, name, cut, notes)))
  }

  for _ in 0..rng.below(3) {
    rows.insert(rng.between(0, rows.size), List.filled_by(rng.between(1, 8), _ => ""))
  }

  separator = [",", ";", "\t", "|"][rng.below(4)]
  expect parse(rows.map(cells => untidy_row(edit rng, cells, separator)).join("")) == cuts
}

test "a column that matters can't be named twice, and a cut can't lack a cell or have too many" {
  expect complaint("speed,power,outcome,{each(" Speed", "power", "OUTCOME")}\n1,1,clean,1\n")
    == "two columns have the same name, on line 1"
  expect complaint("speed,power,outcome,note\n{each("1,1,clean", "1,1,clean,,")}\n")
    == "a row has a different number of cells than the header, on line 2"
}
