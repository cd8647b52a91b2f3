// Reads the coach's two CSV files: the roster, and the teams to enter.
import csv
import unicode
import ./clock { Time }
import ./ditto
import ./names
import ./relay { Age, Bracket, Category, Named, Sex, Stroke, Swimmer, Team, max_age }

pub data Mistake { line: Int, message: Text }

// There's a warning for each column that isn't read, but has something in it for some team.
pub data TeamsSheet { teams: List<Team>, warnings: List<Text> }

// Columns are numbered from 1, and the heading is as it was typed.
data Column { number: Int, heading: Text }

// The cells of the columns that are wanted, by those columns' names.
data Row { line: Int, cells: Map<Text, Text> }

// `positions` says where the columns that are wanted are. The headings and the rows that have been
// read so far are as they were typed.
type Table {
  reader: Reader,
  positions: Map<Text, Int>,
  headings: List<Text>,
  rows_read: List<List<Text>> = [],
}

// Without `with_sexes`, the column `sex` is ignored like any other.
pub fn read_roster(text: Str, with_sexes: Bool = false) -> List<Swimmer> {
  // A swimmer who was listed twice could be made to swim twice.
  claim if succeeds {
    every later, swimmer in result {
      every earlier in 0..later { names.key(result[earlier].name) != names.key(swimmer.name) }
    }
  }

  var columns = ["name", "age"] + Stroke.all.map(stroke => stroke.name)
  if with_sexes { columns.push("sex") }
  var sheet = Table(text, columns, [], column_headed)
  rows = read_rows(edit sheet, "name", row => {
    sex: Sex? = if with_sexes { read_sex(row) } else { none }
    (read_age(row), read_times(row), sex)
  })

  rows.map(((name, (age, times, sex))) => Swimmer { name, age, times, sex })
}

pub fn read_teams(text: Str, roster: [Swimmer]) -> TeamsSheet {
  optional = ["category"] + Stroke.all.map(stroke => stroke.name)
  var sheet = Table(text, ["team", "lowest", "highest"], optional, column_headed)
  rows = read_rows(edit sheet, "team", row => {
    (read_bracket(row), read_category(row), read_named(row, roster))
  })

  if rows.is_empty() {
    fail Mistake { line: 1, message: "there are no teams under the header" }
  }

  teams = rows.map(((name, (bracket, category, named))) => Team { name, bracket, category, named })
  TeamsSheet { teams, warnings: sheet.ignored_columns().map(column => warning(column)) }
}

fn warning(ignored: Column) -> Text {
  if names.is_invisible(ignored.heading) {
    "column {ignored.number}, with no heading, was ignored"
  } else {
    "the column \"{ignored.heading}\" was ignored"
  }
}

// Returns each row's name, with what `read` makes of the rest. Every row needs a name of its own.
fn read_rows<T: Owned>(
  edit sheet: Table,
  name_column: Str,
  read: fn(Row) -> T fails Mistake,
) -> List<(Text, T)> {
  claim if succeeds {
    every later in 0..result.size {
      every earlier in 0..later { names.key(result[earlier].0) != names.key(result[later].0) }
    }
  }

  var rows = List<(Text, T)>(), lines = Map<Text, Int>()
  while sheet.next_row() is some(row) {
    invariant every seen in rows { lines.has(names.key(seen.0)) }

    name = cell(row, name_column)
    if names.is_invisible(name) { fail mistake(row, "the name is missing") }
    key = names.key(name)
    if lines.get(key) is some(line) { fail mistake(row, "{name} is already on line {line}") }
    lines[key] = row.line
    rows.push((name, read(row)))
  }

  rows
}

// Gives the rows that aren't blank. A ditto mark garbles its row and those below, so `csv` only has
// the rows above it, and the mark is pointed out once those have been read.
type Reader { csv: csv.Reader, ditto_line: Int? }

fn Reader.new(text: Str) -> Reader {
  mark = ditto.find(text)
  Reader { csv: csv.reader(mark?.rows_above else text, ','), ditto_line: mark?.line }
}

// Moves to the next row, and returns false if there's none.
fn Reader.next(edit self) -> Bool {
  while @csv.next() catch e { fail csv_mistake(e.line, e.kind) } {
    if not @csv.row.all(each => each.is_blank()) { return true }
  }

  line = @ditto_line else return false
  message = "a quote isn't closed on this line. If it's a ditto mark, write the cell out"
  fail Mistake { line, message }
}

fn csv_mistake(line: Int, kind: csv.ErrorKind) -> Mistake {
  Mistake { line, message: "{kind.message()}" }
}

// Reads and checks the header. The `optional` columns may be left out, and `column_headed` gives
// the name of the column that a heading stands for.
fn Table.new(text: Str, required: [Str], optional: [Str], column_headed: fn(Str) -> Text) -> Table {
  var reader = Reader(text)
  headings: List<Text> = if reader.next() { reader.csv.row } else { [] }
  line = reader.csv.line
  columns = headings.map(heading => column_headed(heading))

  var positions = Map<Text, Int>()
  for column in required + optional {
    at = columns.find_where(each => each == column) else {
      if optional.has(column) { continue }
      fail Mistake { line, message: "the header has no column \"{column}\"" }
    }

    if columns[at + 1..].any(each => each == column) {
      fail Mistake { line, message: "the header has two columns \"{column}\"" }
    }

    positions[column] = at
  }

  Table { reader, positions, headings }
}

// Headings match as names do, and a stroke may be spelled out as it is on a card.
fn column_headed(heading: Str) -> Text {
  key = names.key(heading)
  stroke = Stroke.all.first_where(stroke => names.key(stroke.title) == key) else return key
  stroke.name
}

// Returns none after the last row. Blank rows are skipped.
fn Table.next_row(edit self) -> Row? {
  if not @reader.next() { return none }
  typed = @reader.csv.row
  line = @reader.csv.line

  // A row of the wrong length may have its cells under the wrong headings.
  if typed.size != @headings.size { fail csv_mistake(line, :wrong_cell_count) }

  var cells = Map<Text, Text>()
  for column, at in @positions { cells[column] = unicode.trim(typed[at]) }
  @rows_read.push(typed)
  Row { line, cells }
}

// Returns the columns that aren't wanted, but are filled in for some row that has been read.
fn Table.ignored_columns(self) -> List<Column> {
  wanted = @positions.values()
  var ignored = List<Column>()
  for at, heading in @headings {
    if wanted.has(at) or @rows_read.all(typed => names.is_invisible(typed[at])) { continue }
    ignored.push(Column { number: at + 1, heading })
  }

  ignored
}

fn read_age(row: Row) -> Age {
  if cell(row, "age").parse_digits(10) is some(years) and Age.of(years) is some(age) { return age }
  fail bad_cell(row, "age", "a whole number up to {max_age}")
}

fn read_sex(row: Row) -> Sex {
  match cell(row, "sex").lower_ascii() {
    "m" | "male" => :male
    "f" | "female" => :female
    "x" => :neither
    else => fail bad_cell(row, "sex", "M, male, F, female or X")
  }
}

fn read_category(row: Row) -> Category? {
  text = try row.cells.get("category")
  if text == "" { return none }
  category = Category.from_name(text.lower_ascii())
    else fail bad_cell(row, "category", "men, women, mixed, choose or blank")
  category
}

fn read_named(row: Row, roster: [Swimmer]) -> Named {
  var named = relay.all_open
  for stroke in Stroke.all { named[Int(stroke)] = read_place(row, stroke, roster) }
  named
}

// Returns the named swimmer's position in the roster, or none if the place is open.
fn read_place(row: Row, stroke: Stroke, roster: [Swimmer]) -> u32? {
  claim if succeeds and result is some(at) {
    row.cells.get(stroke.name) is some(name) and names.key(roster[at].name) == names.key(name)
  }

  // A name is never passed over.
  claim if succeeds and row.cells.get(stroke.name) is some(name) {
    (result is none) == names.is_invisible(name)
  }

  typed = try row.cells.get(stroke.name)
  if names.is_invisible(typed) { return none }
  key = names.key(typed)
  at = roster.find_where(swimmer => names.key(swimmer.name) == key)
    else fail bad_cell(row, stroke.name, "blank or a name in the roster")
  u32(at)
}

fn read_bracket(row: Row) -> Bracket {
  lowest = read_age_sum(row, "lowest")
  highest = read_age_sum(row, "highest")
  if lowest > highest { fail mistake(row, "lowest is above highest") }
  Bracket { lowest, highest }
}

fn read_age_sum(row: Row, column: Str) -> Int {
  cell(row, column).parse_digits(10) else fail bad_cell(row, column, "a whole number")
}

fn read_times(row: Row) -> [Time?; 4] {
  [read_time(row, :back), read_time(row, :breast), read_time(row, :fly), read_time(row, :free)]
}

// NT is how entry sheets say "no time".
fn read_time(row: Row, stroke: Stroke) -> Time? {
  text = cell(row, stroke.name)
  if text == "" or text == "-" or text.equals_no_case_ascii("NT") { return none }
  time = clock.parse(text)
    else fail bad_cell(row, stroke.name, "blank or a time such as 31.25 or 1:05.20")
  time
}

fn cell(row: Row, column: Str) -> Text {
  row.cells.get(column) else panic("the header was checked for every column")
}

fn bad_cell(row: Row, column: Str, expected: Str) -> Mistake {
  mistake(row, "{column} should be {expected}, but is \"{cell(row, column)}\"")
}

fn mistake(row: Row, take message: Text) -> Mistake { Mistake { line: row.line, message } }
