// Turns the cells of the coach's two files into her roster, and the teams to enter.
import ./clock { Time }
import ./csv_table { Column, Mistake, Row, Table }
import ./names
import ./relay { Age, Bracket, Category, Named, Sex, Stroke, Swimmer, Team, max_age }

// There's a warning for each column that isn't read, but has something in it for some team.
pub data TeamsSheet { teams: List<Team>, warnings: List<Text> }

// Without `with_sexes`, the column `sex` is ignored like any other.
pub fn read_roster(text: Str, with_sexes: Bool = false) -> List<Swimmer> {
  // A swimmer who was listed twice could be made to swim twice.
  claim if succeeds {
    every later, swimmer in result {
      every earlier in 0..later { names.key(result[earlier].name) != names.key(swimmer.name) }
    }
  }

  var columns = ["name", "age"] + Stroke.all.map(stroke => stroke.name)
  if with_sexes { columns.push("sex") }
  var sheet = Table(text, columns, [], column_headed)
  rows = read_rows(edit sheet, "name", row => {
    sex: Sex? = if with_sexes { read_sex(row) } else { none }
    (read_age(row), read_times(row), sex)
  })

  prove every later in 0..rows.size {
    every earlier in 0..later { names.key(rows[earlier].0) != names.key(rows[later].0) }
  }

  rows.map(((name, (age, times, sex))) => Swimmer { name, age, times, sex })
}

pub fn read_teams(text: Str, roster: [Swimmer]) -> TeamsSheet {
  optional = ["category"] + Stroke.all.map(stroke => stroke.name)
  var sheet = Table(text, ["team", "lowest", "highest"], optional, column_headed)
  rows = read_rows(edit sheet, "team", row => {
    (read_bracket(row), read_category(row), read_named(row, roster))
  })

  if rows.is_empty() {
    fail Mistake { line: 1, message: "there are no teams under the header" }
  }

  teams = rows.map(((name, (bracket, category, named))) => Team { name, bracket, category, named })
  TeamsSheet { teams, warnings: sheet.ignored_columns().map(warning) }
}

fn warning(ignored: Column) -> Text {
  if names.key(ignored.heading).is_invisible() {
    "column {ignored.number}, with no heading, was ignored"
  } else {
    "the column \"{ignored.heading}\" was ignored"
  }
}

// Returns each row's name, with what `read` makes of the rest. Every row needs a name of its own.
fn read_rows<T: Owned>(
  edit sheet: Table,
  name_column: Str,
  read: fn(Row) -> T fails Mistake,
) -> List<(Text, T)> {
  claim if succeeds {
    every later in 0..result.size {
      every earlier in 0..later { names.key(result[earlier].0) != names.key(result[later].0) }
    }
  }

  var rows = List<(Text, T)>(), lines = Map<names.Key, Int>()
  while sheet.next_row() is some(row) {
    invariant every seen in rows { lines.has(names.key(seen.0)) }

    name = row.cell(name_column)
    key = names.key(name)
    if key.is_invisible() { fail row.mistake("the name is missing") }
    if lines.get(key) is some(line) { fail row.mistake("{name} is already on line {line}") }
    lines[key] = row.line
    rows.push((name, read(row)))
  }

  rows
}

// Headings match as names do, and a stroke may be spelled out as it is on a card.
fn column_headed(heading: Str) -> Text {
  key = names.key(heading)
  stroke = Stroke.all.first_where(stroke => names.key(stroke.title) == key) else return key.text
  stroke.name
}

fn read_age(row: Row) -> Age {
  if row.cell("age").parse_digits(10) is some(years) and Age.of(years) is some(age) { return age }
  fail row.bad_cell("age", "a whole number up to {max_age}")
}

fn read_sex(row: Row) -> Sex {
  match row.cell("sex").lower_ascii() {
    "m" | "male" => :male
    "f" | "female" => :female
    "x" => :neither
    else => fail row.bad_cell("sex", "M, male, F, female or X")
  }
}

fn read_category(row: Row) -> Category? {
  text = try row.cells.get("category")
  if text == "" { return none }
  category = Category.from_name(text.lower_ascii())
    else fail row.bad_cell("category", "men, women, mixed, choose or blank")
  category
}

fn read_named(row: Row, roster: [Swimmer]) -> Named {
  var named = relay.all_open
  for stroke in Stroke.all { named[Int(stroke)] = read_place(row, stroke, roster) }
  named
}

// Returns the named swimmer's position in the roster, or none if the place is open.
fn read_place(row: Row, stroke: Stroke, roster: [Swimmer]) -> u32? {
  claim if succeeds and result is some(at) {
    row.cells.get(stroke.name) is some(name) and names.key(roster[at].name) == names.key(name)
  }

  // A name is never passed over.
  claim if succeeds and row.cells.get(stroke.name) is some(name) {
    (result is none) == names.key(name).is_invisible()
  }

  key = names.key(try row.cells.get(stroke.name))
  if key.is_invisible() { return none }
  at = roster.find_where(swimmer => names.key(swimmer.name) == key)
    else fail row.bad_cell(stroke.name, "blank or a name in the roster")
  u32(at)
}

fn read_bracket(row: Row) -> Bracket {
  lowest = read_age_sum(row, "lowest")
  highest = read_age_sum(row, "highest")
  if lowest > highest { fail row.mistake("lowest is above highest") }
  Bracket { lowest, highest }
}

fn read_age_sum(row: Row, column: Str) -> Int {
  row.cell(column).parse_digits(10) else fail row.bad_cell(column, "a whole number")
}

fn read_times(row: Row) -> [Time?; 4] {
  [read_time(row, :back), read_time(row, :breast), read_time(row, :fly), read_time(row, :free)]
}

// NT is how entry sheets say "no time".
fn read_time(row: Row, stroke: Stroke) -> Time? {
  text = row.cell(stroke.name)
  if text == "" or text == "-" or text.equals_no_case_ascii("NT") { return none }
  time = clock.parse(text)
    else fail row.bad_cell(stroke.name, "blank or a time such as 31.25 or 1:05.20")
  time
}
