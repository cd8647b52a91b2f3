// Reads the coach's two CSV files: the roster, and the teams to enter.
import csv
import printf
import unicode
import ./clock { Time }
import ./relay { Age, Bracket, Stroke, Swimmer, Team, max_age }

pub data Mistake { line: Int, message: Text }

pub fn read_roster(text: Str) -> List<Swimmer> {
  // A swimmer who was listed twice could be made to swim twice.
  claim if succeeds {
    every later, swimmer in result {
      every earlier in 0..later { name_key(result[earlier].name) != name_key(swimmer.name) }
    }
  }

  columns = ["age"] + Stroke.all.map(stroke => stroke.name)
  rows = read_rows(text, "name", columns, row => (read_age(row), read_times(row)))
  rows.map(((name, (age, times))) => Swimmer { name, age, times })
}

pub fn read_teams(text: Str) -> List<Team> {
  rows = read_rows(text, "team", ["lowest", "highest"], read_bracket)
  if rows.is_empty() {
    fail Mistake { line: 1, message: "there are no teams under the header" }
  }

  rows.map(((name, bracket)) => Team { name, bracket })
}

// Checks the header, and returns the name of each row that isn't blank, with what `read` makes of
// the rest. Every row needs a name of its own.
fn read_rows<T: Owned>(
  text: Str,
  name_column: Str,
  others: [Str],
  read: fn(csv.Reader) -> T fails Mistake,
) -> List<(Text, T)> {
  claim if succeeds {
    every later in 0..result.size {
      every earlier in 0..later { name_key(result[earlier].0) != name_key(result[later].0) }
    }
  }

  {
    var row = csv.named_reader(text, ',')
    row.rename_columns(heading => unicode.trim(heading).lower_ascii())
    for column in [name_column] + others {
      if not row.names.has(column) { fail mistake(row, "the header has no column \"{column}\"") }
    }

    var rows = List<(Text, T)>(), lines = Map<Text, Int>()
    while row.next() {
      invariant every seen in rows { lines.has(name_key(seen.0)) }

      if row.row.all(each => each.is_blank()) { continue }
      name = cell(row, name_column)
      key = name_key(name)
      if key.is_empty() { fail mistake(row, "the name is missing") }
      if lines.get(key) is some(line) { fail mistake(row, "{name} is already on line {line}") }
      lines[key] = row.line
      rows.push((name, read(row)))
    }

    rows
  } catch csv.ParseError(e) {
    fail Mistake { line: e.line, message: "{e.kind.message()}" }
  }
}

// Names have the same key if they differ only in capitals, spacing or characters that can't be
// seen, which often come along when a name is pasted.
fn name_key(name: Str) -> Text {
  var visible = ""
  for char in name.chars {
    if not unicode.is_default_ignorable(char) { visible.push_char(char) }
  }

  unicode.name_key(printf.replace_control_chars(unicode.words(visible).join(" ")))
}

fn read_age(row: csv.Reader) -> Age {
  if cell(row, "age").parse_digits(10) is some(years) and Age.of(years) is some(age) { return age }
  fail bad_cell(row, "age", "a whole number up to {max_age}")
}

fn read_bracket(row: csv.Reader) -> Bracket {
  lowest = read_age_sum(row, "lowest")
  highest = read_age_sum(row, "highest")
  if lowest > highest { fail mistake(row, "lowest is above highest") }
  Bracket { lowest, highest }
}

fn read_age_sum(row: csv.Reader, column: Str) -> Int {
  cell(row, column).parse_digits(10) else fail bad_cell(row, column, "a whole number")
}

fn read_times(row: csv.Reader) -> [Time?; 4] {
  [read_time(row, :back), read_time(row, :breast), read_time(row, :fly), read_time(row, :free)]
}

// NT is how entry sheets say "no time".
fn read_time(row: csv.Reader, stroke: Stroke) -> Time? {
  text = cell(row, stroke.name)
  if text == "" or text == "-" or text.equals_no_case_ascii("NT") { return none }
  time = clock.parse(text)
    else fail bad_cell(row, stroke.name, "blank or a time such as 31.25 or 1:05.20")
  time
}

fn cell(row: csv.Reader, column: Str) -> Text {
  unicode.trim(row.get(column) else panic("the header was checked for every column"))
}

fn bad_cell(row: csv.Reader, column: Str, expected: Str) -> Mistake {
  mistake(row, "{column} should be {expected}, but is \"{cell(row, column)}\"")
}

fn mistake(row: csv.Reader, take message: Text) -> Mistake { Mistake { line: row.line, message } }
