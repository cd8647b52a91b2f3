// Reads a CSV file whose first row has the headings, one row at a time. It knows nothing of what
// the cells mean.
import csv
import unicode
import ./ditto
import ./names

pub data Mistake { line: Int, message: Text }

// Columns are numbered from 1, and the heading is as it was typed.
pub data Column { number: Int, heading: Text }

// The cells of the columns that are wanted, by those columns' names.
pub data Row { line: Int, cells: Map<Text, Text> }

// The column has to be one that's required, or that was found.
pub fn Row.cell(self, column: Str) -> Text {
  @cells.get(column) else panic("the header was checked for every column")
}

pub fn Row.mistake(self, take message: Text) -> Mistake { Mistake { line: @line, message } }

pub fn Row.bad_cell(self, column: Str, expected: Str) -> Mistake {
  @mistake("{column} should be {expected}, but is \"{@cell(column)}\"")
}

// `positions` says where the columns that are wanted are. The headings and the rows that have been
// read so far are as they were typed.
pub type Table {
  reader: Reader,
  positions: Map<Text, Int>,
  headings: List<Text>,
  rows_read: List<List<Text>> = [],
}

// Reads and checks the header. The `optional` columns may be left out, and `column_headed` gives
// the name of the column that a heading stands for.
pub fn Table.new(
  text: Str,
  required: [Str],
  optional: [Str],
  column_headed: fn(Str) -> Text,
) -> Table {
  var reader = Reader(text)
  headings: List<Text> = if reader.next() { reader.csv.row } else { [] }
  line = reader.csv.line
  columns = headings.map(heading => column_headed(heading))

  var positions = Map<Text, Int>()
  for column in required + optional {
    at = columns.find_where(each => each == column) else {
      if optional.has(column) { continue }
      fail Mistake { line, message: "the header has no column \"{column}\"" }
    }

    if columns[at + 1..].any(each => each == column) {
      fail Mistake { line, message: "the header has two columns \"{column}\"" }
    }

    positions[column] = at
  }

  Table { reader, positions, headings }
}

// Returns none after the last row. Blank rows are skipped.
pub fn Table.next_row(edit self) -> Row? {
  if not @reader.next() { return none }
  typed = @reader.csv.row
  line = @reader.csv.line

  // A row of the wrong length may have its cells under the wrong headings.
  if typed.size != @headings.size { fail csv_mistake(line, :wrong_cell_count) }

  var cells = Map<Text, Text>()
  for column, at in @positions { cells[column] = unicode.trim(typed[at]) }
  @rows_read.push(typed)
  Row { line, cells }
}

// Returns the columns that aren't wanted, but are filled in for some row that has been read.
pub fn Table.ignored_columns(self) -> List<Column> {
  wanted = @positions.values()
  var ignored = List<Column>()
  for at, heading in @headings {
    if wanted.has(at) or @rows_read.all(typed => names.key(typed[at]).is_invisible()) { continue }
    ignored.push(Column { number: at + 1, heading })
  }

  ignored
}

// Gives the rows that aren't blank. A ditto mark garbles its row and those below, so `csv` only has
// the rows above it, and the mark is pointed out once those have been read.
type Reader { csv: csv.Reader, ditto_line: Int? }

fn Reader.new(text: Str) -> Reader {
  mark = ditto.find(text)
  Reader { csv: csv.reader(mark?.rows_above else text, ','), ditto_line: mark?.line }
}

// Moves to the next row, and returns false if there's none.
fn Reader.next(edit self) -> Bool {
  while @csv.next() catch e { fail csv_mistake(e.line, e.kind) } {
    if not @csv.row.all(each => each.is_blank()) { return true }
  }

  line = @ditto_line else return false
  message = "a quote isn't closed on this line. If it's a ditto mark, write the cell out"
  fail Mistake { line, message }
}

fn csv_mistake(line: Int, kind: csv.ErrorKind) -> Mistake {
  Mistake { line, message: "{kind.message()}" }
}
