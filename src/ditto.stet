// Finds a ditto mark (") in a CSV file. It opens a quoted cell, which swallows all that comes
// before the next one, and yet the file may be valid CSV.
import unicode

// `rows_above` is all of the file that comes before the mark's row, and so isn't garbled.
pub data Ditto { line: Int, rows_above: Str }

// Returns the first quote that opens a cell of several lines, where it could have been a whole
// cell. It gives up at a quote inside a plain cell, which the CSV reader refuses.
pub fn find(sheet: Str) -> Ditto? {
  var line = 1, row_start = 0, is_quoted = false, is_suspect = false, previous = '\n'
  for (at, char) in unicode.char_indices(sheet) {
    match char {
      '\u{feff}' if at == 0 => continue  // A byte order mark isn't part of the first cell.
      '"' if is_quoted => is_quoted = false
      '"' if previous == '"' => is_quoted = true  // Two in a row are a quote inside the cell.
      '"' if previous is ',' | '\n' =>
        (is_quoted, is_suspect) = (true, ends_a_cell(sheet[at + 1..]))
      '"' => return none
      '\n' if is_quoted and is_suspect => return Ditto { line, rows_above: sheet[..row_start] }
      '\n' => {
        line += 1
        if not is_quoted { row_start = at + 1 }
      }
      else => {}
    }

    previous = char
  }

  none
}

// Whether it begins, spaces aside, with a comma or a line break.
fn ends_a_cell(text: Str) -> Bool {
  for char in text.chars {
    if char is ',' | '\n' | '\r' { return true }
    if not char.is_space() { return false }
  }

  false
}
