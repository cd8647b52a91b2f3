// Finds a ditto mark (") in a CSV file. It opens a quoted cell, which swallows all that comes
// before the next one, and yet the file may be valid CSV.
import unicode

// `row_line` is where the mark's row starts. That's above `line` if a cell before it has several.
pub data Ditto { line: Int, row_line: Int }

// Returns the first quote that opens a cell of several lines, where it could have been a whole
// cell. It gives up at a quote inside a plain cell, which the CSV reader refuses.
pub fn find(sheet: Str) -> Ditto? {
  text = sheet.trim_prefix("\u{feff}")
  var line = 1, row_line = 1, is_quoted = false, is_suspect = false, previous = '\n'
  for (at, char) in unicode.char_indices(text) {
    match char {
      '"' if is_quoted => is_quoted = false
      '"' if previous == '"' => is_quoted = true  // Two in a row are a quote inside the cell.
      '"' if previous is ',' | '\n' => (is_quoted, is_suspect) = (true, ends_a_cell(text[at + 1..]))
      '"' => return none
      '\n' if is_quoted and is_suspect => return Ditto { line, row_line }
      '\n' => {
        line += 1
        if not is_quoted { row_line = line }
      }
      else => {}
    }

    previous = char
  }

  none
}

// Whether it begins, spaces aside, with a comma or a line break.
fn ends_a_cell(text: Str) -> Bool {
  for char in text.chars {
    if char is ',' | '\n' | '\r' { return true }
    if not char.is_space() { return false }
  }

  false
}
