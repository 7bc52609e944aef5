// Two stray quotes in an ignored column are legal CSV for one cell, which holds the rows between.

// A row with a column to spare has at least this many.
const row_commas = 13

pub data SwallowedRow { line: Int }

pub SwallowedRow is Shown {
  fn text(self) -> Text {
    "a stray quote may have swallowed a row: "
      + "a cell with a line break and {row_commas} or more commas begins on line {@line}"
  }
}

// Fails at the first cell that could hold a row. It goes from quote to quote, which is much quicker
// than reading the file twice, and stops at a misplaced one, which the CSV reader will refuse.
pub fn check(text: Str) {
  // Some programs quote every cell, so it pays to see first whether any has a line break.
  if text.lines().all(line => line.count(`"`) % 2 == 0 and not line.has('\r')) { return }

  bytes = text.trim_prefix("\u{feff}").bytes
  var at = 0
  while bytes[at..].find('"') is some(offset) {
    start = at + offset
    if start > 0 and bytes[start - 1] is not ',' | '\n' { return }

    at = end_of_cell(bytes, start) else return
    if bytes.get(at) is some(next) and next is not ',' | '\r' | '\n' { return }

    cell = bytes[start..at]
    if (cell.has('\n') or cell.has('\r')) and cell.count(byte => byte == ',') >= row_commas {
      fail SwallowedRow { line: 1 + bytes[..start].count(byte => byte == '\n') }
    }
  }
}

// Returns the place after the closing quote. A doubled quote closes the cell and opens it again.
fn end_of_cell(bytes: [u8], start: Size) -> Size? {
  var at = start
  while bytes.get(at) == '"' { at += 2 + (try bytes[at + 1..].find('"')) }
  at
}
