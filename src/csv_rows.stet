// Reads the rows of a CSV file whose last line may be torn. A crash can stop a file anywhere, even
// inside a number that still reads as a smaller one.
import csv

pub data BadLine { line: Size, reason: Text }

// Passes on each row that isn't blank, with the number of its line.
pub fn each_row(bytes: [u8], handle: fn([Text], Size) fails BadLine) {
  // Bad UTF-8 is harmless in a column that isn't used, and is refused in any other.
  text = bytes.utf8_lossy()
  var reader = csv.reader(text, ',')
  loop {
    has_row = reader.next() catch e { fail BadLine { line: e.line, reason: "{e.kind.message()}" } }
    if not has_row { return }
    if not reader.row.all(cell => cell.is_blank()) { handle(reader.row, reader.line) }
  }
}

// A row may stop after the last cell that it needs.
pub fn cell(row: [Text], column: Size) -> Str {
  if column < row.size { row[column].trim() } else { "" }
}

// Returns where the last row begins if no line break ends it, and otherwise the file's size.
pub fn tail_start(bytes: [u8]) -> Size {
  start = if find_unquoted(bytes, '\n').last() is some(at) { at + 1 } else { 0 }

  // Several lines that don't make one row may have play in them, behind a stray quote or a bare CR.
  // So they're left for the CSV reader to refuse.
  tail = bytes[start..]
  last_break = tail.find_last('\n') else tail.trim_end().find_last('\r') else return start
  if only_row(tail.trim().utf8_lossy()) is none { start + last_break + 1 } else { start }
}

// Returns each place where that byte is outside quotes.
fn find_unquoted(bytes: [u8], wanted: u8) -> List<Size> {
  var places = List<Size>(), is_quoted = false
  for at, byte in bytes {
    if byte == '"' { is_quoted = not is_quoted }
    if byte == wanted and not is_quoted { places.push(at) }
  }

  places
}

fn only_row(text: Str) -> List<Text>? {
  rows = csv.rows(text, ',') catch _ { return none }
  if rows is [row] { row } else { none }
}

// Reads one cell by itself, since the others may be torn or have stray quotes. It may have lost its
// closing quote, and is empty if it can't be read.
pub fn torn_cell(line: [u8], column: Size) -> Text {
  var rest = line
  for _ in 0..column { rest = rest[(end_of_cell(rest) else return "") + 1..] }
  own = rest[..end_of_cell(rest) else rest.size]
  closing = if own.count(byte => byte == '"') % 2 == 1 { "\"" } else { "" }
  row = only_row("{own.utf8_lossy()}{closing}") else return ""
  cell(row, 0)
}

// Returns the place of the comma after the first cell.
fn end_of_cell(cells: [u8]) -> Size? {
  if cells.starts_with("\"") { find_unquoted(cells, ',').first() } else { cells.find(',') }
}
