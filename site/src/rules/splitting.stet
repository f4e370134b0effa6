// Splits a file's text into rows of cells.
import csv
import unicode
import ./flaws { Flaw }
import ./row { Column }

// A row that has every column has at least this many commas.
pub const commas_in_a_row = Column.all.size - 1

// The trimmed cells of the next row that isn't blank, or none at the end of the file.
pub fn next_cells(edit reader: csv.Reader) -> List<Text>? {
  loop {
    has_row = reader.next() catch error { fail Flaw.not_csv(error.kind) }
    if not has_row { return none }

    // This comes before trimming, since the line break may be at either end of the cell.
    if reader.row.any(cell => may_hold_rows(cell)) { fail Flaw.swallowed_rows }
    cells: List<Text> = reader.row.map(cell => Text(unicode.trim(cell)))
    if not cells.all(cell => cell.is_empty()) { return cells }
  }
}

// To CSV, two ditto marks are the quotes around one cell, which takes in all that's between them.
fn may_hold_rows(cell: Str) -> Bool {
  (cell.has('\n') or cell.has('\r')) and cell.bytes.count(byte => byte == ',') >= commas_in_a_row
}
