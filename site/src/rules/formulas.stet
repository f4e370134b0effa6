// A name such as =SUM is saved with a ' before it, so that a spreadsheet won't run it.
import csv

// The csv library knows which cells could run, but only marks them as it writes a file for people.
// So the cell is written as such a file, and read back to take off any quotes that CSV gave it.
pub fn marked(cell: Str) -> Text {
  var writer = csv.Writer.for_people(',')
  writer.write_row([cell])
  rows = csv.rows(writer.take_text(), ',') catch _ { panic("what's written as CSV can be read") }
  rows[0][0]
}

// This leaves a ' that saving wouldn't have put there, as in '49 Ford.
pub fn unmarked(cell: Str) -> Text {
  bare = csv.unescape_formula(cell)
  if bare == cell or marked(bare) == cell { bare } else { cell }
}
