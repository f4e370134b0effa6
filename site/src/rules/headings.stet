// Finds the columns of a file by the headings in its first row.
import ./flaws { Flaw }
import ./formulas { unmarked }
import ./row { Column, Row }

// Where each column is in the file, and how many there are with those that are ignored.
pub type Layout { positions: List<Int>, width: Int }

pub fn Layout.named_by(headings: [Text]) -> Layout {
  lowered = headings.map(heading => heading.lower_ascii())
  missing = Column.all.filter(column => not lowered.has(column.name))
  if not missing.is_empty() { fail Flaw.missing_columns(missing) }
  for column in Column.all {
    if lowered.count(it => it == column.name) > 1 { fail Flaw.repeated_column(column) }
  }

  Layout { positions: Column.all.filter_map(it => lowered.find(it.name)), width: headings.size }
}

// It's none if the row has something only in columns that are ignored.
pub fn Layout.row_of(self, cells: [Text]) -> Row? {
  // A stray comma or a lost one moves cells into the wrong columns, where they might still be read.
  if cells.size != @width { fail Flaw.wrong_length(cells.size, @width) }
  row = Row { cells: @positions.map(position => unmarked(cells[position])) }
  if row.cells.all(cell => cell.is_empty()) { none } else { row }
}
