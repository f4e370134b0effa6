// His spreadsheet of jobs, as a CSV file. It's loaded whole or not at all.
import csv
import unicode
import ./flaws { BadRow, Flaw }
import ./gathering { Line, gather }
import ./row { Column, Row }
import ./season { Job, Season }

// A row that has every column has at least this many commas.
pub const commas_in_a_row = 12

pub fn load(file: [u8]) -> Season { gather(lines_in(text_of(file))) }

pub fn save(jobs: [Job]) -> Text {
  var writer = csv.Writer.for_programs(',')
  writer.write_row(Column.all.map(column => Text(column.name)))
  for job in jobs {
    writer.write_row(Row.for_job(job).cells.map(cell => marked(cell)))
  }

  // Excel needs this mark to know that it's UTF-8.
  "\u{feff}{writer.take_text()}"
}

// A name such as =SUM is saved with a ' before it, so that a spreadsheet won't run it.
fn marked(cell: Str) -> Text {
  var writer = csv.Writer.for_people(',')
  writer.write_row([cell])
  rows = csv.rows(writer.take_text(), ',') catch _ { panic("what's written as CSV can be read") }
  rows[0][0]
}

// This leaves a ' that saving wouldn't have put there, as in '49 Ford.
fn unmarked(cell: Str) -> Text {
  bare = csv.unescape_formula(cell)
  if bare == cell or marked(bare) == cell { bare } else { cell }
}

// What Windows-1252 has at 0x80 to 0x9f, where it departs from Latin-1.
const windows_extras = "€\u{81}‚ƒ„…†‡ˆ‰Š‹Œ\u{8d}Ž\u{8f}\u{90}‘’“”•–—˜™š›œ\u{9d}žŸ"

// Excel saves Windows-1252 unless it's asked for UTF-8.
fn text_of(file: [u8]) -> Text {
  if file.utf8() is some(text) { return text }
  extras = windows_extras.chars.list()
  var text = ""
  for byte in file {
    text.push_char(if byte is 0x80..=0x9f { extras[byte - 0x80] } else { Char(byte) })
  }

  text
}

// Reading stops at bad headings or a stray quote, since the rest could only be guessed at.
fn lines_in(text: Str) -> List<Line> {
  repaired = csv.repair(text, ',')
  var reader = csv.reader(repaired, ','), lines = List<Line>(), layout: Layout? = none
  loop {
    has_row = reader.next() catch error {
      return lines + [Line.bad(BadRow { number: reader.row_number, flaw: :not_csv(error.kind) })]
    }

    if not has_row { return lines }
    number = reader.row_number

    // This comes before trimming, since the line break may be at either end of the cell.
    if reader.row.any(cell => may_hold_rows(cell)) {
      lines.push(:bad(BadRow { number, flaw: :swallowed_rows }))
      if layout is none { return lines }
      continue
    }

    cells: List<Text> = reader.row.map(cell => Text(unicode.trim(cell)))
    if cells.all(cell => cell.is_empty()) { continue }
    if layout is some(known) {
      if known.line_for(number, cells) is some(line) { lines.push(line) }
    } else {
      layout = Layout.named_by(cells) catch flaw { return [Line.bad(BadRow { number, flaw })] }
    }
  }
}

// To CSV, two ditto marks are the quotes around one cell, which takes in all that's between them.
fn may_hold_rows(cell: Str) -> Bool {
  (cell.has('\n') or cell.has('\r')) and cell.bytes.count(byte => byte == ',') >= commas_in_a_row
}

// Where each column is in the file, and how many there are with those that are ignored.
data Layout { positions: List<Int>, width: Int }

fn Layout.named_by(headings: [Text]) -> Layout {
  lowered = headings.map(heading => heading.lower_ascii())
  missing = Column.all.filter(column => not lowered.has(column.name))
  if not missing.is_empty() { fail Flaw.missing_columns(missing) }
  for column in Column.all {
    if lowered.count(it => it == column.name) > 1 { fail Flaw.repeated_column(column) }
  }

  Layout { positions: Column.all.filter_map(it => lowered.find(it.name)), width: headings.size }
}

// It's none if the row has something only in columns that are ignored.
fn Layout.line_for(self, number: Int, cells: [Text]) -> Line? {
  // A stray comma or a lost one moves cells into the wrong columns, where they might still be read.
  if cells.size != @width {
    return :bad(BadRow { number, flaw: :wrong_length(cells.size, @width) })
  }

  row = Row { cells: @positions.map(position => unmarked(cells[position])) }
  if row.cells.all(cell => cell.is_empty()) { return none }
  job = row.job() catch slip { return :bad(BadRow { number, flaw: :slip(slip) }) }
  :job(number, job)
}
