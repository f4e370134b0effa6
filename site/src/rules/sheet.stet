// His spreadsheet of jobs, as a CSV file. It's loaded whole or not at all. The steps that lead up
// to `gather` are only tested, and so is saving.
import csv
import ./encoding { text_of }
import ./flaws { BadRow, Flaw }
import ./formulas { marked }
import ./gathering { Line, gather }
import ./headings { Layout }
import ./row { Column, Row }
import ./season { Job, Season }
import ./splitting { next_cells }

pub fn load(file: [u8]) -> Season { gather(lines_in(text_of(file))) }

pub fn save(jobs: [Job]) -> Text {
  var writer = csv.Writer.for_programs(',')
  writer.write_row(Column.all.map(column => Text(column.name)))
  for job in jobs {
    writer.write_row(Row.for_job(job).cells.map(cell => marked(cell)))
  }

  // Excel needs this mark to know that it's UTF-8.
  "\u{feff}{writer.take_text()}"
}

fn lines_in(text: Str) -> List<Line> {
  repaired = csv.repair(text, ',')
  var reader = csv.reader(repaired, ',')

  // Without good headings, the rest could only be guessed at.
  layout = read_headings(edit reader) catch flaw {
    return [Line.bad(BadRow { number: reader.row_number, flaw })]
  }

  if layout is some(known) { read_jobs(edit reader, known) } else { [] }
}

fn read_headings(edit reader: csv.Reader) -> Layout? {
  Layout.named_by(try next_cells(edit reader))
}

fn read_jobs(edit reader: csv.Reader, layout: Layout) -> List<Line> {
  var lines = List<Line>()
  loop {
    found = next_job(edit reader, layout) catch flaw {
      lines.push(:bad(BadRow { number: reader.row_number, flaw }))

      // After a stray quote, there's no telling where the next row starts.
      if flaw is :not_csv(_) { return lines }
      continue
    }

    job = found else return lines
    lines.push(:job(reader.row_number, job))
  }
}

// It's none at the end of the file.
fn next_job(edit reader: csv.Reader, layout: Layout) -> Job? {
  loop {
    row = layout.row_of(try next_cells(edit reader)) else continue
    return row.job() catch slip { fail Flaw.slip(slip) }
  }
}
