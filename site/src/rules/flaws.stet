// Why a file of jobs is refused.
import csv
import ./names { Misfit }
import ./row { Column, Slip }
import ./season { Clash }

pub type Flaw =
  | not_csv(csv.ErrorKind)
  | swallowed_rows
  | missing_columns(List<Column>)
  | repeated_column(Column)
  | wrong_length(cells: Int, headings: Int)
  | slip(Slip)
  | misfit(Misfit)
  | clash(Clash)

// Rows are numbered as a spreadsheet numbers them, counting the headings and any blank rows.
pub data BadRow { number: Int, flaw: Flaw }

pub type Refusal = no_jobs | bad_rows(first: List<BadRow>, has_more: Bool)
