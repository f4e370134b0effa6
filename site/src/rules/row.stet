// One job, as a row of his spreadsheet.
import ./calendar { date_of, read_day }
import ./cells { bill_text, read_bill, read_minutes, read_name, read_offset }
import ./county { Place }
import ./names { Site }
import ./season { Job, ReturnVisit, Supplies }

pub type Column =
  | date
  | customer
  | east
  | north
  | kind
  | minutes
  | billed
  | supplier
  | supplier_east
  | supplier_north
  | supplier_minutes
  | return_date
  | return_minutes

// There's a cell for each column, in that order, with no spaces around it.
pub data Row { cells: List<Text> } where cells.size == Column.all.size

// Why a row isn't a job.
pub type Slip =
  | bad_cell(Column, Text)
  | part_of_a_supply_run(blank: Column)
  | part_of_a_return(blank: Column)
  | return_too_soon
  | no_day_for_supplies

fn Row.cell(self, column: Column) -> Str { @cells[Int(column)] }

fn Row.read<T: Owned>(self, column: Column, read_cell: fn(Str) -> T?) -> T {
  read_cell(@cell(column)) else fail Slip.bad_cell(column, @cell(column))
}

fn Row.site(self, name: Column, east: Column, north: Column) -> Site {
  Site {
    name: @read(name, read_name),
    place: Place { east: @read(east, read_offset), north: @read(north, read_offset) },
  }
}

fn Row.supplies(self) -> Supplies? {
  columns = [Column.supplier, :supplier_east, :supplier_north, :supplier_minutes]
  blanks = columns.filter(column => @cell(column).is_empty())
  if blanks.size == columns.size { return none }
  if blanks.first() is some(blank) { fail Slip.part_of_a_supply_run(blank) }
  Supplies {
    supplier: @site(:supplier, :supplier_east, :supplier_north),
    minutes: @read(:supplier_minutes, read_minutes),
  }
}

fn Row.return_visit(self) -> ReturnVisit? {
  columns = [Column.return_date, :return_minutes]
  blanks = columns.filter(column => @cell(column).is_empty())
  if blanks.size == columns.size { return none }
  if blanks.first() is some(blank) { fail Slip.part_of_a_return(blank) }
  ReturnVisit { day: @read(:return_date, read_day), minutes: @read(:return_minutes, read_minutes) }
}

// A row has no id, so the job's is 0.
pub fn Row.job(self) -> Job {
  day = @read(:date, read_day)
  customer = @site(:customer, :east, :north)
  kind = @read(:kind, read_name)
  minutes = @read(:minutes, read_minutes)
  bill = if @cell(:billed).is_empty() { none } else { some(@read(:billed, read_bill)) }
  supplies = @supplies()
  return_visit = @return_visit()
  if supplies is not none and day == 0 { fail Slip.no_day_for_supplies }
  if return_visit is some(visit) and visit.day <= day { fail Slip.return_too_soon }
  Job { id: 0, day, customer, kind, minutes, bill, supplies, return_visit }
}

pub fn Row.for_job(job: Job) -> Row {
  Row { cells: Column.all.map(column => written(job, column) else "") }
}

fn written(job: Job, column: Column) -> Text? {
  match column {
    :date => "{date_of(job.day)}"
    :customer => job.customer.name
    :east => "{job.customer.place.east}"
    :north => "{job.customer.place.north}"
    :kind => job.kind
    :minutes => "{job.minutes}"
    :billed => bill_text(job.bill)
    :supplier => job.supplies?.supplier.name
    :supplier_east => "{(try job.supplies).supplier.place.east}"
    :supplier_north => "{(try job.supplies).supplier.place.north}"
    :supplier_minutes => "{(try job.supplies).minutes}"
    :return_date => "{date_of((try job.return_visit).day)}"
    :return_minutes => "{(try job.return_visit).minutes}"
  }
}
