import unicode
import ./calendar { Day, date_of, day_count, made_up_monday, read_day }
import ./county { Place }
import ./diaries { Sketch }
import ./flaws as reasons { Refusal }
import ./names { Name, Names, Site }
import ./sample
import ./season { Supplies }
import ./spreadsheets { file_of, four_rows, headings, june_rows, three_bad_rows, walk_ins }

fn day(date: Str) -> Int { read_day(date) else panic("{date} is a date") }

fn flaws(file: Str) -> List<(Int, Flaw)> {
  _ = load(file) catch :bad_rows(rows, _) { return rows.map(row => (row.number, row.flaw)) }
  []
}

// The flaws of a file that has just the first June job, with one of its cells changed.
fn flaws_with(column: Column, cell: Str) -> List<(Int, Flaw)> {
  var cells: List<Text> = "2026-06-06,Ames,20,15,Gates,50,250,Mart,5,0,30,2026-06-09,45".split(',')
    .list()
    .map(it => Text(it))
  cells[Int(column)] = cell
  flaws(file_of([cells.join(",")]))
}

test "the June file gives its four jobs, with names spelled as first met" {
  season = load(file_of(june_rows))
  expect season.jobs.map(job => (job.customer.name[..], job.kind[..], job.bill)) == [
    ("Ames, Ltd", "Gates", some(25_050)),
    ("Birch Farm", "Augers", none),
    ("Cole Dairy", "Augers", some(0)),
    ("Walk-in", "Gates", some(9000)),
  ]
  ames = season.jobs[0]
  expect ames.days() == [day("2026-06-05"), day("2026-06-06"), day("2026-06-09")]
  expect ames.days()
      .filter_map(it => ames.stop_on(it))
      .map(it => (it.place.east, it.place.north, it.minutes))
    == [(5, 0, 30), (20, 15, 50), (20, 15, 45)]
  expect season.names.kinds == ["Gates", "Augers"]
}

test "a file is read however a spreadsheet marks its start and ends its lines" {
  plain = file_of(june_rows)
  saved = each("", "\u{feff}") + plain.replace("\n", each("\n", "\r\n", "\r"))
  expect load(saved) == load(plain) and load(saved.trim()) == load(plain)
}

test "a file in Excel's own encoding keeps its accents and apostrophes" {
  file =
    concat([headings, "\n2026-06-06,O", [u8(0x92)], "Neil Caf", [u8(0xe9)], ",1,1,Gates,5,,,,,,,"])
  expect load(file).jobs[0].customer.name == "O’Neil Café"
}

test "columns may come in any order, and other columns and blank rows are ignored" {
  file = """

    notes, Return_Minutes ,return_date,supplier_minutes,supplier_north,supplier_east,supplier,billed,minutes,kind,north,east,customer,date,notes,
    "Two
    lines",45,2026-06-09,30,0,5,Metal Mart," $250.50 ",50, Gates ,15,20,"Ames, Ltd",2026-06-06,,
    ,,,,,,,,,,,,,,,

    Only a note,,,,,,,,,,,,,,,
    """
  expect load(file) == load(file_of(june_rows[..1]))

  // The row with two lines is one row to a spreadsheet, and the blank ones count.
  expect flaws("{file}\nx,y") == [(7, Flaw.wrong_length(2, 16))]
}

test "each bad row is named, with its reason" {
  birch = Site { name: "Birch Farm", place: Place { east: 20, north: 15 } }
  expect flaws(file_of(june_rows + three_bad_rows)) == [
    (6, Flaw.misfit(:second_address(:customer, birch))),
    (7, :slip(:bad_cell(:date, "2026-06-31"))),
    (8, :slip(:part_of_a_return(:return_minutes))),
  ]
}

test "a cell that breaks its column's rule is refused, and one at the limit isn't" {
  (column, good, bad) = each(
    (Column.date, "2026-06-07", "6/6/26"),
    (Column.customer, "é".repeat(40), "x".repeat(41)),
    (Column.customer, "x", ""),
    (Column.east, "30", "31"),
    (Column.north, "-30", "-31"),
    (Column.north, "0", "1.5"),
    (Column.kind, "x", ""),
    (Column.minutes, "720", "721"),
    (Column.billed, "99999.99", "100000"),
    (Column.supplier, "x".repeat(40), "x".repeat(41)),
    (Column.supplier_east, "-30", "-31"),
    (Column.supplier_north, "30", "31"),
    (Column.supplier_minutes, "1", "0"),
    (Column.return_date, "2026-06-07", "soon"),
    (Column.return_minutes, "720", "721"),
  )
  expect flaws_with(column, good) == []
  expect flaws_with(column, bad) == [(2, Flaw.slip(:bad_cell(column, bad)))]
}

test "a supply run or a return needs all of its cells, and a return has to be later" {
  for column in [Column.supplier, :supplier_east, :supplier_north, :supplier_minutes] {
    expect flaws_with(column, " ") == [(2, Flaw.slip(:part_of_a_supply_run(column)))]
  }

  expect flaws_with(:return_date, "") == [(2, Flaw.slip(:part_of_a_return(:return_date)))]
  expect flaws_with(:return_date, "2026-06-06") == [(2, Flaw.slip(:return_too_soon))]
  expect flaws_with(:date, "0001-01-01") == [(2, Flaw.slip(:no_day_for_supplies))]
}

test "a row that may have been split in the wrong places isn't guessed at" {
  expect flaws_with(:billed, "$1,250.00") == [(2, Flaw.wrong_length(14, 13))]
  expect flaws_with(:kind, `6" pipe`) == [(2, Flaw.not_csv(:bare_quote))]
  expect flaws_with(:kind, `"Gates`) == [(2, Flaw.not_csv(:unclosed_quote))]
  expect flaws(file_of(["2026-06-09,Walk-in,0,0,Gates,30,9"])) == [(2, Flaw.wrong_length(7, 13))]
}

test "a file needs each column once, and a job" {
  file = file_of(june_rows)
  expect flaws(file.replace("billed", "bill")) == [(1, Flaw.missing_columns([:billed]))]
  expect flaws(file.replace("billed", "billed,Kind")) == [(1, Flaw.repeated_column(:kind))]
  expect load(each("", "\n,,\n", headings, file_of([",,,,,,,,,,,,"]))) fails Refusal.no_jobs
}

test "a supply run can be a day's sixth stop, whichever row comes first" {
  full = Flaw.clash(:day_is_full(day("2026-06-05")))
  expect flaws(file_of(june_rows + walk_ins(5, "2026-06-05"))) == [(10, full)]
  expect flaws(file_of(walk_ins(5, "2026-06-05") + june_rows)) == [(7, full)]
  expect load(file_of(june_rows + walk_ins(4, "2026-06-05"))).jobs.size == 8
}

test "the 400 days are counted from the first supply run" {
  expect flaws(file_of(june_rows + walk_ins(1, "2027-07-10"))) == []
  expect flaws(file_of(june_rows + walk_ins(1, "2027-07-11")))
    == [(6, Flaw.clash(:too_far_apart(day("2026-06-05"), day("2027-07-11"))))]
}

test "there may be 60 customers, 12 kinds and 12 suppliers, each at one address" {
  rows = List.filled_by(60, i => {
    "{date_of(made_up_monday + i)},Café {i},1,1,Kind {i % 12},5,,Yard {i % 12},2,2,5,,"
  })

  yard = Site { name: "Yard 3", place: Place { east: 2, north: 2 } }
  expect flaws(
    file_of(
      rows + [
        "2026-06-09, CAFÉ 3 ,1,1,KIND 3,5,,yard 3,2,2,5,,",
        "2026-06-09,Cafe 3,1,1,Kind 3,5,,,,,,,",
        "2026-06-09,Café 3,1,1,Kind 12,5,,,,,,,",
        "2026-06-09,Café 3,1,1,Kind 3,5,,Yard 12,2,2,5,,",
        "2026-06-09,Café 3,1,1,Kind 3,5,,yard 3,2,3,5,,",
      ]
    )
  )
    == [
      (63, Flaw.misfit(:too_many(:customer))),
      (64, :misfit(:too_many(:kind))),
      (65, :misfit(:too_many(:supplier))),
      (66, :misfit(:second_address(:supplier, yard))),
    ]
}

test "only the first ten bad rows are listed" {
  count = each(10, 11)
  file = file_of(walk_ins(5 + count, "2026-06-05"))
  expect flaws(file).map(it => it.0) == List.filled_by(10, i => 7 + i)
  _ = load(file) catch :bad_rows(_, has_more) {
    expect has_more == (count > 10)
    return
  }
}

// Ids aren't in the file, and no figure depends on them.
fn without_ids(season: Season) -> List<Job> { season.jobs.map(job => Job { ..job, id: 0 }) }

fn survives_saving(season: Season) -> Bool {
  without_ids(load(save(season.jobs))) == without_ids(season)
}

test "the June jobs are saved in the form that they came in" {
  expect save(load(file_of(june_rows)).jobs).split_text("\r\n").list() == [
    "\u{feff}{headings}",
    `2026-06-06,"Ames, Ltd",20,15,Gates,50,250.50,Metal Mart,5,0,30,2026-06-09,45`,
    "2026-06-06,Birch Farm,20,15,Augers,300,,,,,,,",
    "2026-06-09,Cole Dairy,10,-5,Augers,60,0.00,,,,,,",
    "2026-06-09,Walk-in,0,0,Gates,30,90.00,,,,,,",
    "",
  ]
}

test "any made-up weeks are loaded back as they were saved" (seed: u8) {
  expect survives_saving(sample.made_up(seed))
}

test "any one job is loaded back as it was saved, whatever its names and dates" (job: Job) {
  var season = Season(Names.empty())
  known = season.learn_names(job)
  season.put(known) catch :too_far_apart(_, _) {
    season.put(Job { ..known, supplies: none, return_visit: none })
  }

  expect survives_saving(season)
}

// These are what CSV, a spreadsheet's formulas and the matching of names each treat specially.
const awkward = [
  "a",
  "A",
  "ß",
  "7",
  " ",
  ",",
  ";",
  `"`,
  "'",
  "=",
  "-",
  "+",
  "@",
  "\n",
  "\r",
  "\t",
  "\u{feff}",
]

type Piece = Int where 0 <= it < awkward.size
type Pieces = List<Piece> where 1 <= it.size <= 4

fn awkward_name(pieces: [Int]) -> Name {
  Name.of(unicode.trim(pieces.map(piece => awkward[piece]).join(""))) else "a"
}

test "jobs with awkward names are loaded back as they were saved" (
  drawn: List<(Sketch, Pieces, Pieces, Pieces)>,
) {
  var season = Season(Names.empty())
  for (sketch, customer, kind, supplier) in drawn {
    plain = sketch.job()
    job = Job {
      ..plain,
      customer: Site { ..plain.customer, name: awkward_name(customer) },
      kind: awkward_name(kind),
      supplies: plain.supplies.map(run => Supplies {
        ..run,
        supplier: Site { ..run.supplier, name: awkward_name(supplier) },
      }),
    }

    // A job that doesn't fit is one that the page couldn't hold.
    season.put(season.learn_names(job) catch _ { continue }) catch _ { continue }
  }

  expect season.jobs.is_empty() or survives_saving(season)
}

test "every short awkward name is loaded back as it was saved" {
  job = load(file_of(june_rows)).jobs[1]
  for first in 0..awkward.size {
    for second in 0..awkward.size {
      for third in 0..awkward.size {
        for pieces in [[first, second, third, 0], [0, first, second, third]] {
          kind = awkward_name(pieces)
          expect load(save([Job { ..job, kind }])).jobs[0].kind == kind
        }
      }
    }
  }
}

test "a name can't run as a formula, and keeps an apostrophe of its own" {
  season = load(file_of(["2026-06-09,=SUM(A1),0,0,'49 Ford,30,,,,,,,"]))
  expect (season.jobs[0].customer.name[..], season.jobs[0].kind[..]) == ("=SUM(A1)", "'49 Ford")
  expect save(season.jobs).contains("'=SUM(A1)") and survives_saving(season)
}

// A file as he'd type it, with a column of notes on either side.
fn typed_cells() -> List<List<Text>> {
  ([Text(headings)] + four_rows).map(row => "note,{row},note".split(',').list().map(it => Text(it)))
}

fn has_every_row_or_is_refused(rows: [List<Text>], ending: Str) -> Bool {
  season = load(rows.map(cells => cells.join(",")).join(ending)) catch _ { return true }
  season.jobs.map(job => job.minutes) == [60, 50, 90, 45]
}

test "no row is dropped, whichever two cells are ditto marks" {
  set_time_limit(120s)
  ending = each("\n", "\r\n", "\r")
  plain = typed_cells()
  width = plain[0].size
  expect load(plain.map(cells => cells.join(",")).join(ending)).jobs.size == 4
  for first in 0..plain.size * width {
    for second in first..plain.size * width {
      var rows = copy plain
      for at in [first, second] { rows[at / width][at % width] = `"` }
      expect has_every_row_or_is_refused(rows, ending)
    }
  }
}

type Stray = ditto | enclosing | opening | closing
type RowAt = Int where 0 <= it < 5
type ColumnAt = Int where 0 <= it < 15

test "no row is dropped, whatever quotes are strewn down some columns" (
  strays: List<(ColumnAt, List<(RowAt, Stray)>)>,
) {
  var rows = typed_cells()
  for (column, places) in strays {
    for (row, stray) in places {
      cell = copy rows[row][column]
      rows[row][column] = match stray {
        :ditto => `"`
        :enclosing => "\"{cell}\""
        :opening => "\"{cell}"
        :closing => "{cell}\""
      }
    }
  }

  expect has_every_row_or_is_refused(rows, "\n")
}

test "a cell with a line break may have eleven commas but not twelve, in any row or column" {
  row = each(0..6)
  column = each(0, 14)
  line_break = each("\n", "\r\n", "\r")
  commas = each(11, 12)
  note = each("{line_break}{",".repeat(commas)}", "a{",".repeat(commas)}{line_break}")

  // The last row has nothing but the note.
  var rows = typed_cells() + [List.filled(15, Text(""))]
  rows[row][column] = "\"{note}\""
  file = rows.map(cells => cells.join(",")).join("\n")
  if commas == 12 {
    expect flaws(file) == [(row + 1, Flaw.swallowed_rows)]
  } else {
    expect load(file) == load(file_of(four_rows))
  }
}

test "a cell with no line break may have any number of commas" {
  name = "a{",".repeat(39)}"
  expect load(file_of([`2026-06-09,"` + name + `",0,0,Gates,30,,,,,,,`])).jobs[0].customer.name
    == name
}

test "the rows after a swallowing quote are still checked" {
  dittos = List.filled(2, Text(`2026-06-08,",12,5,Augers,50,,,,,,,`))
  expect flaws(file_of(dittos + walk_ins(1, "soon") + dittos[..1])) == [
    (2, Flaw.swallowed_rows),
    (3, :slip(:bad_cell(:date, "soon"))),
    (4, :not_csv(:unclosed_quote)),
  ]
}

test "any day is read from either form, with or without leading zeros, in both date columns" (
  first: Day,
) {
  if first == day_count - 1 { return }
  written = [first, first + 1].map(it => {
    date = date_of(it)
    (month, of_month) = (date.month.zero_pad(each(1, 2)), date.day.zero_pad(each(1, 2)))
    each("{date}", "{month}/{of_month}/{date.year.zero_pad(4)}")
  })

  job = load(file_of(["{written[0]},Walk-in,0,0,Gates,30,,,,,,{written[1]},5"])).jobs[0]
  expect job.day == first and job.return_visit?.day == first + 1
}
