// The selected jobs, with everything that counted against each.
import fields
import extra/data_table { Query }
import ../books
import ../rules/calendar { Day }
import ../rules/earnings
import ../rules/ledger { Account }
import ../rules/season { Job }
import ../selection
import ../words
import ./job_form { JobLink }
import ./panel { Panel }

// Times are in seconds, the bill and the truck's cost in bits, and the hourly rate in cents.
// They're rounded only as they're written, so the rows are sorted by the exact figures.
data Row {
  id: Int,
  day: Day,
  customer: Text,
  kind: Text,
  torch: Int,
  travel: Int,
  supplies: Int,
  return_visit: Int,
  billed: Int,
  truck: Int,
  hourly: Int,
}

Row is fields.Fields

fn row_of(account: Account) -> Row {
  job = account.job
  totals = earnings.tally([account], books.prices)
  Row {
    id: job.id,
    day: job.day,
    customer: job.customer.name,
    kind: job.kind,
    torch: totals.torch_seconds,
    travel: totals.travel_seconds,
    supplies: totals.supply_seconds,
    return_visit: totals.return_seconds,
    billed: totals.billed,
    truck: totals.truck_cost,
    hourly: earnings.job_hourly_cents(account, books.prices),
  }
}

pub view JobsTable() {
  var query = Query { page_size: 10 }
  live columns = [
    data_table.column("customer", "Job"),
    data_table.column("hourly", "An hour"),
    data_table.column("day", "Day"),
    data_table.column("torch", "Torch"),
    data_table.column("travel", "Driving"),
    data_table.column("supplies", "Supplies"),
    data_table.column("return_visit", "Return"),
    data_table.column("billed", "Billed"),
    data_table.column("truck", "Truck"),
  ]
  live rows = selection.accounts.map(row_of)
  live table = data_table.table(
    @rows,
    row => "{row.id}",
    @columns,
    @query,
    default_sort: "hourly",
    on.query: @query = value,
  )

  task back_to_first_page {
    restart on selection.filter

    @query.page = 1
  }

  <Panel
    title="The selected jobs"
    hint="Times include each stop's share of the driving. Pick a name to change the job, or an underlined date or time to see its day."
    class="whole-row"
    id="jobs"
  >
    <div class="jobs">
      <data_table.Table
        table={@table}
        label="Jobs"
        empty="No jobs are selected."
        cards={false}
        class="pin-first"
      >
        view cell(row, field) {
          if books.season.job(row.id) is some(job) { <Cell job={job} row={row} field={field}/> }
        }
      </data_table.Table>
      <Rounding rows={@rows}/>
      <data_table.Footer table={@table}/>
    </div>
  </Panel>
}

// What each column needs to make its total. Time at the torch is in whole minutes already.
view Rounding(rows: List<Row>) {
  notes = [
    ("Driving", words.left_over(:minute, rows.map(row => row.travel))),
    ("Supplies", words.left_over(:minute, rows.map(row => row.supplies))),
    ("Return", words.left_over(:minute, rows.map(row => row.return_visit))),
    ("Billed", words.left_over(:cent, rows.map(row => row.billed))),
    ("Truck", words.left_over(:cent, rows.map(row => row.truck))),
  ].filter_map(((column, amount)) => "{column} {try amount}")

  if not notes.is_empty() {
    <p class="rounding">"Rounding, over all {words.jobs(rows.size)}: {notes.join(", ")}"</p>
  }
}

view Cell(job: Job, row: Row, field: Str) {
  match field {
    "customer" => <div class="job">
      <JobLink job={job} class="figure">{row.customer}</JobLink><small>{row.kind}</small>
    </div>
    "day" => <DayLink day={job.day} text={books.date(job.day)}/>
    "torch" => <span class="figure">{words.time(row.torch)}</span>
    "travel" => <span class="figure">{words.time(row.travel)}</span>
    "supplies" => <Errand day={job.supply_day()} seconds={row.supplies}/>
    "return_visit" => <Errand day={job.return_visit?.day} seconds={row.return_visit}/>
    "billed" => <span class="figure">{words.money(row.billed)}</span>
    "truck" => <span class="figure">{words.money(row.truck)}</span>
    else => <strong class="figure {books.tone(row.hourly)}">{words.cents(row.hourly)}</strong>
  }
}

view Errand(day: Day?, seconds: Int) {
  if day is some(made_on) {
    <DayLink day={made_on} text={words.time(seconds)}/>
  } else {
    <span class="figure muted">"–"</span>
  }
}

view DayLink(day: Day, text: Str) {
  <a
    class="figure"
    href="#day"
    data-tip="Open {books.weekday_and_date(day)}"
    on.click={selection.open_day(day)}
  >
    {text}
  </a>
}
