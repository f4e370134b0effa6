// Reads the page's times and sums back as a person would, and checks that they make their totals.
import test_tabs { BrowserTab, css }
import ./rules/calendar { workday }
import ./rules/cast { Customer, Kind, Supplier, run_to }
import ./rules/diaries { plain_job, season_of }
import ./rules/earnings { CentsPerMile, HourlyDollars }
import ./rules/season { Job, ReturnVisit }
import ./tabs { enter, open_with }

with test_tabs

fn number(text: Str) -> Int { text.to_int() else panic("{text} should be a number") }

// A dash is nothing, and a figure for rounding has a sign.
fn signed(text: Str, read_figure: fn(Str) -> Int) -> Int {
  if text == "–" { return 0 }
  if text.strip_prefix("−") is some(figure) { return -read_figure(figure) }
  read_figure(text.strip_prefix("+") else text)
}

// Reads a time such as "1 h 5 min", and panics at one that has seconds.
fn minutes_in(text: Str) -> Int {
  signed(text, figure => match figure.words().list() {
    [minutes, "min"] => number(minutes)
    [hours, "h"] => number(hours) * 60
    [hours, "h", minutes, "min"] => number(hours) * 60 + number(minutes)
    else => panic("{text} should be in whole minutes")
  })
}

// Reads a sum such as "$1.87", and panics at one that has a part of a cent.
fn cents_in(text: Str) -> Int {
  signed(text, figure => match figure.replace("$", "").replace(",", "").split('.').list() {
    [dollars, cents] if cents.size == 2 => number(dollars) * 100 + number(cents)
    else => panic("{text} should be in whole cents")
  })
}

const job_columns = [
  "Job", "An hour", "Day", "Torch", "Driving", "Supplies", "Return", "Billed", "Truck",
]

// The total of one column of the table of jobs, with the rounding that's written under it.
fn column(tab: BrowserTab, heading: Str, read_cell: fn(Str) -> Int) -> Int {
  position = job_columns.find(heading) else panic("there's no column for {heading}")
  var total = tab.texts(css(".jobs td:nth-child({position + 1})")).sum(text => read_cell(text))
  for note in tab.texts(css(".jobs .rounding")) {
    (_, some(rest)) = note.cut_text("{heading} ") else continue
    total += read_cell(rest.cut(',').0)
  }

  total
}

// What the rows of a column of the day's table come to, and what its last row says.
fn day_column(tab: BrowserTab, name: Str, read_cell: fn(Str) -> Int) -> (Int, Int) {
  var figures = tab.texts(css(".shares .{name}")).map(text => read_cell(text))
  round_trip = figures.pop() else return (0, 0)
  (figures.sum(), round_trip)
}

data Call { customer: Customer, is_gate: Bool, supplier: Supplier?, goes_back: Bool }
type Calls = List<Call> where 3 <= it.size <= 5

fn Call.kind(self) -> Kind {
  if @is_gate { :gates } else { :trailers }
}

// The jobs are all on Tuesday, with their supply runs on Monday and their returns on Wednesday.
fn open_busy_week(calls: [Call], truck_cost: Int, torch_rate: Int) -> BrowserTab {
  tab = open_with(season_of(List.filled_by(calls.size, id => Job {
    ..plain_job(id, workday(1), calls[id].customer, calls[id].kind(), 15 + id),
    supplies: calls[id].supplier.map(run_to),
    return_visit: if calls[id].goes_back {
      ReturnVisit { day: workday(2), minutes: 30 }
    } else {
      none
    },
  })))

  enter(tab, "Truck cost", "{truck_cost}")
  enter(tab, "Torch rate", "{torch_rate}")
  tab
}

test "what's shown adds up, from the days' round trips to the jobs and the verdict" (
  calls: Calls,
  truck_cost: CentsPerMile,
  torch_rate: HourlyDollars,
) {
  set_time_limit(120s)
  tab = open_busy_week(calls, truck_cost, torch_rate)
  var miles = List<Int>()
  for day in ["Mon, Mar 2", "Tue, Mar 3", "Wed, Mar 4"] {
    tab.click(day)
    driven = tab.texts(css(".whole small")).sum(text => number(text.replace(" miles", "")))
    miles.push(driven)

    // A mile takes two minutes.
    expect day_column(tab, "share", minutes_in) == (driven * 2, driven * 2)
    expect day_column(tab, "cost", cents_in) == (driven * truck_cost, driven * truck_cost)
  }

  counters = calls.sum(call => call.supplier?.counter_minutes else 0)
  expect column(tab, "Driving", minutes_in) == miles[1] * 2
  expect column(tab, "Supplies", minutes_in) == miles[0] * 2 + counters
  expect column(tab, "Return", minutes_in)
    == miles[2] * 2 + calls.count(call => call.goes_back) * 30
  expect column(tab, "Truck", cents_in) == miles.sum() * truck_cost

  // Part of a day has the verdict of just its rows.
  tab.click(css(".tile[data-kind='{calls[0].kind().label}']"))
  times =
    ["Torch", "Driving", "Supplies", "Return"].map(heading => column(tab, heading, minutes_in))
  expect tab.texts(css(".time-spent dd")).map(text => minutes_in(text)) == times
  workings = tab.texts(css("#workings"))[0].replace(" billed, less ", "|")
  [billed, truck, time] = workings.replace(" for the truck, over ", "|").split('|').list()
    else panic("the workings have three figures")
  expect cents_in(billed) == column(tab, "Billed", cents_in)
  expect cents_in(truck) == column(tab, "Truck", cents_in)
  rounding =
    tab.texts(css(".time-spent .rounding")).sum(text => minutes_in(text.replace("Rounding ", "")))
  expect minutes_in(time.replace(".", "")) == times.sum() + rounding
}
