// Reads the page's times and sums back as a person would, and adds them up.
import test_tabs { BrowserTab, css }
import ./rules/calendar { workday }
import ./rules/cast { Customer, Supplier, name_of, run_to, site_of }
import ./rules/diaries { season_of }
import ./rules/earnings { CentsPerMile }
import ./rules/season { Job, ReturnVisit }
import ./tabs { enter, open_with }

with test_tabs

fn number(text: Str) -> Int { text.to_int() else panic("{text} should be a number") }

// Reads a time such as "1 h 5 min 20 s". A dash is no time.
fn seconds_in(text: Str) -> Int {
  parts = text.words().list()
  List
    .filled_by(parts.size / 2, i => {
      number(parts[2 * i]) * match parts[2 * i + 1] {
        "h" => 3600
        "min" => 60
        else => 1
      }
    })
    .sum()
}

// Reads a sum such as "$1.86 2/3", in 120ths of a cent.
fn bits_in(text: Str) -> Int {
  (whole, fraction) = text.cut(' ')
  cents = number(whole.replace("$", "").replace(",", "").replace(".", ""))
  (above, below) = (fraction else "0/1").cut('/')
  cents * 120 + number(above) * 120 / number(below else panic("a fraction has two parts"))
}

// The total of one column of the table of jobs, counting from 1.
fn column(tab: BrowserTab, position: Int, read_cell: fn(Str) -> Int) -> Int {
  tab.texts(css(".jobs td:nth-child({position})")).sum(text => read_cell(text))
}

data Call { customer: Customer, is_gate: Bool, supplier: Supplier?, goes_back: Bool }
type Calls = List<Call> where 3 <= it.size <= 5

// The jobs are all on Tuesday, with their supply runs on Monday and their returns on Wednesday.
fn open_busy_week(calls: [Call], truck_cost: Int) -> BrowserTab {
  tab = open_with(season_of(List.filled_by(calls.size, id => Job {
    id,
    day: workday(1),
    customer: site_of(calls[id].customer),
    kind: name_of(if calls[id].is_gate { :gates } else { :trailers }),
    minutes: 15,
    supplies: calls[id].supplier.map(run_to),
    return_visit: if calls[id].goes_back {
      ReturnVisit { day: workday(2), minutes: 30 }
    } else {
      none
    },
  })))

  enter(tab, "Truck cost", "{truck_cost}")
  tab
}

test "what's shown adds up, from the days' round trips to the jobs and the verdict" (
  calls: Calls,
  truck_cost: CentsPerMile,
) {
  set_time_limit(120s)
  tab = open_busy_week(calls, truck_cost)
  var miles = List<Int>()
  for day in ["Mon, Mar 2", "Tue, Mar 3", "Wed, Mar 4"] {
    tab.click(day)
    miles.push(tab.texts(css(".whole small")).sum(text => number(text.replace(" miles", ""))))
  }

  // A mile takes two minutes.
  counters = calls.sum(call => call.supplier?.counter_minutes else 0)
  expect column(tab, 5, seconds_in) == miles[1] * 120
  expect column(tab, 6, seconds_in) == miles[0] * 120 + counters * 60
  expect column(tab, 7, seconds_in) == miles[2] * 120 + calls.count(call => call.goes_back) * 1800
  expect column(tab, 9, bits_in) == miles.sum() * truck_cost * 120

  // Part of a day has the verdict of just its rows.
  tab.click(
    css(".tile[data-kind='{if calls[0].is_gate { "Gates and rails" } else { "Trailers" }}']")
  )
  times = [4, 5, 6, 7].map(position => column(tab, position, seconds_in))
  expect tab.texts(css(".time-spent dd")).map(text => seconds_in(text)) == times
  workings = tab.texts(css("#workings"))[0].replace(" billed, less ", "|")
  [billed, truck, time] = workings.replace(" for the truck, over ", "|").split('|').list()
    else panic("the workings have three figures")
  expect (bits_in(billed), bits_in(truck)) == (column(tab, 8, bits_in), column(tab, 9, bits_in))
  expect seconds_in(time.replace(".", "")) == times.sum()
}
