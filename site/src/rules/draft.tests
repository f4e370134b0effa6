import ./calendar { Workday, workday }
import ./cast { name_of, run_to, site_of }
import ./county { Place }
import ./diaries { Sketch, five_jobs, plain_job, round_prices, season_from, season_of }
import ./entries { Entries }
import ./orders
import ./sample

fn hour_at_the_dairy(day: Day) -> Draft {
  Draft { day, customer: site_of(:dairy), kind: name_of(:machinery), minutes: 60 }
}

test "a job that's opened and booked again is unchanged" (sketch: Sketch) {
  job = sketch.job()
  var season = season_of([job])
  expect Draft.from_job(job).book(edit season) == job.id
  expect season.jobs == [job]
}

test "an hour at the dairy pays more on a day when he's going there anyway" {
  // Alone, it bears 36 miles and keeps $82 over 132 minutes. With two others it bears 12.
  expect hour_at_the_dairy(workday(9)).forecast(five_jobs(), round_prices) == :pays(3727, 50)
  expect hour_at_the_dairy(workday(0)).forecast(five_jobs(), round_prices) == :pays(6714, 0)
}

test "a draft whose days don't fit together is refused" {
  season = Season(cast.names())
  first_day = Draft { ..hour_at_the_dairy(0), supplies: run_to(:gas) }
  expect first_day.forecast(season, round_prices) == :refused(:no_day_for_supplies)
  visit = ReturnVisit { day: each(4, 5), minutes: 30 }
  too_soon = Draft { ..hour_at_the_dairy(5), return_visit: visit }
  expect too_soon.forecast(season, round_prices) == :refused(:return_too_soon)
}

test "a job that's tried after an early one was changed replaces nothing" {
  var season = five_jobs()
  _ = Draft { ..Draft.from_job(season.jobs[0]), minutes: 15 }.book(edit season)
  before = copy season.jobs
  expect hour_at_the_dairy(workday(9)).book(edit season) == 6
  expect season.jobs[..5] == before and season.jobs.size == 6
}

test "a new job joins any season, and leaves its jobs as they were" (
  sketches: List<Sketch>,
  number: Workday,
) {
  day = workday(number)
  var season = season_from(sketches)
  before = copy season.jobs
  if stop_count(before, day) == max_stops { return }
  id = hour_at_the_dairy(day).book(edit season)
  expect season.jobs == before + [plain_job(id, day, :dairy, :machinery, 60)]
}

test "a job that's been changed since it was opened is refused, though its id is still there" {
  var season = five_jobs()
  stale = Draft.from_job(season.jobs[0])
  _ = Draft { ..stale, minutes: 15 }.book(edit season)
  expect stale.book(edit season) fails Problem.changed_elsewhere
}

test "a forecast is for the job itself, whichever one is being changed" {
  season = five_jobs()
  expect season.jobs.map(job => Draft.from_job(job).forecast(season, round_prices))
    == [:pays(7346, 0), :pays(5687, 5), :pays(7578, 0), :pays(1381, 303), :pays(9034, 0)]
}

// The seconds that it takes to drive a new stop's share of a day, averaged over a list of the
// orders.
fn seconds_added(season: Season, day: Int, place: Place) -> Int {
  places = [place] + season.jobs.filter_map(job => job.stop_on(day)?.place)
  all = orders.every_order(places)
  all.sum(order => order.added[0]) * 120 / all.size
}

test "a forecast counts the job's work, supply run and return, in any made-up season" (
  seed: u8,
  sketch: Sketch,
  rates: Prices,
) {
  job = sketch.job()
  season = sample.made_up(seed)
  forecast = Draft { ..Draft.from_job(job), original: none }.forecast(season, rates)
  var stops: List<(Int, Place, Int)> = [(job.day, job.customer.place, job.minutes)]
  if job.supplies is some(run) {
    supply_day = job.day - [3, 1, 1, 1, 1, 1, 2][job.day % 7]
    stops.push((supply_day, run.supplier.place, run.minutes))
  }

  if job.return_visit is some(visit) { stops.push((visit.day, job.customer.place, visit.minutes)) }

  if stops.any(((day, _, _)) => stop_count(season.jobs, day) == max_stops) {
    expect forecast is :refused(:clashes(:day_is_full(_)))
    return
  }

  // Sums are in 120ths of a cent here, and a mile takes 120 seconds.
  driving = stops.sum(((day, place, _)) => seconds_added(season, day, place))
  seconds = driving + stops.sum(((_, _, minutes)) => minutes * 60)
  billed = if job.bill is some(cents) { cents * 120 } else { job.minutes * rates.torch_rate * 200 }
  kept = billed - driving * rates.truck_cost
  var fee = 0
  while (kept + fee * 12_000) * 3600 < rates.target * 12_000 * seconds { fee += 1 }
  expect forecast == :pays((kept * 30).floor_div(seconds), fee)
}

test "a form that has outlasted the names in it is refused" {
  var others = Names.empty()
  _ = (others.learn_customer(site_of(:diner)), others.learn_kind(name_of(:gates)))
  fresh = (Entries.for_new_job(9, others) else panic("there's a customer")).read()
  expect fresh.forecast(Season(others), round_prices) is :pays(_, _)
  stale = each(
    Draft { ..fresh, customer: Site { ..fresh.customer, place: county.shop } },
    Draft { ..fresh, kind: name_of(:heavy) },
    Draft { ..fresh, supplies: run_to(:gas) },
  )
  expect stale.forecast(Season(others), round_prices) == :refused(:clashes(:unknown_name))
}
