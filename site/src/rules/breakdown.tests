import ./cast { Kind, name_of, site_of }
import ./diaries { Sketch, five_jobs, plain_job, round_prices, season_from, season_of }
import ./ledger

fn counts(filter: Filter, measure: Measure) -> List<Size> {
  axis = measure.axis_for(five_jobs().jobs)
  bands(ledger.accounts(five_jobs()), filter, axis, round_prices)
    .map(band => band.summary.totals.jobs)
}

test "a value on the edge of a band is in the lower one" {
  expect counts(Filter {}, :distance) == [1, 0, 1, 0, 2, 0, 1]
  expect counts(Filter {}, :size) == [1, 1, 1, 1, 0, 0, 0, 1]
}

test "a chart ignores its own brush, and heeds the other's" {
  far = Filter { distance: Span { low: 16, high: 28 } }
  expect counts(far, :distance) == [1, 0, 1, 0, 2, 0, 1]
  expect counts(far, :size) == [0, 1, 1, 1, 0, 0, 0, 0]
}

test "every job is in just one band" (jobs: List<Sketch>, measure: Measure) {
  accounts = ledger.accounts(season_from(jobs))
  axis = measure.axis_for(accounts.map(it => it.job))
  expect bands(accounts, Filter {}, axis, round_prices).sum(band => band.summary.totals.jobs)
    == accounts.size
}

test "a ranking ignores its own picks, and heeds the other's" {
  accounts = ledger.accounts(five_jobs())
  picked = Filter { customers: [site_of(:dairy)], kinds: [name_of(:gates)] }
  expect customers(cast.customers, accounts, picked, round_prices)
      .filter_map(it => (it.who, try it.summary.hourly))
    == [(site_of(:school), 9034), (site_of(:dairy), 5687)]
  expect kinds(cast.kinds, accounts, picked, round_prices)
      .filter_map(it => (it.who, try it.summary.hourly))
    == [(name_of(:stainless), 7346), (name_of(:gates), 5687)]
}

test "a customer who loses him money is still ranked above one with no jobs" {
  accounts = ledger.accounts(season_of([plain_job(1, 0, :marina, :gates, 15)]))
  first = customers(cast.customers, accounts, Filter {}, round_prices)[0]
  expect first.who == site_of(:marina) and first.summary.hourly == -98
}

test "a loss is drawn back from zero" {
  scale = Scale { low: -2500, high: 7500 }
  expect scale.bar(0, 5000) == (25.0, 50.0)
  expect scale.bar(0, -1000) == (15.0, 10.0)
}

test "the scale covers every bar, whatever is selected" (
  jobs: List<Sketch>,
  kinds_picked: List<Kind>,
  rates: Prices,
) {
  season = season_from(jobs)
  accounts = ledger.accounts(season)
  filter = Filter { kinds: kinds_picked.map(name_of) }
  scale = scale_for(accounts, rates)
  summaries = Measure.all.flat_map(
    measure => bands(accounts, filter, measure.axis_for(season.jobs), rates).map(it => it.summary)
  ) + customers(cast.customers, accounts, filter, rates).map(it => it.summary)
  for cents in summaries.filter_map(it => it.hourly) { expect 0.0 <= scale.percent(cents) <= 100.0 }
}
