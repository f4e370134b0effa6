import ./cast { run_to }
import ./diaries { Sketch, five_jobs, plain_job, season_from, season_of }

fn miles_borne(account: Account) -> (Int, Int, Int) {
  (account.travel / 120, account.supply_run / 120, account.return_trip / 120)
}

expect accounts(Season(cast.names())) == []

test "each job bears its own travel, supply run and return trip" {
  expected = [(18, 0, 0), (18, 0, 0), (4, 0, 0), (43, 22, 54), (11, 0, 0)]
  expect accounts(five_jobs()).map(miles_borne) == expected
}

test "a return visit counts against the old job, and not the one that he's paid for that day" {
  visit = ReturnVisit { day: 7, minutes: 30 }
  found = accounts(season_of([
    Job { ..plain_job(1, 0, :dairy, :gates, 60), return_visit: visit },
    plain_job(2, 7, :dairy, :gates, 60),
  ]))
  expect found.map(miles_borne) == [(36, 0, 18), (18, 0, 0)]
}

test "a supply run for one of two jobs at an address leaves their travel equal" {
  found = accounts(season_of([
    Job { ..plain_job(1, 1, :dairy, :gates, 240), supplies: run_to(:steel) },
    plain_job(2, 1, :dairy, :heavy, 15),
  ]))
  expect found.map(miles_borne) == [(18, 22, 0), (18, 0, 0)]
}

test "the order in which jobs were written down makes no difference" (jobs: List<Sketch>) {
  season = season_from(jobs)
  expect accounts(season_of(season.jobs.reversed())) == accounts(season).reversed()
}
