part of ledger

proof fn day_adds_up(season: Season, found: [Account], day: Int) {
  require 0 <= day < day_count, found.map(account => account.job) == season.jobs
  require every account in found { is_fair(season.jobs, account) }
  claim found.sum(account => account.ticks_on(day))
    == shortest(places_on(season.jobs, day)) * ticks_per_mile

  ticks_as_shares(season.jobs, found, day)
  one_place_per_stop(season.jobs, day)
  shares.shares_add_up(places_on(season.jobs, day))
}

proof fn one_place_per_stop(jobs: [Job], day: Int) {
  claim places_on(jobs, day).size == stop_count(jobs, day)
}

proof fn ticks_as_shares(jobs: [Job], found: [Account], day: Int) {
  require every account in found { is_fair(jobs, account) }
  decreases found.size
  claim found.sum(account => account.ticks_on(day))
    == places_on(found.map(account => account.job), day)
      .sum(place => fair_share(places_on(jobs, day), place))

  if found.size > 0 {
    last = found[found.size - 1]
    rest = found[..found.size - 1]
    ticks_as_shares(jobs, rest, day)
    prove last.ticks_on(day) == due(jobs, last.job, day)
  }
}

proof fn days_of_account(jobs: [Job], account: Account, days: Int) {
  require is_fair(jobs, account), 0 <= days <= day_count
  decreases days
  claim range_list(0, days).sum(day => account.ticks_on(day))
    == (if account.job.day < days { account.travel } else { 0 })
      + (if weekday_before(account.job.day) < days { account.supply_run } else { 0 })
      + (if (account.job.return_visit?.day else 0) < days { account.return_trip } else { 0 })

  if days > 0 { days_of_account(jobs, account, days - 1) }
}

proof fn seconds_so_far(jobs: [Job], account: Account, days: Int) {
  require is_fair(jobs, account), 0 <= days <= day_count
  decreases days

  spec job = account.job
  claim range_list(0, days).sum(day => seconds_on(account, day))
    == (if job.day < days { job.minutes * 60 + account.travel } else { 0 })
      + (if weekday_before(job.day) < days { account.supply_seconds() } else { 0 })
      + (if (job.return_visit?.day else 0) < days { account.return_seconds() } else { 0 })

  if days > 0 { seconds_so_far(jobs, account, days - 1) }
}

proof fn season_adds_up(jobs: [Job], found: [Account]) {
  require every account in found { is_fair(jobs, account) }
  require every day in 0..day_count {
    found.sum(account => account.ticks_on(day)) == shortest(places_on(jobs, day)) * ticks_per_mile
  }

  claim found.sum(account => account.ticks())
    == range_list(0, day_count).sum(day => shortest(places_on(jobs, day)) * ticks_per_mile)

  prove every account in found {
    account.ticks() == range_list(0, day_count).sum(day => account.ticks_on(day))
  } by {
    days_of_account(jobs, account, day_count)
  }

  sum_by_rows_or_columns(
    found,
    range_list(0, day_count),
    (account, day) => account.ticks_on(day),
    account => account.ticks(),
    day => shortest(places_on(jobs, day)) * ticks_per_mile,
  )
}
