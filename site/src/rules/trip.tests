import ./calendar { workday, workday_count }
import ./cast { Customer }
import ./diaries { five_jobs, plain_job, season_of }
import ./ledger
import ./sample

test "a supply run is listed on the day before its job, under that job" {
  trip = trip_on(ledger.accounts(five_jobs()), workday(1))
  expect trip.miles == 26
  expect trip.charges.map(charge => (charge.job.id, charge.stop.purpose.name, charge.ticks / 120))
    == [(3, "work", 4), (4, "supplies", 22)]
}

test "two jobs at an address that he passes twice are listed together" {
  // The school is on the way to the marina, so it'd be as short to do one of its jobs coming back.
  customers = [Customer.school, :marina, :school]
  season = season_of(List.filled_by(3, id => { plain_job(id, 0, customers[id], :gates, 60) }))

  trip = trip_on(ledger.accounts(season), 0)
  expect trip.charges.map(charge => charge.job.id) == [0, 2, 1] and trip.miles == 54
}

test "a day off has no trip" {
  expect trip_on(ledger.accounts(five_jobs()), workday(9)) == Trip { charges: [], miles: 0 }
}

test "driving to the stops as they're listed takes the miles that are shared" {
  accounts = ledger.accounts(sample.made_up(each(1..=5)))
  for day in 0..workday_count {
    trip = trip_on(accounts, workday(day))
    path = [shop] + trip.places() + [shop]
    expect List.filled_by(path.size - 1, i => miles_between(path[i], path[i + 1])).sum()
      == trip.miles
    expect trip.charges.sum(charge => charge.ticks) == trip.ticks()
  }
}
