import ./diaries { five_jobs }
import ./ledger
import ./sample

test "a supply run is listed on the day before its job, under that job" {
  trip = trip_on(ledger.accounts(five_jobs()), 1)
  expect trip.miles == 26
  expect trip.charges.map(charge => (charge.job.id, charge.stop.purpose.name, charge.ticks / 120))
    == [(3, "work", 4), (4, "supplies", 22)]
}

test "a day off has no trip" {
  expect trip_on(ledger.accounts(five_jobs()), 9) == Trip { charges: [], miles: 0 }
}

test "driving to the stops as they're listed takes the miles that are shared" {
  accounts = ledger.accounts(sample.made_up(each(1..=5)))
  for day in 0..day_count {
    trip = trip_on(accounts, day)
    path = [shop] + trip.places() + [shop]
    expect List.filled_by(path.size - 1, i => miles_between(path[i], path[i + 1])).sum()
      == trip.miles
    expect trip.charges.sum(charge => charge.ticks) == trip.ticks()
  }
}
