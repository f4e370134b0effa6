import ./diaries { five_jobs, plain_job, round_prices }
import ./ledger
import ./season { Job }

// A 15-minute job that bears this many miles.
fn quick_job(miles: Int) -> Account {
  job = plain_job(1, 0, :marina, :gates, 15)
  Account { job, travel: miles * 120, supply_run: 0, return_trip: 0 }
}

expect hourly_cents([], round_prices) is none
expect callout_fee([], round_prices) is none

test "five jobs add up to the figures that were worked out by hand" {
  accounts = ledger.accounts(five_jobs())
  expect tally(accounts, round_prices) == Earnings {
    jobs: 5,
    seconds: 945 * 60,
    torch_seconds: 540 * 60,
    travel_seconds: 188 * 60,
    supply_seconds: (44 + 20) * 60,
    return_seconds: (108 + 45) * 60,
    billed: 900 * bits_per_dollar,
    truck_cost: 85 * bits_per_dollar,
  }

  // He keeps $815 for 15.75 hours, and wants $945. That's $26 more from each job, exactly.
  expect hourly_cents(accounts, round_prices) == 5174
  expect callout_fee(accounts, round_prices) == 26
  expect hourly_cents(accounts, round_prices, fee: 26) == 6000
}

test "a fee is rounded up to the dollar" {
  // He keeps $24.50 for 17 minutes, which at $90 an hour should pay $25.50, and at $91, $25.78.
  expect callout_fee([quick_job(1)], Prices { ..round_prices, target: 90 }) == 1
  expect callout_fee([quick_job(1)], Prices { ..round_prices, target: 91 }) == 2
}

test "jobs that beat the target need no fee, and get no discount" {
  expect callout_fee([quick_job(1)], round_prices) == 0
}

test "a job can lose money" {
  // He bills $25, and the truck costs $27, over 123 minutes.
  expect hourly_cents([quick_job(54)], round_prices) == -98
  expect callout_fee([quick_job(54)], round_prices) == 125
}

test "a job that's exactly on the target doesn't fall short, and one that's just under does" {
  expect job_hourly_cents(quick_job(54), round_prices, fee: 125) == 6000
  expect count_short([quick_job(54)], round_prices, 125) == 0
  expect count_short([quick_job(54)], round_prices, 124) == 1

  // One tick more of driving leaves it at $59.98.
  expect count_short([Account { ..quick_job(54), supply_run: 1 }], round_prices, 125) == 1
}

test "a recorded bill stands whatever the torch rate, and the fee goes on top of it" {
  // He keeps $49.50 for 17 minutes, which at $200 an hour should pay $56.67.
  billed = Account { ..quick_job(1), job: Job { ..quick_job(1).job, bill: 5000 } }
  rates = Prices { ..round_prices, torch_rate: each(1, 100, 500), target: 200 }
  expect hourly_cents([billed], rates) == 17_470 and callout_fee([billed], rates) == 8
}

test "a bill of nothing isn't a blank one" {
  free = Account { ..quick_job(1), job: Job { ..quick_job(1).job, bill: 0 } }
  expect tally([free, quick_job(1)], round_prices).billed == 25 * bits_per_dollar
}

test "a price that's too high is refused with the limit that it has passed" {
  text = json.encode(round_prices).replace(each(":100", ":50"), ":{max_price + 1}")
  _ = json.decode<Prices>(text) catch problem {
    expect "{problem}".contains("to {max_price}.")
    return
  }

  panic("it should be refused")
}
