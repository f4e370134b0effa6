// What jobs paid for each hour that they really took, and the callout fee that would mend it.
import json { Json }
import ./ledger { Account }
import ./season { Job }
import ./shares { ticks_per_mile }

// Money is counted in bits. A tick's driving at a cent a mile costs one bit, so a share of a day's
// cost is a whole number of them, and is never rounded.
pub const bits_per_cent = ticks_per_mile
pub const bits_per_dollar = 100 * bits_per_cent

// A condition's message can't name a constant, so the two below have to be changed with this one.
pub const max_price = 500
pub type HourlyDollars = Int where 1 <= it <= max_price, "Use whole dollars, from 1 to 500."
pub type CentsPerMile = Int where 0 <= it <= max_price, "Use whole cents, from 0 to 500."

pub data Prices {
  torch_rate: HourlyDollars = 120,
  truck_cost: CentsPerMile = 70,
  target: HourlyDollars = 70,
}

pub Prices is Json

// These two are in bits.
pub fn Prices.bill_for(self, job: Job) -> Int {
  claim if job.bill is some(cents) {
    result == cents * bits_per_cent
  } else {
    result * 60 == job.minutes * @torch_rate * bits_per_dollar
  }

  if job.bill is some(cents) { return cents * bits_per_cent }
  job.minutes * @torch_rate * (bits_per_dollar / 60)
}

pub fn Prices.cost_of(self, ticks: Int) -> Int {
  claim result * ticks_per_mile == ticks * @truck_cost * bits_per_cent

  ticks * @truck_cost
}

// If shares come to a day's miles, then their costs come to exactly that day's cost.
pub proof fn costs_add_up(accounts: [Account], day: Int, miles: Int, prices: Prices) {
  require accounts.sum(account => account.ticks_on(day)) == miles * ticks_per_mile
  claim accounts.sum(account => prices.cost_of(account.ticks_on(day)))
    == miles * prices.truck_cost * bits_per_cent
}

// The totals for some jobs. Time is in seconds, and money is in bits.
pub data Earnings {
  jobs: Size,
  seconds: Int,
  torch_seconds: Int,
  travel_seconds: Int,
  supply_seconds: Int,
  return_seconds: Int,
  billed: Int,
  truck_cost: Int,
}

pub spec fn charged(job: Job, prices: Prices) -> Int {
  match job.bill {
    some(cents) => cents * bits_per_cent
    none => job.minutes * prices.torch_rate * (bits_per_dollar / 60)
  }
}

// What's left of the bills, with a fee in dollars added to each, once the truck has been paid for.
pub spec fn take_home(accounts: [Account], prices: Prices, fee: Int) -> Int {
  accounts.sum(account => charged(account.job, prices))
    + fee * bits_per_dollar * accounts.size
    - accounts.sum(account => account.ticks()) * prices.truck_cost
}

pub spec fn seconds_spent(accounts: [Account]) -> Int { accounts.sum(account => account.seconds()) }

pub spec fn reaches_target(accounts: [Account], prices: Prices, fee: Int) -> Bool {
  take_home(accounts, prices, fee) * 3600
    >= prices.target * bits_per_dollar * seconds_spent(accounts)
}

// These are the cents that the jobs earn for each hour spent, rounded down.
pub spec fn is_hourly(accounts: [Account], prices: Prices, fee: Int, cents: Int) -> Bool {
  cent = seconds_spent(accounts) * bits_per_cent
  cents * cent <= take_home(accounts, prices, fee) * 3600 < (cents + 1) * cent
}

pub spec fn is_least_fee(accounts: [Account], prices: Prices, fee: Int) -> Bool {
  fee >= 0
    and reaches_target(accounts, prices, fee)
    and every less in 0..fee { not reaches_target(accounts, prices, less) }
}

pub spec fn beats_torch_rate(job: Job, prices: Prices) -> Bool {
  job.bill is some(cents) and cents * 60 > job.minutes * prices.torch_rate * 100
}

// What he has already charged doesn't change when he changes his rate.
pub proof fn recorded_bills_stay(
  accounts: [Account],
  prices: Prices,
  rate: HourlyDollars,
  fee: Int,
) {
  require every account in accounts { account.job.bill is not none }
  claim take_home(accounts, Prices { ..prices, torch_rate: rate }, fee)
    == take_home(accounts, prices, fee)
}

proof fn within_torch_rate(accounts: [Account], prices: Prices) {
  decreases accounts.size
  claim if every account in accounts { not beats_torch_rate(account.job, prices) } {
    accounts.sum(account => charged(account.job, prices)) * 60
      <= accounts.sum(account => account.job.minutes) * prices.torch_rate * bits_per_dollar
  }

  if accounts.size > 0 { within_torch_rate(accounts[..accounts.size - 1], prices) }
}

pub fn tally(accounts: [Account], prices: Prices) -> Earnings {
  claim result.jobs == accounts.size and result.seconds == seconds_spent(accounts)
  claim result.billed - result.truck_cost == take_home(accounts, prices, 0)
  claim result.seconds
    == result.torch_seconds + result.travel_seconds + result.supply_seconds + result.return_seconds

  Earnings {
    jobs: accounts.size,
    seconds: accounts.sum(account => account.seconds()),
    torch_seconds: accounts.sum(account => account.job.minutes) * 60,
    travel_seconds: accounts.sum(account => account.travel),
    supply_seconds: accounts.sum(account => account.supply_seconds()),
    return_seconds: accounts.sum(account => account.return_seconds()),
    billed: accounts.sum(account => prices.bill_for(account.job)),
    truck_cost: prices.cost_of(accounts.sum(account => account.ticks())),
  }
}

// The cents earned for each hour spent, or none if there are no jobs. It's rounded down, so that it
// never shows the target as met when it isn't.
pub fn hourly_cents(accounts: [Account], prices: Prices, fee: Int = 0) -> Int? {
  claim (result is none) == accounts.is_empty()
  claim if result is some(cents) { is_hourly(accounts, prices, fee, cents) }
  claim if result is some(cents) {
    (cents >= prices.target * 100) == reaches_target(accounts, prices, fee)
  }

  // He's never told that he earned more than the torch rate, unless a recorded bill beats it.
  claim if result is some(cents) and fee == 0 {
    cents <= prices.torch_rate * 100
      or any account in accounts { beats_torch_rate(account.job, prices) }
  }

  if accounts.is_empty() { return none }
  totals = tally(accounts, prices)
  prove totals.torch_seconds <= totals.seconds and totals.truck_cost >= 0
  proof within_torch_rate(accounts, prices)
  kept = totals.billed + fee * bits_per_dollar * totals.jobs - totals.truck_cost
  (kept * 3600).floor_div(totals.seconds * bits_per_cent)
}

// The fewest whole dollars that, added to each job's bill, would bring the jobs up to the target
// when they're taken together. It's none if there are no jobs.
pub fn callout_fee(accounts: [Account], prices: Prices) -> Int? {
  claim (result is none) == accounts.is_empty()
  claim if result is some(fee) { fee >= 0 and reaches_target(accounts, prices, fee) }

  // No customer is asked for a dollar more than the target needs.
  claim if result is some(fee) {
    every less in 0..fee { not reaches_target(accounts, prices, less) }
  }

  if accounts.is_empty() { return none }
  totals = tally(accounts, prices)
  wanted = prices.target * bits_per_dollar * totals.seconds
  shortfall = wanted - (totals.billed - totals.truck_cost) * 3600
  max(shortfall, 0).ceil_div(totals.jobs * bits_per_dollar * 3600)
}

// How many of the jobs would miss the target by themselves, with this fee on each.
pub fn count_short(accounts: [Account], prices: Prices, fee: Int) -> Int {
  claim result == accounts.count(account => not reaches_target([account], prices, fee))

  accounts.count(account => job_hourly_cents(account, prices, fee) < prices.target * 100)
}

pub fn job_hourly_cents(account: Account, prices: Prices, fee: Int = 0) -> Int {
  claim is_hourly([account], prices, fee, result)
  claim (result >= prices.target * 100) == reaches_target([account], prices, fee)

  hourly_cents([account], prices, fee) else panic("one job has an hourly rate")
}
