// A job as it's being filled in. Its fields needn't agree with each other until it's booked.
import ./county { Customer, Supplier }
import ./earnings { Prices }
import ./ledger
import ./season { Day, DayIsFull, Job, Kind, Minutes, ReturnVisit, Season }

// `original` is the job as it was when it was opened, and is none for a new one.
pub data Draft {
  original: Job? = none,
  day: Day,
  customer: Customer = :dairy,
  kind: Kind = :machinery,
  minutes: Minutes = 60,
  supplier: Supplier? = none,
  return_day: Day? = none,
  return_minutes: Minutes = 30,
}

pub type Problem = changed_elsewhere | no_day_for_supplies | return_too_soon | day_is_full(Day)

pub fn Draft.from_job(job: Job) -> Draft {
  Draft {
    original: job,
    day: job.day,
    customer: job.customer,
    kind: job.kind,
    minutes: job.minutes,
    supplier: job.supplier,
    return_day: job.return_visit?.day,
    return_minutes: job.return_visit?.minutes else 30,
  }
}

// Puts the job in the season, and returns its id.
pub fn Draft.book(self, edit season: Season) -> Int {
  // By now the original's id may belong to quite another job, which mustn't be overwritten.
  if @original is some(opened) and not season.jobs.has(opened) { fail Problem.changed_elsewhere }
  if @supplier is not none and @day == 0 { fail Problem.no_day_for_supplies }
  if @return_day is some(day) and day <= @day { fail Problem.return_too_soon }
  job = Job {
    id: @original?.id else season.free_id(),
    day: @day,
    customer: @customer,
    kind: @kind,
    minutes: @minutes,
    supplier: @supplier,
    return_visit: @return_day.map(day => ReturnVisit { day, minutes: @return_minutes }),
  }

  season.put(job) catch DayIsFull(full) { fail Problem.day_is_full(full.day) }
  job.id
}

pub type Forecast = pays(hourly: Int, fee: Int) | refused(Problem)

// What the job would really pay, given the other stops on its days.
pub fn Draft.forecast(self, season: Season, prices: Prices) -> Forecast {
  var trial = copy season
  id = @book(edit trial) catch problem { return :refused(problem) }
  booked = ledger.accounts(trial).filter(account => account.job.id == id)
  hourly = earnings.hourly_cents(booked, prices) else panic("the job was just booked")
  :pays(hourly, earnings.callout_fee(booked, prices) else panic("the job was just booked"))
}
