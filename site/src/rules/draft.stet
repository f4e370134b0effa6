// A job as it was read from the form. Its days needn't fit together until it's booked.
import ./calendar { Day, day_count, weekday_before }
import ./earnings { Prices }
import ./ledger
import ./names as naming { Name, Names, Site }
import ./season {
  Bill, Clash, Job, Minutes, ReturnVisit, Season, Supplies, max_days_apart, stop_count,
}
import ./shares { max_stops }

part proofs/draft

// `original` is the job as it was when it was opened, and is none for a new one.
pub data Draft {
  original: Job? = none,
  day: Day,
  customer: Site,
  kind: Name,
  minutes: Minutes,
  bill: Bill? = none,
  supplies: Supplies? = none,
  return_visit: ReturnVisit? = none,
}

pub type Problem = changed_elsewhere | no_day_for_supplies | return_too_soon | clashes(Clash)

pub fn Draft.from_job(job: Job) -> Draft {
  claim result.original == job and result.describes(job)

  Draft {
    original: job,
    day: job.day,
    customer: job.customer,
    kind: job.kind,
    minutes: job.minutes,
    bill: job.bill,
    supplies: job.supplies,
    return_visit: job.return_visit,
  }
}

// The job has just what was filled in.
pub spec fn Draft.describes(self, job: Job) -> Bool {
  job.day == @day
    and job.customer == @customer
    and job.kind == @kind
    and job.minutes == @minutes
    and job.bill == @bill
    and job.supplies == @supplies
    and job.return_visit == @return_visit
}

// All the jobs but the one that was opened.
pub spec fn Draft.bystanders(self, jobs: [Job]) -> [Job] { jobs.filter(job => @original != job) }

pub spec fn Draft.stops_on(self, day: Int) -> Bool {
  day == @day
    or (@supplies is not none and day == weekday_before(@day))
    or @return_visit?.day == day
}

pub spec fn Draft.is_in_reach(self, jobs: [Job]) -> Bool {
  first = if @supplies is none { @day } else { weekday_before(@day) }
  last = @return_visit?.day else @day
  last - first <= max_days_apart and every job in jobs {
    last - job.first_day() <= max_days_apart and job.last_day() - first <= max_days_apart
  }
}

pub spec fn Draft.fits(self, names: Names, jobs: [Job]) -> Bool {
  (@original is not some(opened) or jobs.has(opened))
    and names.customers.has(@customer)
    and names.kinds.has(@kind)
    and (@supplies is not some(run) or names.suppliers.has(run.supplier))
    and (@supplies is none or @day > 0)
    and (@return_visit is not some(visit) or visit.day > @day)
    and @is_in_reach(@bystanders(jobs))
    and every day in 0..day_count {
      if @stops_on(day) { stop_count(@bystanders(jobs), day) < max_stops }
    }
}

// Puts the job in the season, and returns its id.
pub fn Draft.book(self, edit season: Season) -> Int {
  claim succeeds == @fits(old season.names, old season.jobs)
  claim if fails { identical(season, old season) }
  claim if succeeds {
    season.jobs.last() is some(job)
      and job.id == result
      and @describes(job)
      and season.jobs == @bystanders(old season.jobs) + [job]
  }

  // Trying a new job never replaces another, and changing one never adds a second.
  claim if succeeds and @original is none {
    season.jobs.size == (old season.jobs).size + 1
      and every job in old season.jobs { season.jobs.has(job) }
  }

  claim if succeeds and @original is some(opened) {
    result == opened.id and season.jobs.size == (old season.jobs).size
  }

  // By now the original's id may belong to quite another job, which mustn't be overwritten.
  if @original is some(opened) and not season.jobs.has(opened) { fail Problem.changed_elsewhere }
  if @supplies is not none and @day == 0 { fail Problem.no_day_for_supplies }
  if @return_visit is some(visit) and visit.day <= @day { fail Problem.return_too_soon }
  job = Job {
    id: @original?.id else season.free_id(),
    day: @day,
    customer: @customer,
    kind: @kind,
    minutes: @minutes,
    bill: @bill,
    supplies: @supplies,
    return_visit: @return_visit,
  }

  proof room_for(self, season, job)
  season.put(job) catch clash { fail Problem.clashes(clash) }
  job.id
}

pub type Forecast = pays(hourly: Int, fee: Int) | refused(Problem)

// What the job would really pay, given the other stops on its days.
pub fn Draft.forecast(self, season: Season, prices: Prices) -> Forecast {
  var trial = copy season
  id = @book(edit trial) catch problem { return :refused(problem) }
  booked = [ledger.account_for(trial, trial.job(id) else panic("the job was just booked"))]
  hourly = earnings.hourly_cents(booked, prices) else panic("the job was just booked")
  :pays(hourly, earnings.callout_fee(booked, prices) else panic("the job was just booked"))
}
