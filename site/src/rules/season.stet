// The welder's diary. A supply run or a return visit is a part of the job that caused it, so
// there's no way to record one that counts against nothing.
import json { Json }
import ./calendar { Day, day_count, weekday_before }
import ./cast
import ./county { Place }
import ./names as naming { Name, Names, Site, is_same_name }
import ./old_season { OldSeason }
import ./shares { max_stops }

pub const max_minutes = 720
pub const max_bill = 9_999_999
pub const max_days_apart = 400

pub type Minutes = Int where 1 <= it <= max_minutes

// What he charged for a job, without materials, in cents.
pub type Bill = Int where 0 <= it <= max_bill

// `minutes` are spent at the counter.
pub data Supplies { supplier: Site, minutes: Minutes }
pub data ReturnVisit { day: Day, minutes: Minutes }

// With no recorded bill, a job is billed for `minutes`, its time at the torch. Supplies are fetched
// on the last weekday before.
pub data Job {
  key id: Int,
  day: Day,
  customer: Site,
  kind: Name,
  minutes: Minutes,
  bill: Bill? = none,
  supplies: Supplies? = none,
  return_visit: ReturnVisit? = none,
} where (supplies is none or day > 0) and (return_visit?.day else day_count) > day

pub fn Job.supply_day(self) -> Day? {
  if @supplies is none { none } else { weekday_before(@day) }
}

pub fn Job.first_day(self) -> Day { @supply_day() else @day }
pub fn Job.last_day(self) -> Day { @return_visit?.day else @day }

// The days on which the job has a stop. One may be listed more than once.
pub fn Job.days(self) -> [Day; 3] {
  claim every day: Int { result.any(it => it == day) == (@stop_on(day) is not none) }

  [@first_day(), @day, @last_day()]
}

pub type Purpose = work | supplies | return_visit
pub data Stop { purpose: Purpose, place: Place, minutes: Int }

// A job's stops all fall on different days, so it has at most one on each.
pub fn Job.stop_on(self, day: Int) -> Stop? {
  if day == @day {
    return Stop { purpose: :work, place: @customer.place, minutes: @minutes }
  }

  if @supplies is some(run) and day == weekday_before(@day) {
    return Stop { purpose: :supplies, place: run.supplier.place, minutes: run.minutes }
  }

  if @return_visit is some(visit) and visit.day == day {
    return Stop { purpose: :return_visit, place: @customer.place, minutes: visit.minutes }
  }

  none
}

pub fn stop_count(jobs: [Job], day: Int) -> Int { jobs.count(job => job.stop_on(day) is not none) }

// No stop of one job is over 400 days after a stop of the other.
pub fn Job.ends_in_reach_of(self, other: Job) -> Bool {
  @last_day() - other.first_day() <= max_days_apart
}

pub fn Job.is_named_in(self, names: Names) -> Bool {
  names.customers.has(@customer)
    and names.kinds.has(@kind)
    and (@supplies is not some(run) or names.suppliers.has(run.supplier))
}

// A name stays when its last job goes, so that it can still be picked in the form. `is_made_up`
// is true of made-up weeks until he changes them.
pub type Season {
  pub readonly names: Names,
  pub readonly jobs: List<Job> = [],
  pub is_made_up: Bool = false,
}
  claim every job in @jobs { job.is_named_in(@names) }
  claim every day in 0..day_count { stop_count(@jobs, day) <= max_stops }
  claim every job in @jobs {
    every other in @jobs { job.ends_in_reach_of(other) }
  }
  claim every later in 0..@jobs.size {
    every earlier in 0..later { @jobs[earlier].id != @jobs[later].id }
  }

// What's saved is read back a job at a time, so it has to keep every rule.
pub Season is StandIn {
  fn stand_in(self) -> Saved {
    Saved {
      customers: @names.customers,
      kinds: @names.kinds,
      suppliers: @names.suppliers,
      jobs: @jobs,
      is_made_up: @is_made_up,
    }
  }

  fn from_stand_in(take saved: Saved) -> Season? {
    var season = Season(try Names.listing(saved.customers, saved.kinds, saved.suppliers))
    for job in saved.jobs {
      season.put(job) catch _ { return none }
    }

    // A job that repeats an id has taken another's place.
    if season.jobs.size != saved.jobs.size { return none }
    season.is_made_up = saved.is_made_up
    season
  }
}

pub data Saved {
  customers: List<Site>,
  kinds: List<Name>,
  suppliers: List<Site>,
  jobs: List<Job>,
  is_made_up: Bool,
}

pub Saved is Json {
  is_saved = true
  version = 2
  fn upgrade(take old: OldSeason) -> Saved {
    // It wasn't recorded whether he had changed those weeks, so they're taken to be his.
    Saved {
      customers: cast.customers,
      kinds: cast.kinds,
      suppliers: cast.suppliers,
      jobs: old.dated_jobs(),
      is_made_up: false,
    }
  }
}

// Why a job doesn't fit in a season.
pub type Clash = unknown_name | day_is_full(Day) | too_far_apart(first: Day, last: Day)

pub fn Season.new(names: Names) -> Season { Season { names } }

pub fn Season.job(self, id: Int) -> Job? {
  claim every job in @jobs {
    if job.id == id { result == job }
  }

  claim if result is some(job) { job.id == id and @jobs.has(job) }

  @jobs.first_where(job => job.id == id)
}

pub fn Season.free_id(self) -> Int {
  claim every job in @jobs { job.id != result }

  // A saved season can have any ids, even the largest, so the count may have to start again.
  var id = (@jobs.map(job => job.id).max() else 0).checked_add(1) else 1
  while @jobs.any(job => job.id == id) { id += 1 }
  id
}

// The same job, but for its id and the case of its names.
pub spec fn Job.is_spelling_of(self, other: Job) -> Bool {
  @day == other.day
    and @customer.is_spelling_of(other.customer)
    and is_same_name(@kind, other.kind)
    and @minutes == other.minutes
    and @bill == other.bill
    and @supplies?.minutes == other.supplies?.minutes
    and (@supplies is not some(run)
      or (other.supplies is some(written) and run.supplier.is_spelling_of(written.supplier)))
    and @return_visit == other.return_visit
}

// Adds any of the job's names that are new, and returns it with each spelled as first met.
pub fn Season.learn_names(edit self, job: Job) -> Job {
  claim @jobs == old @jobs
  claim if succeeds { result.is_spelling_of(job) and result.is_named_in(@names) }
  claim every all: Names {
    if (old @names).is_within(all) and job.is_named_in(all) {
      succeeds and result == job and @names.is_within(all)
    }
  }

  customer = @names.learn_customer(job.customer)
  kind = @names.learn_kind(job.kind)
  run = job.supplies else return Job { ..job, customer, kind }
  supplier = @names.learn_supplier(run.supplier)
  Job { ..job, customer, kind, supplies: Supplies { ..run, supplier } }
}

// Adds the job, in place of any that has its id. It fails if the job has a name that the season
// doesn't, or would overfill a day, or put two stops too far apart.
pub fn Season.put(edit self, job: Job) {
  spec others = (old @jobs).filter(other => other.id != job.id)
  claim if fails {
    identical(self, old self)
  } else {
    @jobs == others + [job] and @names == old @names and not @is_made_up
  }

  claim fails
    == ((any day in 0..day_count {
      job.stop_on(day) is not none and stop_count(others, day) == max_stops
    })
      or not is_in_reach(job, others + [job])
      or not job.is_named_in(@names))

  // The day that's named is one that the job would overfill.
  claim if fails Clash.day_is_full(day) {
    job.stop_on(day) is not none and stop_count(others, day) == max_stops
  }

  prove every day in 0..day_count { stop_count(others, day) <= max_stops } by {
    prove stop_count(others, day) <= stop_count(@jobs, day)
  }

  if not job.is_named_in(@names) { fail Clash.unknown_name }
  jobs = @jobs.filter(other => other.id != job.id) + [job]
  prove every day in 0..day_count {
    stop_count(jobs, day) == stop_count(others, day) + Int(job.stop_on(day) is not none)
  }

  for other in jobs {
    if not job.ends_in_reach_of(other) {
      fail Clash.too_far_apart(other.first_day(), job.last_day())
    }

    if not other.ends_in_reach_of(job) {
      fail Clash.too_far_apart(job.first_day(), other.last_day())
    }
  }

  for day in job.days() {
    if stop_count(jobs, day) > max_stops { fail Clash.day_is_full(day) }
  }

  @jobs = jobs
  @is_made_up = false
}

pub spec fn is_in_reach(job: Job, jobs: [Job]) -> Bool {
  every other in jobs { job.ends_in_reach_of(other) and other.ends_in_reach_of(job) }
}

// Returns false if the job has been changed or removed since the caller saw it.
pub fn Season.remove(edit self, job: Job) -> Bool {
  claim result == (old @jobs).has(job)
  claim if result { not @is_made_up }

  // No other job is lost, even one that has this one's id by now.
  claim @jobs == (old @jobs).filter(other => other != job)

  if not @jobs.has(job) { return false }
  @jobs = @jobs.filter(other => other != job)
  @is_made_up = false
  true
}

pub data NotAgreed {}

// Returns the season that's replaced.
pub fn Season.replace_with(edit self, other: Season, is_agreed: Bool) -> Season {
  // His own work is never replaced unless he has said so.
  claim succeeds == (is_agreed or old @is_made_up)
  claim if succeeds { self == other and result == old self } else { identical(self, old self) }

  if not (is_agreed or @is_made_up) { fail NotAgreed {} }
  replace(edit self, other)
}
