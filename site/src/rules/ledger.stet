// Charges each day's driving to the jobs that caused it. The ledger is worked out from the whole
// season and knows nothing of filters, so a filter can't move a share.
import ./calendar { day_count, weekday_before }
import ./county { Place }
import ./route { shortest }
import ./season { Job, ReturnVisit, Season, stop_count }
import ./shares { fair_share, max_stops, ticks_per_mile }

part proofs/ledger

// The longest trip to one place and back is 120 miles, and no share is more than that.
pub type Ticks = Int where 0 <= it <= 120 * ticks_per_mile

// A job, with its shares of the trips on which it was done, supplied and gone back to.
pub data Account { job: Job, travel: Ticks, supply_run: Ticks, return_trip: Ticks }

pub fn Account.ticks(self) -> Int { @travel + @supply_run + @return_trip }

// A tick takes a second to drive, so ticks can be added to seconds.
pub fn Account.supply_seconds(self) -> Int { @supply_run + (@job.supplies?.minutes else 0) * 60 }

pub fn Account.return_seconds(self) -> Int {
  @return_trip + (@job.return_visit?.minutes else 0) * 60
}

// All the time that the job took.
pub fn Account.seconds(self) -> Int {
  @job.minutes * 60 + @travel + @supply_seconds() + @return_seconds()
}

// What this job bears of one day's round trip.
pub fn Account.ticks_on(self, day: Int) -> Ticks {
  stop = @job.stop_on(day) else return 0
  match stop.purpose {
    :work => @travel
    :supplies => @supply_run
    :return_visit => @return_trip
  }
}

// Where the welder stops on a day.
pub spec fn places_on(jobs: [Job], day: Int) -> [Place] {
  jobs.filter_map(job => job.stop_on(day)?.place)
}

pub spec fn due(jobs: [Job], job: Job, day: Int) -> Int {
  stop = job.stop_on(day) else return 0
  fair_share(places_on(jobs, day), stop.place)
}

// Each of the job's stops bears its fair share of its own day, and the job bears nothing else.
pub spec fn is_fair(jobs: [Job], account: Account) -> Bool {
  job = account.job
  account.travel == due(jobs, job, job.day)
    and account.supply_run == due(jobs, job, weekday_before(job.day))
    and account.return_trip
      == if job.return_visit is some(visit) { due(jobs, job, visit.day) } else { 0 }
}

pub fn accounts(season: Season) -> List<Account> {
  spec jobs = season.jobs
  claim result.map(account => account.job) == jobs
  claim every account in result { is_fair(jobs, account) }

  // Each day's shares come to exactly its round trip.
  claim every day in 0..day_count {
    result.sum(account => account.ticks_on(day)) == shortest(places_on(jobs, day)) * ticks_per_mile
  }

  // Every mile of the season is charged to a job, and none is charged twice.
  claim result.sum(account => account.ticks())
    == range_list(0, day_count).sum(day => shortest(places_on(jobs, day)) * ticks_per_mile)

  // Two stops at one address on one day bear the same.
  claim every day in 0..day_count {
    every a in result {
      every b in result {
        if a.job.stop_on(day)?.place == b.job.stop_on(day)?.place {
          a.ticks_on(day) == b.ticks_on(day)
        }
      }
    }
  }

  var found = List<Account>()
  for done, job in season.jobs {
    invariant found.map(account => account.job) == jobs[..done]
    invariant every account in found { is_fair(jobs, account) }

    found.push(account_for(season, job))
  }

  prove every day in 0..day_count {
    found.sum(account => account.ticks_on(day)) == shortest(places_on(jobs, day)) * ticks_per_mile
  } by {
    day_adds_up(season, found, day)
  }

  proof season_adds_up(jobs, found)
  found
}

// The job that's gone back to bears the return's share of that day's trip, and all of its time.
pub proof fn return_counts_against_its_job(jobs: [Job], account: Account, visit: ReturnVisit) {
  require is_fair(jobs, account), account.job.return_visit == visit

  spec ticks = fair_share(places_on(jobs, visit.day), account.job.customer.place)
  spec without_it = Account {
    ..account,
    job: Job { ..account.job, return_visit: none },
    return_trip: 0,
  }

  claim account.ticks() == without_it.ticks() + ticks
  claim account.seconds() == without_it.seconds() + ticks + visit.minutes * 60
}

// A job's time is what's spent at each of its stops and its share of the drive there, and no more.
pub proof fn all_of_its_time_counts(jobs: [Job], account: Account) {
  require is_fair(jobs, account)
  claim account.seconds() == range_list(0, day_count).sum(day => seconds_on(account, day))

  seconds_so_far(jobs, account, day_count)
}

pub spec fn seconds_on(account: Account, day: Int) -> Int {
  (account.job.stop_on(day)?.minutes else 0) * 60 + account.ticks_on(day)
}

pub fn account_for(season: Season, job: Job) -> Account {
  proved require season.jobs.has(job)
  claim result.job == job and is_fair(season.jobs, result)

  Account {
    job,
    travel: charge(season, job, job.day),
    supply_run: charge(season, job, weekday_before(job.day)),
    return_trip: if job.return_visit is some(visit) { charge(season, job, visit.day) } else { 0 },
  }
}

fn charge(season: Season, job: Job, day: Int) -> Ticks {
  proved require season.jobs.has(job)
  claim result == due(season.jobs, job, day)

  stop = job.stop_on(day) else return 0
  shares.share(season.jobs.filter_map(other => other.stop_on(day)?.place), stop.place)
}
