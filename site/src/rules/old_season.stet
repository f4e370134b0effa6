// A season as the page saved it when it had only made-up weeks, whose days were the working days.
import json { Json }
import ./calendar { Workday, day_count, made_up_monday, workday, workday_count }
import ./cast { Customer, Kind, Supplier, name_of, run_to, site_of }
import ./season { Job, ReturnVisit, stop_count }
import ./shares { max_stops }

type OldMinutes = Int where 15 <= it <= 240 and it % 15 == 0

data OldVisit { day: Workday, minutes: OldMinutes }

data OldJob {
  key id: Int,
  day: Workday,
  customer: Customer,
  kind: Kind,
  minutes: OldMinutes,
  supplier: Supplier? = none,
  return_visit: OldVisit? = none,
} where (supplier is none or day > 0) and (return_visit?.day else workday_count) > day

fn OldJob.stops_on(self, day: Int) -> Bool {
  day == @day or (@supplier is not none and day == @day - 1) or @return_visit?.day == day
}

fn OldJob.dated(self) -> Job {
  Job {
    id: @id,
    day: workday(@day),
    customer: site_of(@customer),
    kind: name_of(@kind),
    minutes: @minutes,
    supplies: @supplier.map(run_to),
    return_visit: @return_visit.map(it => ReturnVisit {
      day: workday(it.day),
      minutes: it.minutes,
    }),
  }
}

pub type OldSeason { jobs: List<OldJob> = [] }
  claim every day in 0..workday_count { @jobs.count(job => job.stops_on(day)) <= max_stops }
  // allow(slow-guard): The claim above keeps a season to 200 jobs.
  claim every later in 0..@jobs.size {
    every earlier in 0..later { @jobs[earlier].id != @jobs[later].id }
  }

pub OldSeason is Json

pub fn OldSeason.dated_jobs(self) -> List<Job> {
  claim result == @jobs.map(job => job.dated())
  claim every job in result {
    every day in job.days() { stop_count(result, day) <= max_stops }
  }

  jobs = @jobs.map(job => job.dated())
  prove every day in 0..day_count { stop_count(jobs, day) <= max_stops } by {
    number = (day - made_up_monday) / 7 * 5 + (day - made_up_monday) % 7
    if 0 <= number < workday_count and workday(number) == day {
      same_stops(@jobs, number)
      prove @jobs.count(job => job.stops_on(number)) <= max_stops
      prove stop_count(jobs, day) == @jobs.count(job => job.stops_on(number))
    } else {
      prove every job in @jobs { job.dated().stop_on(day) is none }
      prove every job in jobs { job.stop_on(day) is none }
      prove stop_count(jobs, day) == 0
    }
  }

  jobs
}

// The working day before is the last weekday before, so every stop keeps its company.
proof fn same_stops(jobs: [OldJob], number: Workday) {
  decreases jobs.size
  claim jobs.map(job => job.dated()).count(job => job.stop_on(workday(number)) is not none)
    == jobs.count(job => job.stops_on(number))

  if jobs.last() is some(job) {
    prove (job.dated().stop_on(workday(number)) is not none) == job.stops_on(number)
    same_stops(jobs[..jobs.size - 1], number)
  }
}
