// The welder's diary, which is eight working weeks of jobs. A supply run or a return visit is a
// part of the job that caused it, so there's no way to record one that counts against nothing.
import json { Json }
import ./county { Customer, Place, Supplier }
import ./shares { max_stops }

pub const week_count = 8
pub const days_per_week = 5
pub const day_count = week_count * days_per_week
pub const max_minutes = 240

// Working days are numbered from 0.
pub type Day = Int where 0 <= it < day_count

// Time is booked by the quarter hour.
pub type Minutes = Int where 15 <= it <= max_minutes and it % 15 == 0

pub table Kind | label: Str {
  gates        | "Gates and rails"
  machinery    | "Farm machinery"
  trailers     | "Trailers"
  heavy        | "Heavy equipment"
  stainless    | "Stainless"
  aluminum     | "Aluminum"
}

pub data ReturnVisit { day: Day, minutes: Minutes }

// Only `minutes`, the time at the torch, is billed. Supplies are fetched on the working day before.
pub data Job {
  key id: Int,
  day: Day,
  customer: Customer,
  kind: Kind,
  minutes: Minutes,
  supplier: Supplier? = none,
  return_visit: ReturnVisit? = none,
} where (supplier is none or day > 0) and (return_visit?.day else day_count) > day

pub fn Job.supply_day(self) -> Day? {
  if @supplier is none { none } else { @day - 1 }
}

pub type Purpose = work | supplies | return_visit
pub data Stop { purpose: Purpose, place: Place, minutes: Int }

// A job's stops all fall on different days, so it has at most one on each.
pub fn Job.stop_on(self, day: Int) -> Stop? {
  if day == @day {
    return Stop { purpose: :work, place: @customer.place(), minutes: @minutes }
  }

  if day == @day - 1 and @supplier is some(supplier) {
    return Stop { purpose: :supplies, place: supplier.place(), minutes: supplier.counter_minutes }
  }

  if @return_visit is some(visit) and visit.day == day {
    return Stop { purpose: :return_visit, place: @customer.place(), minutes: visit.minutes }
  }

  none
}

pub fn stop_count(jobs: [Job], day: Int) -> Int { jobs.count(job => job.stop_on(day) is not none) }

pub type Season { pub readonly jobs: List<Job> = [] }
  claim every day in 0..day_count { stop_count(@jobs, day) <= max_stops }
  // allow(slow-guard): The claim above keeps a season to 200 jobs.
  claim every later in 0..@jobs.size {
    every earlier in 0..later { @jobs[earlier].id != @jobs[later].id }
  }

pub Season is Json

pub data DayIsFull { day: Day }

pub fn Season.new() -> Season { Season {} }

pub fn Season.job(self, id: Int) -> Job? {
  claim every job in @jobs {
    if job.id == id { result == job }
  }

  claim if result is some(job) { job.id == id and @jobs.has(job) }

  @jobs.first_where(job => job.id == id)
}

pub fn Season.free_id(self) -> Int {
  claim every job in @jobs { job.id != result }

  // A saved season can have any ids, even the largest, so the count may have to start again.
  var id = (@jobs.map(job => job.id).max() else 0).checked_add(1) else 1
  while @jobs.any(job => job.id == id) { id += 1 }
  id
}

// Adds the job, in place of any that has its id. It fails if that would overfill a day.
pub fn Season.put(edit self, job: Job) {
  claim if fails { identical(self, old self) }
  claim if succeeds {
    @jobs == (old @jobs).filter(other => other.id != job.id) + [job]
  }

  claim fails == any day in 0..day_count {
    stop_count((old @jobs).filter(other => other.id != job.id) + [job], day) > max_stops
  }

  // The day that's named is one that the job would overfill.
  claim if fails DayIsFull(full) {
    job.stop_on(full.day) is not none
      and stop_count((old @jobs).filter(other => other.id != job.id), full.day) == max_stops
  }

  jobs = @jobs.filter(other => other.id != job.id) + [job]
  for day in 0..day_count {
    spec others = @jobs.filter(other => other.id != job.id)
    prove stop_count(others, day) <= stop_count(@jobs, day) <= max_stops
    prove stop_count(jobs, day) == stop_count(others, day) + Int(job.stop_on(day) is not none)
    if stop_count(jobs, day) > max_stops { fail DayIsFull { day } }
  }

  @jobs = jobs
}

// Returns false if the job has been changed or removed since the caller saw it.
pub fn Season.remove(edit self, job: Job) -> Bool {
  claim result == (old @jobs).has(job)

  // No other job is lost, even one that has this one's id by now.
  claim @jobs == (old @jobs).filter(other => other != job)

  if not @jobs.has(job) { return false }
  @jobs = @jobs.filter(other => other != job)
  true
}
