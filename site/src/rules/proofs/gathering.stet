part of gathering

// The season has the first `count` of the saved jobs, and no name that the saved season lacks.
spec fn is_start_of(season: Season, saved: Season, count: Int) -> Bool {
  0 <= count <= saved.jobs.size
    and season.names.is_within(saved.names)
    and is_renumbering(season.jobs, saved.jobs[..count])
}

spec fn is_next(season: Season, saved: Season, line: Line, id: Int) -> Bool {
  1 <= id <= saved.jobs.size
    and is_start_of(season, saved, id - 1)
    and line is :job(_, job)
    and is_same_job(job, saved.jobs[id - 1])
}

spec fn has_room(jobs: [Job], job: Job) -> Bool {
  job.ends_in_reach_of(job) and is_in_reach(job, jobs) and every day in 0..calendar.day_count {
    job.stop_on(day) is none or stop_count(jobs, day) < max_stops
  }
}

// It fitted beside all of the saved jobs, so it fits beside those that came before it.
proof fn next_job_fits(jobs: [Job], saved: Season, job: Job) {
  require jobs.size < saved.jobs.size, is_renumbering(jobs, saved.jobs[..jobs.size])
  require is_same_job(job, saved.jobs[jobs.size])
  claim has_room(jobs, job) and job.is_named_in(saved.names)

  prove every day in 0..calendar.day_count {
    job.stop_on(day) is none or stop_count(jobs, day) < max_stops
  } by {
    same_stops(jobs, saved.jobs[..jobs.size], day)
  }
}

proof fn same_stops(jobs: [Job], saved: [Job], day: Int) {
  require is_renumbering(jobs, saved)
  decreases jobs.size
  claim stop_count(jobs, day) == stop_count(saved, day)

  if jobs.size > 0 {
    same_stops(jobs[..jobs.size - 1], saved[..jobs.size - 1], day)
  }
}
