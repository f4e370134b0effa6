part of draft

// `Season.put` tells jobs apart by their ids, and counts the stops on every day. That comes to the
// same as leaving out the job that was opened, and looking at just the draft's own days.
proof fn room_for(draft: Draft, season: Season, job: Job) {
  require draft.describes(job)
  require if draft.original is some(opened) {
    season.jobs.has(opened) and opened.id == job.id
  } else {
    every other in season.jobs { other.id != job.id }
  }

  spec others = season.jobs.filter(other => other.id != job.id)
  claim others == draft.bystanders(season.jobs)
  claim others.size == season.jobs.size - Int(draft.original is not none)
  claim every day in 0..day_count { stop_count(others, day) <= max_stops }
  claim every day in 0..day_count { (job.stop_on(day) is not none) == draft.stops_on(day) }
}
