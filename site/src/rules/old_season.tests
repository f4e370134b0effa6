import ./season { Season }

test "any season that the old page could save is read back with all of its jobs" (
  jobs: List<OldJob>,
) {
  var kept = List<OldJob>()
  for job in jobs {
    has_room = List.filled_by(workday_count, day => day).all(day => {
      not job.stops_on(day) or kept.count(other => other.stops_on(day)) < max_stops
    })

    if has_room and kept.all(other => other.id != job.id) { kept.push(job) }
  }

  season = json.decode_saved<Season>(json.encode(OldSeason { jobs: kept }))
  expect season.jobs.size == kept.size and not season.is_made_up
  for at, job in season.jobs {
    for day in 0..workday_count {
      expect (job.stop_on(workday(day)) is not none) == kept[at].stops_on(day)
    }
  }
}
