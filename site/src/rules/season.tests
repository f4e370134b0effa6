import json
import ./cast { Customer, Supplier, run_to }
import ./diaries { plain_job }

fn read_saved(text: Str) -> Season? { json.try_decode<Season>(text) }

fn job_on(id: Int, day: Day) -> Job { plain_job(id, day, :dairy, :gates, 60) }

fn with_full_day(day: Day) -> Season {
  var season = Season(cast.names())
  for id in 1..=5 { season.put(job_on(id, day)) }
  season
}

test "a job has a stop for its supplies, its work and its return visit" {
  job = Job {
    ..job_on(1, 3),
    supplies: run_to(:gas),
    return_visit: ReturnVisit { day: 9, minutes: 30 },
  }

  dairy = Customer.dairy.place()
  expect job.stop_on(2) == Stop { purpose: :supplies, place: Supplier.gas.place(), minutes: 20 }
  expect job.stop_on(3) == Stop { purpose: :work, place: dairy, minutes: 60 }
  expect job.stop_on(9) == Stop { purpose: :return_visit, place: dairy, minutes: 30 }
  expect job.stop_on(4) is none
}

test "a sixth stop is refused, whatever it's for" {
  var season = with_full_day(3)
  expect season.put(job_on(6, 3)) fails Clash.day_is_full(3)
  expect season.put(Job { ..job_on(6, 4), supplies: run_to(:steel) }) fails Clash.day_is_full(3)
  visit = ReturnVisit { day: 3, minutes: 15 }
  expect season.put(Job { ..job_on(6, 0), return_visit: visit }) fails Clash.day_is_full(3)
  expect season.jobs.size == 5
}

test "a job on a full day can still be changed" {
  var season = with_full_day(3)
  season.put(Job { ..job_on(2, 3), minutes: 90 })
  expect season.job(2)?.minutes == 90 and season.jobs.size == 5
}

test "removing a job makes room for another" {
  var season = with_full_day(3)
  expect season.remove(job_on(2, 3))
  season.put(job_on(season.free_id(), 3))
  expect season.jobs.map(job => job.id) == [1, 3, 4, 5, 6]
}

test "a saved season is refused if it repeats an id" {
  text = json.encode(with_full_day(3))
  expect read_saved(text) == with_full_day(3)
  expect read_saved(text.replace(`"id":2`, `"id":1`)) is none
}

test "a saved season is refused if it overfills a day" {
  var season = with_full_day(3)
  season.put(job_on(6, 4))
  text = json.encode(season)
  expect read_saved(text.replace(`"day":4`, `"day":5`)) is not none
  expect read_saved(text.replace(`"day":4`, `"day":3`)) is none
}

test "a saved job is refused if its errands don't fit around its day" {
  var season = Season(cast.names())
  season.put(Job {
    ..job_on(1, 3),
    supplies: run_to(:gas),
    return_visit: ReturnVisit { day: 9, minutes: 30 },
  })

  text = json.encode(season)
  expect read_saved(text.replace(`"day":3`, each(`"day":1`, `"day":8`))) is not none
  expect read_saved(text.replace(`"day":3`, each(`"day":0`, `"day":9`))) is none
}

test "an id is found even when the largest is taken" {
  var season = with_full_day(3)
  season.put(job_on(Int.max_value(), 4))
  expect season.free_id() == 6
}

test "supplies are fetched on the last weekday before the job" {
  // Day 7 is a Monday.
  expect [7, 8, 11, 12, 13].map(
    day => Job { ..job_on(1, day), supplies: run_to(:gas) }.supply_day()
  ) == [some(4), some(7), some(10), some(11), some(11)]
}

test "stops may be 400 days apart and no more, whatever they're for" {
  var season = Season(cast.names())
  season.put(job_on(1, 500))
  expect season.put(job_on(2, 901)) fails Clash.too_far_apart(500, 901)
  expect season.put(Job { ..job_on(2, 100), supplies: run_to(:gas) }) fails Clash.too_far_apart(
    99,
    500,
  )
  late = Job { ..job_on(1, 500), return_visit: ReturnVisit { day: 901, minutes: 15 } }
  expect season.put(late) fails Clash.too_far_apart(500, 901)
  season.put(job_on(2, 900))
  expect read_saved(json.encode(season).replace(`"day":900`, `"day":901`)) is none

  // A job isn't held back by where it used to be.
  season.put(job_on(1, 1300))
  expect read_saved(json.encode(season)) == season
}

// As the page has stored it, with the farthest addresses, the most minutes and the largest bill.
const stored_at_the_limits = `{"stet_version":2,"customers":[{"name":"Far Farm","place":{"east":30,"north":-30}}],"kinds":["Gates"],"suppliers":[{"name":"Yard","place":{"east":-30,"north":30}}],"jobs":[{"id":1,"day":739775,"customer":{"name":"Far Farm","place":{"east":30,"north":-30}},"kind":"Gates","minutes":720,"bill":9999999,"supplies":{"supplier":{"name":"Yard","place":{"east":-30,"north":30}},"minutes":720},"return_visit":{"day":739776,"minutes":720}}],"is_made_up":false}`

test "a job that's stored at every limit still opens, and is stored again as it was" {
  expect json.encode(json.decode_saved<Season>(stored_at_the_limits)) == stored_at_the_limits
}
