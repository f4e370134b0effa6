import ./diaries { five_jobs, season_of }

const prices = Prices { torch_rate: 100, truck_cost: 50, target: 60 }

test "a job that's opened and booked again is unchanged" (job: Job) {
  var season = season_of([job])
  expect Draft.from_job(job).book(edit season) == job.id
  expect season.jobs == [job]
}

test "an hour at the dairy pays more on a day when he's going there anyway" {
  // Alone, it bears 36 miles and keeps $82 over 132 minutes. With two others it bears 12.
  expect Draft { day: 9 }.forecast(five_jobs(), prices) == :pays(3727, 50)
  expect Draft { day: 0 }.forecast(five_jobs(), prices) == :pays(6714, 0)
}

test "a draft whose days don't fit together is refused" {
  expect Draft { day: 0, supplier: :gas }.forecast(Season(), prices)
    == :refused(:no_day_for_supplies)
  expect Draft { day: 5, return_day: each(4, 5) }.forecast(Season(), prices)
    == :refused(:return_too_soon)
}

test "a job that's tried after an early one was changed replaces nothing" {
  var season = five_jobs()
  _ = Draft { ..Draft.from_job(season.jobs[0]), minutes: 15 }.book(edit season)
  before = copy season.jobs
  expect Draft { day: 9 }.book(edit season) == 6
  expect season.jobs[..5] == before and season.jobs.size == 6
}

test "a new job joins any season, and leaves its jobs as they were" (jobs: List<Job>, day: Day) {
  var season = season_of(jobs)
  before = copy season.jobs
  if stop_count(before, day) == max_stops { return }
  id = Draft { day }.book(edit season)
  expect season.jobs == before + [Job { id, day, customer: :dairy, kind: :machinery, minutes: 60 }]
}

test "a job that's been changed since it was opened is refused, though its id is still there" {
  var season = five_jobs()
  stale = Draft.from_job(season.jobs[0])
  _ = Draft { ..stale, minutes: 15 }.book(edit season)
  expect stale.book(edit season) fails Problem.changed_elsewhere
}

test "a forecast is for the job itself, whichever one is being changed" {
  season = five_jobs()
  expect season.jobs.map(job => Draft.from_job(job).forecast(season, prices))
    == [:pays(7346, 0), :pays(5687, 5), :pays(7578, 0), :pays(1381, 303), :pays(9034, 0)]
}
