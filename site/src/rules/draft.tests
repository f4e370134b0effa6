import ./diaries { five_jobs, season_of }

const prices = Prices { torch_rate: 100, truck_cost: 50, target: 60 }

test "a job that's opened and booked again is unchanged" (job: Job) {
  var season = season_of([job])
  expect Draft.from_job(job).book(edit season) == job.id
  expect season.jobs == [job]
}

test "an hour at the dairy pays more on a day when he's going there anyway" {
  // Alone, it bears 36 miles and keeps $82 over 132 minutes. With two others it bears 12.
  expect Draft { day: 9 }.forecast(five_jobs(), prices) == :pays(3727, 50)
  expect Draft { day: 0 }.forecast(five_jobs(), prices) == :pays(6714, 0)
}

test "a draft whose days don't fit together is refused" {
  expect Draft { day: 0, supplier: :gas }.forecast(Season(), prices)
    == :refused(:no_day_for_supplies)
  expect Draft { day: 5, return_day: each(4, 5) }.forecast(Season(), prices)
    == :refused(:return_too_soon)
}
