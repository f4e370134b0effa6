// The days that can be opened. They're shown eight weeks at a time.
import ./calendar { Day, day_count, is_weekend, made_up_monday, monday_of }
import ./season { Job }

pub const days_per_page = 8 * 7

// Whole pages of days, from the week of the first stop. Weekends are left out unless he works one.
pub fn days_for(jobs: [Job]) -> List<Day> {
  claim every job in jobs {
    every day in job.days() { result.has(day) }
  }

  start = monday_of(jobs.map(job => job.first_day()).min() else made_up_monday)
  last = jobs.map(job => job.last_day()).max() else start
  end = min(start + ((last - start) / days_per_page + 1) * days_per_page, day_count)
  works_weekends = jobs.any(job => job.days().any(day => is_weekend(day)))
  var days = List<Day>()
  prove every job in jobs { start <= job.first_day() and job.last_day() < end }
  for day in start..end {
    invariant every earlier: Day {
      if start <= earlier < day and (works_weekends or not is_weekend(earlier)) {
        days.has(earlier)
      }
    }

    if works_weekends or not is_weekend(day) { days.push(day) }
  }

  days
}

// Divides those days into runs of this many calendar days, such as weeks or pages.
pub fn runs_of(length: Int, days: [Day]) -> List<List<Day>> {
  require length > 0

  var runs = List<List<Day>>()
  for day in days {
    if (day - days[0]) % length == 0 { runs.push([]) }
    runs[runs.size - 1].push(day)
  }

  runs
}
