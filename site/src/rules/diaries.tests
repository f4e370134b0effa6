// Seasons for the tests to share.
import ./calendar { made_up_monday, workday }
import ./cast { Customer, Kind, Supplier, name_of, run_to, site_of }
import ./season { Bill, Job, Minutes, ReturnVisit, Season }

// Leaves out any job that wouldn't fit its day.
pub fn season_of(jobs: [Job]) -> Season {
  var season = Season(cast.names())
  for job in jobs {
    _ = season.put(job) catch _ { continue }
  }

  season
}

// A job in the made-up weeks, for tests to draw. Jobs drawn from all time would seldom share a day,
// or fit in one season.
pub type DaysLater = Int where 0 <= it < 56

pub data Sketch {
  id: Int,
  day: DaysLater,
  customer: Customer,
  kind: Kind,
  minutes: Minutes,
  bill: Bill?,
  supplier: Supplier?,
  goes_back: (DaysLater, Minutes)?,
}

pub fn Sketch.job(self) -> Job {
  day = made_up_monday + @day
  Job {
    id: @id,
    day,
    customer: site_of(@customer),
    kind: name_of(@kind),
    minutes: @minutes,
    bill: @bill,
    supplies: @supplier.map(run_to),
    return_visit: @goes_back.map(((later, minutes)) => ReturnVisit {
      day: day + 1 + later,
      minutes,
    }),
  }
}

pub fn season_from(sketches: [Sketch]) -> Season { season_of(sketches.map(it => it.job())) }

// Five jobs that are small enough to work out by hand. Each day's miles are shared like this:
//
//     Day 0  The dairy twice, 18 miles out.                  36 = 18 + 18
//     Day 1  The diner (8 alone) and the gas depot (26).     26 = 4 + 22
//     Day 2  The marina (54 alone) and the school (22).      54 = 43 + 11
//     Day 3  Back to the marina, alone.                      54
pub fn five_jobs() -> Season {
  season_of([
    Job {
      id: 1,
      day: workday(0),
      customer: site_of(:dairy),
      kind: name_of(:stainless),
      minutes: 120,
    },
    Job { id: 2, day: workday(0), customer: site_of(:dairy), kind: name_of(:gates), minutes: 60 },
    Job {
      id: 3,
      day: workday(1),
      customer: site_of(:diner),
      kind: name_of(:stainless),
      minutes: 30,
    },
    Job {
      id: 4,
      day: workday(2),
      customer: site_of(:marina),
      kind: name_of(:aluminum),
      minutes: 90,
      supplies: run_to(:gas),
      return_visit: ReturnVisit { day: workday(3), minutes: 45 },
    },
    Job { id: 5, day: workday(2), customer: site_of(:school), kind: name_of(:gates), minutes: 240 },
  ])
}
