// Jobs, seasons and prices for the tests to share.
import ./calendar { Day, made_up_monday, workday }
import ./cast { Customer, Kind, Supplier, name_of, run_to, site_of }
import ./earnings { Prices }
import ./season { Bill, Job, Minutes, ReturnVisit, Season }

// With these, figures can be checked by hand.
pub const round_prices = Prices { torch_rate: 100, truck_cost: 50, target: 60 }

// A job in the made-up county, with no recorded bill, supply run or return visit.
pub fn plain_job(id: Int, day: Day, customer: Customer, kind: Kind, minutes: Minutes) -> Job {
  Job { id, day, customer: site_of(customer), kind: name_of(kind), minutes }
}

// Leaves out any job that wouldn't fit its day.
pub fn season_of(jobs: [Job]) -> Season {
  var season = Season(cast.names())
  for job in jobs {
    _ = season.put(job) catch _ { continue }
  }

  season
}

// A job in the made-up weeks, for tests to draw. Jobs drawn from all time would seldom share a day,
// or fit in one season.
pub type DaysLater = Int where 0 <= it < 56

pub data Sketch {
  id: Int,
  day: DaysLater,
  customer: Customer,
  kind: Kind,
  minutes: Minutes,
  bill: Bill?,
  supplier: Supplier?,
  goes_back: (DaysLater, Minutes)?,
}

pub fn Sketch.job(self) -> Job {
  day = made_up_monday + @day
  Job {
    ..plain_job(@id, day, @customer, @kind, @minutes),
    bill: @bill,
    supplies: @supplier.map(run_to),
    return_visit: @goes_back.map(((later, minutes)) => ReturnVisit {
      day: day + 1 + later,
      minutes,
    }),
  }
}

pub fn season_from(sketches: [Sketch]) -> Season { season_of(sketches.map(it => it.job())) }

// Five jobs that are small enough to work out by hand. Each day's miles are shared like this:
//
//     Day 0  The dairy twice, 18 miles out.                  36 = 18 + 18
//     Day 1  The diner (8 alone) and the gas depot (26).     26 = 4 + 22
//     Day 2  The marina (54 alone) and the school (22).      54 = 43 + 11
//     Day 3  Back to the marina, alone.                      54
pub fn five_jobs() -> Season {
  season_of([
    plain_job(1, workday(0), :dairy, :stainless, 120),
    plain_job(2, workday(0), :dairy, :gates, 60),
    plain_job(3, workday(1), :diner, :stainless, 30),
    Job {
      ..plain_job(4, workday(2), :marina, :aluminum, 90),
      supplies: run_to(:gas),
      return_visit: ReturnVisit { day: workday(3), minutes: 45 },
    },
    plain_job(5, workday(2), :school, :gates, 240),
  ])
}
