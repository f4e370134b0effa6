// Makes up a season. The same seed always gives the same one.
import random { Rng }
import ./calendar { Workday, workday, workday_count }
import ./cast { Customer, Kind, Supplier, name_of, run_to, site_of }
import ./county { miles_between }
import ./season { Job, Minutes, ReturnVisit, Season }

// He stops taking work for a day once it holds this much.
const most_torch_minutes = 300

// How often a customer calls, the two kinds of work that they want, and how long a job takes them.
data Habits { calls: F64, kinds: (Kind, Kind), quarter_hours: (Int, Int) }

fn habits(calls: F64, usual: Kind, rarer: Kind, least: Int, most: Int) -> Habits {
  Habits { calls, kinds: (usual, rarer), quarter_hours: (least, most) }
}

table habits_of(customer: Customer) -> Habits {
  :diner   => habits(0.8, :stainless, :gates, 1, 4)
  :brewery => habits(0.8, :stainless, :aluminum, 4, 11)
  :roads   => habits(0.9, :heavy, :gates, 6, 16)
  :school  => habits(0.8, :gates, :stainless, 3, 9)
  :stables => habits(1.1, :gates, :trailers, 2, 6)
  :haulage => habits(1.1, :trailers, :aluminum, 3, 10)
  :dairy   => habits(1.1, :machinery, :stainless, 3, 9)
  :grain   => habits(0.8, :machinery, :heavy, 4, 12)
  :quarry  => habits(1.0, :heavy, :trailers, 7, 16)
  :salvage => habits(0.8, :heavy, :trailers, 2, 7)
  :farm    => habits(0.9, :machinery, :gates, 2, 8)
  :marina  => habits(1.2, :aluminum, :trailers, 2, 7)
}

// Where each kind of work gets its supplies, how often it needs them, and how often he has to go
// back.
table snags_of(kind: Kind) -> (Supplier, F64, F64) {
  :gates     => (:steel, 0.65, 0.10)
  :machinery => (:steel, 0.25, 0.15)
  :trailers  => (:steel, 0.45, 0.10)
  :heavy     => (:gas, 0.30, 0.10)
  :stainless => (:gas, 0.50, 0.20)
  :aluminum  => (:gas, 0.60, 0.45)
}

pub fn made_up(seed: Int) -> Season {
  var rng = random.new(seed), season = Season(cast.names())
  for day in 0..workday_count {
    var previous: Customer? = none, booked = 0
    for _ in 0..rng.between(2, 3) {
      customer = next_customer(edit rng, previous)
      job = made_up_job(edit rng, season.free_id(), day, customer)
      if booked + job.minutes > most_torch_minutes { continue }

      // A job that would overfill a day is one that he turned down.
      season.put(job) catch _ { continue }
      previous = customer
      booked += job.minutes
    }
  }

  season.is_made_up = true
  season
}

// He tries to fill a day with calls that are near each other.
fn next_customer(edit rng: Rng, previous: Customer?) -> Customer {
  weights = Customer.all.map(customer => {
    is_near = previous is some(last) and miles_between(last.place(), customer.place()) <= 14
    habits_of(customer).calls * if is_near { 2.5 } else { 1.0 }
  })

  Customer.all[rng.weighted(weights) else panic("every customer calls now and then")]
}

fn made_up_job(edit rng: Rng, id: Int, day: Workday, customer: Customer) -> Job {
  usual = habits_of(customer)
  kind = if rng.chance(0.7) { usual.kinds.0 } else { usual.kinds.1 }
  minutes: Minutes = 15 * rng.between(usual.quarter_hours.0, usual.quarter_hours.1)
  (supplier, supply_chance, return_chance) = snags_of(kind)
  needs_supplies = day > 0 and rng.chance(supply_chance)
  return_visit = if rng.chance(return_chance) { made_up_return(edit rng, day) } else { none }
  Job {
    id,
    day: workday(day),
    customer: site_of(customer),
    kind: name_of(kind),
    minutes,
    supplies: if needs_supplies { run_to(supplier) } else { none },
    return_visit,
  }
}

fn made_up_return(edit rng: Rng, job_day: Workday) -> ReturnVisit? {
  day = try Workday.of(job_day + rng.between(2, 7))
  ReturnVisit { day: workday(day), minutes: 15 * rng.between(2, 5) }
}
