// One day of the ledger, read back as the round trip that it was.
import ./calendar { Day }
import ./county { Place, miles_between, shop }
import ./ledger { Account, places_on }
import ./route { miles_along, shortest }
import ./season { Job, Stop }
import ./shares { ticks_per_mile }
import ./weeks

pub data Charge { job: Job, stop: Stop, ticks: Int }

// The ticks that this stop would take as a trip of its own.
pub fn Charge.ticks_alone(self) -> Int { 2 * miles_between(shop, @stop.place) * ticks_per_mile }

// The charges are in driving order. The miles come from the route, and not from adding them up.
pub data Trip { charges: List<Charge>, miles: Int }

pub fn Trip.ticks(self) -> Int { @miles * ticks_per_mile }

pub fn Trip.places(self) -> List<Place> { @charges.map(charge => charge.stop.place) }

// A return visit or a supply run is listed under the job that it counts against.
pub spec fn charges_due(accounts: [Account], day: Int) -> [Charge] {
  accounts.filter_map(account => {
    Charge { job: account.job, stop: try account.job.stop_on(day), ticks: account.ticks_on(day) }
  })
}

pub fn charges_on(accounts: [Account], day: Int) -> List<Charge> {
  claim result == charges_due(accounts, day)
  claim result.sum(charge => charge.ticks) == accounts.sum(account => account.ticks_on(day))

  var charges = List<Charge>()
  for account in accounts {
    stop = account.job.stop_on(day) else continue
    charges.push(Charge { job: account.job, stop, ticks: account.ticks_on(day) })
  }

  charges
}

pub fn trip_on(accounts: [Account], day: Day) -> Trip {
  claim is_permutation(result.charges, charges_due(accounts, day))

  // Driving to the stops as they're listed takes just the miles that the ledger shares.
  claim result.miles == shortest(places_on(accounts.map(account => account.job), day))
  claim result.miles == miles_along(shop, result.charges.map(charge => charge.stop.place))
  claim result.charges.sum(charge => charge.ticks) == accounts.sum(account => account.ticks_on(day))

  var charges = charges_on(accounts, day)
  places = charges.map(charge => charge.stop.place)
  order = route.driving_order(places)
  charges.sort_by(charge => order.find(charge.stop.place) else panic("the route makes every stop"))

  // The sort brings together the stops at one address, which can't make the route any longer.
  spec driven = charges.map(charge => charge.stop.place)
  proof same_places(accounts, day)
  prove places == places_on(accounts.map(account => account.job), day)
  proof route.first_calls_suffice(shop, order, 0, driven)
  proof route.none_is_shorter(shop, places, driven)
  Trip { charges, miles: route.round_trip_miles(places) }
}

proof fn same_places(accounts: [Account], day: Int) {
  decreases accounts.size
  claim charges_due(accounts, day).map(charge => charge.stop.place)
    == places_on(accounts.map(account => account.job), day)

  if accounts.size > 0 { same_places(accounts[..accounts.size - 1], day) }
}

// A good day to show first has four stops, two of them at one address. Failing that, it's a busy
// one.
pub fn showcase_day(accounts: [Account]) -> Day {
  days = weeks.days_for(accounts.map(account => account.job))
  var best = days[0], best_score = 0
  for day in days {
    places = charges_on(accounts, day).map(charge => charge.stop.place)
    score = if places.size == 4 and Set.of(places).size == 3 { 9 } else { places.size }
    if score > best_score { (best, best_score) = (day, score) }
  }

  best
}
