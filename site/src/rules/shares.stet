// Divides a round trip among its stops. Each bears the extra driving that it adds, averaged over
// every order in which the stops could be added to an empty day. That's its Shapley value.
import ./county { Place, miles_between, shop }
import ./route { all_but, minus, round_trip_miles, shortest }

part proofs/shares

pub const max_stops = 5

// Shares are counted in ticks. Five stops can be added in 120 orders, so if a mile is 120 ticks, no
// average ever has to be rounded. The truck makes 30 miles an hour, so a tick is also one second.
pub const ticks_per_mile = 120

// In how many orders can this many stops be added?
pub table order_count(stops: Int) -> Int {
  0 or 1 => 1
  2      => 2
  3      => 6
  4      => 24
  else   => 120
}

// The miles that a stop at `place` adds, summed over every order. In the orders where it comes
// last, it adds what the day would save without it. In the rest, some other stop comes last, and
// so has no effect on what this one adds.
pub spec fn added(places: [Place], place: Place) -> Int {
  require places.has(place), places.size <= max_stops
  decreases (places.size, places.size)

  others = minus(places, place)
  order_count(others.size) * (shortest(places) - shortest(others))
    + added_before(places, place, others.size)
}

// What it adds in the orders that end with one of the first `count` other stops.
pub spec fn added_before(places: [Place], place: Place, count: Int) -> Int {
  require places.has(place), 0 <= count < places.size <= max_stops
  decreases (places.size, count)

  if count == 0 { return 0 }
  last = minus(places, place)[count - 1]
  added_before(places, place, count - 1) + added(minus(places, last), place)
}

// A share depends on the day's places and on the stop's own, and on nothing else about it.
pub spec fn fair_share(places: [Place], place: Place) -> Int {
  if not places.has(place) or places.size > max_stops { return 0 }
  added(places, place) * (ticks_per_mile / order_count(places.size))
}

// The shares come to exactly the round trip.
pub proof fn shares_add_up(places: [Place]) {
  require places.size <= max_stops
  claim places.sum(place => fair_share(places, place)) == shortest(places) * ticks_per_mile

  all_added(places)
}

// No stop is paid for being driven to, and none bears more than a trip of its own would take.
pub proof fn sharing_never_hurts(places: [Place], place: Place) {
  require places.has(place), places.size <= max_stops
  claim 0 <= fair_share(places, place) <= 2 * miles_between(shop, place) * ticks_per_mile

  added_bounds(places, place)
}

fn miles_added(places: [Place], place: Place) -> Int {
  require places.has(place), places.size <= max_stops
  claim result == added(places, place)

  others = all_but(places, place)
  as_last = order_count(others.size) * (round_trip_miles(places) - round_trip_miles(others))
  var as_earlier = 0
  for done, last in others {
    invariant as_earlier == added_before(places, place, done)

    as_earlier += miles_added(all_but(places, last), place)
  }

  as_last + as_earlier
}

// The ticks that one stop at `place` bears, on a day whose stops are at `places`.
pub fn share(places: [Place], place: Place) -> Int {
  require places.has(place), places.size <= max_stops
  claim result == fair_share(places, place)

  miles_added(places, place) * (ticks_per_mile / order_count(places.size))
}
