// The shortest round trip from the shop through a few places. A place is listed once for each stop
// that's made there.
import ./county { Place, miles_between, shop }

part proofs/route

// What's left when one stop at `place` is taken out.
pub spec fn minus(places: [Place], place: Place) -> [Place] {
  claim result.size == if places.has(place) { places.size - 1 } else { places.size }
  claim every other in result { places.has(other) }
  claim every other in places { other == place or result.has(other) }

  first = places.first() else return []
  if first == place { places[1..] } else { [first] + minus(places[1..], place) }
}

// The fewest miles from `start` back to the shop, by way of all the places.
pub spec fn way_home(start: Place, places: [Place]) -> Int {
  decreases (places.size, places.size + 1)

  if places.is_empty() { miles_between(start, shop) } else { best_of(start, places, places.size) }
}

// The same, if one of the first `count` places has to come next.
pub spec fn best_of(start: Place, places: [Place], count: Int) -> Int {
  require 1 <= count <= places.size
  decreases (places.size, count)

  next = places[count - 1]
  miles = miles_between(start, next) + way_home(next, minus(places, next))
  if count == 1 { miles } else { min(miles, best_of(start, places, count - 1)) }
}

pub spec fn shortest(places: [Place]) -> Int { way_home(shop, places) }

// The miles from `start` to each place in turn, and then back to the shop.
pub spec fn miles_along(start: Place, order: [Place]) -> Int {
  next = order.first() else return miles_between(start, shop)
  miles_between(start, next) + miles_along(next, order[1..])
}

// No order of driving to the places beats `shortest`.
pub proof fn none_is_shorter(start: Place, places: [Place], order: [Place]) {
  require is_permutation(order, places)
  decreases order.size
  claim way_home(start, places) <= miles_along(start, order)

  if order.size > 0 {
    no_better_next(start, places, order[0])
    minus_keeps_the_rest(places, order[0])
    none_is_shorter(order[0], minus(places, order[0]), order[1..])
  }
}

// Some order of driving to the places is as short as that, so the miles are ones that he can drive.
pub proof fn one_is_as_short(start: Place, places: [Place]) {
  decreases places.size
  claim is_permutation(best_order(start, places), places)
  claim miles_along(start, best_order(start, places)) == way_home(start, places)

  if places.size > 0 {
    next = best_next(start, places)
    minus_keeps_the_rest(places, next)
    one_is_as_short(next, minus(places, next))
  }
}

pub spec fn best_order(start: Place, places: [Place]) -> [Place] {
  decreases places.size

  if places.is_empty() { return [] }
  next = best_next(start, places)
  [next] + best_order(next, minus(places, next))
}

// So it doesn't matter how the places are listed.
pub proof fn listing_is_ignored(places: [Place], shuffled: [Place]) {
  require is_permutation(shuffled, places)
  claim shortest(shuffled) == shortest(places)

  one_is_as_short(shop, places)
  one_is_as_short(shop, shuffled)
  none_is_shorter(shop, places, best_order(shop, shuffled))
  none_is_shorter(shop, shuffled, best_order(shop, places))
}

pub fn all_but(places: [Place], place: Place) -> List<Place> {
  claim result == minus(places, place)

  first = places.first() else return []
  if first == place { places[1..] } else { [first] + all_but(places[1..], place) }
}

fn miles_home(start: Place, places: [Place]) -> Int {
  claim result == way_home(start, places)

  var fewest = miles_between(start, shop)
  for tried, next in places {
    invariant if tried > 0 { fewest == best_of(start, places, tried) }

    miles = miles_between(start, next) + miles_home(next, all_but(places, next))
    if tried == 0 or miles < fewest { fewest = miles }
  }

  fewest
}

pub fn round_trip_miles(places: [Place]) -> Int {
  claim result == shortest(places)

  miles_home(shop, places)
}

// The places in an order that makes the shortest round trip.
pub fn driving_order(places: [Place]) -> List<Place> {
  claim is_permutation(result, places) and miles_along(shop, result) == shortest(places)

  order_from(shop, places)
}

fn order_from(start: Place, places: [Place]) -> List<Place> {
  claim is_permutation(result, places) and miles_along(start, result) == way_home(start, places)

  best = places.min_by(next => miles_between(start, next) + miles_home(next, all_but(places, next)))
  next = best else return []
  proof no_better_next(start, places, next)
  prove via(start, places, next) <= via(start, places, best_next(start, places))
  proof minus_keeps_the_rest(places, next)
  [next] + order_from(next, all_but(places, next))
}
