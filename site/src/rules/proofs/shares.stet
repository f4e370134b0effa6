part of shares

// The shares add up because each is the difference that its stop makes to one number, which Hart
// and Mas-Colell call the potential. Here it's multiplied by the number of orders.
spec fn potential(places: [Place]) -> Int {
  decreases (places.size, places.size + 1)

  if not 1 <= places.size <= max_stops { return 0 }
  order_count(places.size - 1) * shortest(places) + potentials_without(places, places.size)
}

spec fn potentials_without(places: [Place], count: Int) -> Int {
  require 0 <= count <= places.size
  decreases (places.size, count)

  if count == 0 { return 0 }
  potentials_without(places, count - 1) + potential(minus(places, places[count - 1]))
}

// The potentials that are left by taking each of `taken` out of `places`, added up.
spec fn left_by(places: [Place], taken: [Place]) -> Int {
  taken.sum(place => potential(minus(places, place)))
}

proof fn potentials_as_sum(places: [Place], count: Int) {
  require 0 <= count <= places.size
  decreases count
  claim potentials_without(places, count) == left_by(places, places[..count])

  if count > 0 { potentials_as_sum(places, count - 1) }
}

proof fn left_by_others(places: [Place], place: Place) {
  require places.has(place)
  claim left_by(places, places)
    == potential(minus(places, place)) + left_by(places, minus(places, place))

  route.minus_keeps_the_rest(places, place)
  permutation_sum([place] + minus(places, place), places, it => potential(minus(places, it)))
}

proof fn added_is_difference(places: [Place], place: Place) {
  require places.has(place), places.size <= max_stops
  decreases (places.size, places.size)
  claim added(places, place) == potential(places) - places.size * potential(minus(places, place))

  others = minus(places, place)
  added_before_is_difference(places, place, others.size)
  potentials_as_sum(places, places.size)
  potentials_as_sum(others, others.size)
  left_by_others(places, place)
}

proof fn added_before_is_difference(places: [Place], place: Place, count: Int) {
  require places.has(place), 0 <= count < places.size <= max_stops
  decreases (places.size, count)

  spec others = minus(places, place)
  claim added_before(places, place, count)
    == left_by(places, others[..count]) - others.size * left_by(others, others[..count])

  if count > 0 {
    last = others[count - 1]
    added_before_is_difference(places, place, count - 1)
    added_is_difference(minus(places, last), place)
    route.minus_commutes(places, place, last)
  }
}

proof fn all_added(places: [Place]) {
  require places.size <= max_stops
  claim places.sum(place => fair_share(places, place)) == shortest(places) * ticks_per_mile

  shares_as_differences(places, places)
  potentials_as_sum(places, places.size)
}

proof fn shares_as_differences(places: [Place], some_of: [Place]) {
  require places.size <= max_stops, every place in some_of { places.has(place) }
  decreases some_of.size

  spec scale = ticks_per_mile / order_count(places.size)
  claim some_of.sum(place => fair_share(places, place))
    == scale * (some_of.size * potential(places) - places.size * left_by(places, some_of))

  if some_of.size > 0 {
    shares_as_differences(places, some_of[1..])
    added_is_difference(places, some_of[0])
  }
}

proof fn added_bounds(places: [Place], place: Place) {
  require places.has(place), places.size <= max_stops
  decreases (places.size, places.size)
  claim 0 <= added(places, place) <= order_count(places.size) * 2 * miles_between(shop, place)

  route.stop_adds_miles(shop, places, place)
  route.stop_adds_no_more_than_alone(shop, places, place)
  added_before_bounds(places, place, places.size - 1)
}

proof fn added_before_bounds(places: [Place], place: Place, count: Int) {
  require places.has(place), 0 <= count < places.size <= max_stops
  decreases (places.size, count)
  claim 0
    <= added_before(places, place, count)
    <= count * order_count(places.size - 1) * 2 * miles_between(shop, place)

  if count > 0 {
    last = minus(places, place)[count - 1]
    added_before_bounds(places, place, count - 1)
    added_bounds(minus(places, last), place)
  }
}
