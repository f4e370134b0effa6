part of route

pub proof fn minus_commutes(places: [Place], a: Place, b: Place) {
  claim minus(minus(places, a), b) == minus(minus(places, b), a)

  if places.size > 0 { minus_commutes(places[1..], a, b) }
}

pub proof fn minus_keeps_the_rest(places: [Place], place: Place) {
  require places.has(place)
  claim is_permutation([place] + minus(places, place), places)

  if places[0] != place { minus_keeps_the_rest(places[1..], place) }
}

spec fn via(start: Place, places: [Place], next: Place) -> Int {
  miles_between(start, next) + way_home(next, minus(places, next))
}

// Which of the first `count` places to make for.
spec fn best_among(start: Place, places: [Place], count: Int) -> Place {
  require 1 <= count <= places.size
  decreases count
  claim places.has(result) and best_of(start, places, count) == via(start, places, result)

  next = places[count - 1]
  if best_of(start, places, count) == via(start, places, next) { return next }
  best_among(start, places, count - 1)
}

spec fn best_next(start: Place, places: [Place]) -> Place {
  require places.size > 0

  best_among(start, places, places.size)
}

proof fn none_better_among(start: Place, places: [Place], count: Int, at: Int) {
  require 0 <= at < count <= places.size
  decreases count
  claim best_of(start, places, count) <= via(start, places, places[at])

  if at < count - 1 { none_better_among(start, places, count - 1, at) }
}

proof fn no_better_next(start: Place, places: [Place], next: Place) {
  require places.has(next)
  claim way_home(start, places) <= via(start, places, next)

  prove every at in 0..places.size {
    way_home(start, places) <= via(start, places, places[at])
  } by {
    none_better_among(start, places, places.size, at)
  }
}

proof fn detours_never_help(start: Place, detour: Place, places: [Place]) {
  claim way_home(start, places) <= miles_between(start, detour) + way_home(detour, places)

  if places.size > 0 { no_better_next(start, places, best_next(detour, places)) }
}

// A stop never makes a trip shorter.
pub proof fn stop_adds_miles(start: Place, places: [Place], place: Place) {
  require places.has(place)
  decreases places.size
  claim way_home(start, minus(places, place)) <= way_home(start, places)

  next = best_next(start, places)
  if next == place {
    detours_never_help(start, place, minus(places, place))
  } else {
    stop_adds_miles(next, minus(places, next), place)
    minus_commutes(places, next, place)
    no_better_next(start, minus(places, place), next)
  }
}

// Nor does it add more than a trip of its own would take.
pub proof fn stop_adds_no_more_than_alone(start: Place, places: [Place], place: Place) {
  require places.has(place)
  decreases places.size
  claim way_home(start, places)
    <= way_home(start, minus(places, place)) + 2 * miles_between(shop, place)

  rest = minus(places, place)
  if not rest.is_empty() {
    next = best_next(start, rest)
    stop_adds_no_more_than_alone(next, minus(places, next), place)
    minus_commutes(places, next, place)

    // The longer trip could start the same way as the shorter one.
    no_better_next(start, places, next)
  }
}

// When a route first comes to a place.
pub spec fn first_call(order: [Place], place: Place) -> Int { order.find(place) else -1 }

// A route is no longer if every stop at a place is made the first time that he gets there.
pub proof fn first_calls_suffice(start: Place, order: [Place], from: Int, stops: [Place]) {
  require 0 <= from <= order.size
  require every place in stops { first_call(order, place) >= from }
  require every later in 0..stops.size {
    every earlier in 0..later {
      first_call(order, stops[earlier]) <= first_call(order, stops[later])
    }
  }

  decreases stops.size + order.size - from
  claim miles_along(start, stops) <= miles_along(start, order[from..])

  if stops.size > 0 and first_call(order, stops[0]) == from {
    first_calls_suffice(stops[0], order, from, stops[1..])
  } else if from < order.size {
    // No stop is left to make here, and driving past it is never longer.
    first_calls_suffice(start, order, from + 1, stops)
  }
}
