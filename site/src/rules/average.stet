// The brief's rule, in its own words: list every order of adding a day's stops, see what a stop
// adds in each, and take the average. None of this is built. It's here to judge shares.stet and
// orders.stet by.
//
// A stop is named by its position in `places`, so that two at one address can be told apart.
import ./county { Place, shop }
import ./route { minus, shortest }
import ./shares { added, added_before, fair_share, max_stops, order_count, ticks_per_mile }

part proofs/average

pub spec fn place_of(places: [Place], stop: Int) -> Place { places.get(stop) else shop }

pub spec fn places_of(places: [Place], stops: [Int]) -> [Place] {
  stops.map(stop => place_of(places, stop))
}

// The extra driving that a stop adds to those that come before it in this order.
pub spec fn adds(places: [Place], order: [Int], stop: Int) -> Int {
  turn = order.find(stop) else return 0
  shortest(places_of(places, order[..turn + 1])) - shortest(places_of(places, order[..turn]))
}

pub spec fn except(stops: [Int], stop: Int) -> [Int] {
  claim if stops.has(stop) { result.size < stops.size }

  stops.filter(other => other != stop)
}

pub spec fn orders_of(stops: [Int]) -> [[Int]] {
  decreases (stops.size, stops.size + 1)

  if stops.is_empty() { [[]] } else { starting_with(stops, stops.size) }
}

// The orders that start with one of the first `count` stops.
pub spec fn starting_with(stops: [Int], count: Int) -> [[Int]] {
  require 0 <= count <= stops.size
  decreases (stops.size, count)

  if count == 0 { return [] }
  first = stops[count - 1]
  starting_with(stops, count - 1) + orders_of(except(stops, first)).map(rest => [first] + rest)
}

// Every order is listed, just once, and nothing else is.
pub proof fn each_order_is_listed_once(stops: [Int], order: [Int]) {
  require stops.all_distinct(stop => stop)
  decreases (stops.size, stops.size + 1)
  claim orders_of(stops).count_of(order) == Int(is_permutation(order, stops))

  if stops.size > 0 { listed_by_first(stops, stops.size, order) }
}

// The share that's charged is exactly the average of what the stop adds, with nothing rounded off.
pub proof fn share_is_the_average(places: [Place], stop: Int) {
  require 0 <= stop < places.size <= max_stops

  spec orders = orders_of(range_list(0, places.size))
  claim orders.size == order_count(places.size)
  claim fair_share(places, places[stop]) * orders.size
    == orders.sum(order => adds(places, order, stop)) * ticks_per_mile

  stops = range_list(0, places.size)
  prove places_of(places, stops) == places
  orders_counted(stops)
  added_is_the_total(places, stops, stop, places)
}

// The page lists a day's stops in driving order and the ledger doesn't, which moves no share.
pub proof fn listing_moves_no_share(places: [Place], shuffled: [Place], place: Place) {
  require is_permutation(shuffled, places)
  claim fair_share(shuffled, place) == fair_share(places, place)

  if places.find(place) is some(stop) and places.size <= max_stops {
    stops = range_list(0, places.size)
    prove places_of(places, stops) == places
    added_is_the_total(places, stops, stop, places)
    added_is_the_total(places, stops, stop, shuffled)
  }
}
