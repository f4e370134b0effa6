// Lists the orders that a share is averaged over, so that the page can show its working. The shares
// themselves come from shares.stet, which has a shorter way to the same average.
import ./average { adds, orders_of, places_of, starting_with }
import ./county { Place }
import ./route { shortest }

// `sequence` has the stops' positions in the order that they're added. `added` has the miles that
// each adds, by position.
pub data Order { sequence: List<Int>, added: List<Int> }

pub spec fn shows_what_each_adds(places: [Place], order: Order) -> Bool {
  order.added.size == places.size
    and every stop, miles in order.added { miles == adds(places, order.sequence, stop) }
}

pub fn every_order(places: [Place]) -> List<Order> {
  claim result.map(order => order.sequence) == orders_of(range_list(0, places.size))
  claim every order in result { shows_what_each_adds(places, order) }

  stops = List.filled_by(places.size, position => position)
  prove stops == range_list(0, places.size)
  prove every order in orders_of(stops) { is_permutation(order, stops) } by {
    average.each_order_is_listed_once(stops, order)
  }

  arrangements(stops).map(it => add_up(places, it))
}

fn arrangements(stops: [Int]) -> List<List<Int>> {
  claim result == orders_of(stops)

  if stops.is_empty() { return [[]] }
  var found = List<List<Int>>()
  for done, first in stops {
    invariant found == starting_with(stops, done)

    found += arrangements(stops.filter(stop => stop != first)).map(rest => [first] + rest)
  }

  found
}

fn add_up(places: [Place], sequence: [Int]) -> Order {
  proved require is_permutation(sequence, range_list(0, places.size))
  claim result.sequence == sequence and shows_what_each_adds(places, result)

  proof permutation_distinct(sequence, range_list(0, places.size), stop => stop)
  var added = List.filled(places.size, 0), so_far = List<Place>(), miles = 0
  for turn, position in sequence {
    invariant so_far == places_of(places, sequence[..turn]) and miles == shortest(so_far)

    so_far.push(places[position])
    added[position] = route.round_trip_miles(so_far) - miles
    miles += added[position]
  }

  Order { sequence, added }
}
