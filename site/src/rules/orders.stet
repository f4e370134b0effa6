// Lists the orders that a share is averaged over, so that the page can show its working. The shares
// themselves come from shares.stet, which has a shorter way to the same average.
import ./county { Place }
import ./route

// `sequence` has the stops' positions in the order that they're added. `added` has the miles that
// each adds, by position.
pub data Order { sequence: List<Int>, added: List<Int> }

pub fn every_order(places: [Place]) -> List<Order> {
  arrangements(List.filled_by(places.size, position => position)).map(it => add_up(places, it))
}

fn arrangements(stops: [Int]) -> List<List<Int>> {
  if stops.is_empty() { return [[]] }
  stops.flat_map(first => {
    arrangements(stops.filter(stop => stop != first)).map(rest => [first] + rest)
  })
}

fn add_up(places: [Place], sequence: [Int]) -> Order {
  var added = List.filled(places.size, 0), so_far = List<Place>(), miles = 0
  for position in sequence {
    so_far.push(places[position])
    added[position] = route.round_trip_miles(so_far) - miles
    miles += added[position]
  }

  Order { sequence, added }
}
