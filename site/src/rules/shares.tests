import ./cast
import ./county

fn at(east: county.Offset, north: county.Offset) -> Place { Place { east, north } }

fn shares_of(places: [Place]) -> List<Int> { places.map(place => share(places, place)) }

expect shares_of([at(3, 4)]) == [14 * 120]

test "two stops along one road split the miles that they have in common" {
  expect shares_of([at(4, 0), at(10, 0)]) == [4 * 120, 16 * 120]
}

test "stops in opposite directions have nothing to share" {
  expect shares_of([at(4, 0), at(-10, 0)]) == [8 * 120, 20 * 120]
}

test "three jobs at one address bear a third each, though 2 miles don't divide by 3" {
  expect shares_of([at(1, 0), at(1, 0), at(1, 0)]) == [80, 80, 80]
}

// The plain version lists every order, and adds the stops one by one.
fn orders_of(stops: [Int]) -> List<List<Int>> {
  if stops.is_empty() { return [[]] }
  stops.flat_map(first => orders_of(stops.filter(it => it != first)).map(rest => [first] + rest))
}

fn plain_shares(places: [Place]) -> List<Int> {
  orders = orders_of(List.filled_by(places.size, stop => stop))
  var totals = List.filled(places.size, 0)
  for order in orders {
    var so_far = List<Place>()
    for stop in order {
      before = round_trip_miles(so_far)
      so_far.push(places[stop])
      totals[stop] += round_trip_miles(so_far) - before
    }
  }

  totals.map(total => total * 120 / orders.size)
}

test "a share is the average over every order" (customers: List<cast.Customer>) {
  places = customers[..min(customers.size, max_stops)].map(customer => customer.place())
  expect shares_of(places) == plain_shares(places)
}

test "a full day with a repeated address matches the plain version" {
  places = [at(12, 6), at(-13, 1), at(12, 6), at(1, -10), at(17, 9)]
  expect shares_of(places) == plain_shares(places)
  expect shares_of(places).sum() == round_trip_miles(places) * 120
}
