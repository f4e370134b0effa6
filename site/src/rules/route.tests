import ./county

fn at(east: county.Offset, north: county.Offset) -> Place { Place { east, north } }

fn miles_driven(order: [Place]) -> Int {
  var here = shop, miles = 0
  for place in order {
    miles += miles_between(here, place)
    here = place
  }

  miles + miles_between(here, shop)
}

expect round_trip_miles([]) == 0
expect round_trip_miles([at(3, -4)]) == 14
expect round_trip_miles([at(3, -4), at(3, -4)]) == 14

test "the corners of a block are driven around, whatever order they're listed in" {
  corners = [at(10, 5), at(0, 5), at(10, 0)]
  expect round_trip_miles(corners) == 30
  expect driving_order(corners) == [at(0, 5), at(10, 5), at(10, 0)]
}

test "the driving order makes every stop, and no order is shorter" (drawn: List<Place>) {
  places = drawn[..min(drawn.size, 5)]
  order = driving_order(places)
  expect order.size == places.size
  expect places.all(place => order.count(it => it == place) == places.count(it => it == place))
  expect miles_driven(order) == round_trip_miles(places)
  expect miles_driven(places) >= round_trip_miles(places)
}
