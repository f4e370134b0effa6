import ./cast { Customer }
import ./shares

test "whichever of two stops comes first bears the miles that they have in common" {
  expect every_order([Customer.marina.place(), Customer.school.place()])
    == [Order { sequence: [0, 1], added: [54, 0] }, Order { sequence: [1, 0], added: [32, 22] }]
}

test "the orders that are shown average to the shares that are charged" (
  customers: List<Customer>,
) {
  places = customers[..min(customers.size, shares.max_stops)].map(customer => customer.place())
  orders = every_order(places)
  expect Set.of(orders.map(order => order.sequence)).size == shares.order_count(places.size)
  for position, place in places {
    total = orders.sum(order => order.added[position])
    expect total * shares.ticks_per_mile == shares.share(places, place) * orders.size
  }
}
