part of average

// The proof regroups the orders by their last stop, as `added` does. Where the stop itself is last,
// it always adds the same. Where another is, that one can be dropped, which leaves a smaller day.

proof fn except_keeps_the_rest(stops: [Int], stop: Int) {
  require stops.all_distinct(it => it), stops.has(stop)
  claim is_permutation([stop] + except(stops, stop), stops)
  claim except(stops, stop).all_distinct(it => it)
  claim except(stops, stop).size == stops.size - 1
}

proof fn prefixed_count(orders: [[Int]], first: Int, order: [Int]) {
  decreases orders.size
  claim orders.map(rest => [first] + rest).count_of(order)
    == if order.first() == first { orders.count_of(order[1..]) } else { 0 }

  if orders.size > 0 { prefixed_count(orders[..orders.size - 1], first, order) }
}

proof fn suffixed_count(orders: [[Int]], last: Int, order: [Int]) {
  decreases orders.size
  claim orders.map(rest => rest + [last]).count_of(order)
    == if order.last() == last { orders.count_of(order[..order.size - 1]) } else { 0 }

  if orders.size > 0 { suffixed_count(orders[..orders.size - 1], last, order) }
}

proof fn listed_by_first(stops: [Int], count: Int, order: [Int]) {
  require stops.all_distinct(it => it), 0 <= count <= stops.size
  decreases (stops.size, count)
  claim starting_with(stops, count).count_of(order)
    == Int(is_permutation(order, stops) and order.size > 0 and stops[..count].has(order[0]))

  if count > 0 {
    first = stops[count - 1]
    others = except(stops, first)
    listed_by_first(stops, count - 1, order)
    except_keeps_the_rest(stops, first)
    prefixed_count(orders_of(others), first, order)
    if order.first() == first {
      each_order_is_listed_once(others, order[1..])
      prove is_permutation(order, stops) == is_permutation(order[1..], others)
    }
  }
}

proof fn orders_counted(stops: [Int]) {
  require stops.all_distinct(it => it), stops.size <= max_stops
  decreases (stops.size, stops.size + 1)
  claim orders_of(stops).size == order_count(stops.size)

  if stops.size > 0 { starts_counted(stops, stops.size) }
}

proof fn starts_counted(stops: [Int], count: Int) {
  require stops.all_distinct(it => it), 0 <= count <= stops.size <= max_stops
  decreases (stops.size, count)
  claim starting_with(stops, count).size == count * order_count(stops.size - 1)

  if count > 0 {
    starts_counted(stops, count - 1)
    except_keeps_the_rest(stops, stops[count - 1])
  }
}

// shares.stet groups the orders by their last stop, and not by their first. These are the orders
// that end with one of the first `count` stops.
spec fn ending_with(stops: [Int], count: Int) -> [[Int]] {
  require 0 <= count <= stops.size
  decreases count

  if count == 0 { return [] }
  last = stops[count - 1]
  ending_with(stops, count - 1) + orders_of(except(stops, last)).map(rest => rest + [last])
}

proof fn listed_by_last(stops: [Int], count: Int, order: [Int]) {
  require stops.all_distinct(it => it), 0 <= count <= stops.size
  decreases count
  claim ending_with(stops, count).count_of(order) == Int(
    is_permutation(order, stops) and order.size > 0 and stops[..count].has(order[order.size - 1])
  )

  if count > 0 {
    last = stops[count - 1]
    others = except(stops, last)
    listed_by_last(stops, count - 1, order)
    except_keeps_the_rest(stops, last)
    suffixed_count(orders_of(others), last, order)
    if order.last() == last {
      rest = order[..order.size - 1]
      each_order_is_listed_once(others, rest)
      prove order == rest + [last]
      prove is_permutation(order, stops) == is_permutation(rest, others)
    }
  }
}

proof fn regrouped(stops: [Int]) {
  require stops.all_distinct(it => it), stops.size > 0
  claim is_permutation(orders_of(stops), ending_with(stops, stops.size))

  prove every order in orders_of(stops) + ending_with(stops, stops.size) {
    orders_of(stops).count_of(order) == ending_with(stops, stops.size).count_of(order)
  } by {
    listed_by_last(stops, stops.size, order)
  }
}

spec fn total(places: [Place], orders: [[Int]], stop: Int) -> Int {
  orders.sum(order => adds(places, order, stop))
}

// Wherever it comes last, a stop adds the same.
proof fn adds_as_last(places: [Place], others: [Int], rest: [Int], stop: Int) {
  require is_permutation(rest, others), not others.has(stop)
  claim adds(places, rest + [stop], stop)
    == shortest(places_of(places, others + [stop])) - shortest(places_of(places, others))

  same_trip(places, rest + [stop], others + [stop])
}

proof fn same_trip(places: [Place], order: [Int], stops: [Int]) {
  require is_permutation(order, stops)
  claim shortest(places_of(places, order)) == shortest(places_of(places, stops))

  route.listing_is_ignored(places_of(places, stops), places_of(places, order))
}

// `day` has the places of `stops`, in any order. Taking a stop out of each leaves that true.
proof fn both_lose_a_stop(places: [Place], stops: [Int], day: [Place], stop: Int) {
  require stops.all_distinct(it => it), stops.has(stop)
  require is_permutation(day, places_of(places, stops))

  spec place = place_of(places, stop)
  claim day.has(place) and day.size == stops.size
  claim is_permutation(minus(day, place), places_of(places, except(stops, stop)))

  except_keeps_the_rest(stops, stop)
  permutation_map([stop] + except(stops, stop), stops, it => place_of(places, it))
  prove places_of(places, [stop] + except(stops, stop))
    == [place] + places_of(places, except(stops, stop))
  route.minus_keeps_the_rest(day, place)
}

proof fn total_as_last(places: [Place], stops: [Int], stop: Int, day: [Place]) {
  require stops.all_distinct(it => it), stops.has(stop), stops.size <= max_stops
  require is_permutation(day, places_of(places, stops))
  claim total(places, orders_of(except(stops, stop)).map(rest => rest + [stop]), stop)
    == as_last(day, place_of(places, stop))

  others = except(stops, stop)
  without_it = minus(day, place_of(places, stop))
  saved = shortest(day) - shortest(without_it)
  except_keeps_the_rest(stops, stop)
  both_lose_a_stop(places, stops, day, stop)
  orders_counted(others)
  same_trip(places, others + [stop], stops)
  route.listing_is_ignored(places_of(places, stops), day)
  route.listing_is_ignored(places_of(places, others), without_it)
  prove every rest in orders_of(others) { adds(places, rest + [stop], stop) == saved } by {
    each_order_is_listed_once(others, rest)
    adds_as_last(places, others, rest, stop)
  }

  total_of_equals(places, orders_of(others), stop, saved)
}

proof fn total_of_equals(places: [Place], orders: [[Int]], stop: Int, miles: Int) {
  require every rest in orders { adds(places, rest + [stop], stop) == miles }
  decreases orders.size
  claim total(places, orders.map(rest => rest + [stop]), stop) == orders.size * miles

  if orders.size > 0 {
    total_of_equals(places, orders[..orders.size - 1], stop, miles)
  }
}

// A stop that comes later has no effect on what this one adds.
proof fn total_as_earlier(places: [Place], orders: [[Int]], last: Int, stop: Int) {
  require last != stop
  decreases orders.size
  claim total(places, orders.map(rest => rest + [last]), stop) == total(places, orders, stop)

  if orders.size > 0 {
    total_as_earlier(places, orders[..orders.size - 1], last, stop)
  }
}

// The two parts of `added`.
spec fn as_last(day: [Place], place: Place) -> Int {
  order_count(day.size - 1) * (shortest(day) - shortest(minus(day, place)))
}

spec fn as_earlier(day: [Place], place: Place, last: Place) -> Int {
  rest = minus(day, last)
  if rest.has(place) and rest.size <= max_stops { added(rest, place) } else { 0 }
}

proof fn added_before_as_sum(day: [Place], place: Place, count: Int) {
  require day.has(place), 0 <= count < day.size <= max_stops
  decreases count
  claim added_before(day, place, count)
    == minus(day, place)[..count].sum(last => as_earlier(day, place, last))

  if count > 0 { added_before_as_sum(day, place, count - 1) }
}

proof fn total_by_last(places: [Place], stops: [Int], stop: Int, day: [Place], count: Int) {
  require stops.all_distinct(it => it), stops.has(stop), 0 <= count <= stops.size <= max_stops
  require is_permutation(day, places_of(places, stops))
  decreases (stops.size, count)

  spec place = place_of(places, stop)
  claim total(places, ending_with(stops, count), stop)
    == places_of(places, except(stops[..count], stop)).sum(last => as_earlier(day, place, last))
      + if stops[..count].has(stop) { as_last(day, place) } else { 0 }

  if count > 0 {
    last = stops[count - 1]
    total_by_last(places, stops, stop, day, count - 1)
    prove stops[..count] == stops[..count - 1] + [last]
    if last == stop {
      total_as_last(places, stops, stop, day)
      prove except(stops[..count], stop) == except(stops[..count - 1], stop)
    } else {
      others = except(stops, last)
      except_keeps_the_rest(stops, last)
      both_lose_a_stop(places, stops, day, last)
      total_as_earlier(places, orders_of(others), last, stop)
      added_is_the_total(places, others, stop, minus(day, place_of(places, last)))
      prove except(stops[..count], stop) == except(stops[..count - 1], stop) + [last]
    }
  }
}

proof fn added_is_the_total(places: [Place], stops: [Int], stop: Int, day: [Place]) {
  require stops.all_distinct(it => it), stops.has(stop), stops.size <= max_stops
  require is_permutation(day, places_of(places, stops))
  decreases (stops.size, stops.size + 1)

  spec place = place_of(places, stop)
  claim day.has(place)
    and day.size <= max_stops
    and total(places, orders_of(stops), stop) == added(day, place)

  both_lose_a_stop(places, stops, day, stop)
  regrouped(stops)
  permutation_sum(
    orders_of(stops),
    ending_with(stops, stops.size),
    order => adds(places, order, stop),
  )
  total_by_last(places, stops, stop, day, stops.size)
  added_before_as_sum(day, place, day.size - 1)
  permutation_sum(
    minus(day, place),
    places_of(places, except(stops, stop)),
    last => as_earlier(day, place, last),
  )
}
