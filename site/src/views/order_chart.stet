// Shows where the shares come from. Each column is one order of adding the day's stops.
import ../rules/orders { Order }
import ../rules/shares { ticks_per_mile }
import ../rules/trip { Trip }
import ../words

// The caller gives this a key, so that it starts over when the stops change.
pub view OrderChart(trip: Trip) {
  var number = 1
  live all = orders.every_order(trip.places())

  fn point_at(pointer: PointerEvent) {
    position = pointer.x / pointer.width * F64(@all.size)
    @number = position.floor().to_int_clamped(0, @all.size - 1) + 1
  }

  <div class="orders">
    <div>
      <h4>"Why these shares?"</h4>
      <p>
        "Plan the day one stop at a time, and charge each the driving that it adds. Whoever comes first pays for the long haul, so try all {@all.size} orders and take the average."
      </p>
      if @all.get(@number - 1) is some(order) {
        <Working trip={trip} order={order} number={@number}/>
      }
    </div>
    <div class="chart">
      <div
        class="every"
        class.crowded={@all.size > 24}
        aria-hidden="true"
        on.pointermove={point_at(event)}
        on.pointerdown={point_at(event)}
      >
        for index, order in @all key index {
          <Stack amounts={order.added} class.current={index + 1 == @number}/>
        }
      </div>
      <Stack amounts={trip.charges.map(charge => charge.ticks)} class="average" aria-hidden="true"/>
      <input
        type="range"
        aria-label="Order of adding"
        min="1"
        max={@all.size}
        value={edit @number}
      />
      <small>"Average"</small>
    </div>
  </div>
}

view Stack(amounts: List<Int>, ...div) {
  <div class="pile" ...>
    for position, amount in amounts key position {
      <span class="stop-{position}" style.flex-grow="{amount}"></span>
    }
  </div>
}

view Working(trip: Trip, order: Order, number: Int) {
  <ol aria-label="Order {number}">
    for turn, position in order.sequence key turn {
      miles = order.added[position]
      <li>
        <span class="letter stop-{position}">{words.letter(position)}</span>
        <span class="name">
          "{if turn == 0 { "First" } else { "Then" }} {words.stop_name(trip.charges[position])}"
        </span>
        <strong>
          if miles == 0 { "adds nothing" } else { "adds {words.minutes(miles * ticks_per_mile)}" }
        </strong>
      </li>
    }
  </ol>
}
