// What each of a day's stops bears. The shares are rounded, so where they don't add up to the round
// trip, a row for the rounding makes up the difference.
import fields
import extra/data_table
import ../books
import ../rules/trip { Trip }
import ../words
import ./job_form { JobLink }

type Subject = stop(position: Int) | rounding | round_trip
data Row { subject: Subject, name: Text, reason: Text, alone: Text, share: Text, cost: Text }
Row is fields.Fields

fn rows_of(trip: Trip) -> List<Row> {
  times = trip.charges.map(charge => charge.ticks)
  costs = times.map(ticks => books.prices.cost_of(ticks))
  var rows = List<Row>()
  for position, charge in trip.charges {
    rows.push(Row {
      subject: :stop(position),
      name: words.stop_name(charge),
      reason: words.stop_reason(charge, books.spans_years),
      alone: words.minutes(charge.ticks_alone()),
      share: words.minutes(times[position]),
      cost: words.money(costs[position]),
    })
  }

  (time_left, cost_left) = (words.left_over(:minute, times), words.left_over(:cent, costs))
  if time_left is not none or cost_left is not none {
    rows.push(Row {
      subject: :rounding,
      name: "Rounding",
      reason: "Charged to no job",
      alone: "–",
      share: time_left else "–",
      cost: cost_left else "–",
    })
  }

  rows.push(Row {
    subject: :round_trip,
    name: "The round trip",
    reason: "{trip.miles} miles",
    alone: words.minutes(trip.charges.sum(charge => charge.ticks_alone())),
    share: words.minutes(trip.ticks()),
    cost: words.money(books.prices.cost_of(trip.ticks())),
  })

  rows
}

fn id_of(row: Row) -> Text {
  if row.subject is :stop(position) { "{position}" } else { row.name }
}

pub view SharesTable(trip: Trip) {
  live columns = [
    data_table.column("name", "Stop", sortable: false, cell_class: "wrap"),
    data_table.column("alone", "If alone", sortable: false, numeric: true),
    data_table.column("share", "Fair share", sortable: false, numeric: true),
    data_table.column("cost", "Truck cost", sortable: false, numeric: true),
  ]
  live table = data_table.table(rows_of(trip), id_of, @columns)

  <div class="shares">
    <data_table.Table table={@table} label="Shares of the day's driving" cards={false}>
      view cell(row, field) {
        match field {
          "name" => <StopName trip={trip} row={row}/>
          "alone" => <span class="alone muted">{row.alone}</span>
          "share" => <span class="share">{row.share}</span>
          else => <span class="cost">{row.cost}</span>
        }
      }
    </data_table.Table>
  </div>
}

view StopName(trip: Trip, row: Row) {
  if row.subject is :stop(position) and trip.charges.get(position) is some(charge) {
    <div class="stop">
      <span class="letter stop-{position}">{words.letter(position)}</span>
      <div>
        <JobLink job={charge.job} class="name">{row.name}</JobLink><small>{row.reason}</small>
      </div>
    </div>
  } else {
    <div class="stop" class.whole={row.subject == :round_trip}>
      <div><span class="name">{row.name}</span><small>{row.reason}</small></div>
    </div>
  }
}
