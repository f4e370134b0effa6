// What each of a day's stops bears. Nothing here is rounded, so the columns add up as they're
// shown.
import fields
import extra/data_table
import ../books
import ../rules/trip { Trip }
import ../words
import ./job_form { JobLink }
import ./money { Money }

// The last row is the whole trip, which has no position.
data Row { position: Int?, name: Text, reason: Text, alone: Int, share: Int, cost: Int }
Row is fields.Fields

fn rows_of(trip: Trip) -> List<Row> {
  stops = List.filled_by(trip.charges.size, position => {
    charge = trip.charges[position]
    Row {
      position,
      name: words.stop_name(charge),
      reason: words.stop_reason(charge, books.spans_years),
      alone: charge.ticks_alone(),
      share: charge.ticks,
      cost: books.prices.cost_of(charge.ticks),
    }
  })

  whole = Row {
    position: none,
    name: "The round trip",
    reason: "{trip.miles} miles",
    alone: stops.sum(row => row.alone),
    share: trip.ticks(),
    cost: books.prices.cost_of(trip.ticks()),
  }

  stops + [whole]
}

pub view SharesTable(trip: Trip) {
  live columns = [
    data_table.column("name", "Stop", sortable: false, cell_class: "wrap"),
    data_table.column("alone", "If alone", sortable: false),
    data_table.column("share", "Fair share", sortable: false),
    data_table.column("cost", "Truck cost", sortable: false),
  ]
  live table = data_table.table(rows_of(trip), row => "{row.position else -1}", @columns)

  <div class="shares">
    <data_table.Table table={@table} label="Shares of the day's driving" cards={false}>
      view cell(row, field) {
        match field {
          "name" => <StopName trip={trip} row={row}/>
          "alone" => <span class="alone muted">{words.minutes(row.alone)}</span>
          "share" => <span class="share">{words.minutes(row.share)}</span>
          else => <Money bits={row.cost} class="cost"/>
        }
      }
    </data_table.Table>
  </div>
}

view StopName(trip: Trip, row: Row) {
  if row.position is some(position) and trip.charges.get(position) is some(charge) {
    <div class="stop">
      <span class="letter stop-{position}">{words.letter(position)}</span>
      <div>
        <JobLink job={charge.job} class="name">{row.name}</JobLink><small>{row.reason}</small>
      </div>
    </div>
  } else {
    <div class="stop whole">
      <div><span class="name">{row.name}</span><small>{row.reason}</small></div>
    </div>
  }
}
