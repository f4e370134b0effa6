// One day's round trip, and how it was shared.
import icons { Icon }
import ../books
import ../editor
import ../rules/calendar { Day }
import ../rules/trip
import ../selection
import ./day_strip { DayStrip }
import ./order_chart { OrderChart }
import ./panel { Panel }
import ./route_map { RouteMap }
import ./shares_table { SharesTable }

pub view DayPanel() {
  // This reads the whole ledger, since a stop bears its share whether or not it's selected.
  live shown = trip.trip_on(books.accounts, selection.day)

  <Panel
    title="How a day's driving is shared"
    hint="Pick a day. Its shares are settled once, among all its stops, and no selection moves them."
    class="whole-row"
    id="day"
  >
    <DayStrip/>
    <div class="heading">
      <Step by={-1} label="Previous day"><Icon name={icons.chevron_left}/></Step>
      <Step by={1} label="Next day"><Icon name={icons.chevron_right}/></Step>
      <h3 aria-live="polite">{books.weekday_and_date(selection.day)}</h3>
      <button class="small" on.click={editor.open_new(selection.day)}>
        <Icon name={icons.plus}/>"Try a job on this day"
      </button>
    </div>
    if @shown.charges.is_empty() {
      <p class="empty">"The truck stayed at the shop."</p>
    } else {
      <div class="halves">
        <SharesTable trip={@shown}/>
        <RouteMap trip={@shown}/>
      </div>
      if @shown.charges.size > 1 {
        <OrderChart trip={@shown} key="{selection.day} {@shown.charges.size}"/>
      }
    }
  </Panel>
}

fn day_after(steps: Int) -> Day? { books.days.get((try books.days.find(selection.day)) + steps) }

view Step(by: Int, label: Str, children: view()) {
  live next = day_after(by)

  <button
    class="icon small"
    aria-label={label}
    disabled={@next is none}
    on.click={if @next is some(day) { selection.open_day(day) }}
  >
    children()
  </button>
}
