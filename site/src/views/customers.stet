// What each customer really pays, as a ranking and on the map. Either one selects them.
import ../books
import ../rules/breakdown { Standing }
import ../rules/names { Site }
import ../selection
import ../words
import ./county_map { CountyMap, PlaceName, x_of, y_of }
import ./panel { Panel }

pub view Customers() {
  live standings = breakdown.customers(
    books.season.names.customers, books.accounts, selection.filter, books.prices,
  )

  <Panel
    title="Customers"
    hint="{if books.is_billed_alike { "All are billed at the same rate. " } else { "" }}Pick some to see what they really pay."
    class="whole-row"
    id="customers"
  >
    <div class="halves">
      <div class="ranking">
        <div class="headings" aria-hidden="true">
          <span></span><span>"Jobs"</span><span></span><span>"An hour"</span><span>"Callout"</span>
        </div>
        for standing in @standings key standing.who.name { <Rank standing={standing}/> }
      </div>
      <figure>
        <CountyMap label="A map of the customers, with what each pays an hour">
          for standing in @standings key standing.who.name { <Pin standing={standing}/> }
        </CountyMap>
        <figcaption>
          <span><span class="swatch met"></span>" Meets the target"</span>
          <span><span class="swatch short"></span>" Falls short"</span>
          <span>"A larger circle took more time."</span>
        </figcaption>
      </figure>
    </div>
  </Panel>
}

fn is_left_out(customer: Site) -> Bool {
  chosen = selection.filter.customers
  not chosen.is_empty() and not chosen.has(customer)
}

view Rank(standing: Standing<Site>) {
  Standing { who, summary } = standing

  <button
    class="plain rank"
    class.left-out={is_left_out(who)}
    data-customer={who.name}
    aria-pressed={selection.filter.customers.has(who)}
    on.click={selection.toggle_customer(who)}
  >
    <span class="name">{who.name}</span>
    <span class="count">"{summary.totals.jobs}"</span>
    <span class="track">
      if summary.hourly is some(cents) {
        (left, width) = selection.scale.bar(0, cents)
        <span class="bar {books.tone(cents)}" style.left="{left}%" style.width="{width}%"></span>
      }
      <span
        class="target"
        style.left="{selection.scale.percent(books.prices.target * 100)}%"
      ></span>
    </span>
    <span class="hourly">{summary.hourly.map(words.cents) else "–"}</span>
    <span class="fee">{summary.fee.map(words.fee) else "–"}</span>
  </button>
}

view Pin(standing: Standing<Site>) {
  Standing { who, summary } = standing
  (x, y) = (x_of(who.place), y_of(who.place))
  hours = F64(summary.totals.seconds) / 3600.0
  radius = if hours == 0.0 { 4.0 } else { min(11.0 + hours / 4.0, 22.0) }

  // The ranking has a button for each customer, so a pin is only a shortcut for the pointer.
  <g
    role="presentation"
    class="pin"
    class.left-out={is_left_out(who)}
    class.chosen={selection.filter.customers.has(who)}
    data-customer={who.name}
    on.click={selection.toggle_customer(who)}
  >
    <circle class={summary.hourly.map(books.tone)} cx={x} cy={y} r={radius}/>
    if summary.hourly is some(cents) {
      <text class="price" x={x} y={y + 3}>{words.whole_dollars(cents)}</text>
    }
    <PlaceName place={who.place} clearance={radius} name={who.name}/>
  </g>
}
