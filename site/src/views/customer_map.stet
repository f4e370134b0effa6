// The customers on the county, each in a circle that shows what they pay.
import ../books
import ../rules/breakdown { Standing }
import ../rules/ledger { Account }
import ../rules/names { Site }
import ../selection
import ../words
import ./county_map { CountyMap, PlaceName, Tether }
import ./map_layout { Frame, Label, Layout, Patch }

// A circle grows with the time that was spent, until that's `full_seconds`.
data Sizing { growth: F64, full_seconds: Int }

const least_radius = 11.0

// This much is needed for a price of four characters or more.
const roomy_radius = 13.0

fn Sizing.radius(self, seconds: Int) -> F64 {
  least_radius + @growth * F64(seconds) / F64(@full_seconds)
}

data Spot { patch: Patch, label: Label? }
data Plan { sizing: Sizing, spots: Map<Site, Spot> }

// Each customer is given room for all of their jobs, so that no selection moves a circle. Those who
// took the most time get the first pick.
fn plan_for(customers: [Site], accounts: [Account], frame: Frame) -> Plan {
  var seconds = Map.of(customers, who => (who, 0))
  for account in accounts { seconds[account.job.customer] += account.seconds() }
  sizing = Sizing {
    growth: if customers.size <= 12 { 11.0 } else { 4.0 },
    full_seconds: max(seconds.values().max() else 0, 44 * 3600),
  }

  var layout = Layout(frame), spots = Map<Site, Spot>()
  for who in customers.sorted_by(it => -seconds[it]) {
    reach = max(sizing.radius(seconds[who]), roomy_radius).ceil().to_int() else panic("it's small")
    wanted = Patch {
      x: frame.x_of(who.place),
      y: frame.y_of(who.place),
      across: reach,
      down: reach,
    }

    if layout.place(wanted) is some(patch) { spots[who] = Spot { patch, label: none } }
  }

  for who, edit spot in spots { spot.label = layout.name(spot.patch, who.name) }
  Plan { sizing, spots }
}

pub view CustomerMap(standings: List<Standing<Site>>) {
  live plan = plan_for(books.season.names.customers, books.accounts, county_map.frame)

  <figure>
    <CountyMap label="A map of the customers, with what each pays an hour">
      view under() {
        for who, spot in @plan.spots key who.name { <Tether place={who.place} patch={spot.patch}/> }
      }
      for standing in standings key standing.who.name {
        if @plan.spots.get(standing.who) is some(spot) {
          <Pin standing={standing} spot={spot} sizing={@plan.sizing}/>
        }
      }
    </CountyMap>
    <figcaption>
      <span><span class="swatch met"></span>" Meets the target"</span>
      <span><span class="swatch short"></span>" Falls short"</span>
      <span>"A larger circle took more time."</span>
      if @plan.spots.any((_, spot) => spot.label is none) {
        <span>"Where there's no room for a name, point at the circle or pick it."</span>
      }
    </figcaption>
  </figure>
}

view Pin(standing: Standing<Site>, spot: Spot, sizing: Sizing) {
  Standing { who, summary } = standing
  Patch { x, y, .. } = spot.patch
  price = summary.hourly.map(words.whole_dollars) else ""
  needed = if price.char_count() > 3 { roomy_radius } else { least_radius }
  radius = if summary.hourly is none {
    4.0
  } else {
    max(sizing.radius(summary.totals.seconds), needed)
  }

  // The ranking has a button for each customer, so a pin is only a shortcut for the pointer.
  <g
    role="presentation"
    class="pin"
    class.left-out={selection.leaves_out(who)}
    class.chosen={selection.filter.customers.has(who)}
    data-customer={who.name}
    data-tip={if spot.label?.text == who.name { none } else { some(who.name) }}
    on.click={selection.toggle_customer(who)}
  >
    <circle class={summary.hourly.map(books.tone)} cx={x} cy={y} r={radius}/>
    if summary.hourly is not none {
      <text class="price" class.long={price.char_count() > 4} x={x} y={y + 3}>{price}</text>
    }
    if spot.label is some(label) { <PlaceName label={label}/> }
  </g>
}
