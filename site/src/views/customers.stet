// What each customer really pays, as a ranking and on the map. Either one selects them.
import ../books
import ../rules/breakdown { Standing }
import ../rules/names { Site }
import ../selection
import ../words
import ./customer_map { CustomerMap }
import ./panel { Panel }

pub view Customers() {
  live standings = breakdown.customers(
    books.season.names.customers, books.accounts, selection.filter, books.prices,
  )

  <Panel
    title="Customers"
    hint="{if books.is_billed_alike { "All are billed at the same rate. " } else { "" }}Pick some to see what they really pay."
    class="whole-row"
    id="customers"
  >
    <div class="halves">
      <div class="ranking">
        <div class="headings" aria-hidden="true">
          <span></span><span>"Jobs"</span><span></span><span>"An hour"</span><span>"Callout"</span>
        </div>
        for standing in @standings key standing.who.name { <Rank standing={standing}/> }
      </div>
      <CustomerMap standings={@standings}/>
    </div>
  </Panel>
}

view Rank(standing: Standing<Site>) {
  Standing { who, summary } = standing

  <button
    class="plain rank"
    class.left-out={selection.leaves_out(who)}
    data-customer={who.name}
    aria-pressed={selection.filter.customers.has(who)}
    on.click={selection.toggle_customer(who)}
  >
    <span class="name">{who.name}</span>
    <span class="count">"{summary.totals.jobs}"</span>
    <span class="track">
      if summary.hourly is some(cents) {
        (left, width) = selection.scale.bar(0, cents)
        <span class="bar {books.tone(cents)}" style.left="{left}%" style.width="{width}%"></span>
      }
      <span
        class="target"
        style.left="{selection.scale.percent(books.prices.target * 100)}%"
      ></span>
    </span>
    <span class="hourly">{summary.hourly.map(words.cents) else "–"}</span>
    <span class="fee">{summary.fee.map(words.fee) else "–"}</span>
  </button>
}
