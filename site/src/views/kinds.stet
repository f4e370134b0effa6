// What each kind of work really pays, inside a ring that shows where its time went.
import ../books
import ../rules/breakdown { Standing }
import ../rules/earnings { Earnings }
import ../rules/names { Name }
import ../selection
import ../words
import ./panel { Panel }
import ./time_use { TimeUse }

pub view Kinds() {
  live standings =
    breakdown.kinds(books.season.names.kinds, books.accounts, selection.filter, books.prices)

  <Panel
    title="Kinds of work"
    hint="Each ring shows where the time went. Only the yellow part is {if books.is_billed_alike { "billed" } else { "at the torch" }}."
    class="whole-row"
    id="kinds"
  >
    <div class="tiles">
      for standing in @standings key standing.who { <Tile standing={standing}/> }
    </div>
  </Panel>
}

view Tile(standing: Standing<Name>) {
  Standing { who, summary } = standing
  chosen = selection.filter.kinds

  <button
    class="plain tile"
    class.left-out={not chosen.is_empty() and not chosen.has(who)}
    data-kind={who}
    aria-pressed={chosen.has(who)}
    on.click={selection.toggle_kind(who)}
  >
    <span class="name">{who}</span>
    <span class="dial">
      <Ring totals={summary.totals}/>
      if summary.hourly is some(cents) {
        <span class="hourly {books.tone(cents)}" class.long={cents >= 100_000}>
          {words.cents(cents)}
        </span>
      }
    </span>
    <span class="detail">
      {words.jobs(summary.totals.jobs)}
      if summary.fee is some(fee) {
        if fee == 0 { ", no fee" } else { ", {words.fee(fee)} callout" }
      }
    </span>
  </button>
}

view Ring(totals: Earnings) {
  <svg viewBox="-50 -50 100 100" aria-hidden="true">
    <circle r="43"/>
    if totals.seconds > 0 {
      percents = TimeUse.all.map(use => F64(use.seconds_in(totals)) * 100.0 / F64(totals.seconds))
      for i, use in TimeUse.all key i {
        <circle
          class={use.tone}
          r="43"
          pathLength="100"
          stroke-dasharray="{percents[i].to_fixed(1)} 100"
          stroke-dashoffset={(0.0 - percents[..i].sum()).to_fixed(1)}
        />
      }
    }
  </svg>
}
