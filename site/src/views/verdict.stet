// What the jobs really paid, where their time went, and the fee that would bring them up to target.
import ../books
import ../rules/earnings { Earnings }
import ../rules/ledger { Account }
import ../words
import ./time_use { TimeUse }

pub view Verdict(accounts: List<Account>) {
  live totals = earnings.tally(accounts, books.prices)
  live hourly = earnings.hourly_cents(accounts, books.prices)

  if @hourly is some(cents) {
    <div class="rate {books.tone(cents)}">
      if books.is_billed_alike {
        <p>"He charges {words.dollars(books.prices.torch_rate)} an hour, and really earns"</p>
      } else {
        <p>"For all the time it takes, this work earns"</p>
      }
      <p>
        <strong id="hourly" class.long={cents >= 100_000}>{words.cents(cents)}</strong> " an hour"
      </p>
      <p id="workings">
        "{words.money(@totals.billed)} billed, less {words.money(@totals.truck_cost)} for the truck, over "
        <span class="unbroken">"{words.time(@totals.seconds)}."</span>
      </p>
    </div>
    <TimeSpent totals={@totals}/>
    <CalloutFee accounts={accounts}/>
  } else {
    <p class="nothing">"There are no jobs to add up."</p>
  }
}

view TimeSpent(totals: Earnings) {
  <div class="time-spent">
    <div class="bar" aria-hidden="true">
      for use in TimeUse.all {
        <span class={use.tone} style.flex-grow="{use.seconds_in(totals)}"></span>
      }
    </div>
    <dl>
      for use in TimeUse.all {
        <div>
          <dt><span class="swatch {use.tone}"></span>{use.label}</dt>
          <dd>{words.time(use.seconds_in(totals))}</dd>
        </div>
      }
    </dl>
    if words.left_over(:minute, TimeUse.all.map(use => use.seconds_in(totals))) is some(time) {
      <p class="rounding">"Rounding {time}"</p>
    }
  </div>
}

view CalloutFee(accounts: List<Account>) {
  prices = books.prices
  fee = earnings.callout_fee(accounts, prices) else return
  with_fee = earnings.hourly_cents(accounts, prices, fee) else return
  still_short = earnings.count_short(accounts, prices, fee)

  <section class="ticket" aria-labelledby="fee-heading">
    <h2 id="fee-heading">"Callout fee to reach {words.dollars(prices.target)} an hour"</h2>
    if fee == 0 {
      <p><strong id="fee">"None needed"</strong></p>
      <p id="fee-effect">"This work already meets his target."</p>
    } else {
      <p><strong id="fee">{words.dollars(fee)}</strong> " a job"</p>
      <p id="fee-effect">
        "That brings in {words.dollars(fee * accounts.size)} more, and makes it {words.cents(with_fee)} an hour."
      </p>
    }
    if still_short > 0 {
      <p id="still-short">
        "Taken one by one, {still_short.with_commas()} of the {words.jobs(accounts.size)} would still fall short."
      </p>
    }
  </section>
}
