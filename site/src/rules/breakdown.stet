// What each chart shows. A chart heeds every part of the filter but its own, so that what's just
// outside a selection can still be seen, and chosen.
import ./county { Customer }
import ./earnings { Earnings, Prices }
import ./filter { Filter, Measure, Span }
import ./ledger { Account }
import ./season { Kind }

// The hourly rate is in cents, and the fee in dollars. Both are none if there are no jobs.
pub data Summary { totals: Earnings, hourly: Int?, fee: Int? }

fn summarize(accounts: [Account], prices: Prices) -> Summary {
  Summary {
    totals: earnings.tally(accounts, prices),
    hourly: earnings.hourly_cents(accounts, prices),
    fee: earnings.callout_fee(accounts, prices),
  }
}

pub data Band { span: Span, is_selected: Bool, summary: Summary }

// The jobs that a measure's chart is drawn from.
pub fn charted(accounts: [Account], filter: Filter, measure: Measure) -> List<Account> {
  filter.with_span(measure, measure.whole()).select(accounts)
}

pub fn bands(accounts: [Account], filter: Filter, measure: Measure, prices: Prices) -> List<Band> {
  List.filled_by(measure.band_count, index => {
    span = measure.bands(index, index)
    inside = filter.with_span(measure, span).select(accounts)
    Band {
      span,
      is_selected: filter.span(measure).holds(span.high),
      summary: summarize(inside, prices),
    }
  })
}

// How a customer or a kind of work stands.
pub data Standing<T> { who: T, summary: Summary }

pub fn customers(accounts: [Account], filter: Filter, prices: Prices) -> List<Standing<Customer>> {
  ranked = Filter { ..filter, customers: [] }.select(accounts)
  best_first(Customer.all.map(who => {
    Standing { who, summary: summarize(ranked.filter(it => it.job.customer == who), prices) }
  }))
}

pub fn kinds(accounts: [Account], filter: Filter, prices: Prices) -> List<Standing<Kind>> {
  ranked = Filter { ..filter, kinds: [] }.select(accounts)
  best_first(Kind.all.map(who => {
    Standing { who, summary: summarize(ranked.filter(it => it.job.kind == who), prices) }
  }))
}

// Those that have no jobs go last, even after those that lose money.
fn best_first<T: Copy + Owned>(standings: [Standing<T>]) -> List<Standing<T>> {
  standings.sorted_by(it => (it.summary.hourly is none, -(it.summary.hourly else 0)))
}

// The range of hourly cents that every chart covers. It doesn't follow the filter, so a bar's
// length means the same before and after brushing.
pub data Scale { low: Int, high: Int } where low <= 0 < high

// No job can earn more than the torch rate, but one can lose money.
pub fn scale_for(accounts: [Account], prices: Prices) -> Scale {
  worst = accounts.map(account => earnings.job_hourly_cents(account, prices)).min() else 0
  Scale { low: min(worst, 0), high: max(prices.torch_rate, prices.target) * 100 }
}

// How far along the scale a rate is, from 0 to 100.
pub fn Scale.percent(self, cents: Int) -> F64 {
  F64(cents.clamp(@low, @high) - @low) * 100.0 / F64(@high - @low)
}

// Where a bar from one rate to another starts, and how long it is, as percentages.
pub fn Scale.bar(self, from: Int, to: Int) -> (F64, F64) {
  start = @percent(min(from, to))
  (start, @percent(max(from, to)) - start)
}
