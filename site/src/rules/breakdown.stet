// What each chart shows. A chart heeds every part of the filter but its own, so that what's just
// outside a selection can still be seen, and chosen.
import ./earnings { Earnings, Prices, is_hourly, is_least_fee, seconds_spent }
import ./filter { Axis, Filter, Measure, Span }
import ./ledger { Account }
import ./names { Name, Site }

part proofs/breakdown

// The hourly rate is in cents, and the fee in dollars. Both are none if there are no jobs.
pub data Summary { totals: Earnings, hourly: Int?, fee: Int? }

// These are the figures for just the jobs that the filter admits.
pub spec fn Summary.is_for(self, filter: Filter, accounts: [Account], prices: Prices) -> Bool {
  @adds_up(accounts.filter(account => filter.admits(account.job)), prices)
}

pub spec fn Summary.adds_up(self, accounts: [Account], prices: Prices) -> Bool {
  opaque

  @totals.jobs == accounts.size
    and @totals.seconds == seconds_spent(accounts)
    and (if @hourly is some(cents) {
      is_hourly(accounts, prices, 0, cents)
    } else {
      accounts.is_empty()
    })
    and (if @fee is some(fee) { is_least_fee(accounts, prices, fee) } else { accounts.is_empty() })
    and (if accounts.is_empty() { @hourly is none and @fee is none })
}

fn summarize(accounts: [Account], prices: Prices) -> Summary {
  claim result.adds_up(accounts, prices)

  Summary {
    totals: earnings.tally(accounts, prices),
    hourly: earnings.hourly_cents(accounts, prices),
    fee: earnings.callout_fee(accounts, prices),
  }
}

pub data Band { span: Span, is_selected: Bool, summary: Summary }

// The jobs that a measure's chart is drawn from.
pub fn charted(accounts: [Account], filter: Filter, measure: Measure) -> List<Account> {
  filter.with_span(measure, none).select(accounts)
}

pub fn bands(accounts: [Account], filter: Filter, axis: Axis, prices: Prices) -> List<Band> {
  claim result.size == axis.measure.band_count
  claim every index, band in result {
    band.span.low == index * axis.band_width and band.span.high == (index + 1) * axis.band_width
  }

  // A band shows what the verdict would, if that band alone were brushed.
  claim every band in result {
    band.summary.is_for(filter.with_span(axis.measure, band.span), accounts, prices)
  }

  List.filled_by(axis.measure.band_count, index => {
    span = axis.bands(index, index)
    inside = filter.with_span(axis.measure, span).select(accounts)
    Band {
      span,
      is_selected: filter.span(axis.measure)?.holds(span.high) else true,
      summary: summarize(inside, prices),
    }
  })
}

// How a customer or a kind of work stands.
pub data Standing<T> { who: T, summary: Summary }

pub fn customers(
  all: [Site],
  accounts: [Account],
  filter: Filter,
  prices: Prices,
) -> List<Standing<Site>> {
  claim is_permutation(result.map(it => it.who), all) and is_best_first(result)

  // A customer's row shows what the verdict would, if that customer alone were picked.
  claim every it in result {
    it.summary.is_for(Filter { ..filter, customers: [it.who] }, accounts, prices)
  }

  ranked = Filter { ..filter, customers: [] }.select(accounts)
  standings = all.map(who => {
    Standing { who, summary: summarize(ranked.filter(it => it.job.customer == who), prices) }
  })

  prove standings.map(it => it.who) == all
  prove every it in standings {
    it.summary.is_for(Filter { ..filter, customers: [it.who] }, accounts, prices)
  } by {
    prove it.summary.adds_up(ranked.filter(account => account.job.customer == it.who), prices)
    one_customer(accounts, filter, it.who)
  }

  best_first(standings)
}

pub fn kinds(
  all: [Name],
  accounts: [Account],
  filter: Filter,
  prices: Prices,
) -> List<Standing<Name>> {
  claim is_permutation(result.map(it => it.who), all) and is_best_first(result)
  claim every it in result {
    it.summary.is_for(Filter { ..filter, kinds: [it.who] }, accounts, prices)
  }

  ranked = Filter { ..filter, kinds: [] }.select(accounts)
  standings = all.map(who => {
    Standing { who, summary: summarize(ranked.filter(it => it.job.kind == who), prices) }
  })

  prove standings.map(it => it.who) == all
  prove every it in standings {
    it.summary.is_for(Filter { ..filter, kinds: [it.who] }, accounts, prices)
  } by {
    prove it.summary.adds_up(ranked.filter(account => account.job.kind == it.who), prices)
    one_kind(accounts, filter, it.who)
  }

  best_first(standings)
}

// Those that have no jobs go last, even after those that lose money.
pub spec fn is_best_first<T>(standings: [Standing<T>]) -> Bool {
  every place in 1..standings.size {
    if standings[place].summary.hourly is some(cents) {
      standings[place - 1].summary.hourly is some(above) and above >= cents
    }
  }
}

fn best_first<T: Copy + Owned>(standings: [Standing<T>]) -> List<Standing<T>> {
  claim is_permutation(result, standings) and is_best_first(result)
  claim is_permutation(result.map(it => it.who), standings.map(it => it.who))

  standings.sorted_by(it => (it.summary.hourly is none, -(it.summary.hourly else 0)))
}

// The range of hourly cents that every chart covers. It doesn't follow the filter, so a bar's
// length means the same before and after brushing.
pub data Scale { low: Int, high: Int } where low <= 0 < high

// A job can lose money, and one with a recorded bill can earn more than the torch rate.
pub fn scale_for(accounts: [Account], prices: Prices) -> Scale {
  // No dot is cut off at an end of the scale, and nor is the target's line.
  claim result.high >= prices.target * 100
  claim every account in accounts {
    if earnings.job_hourly_cents(account, prices) returns cents {
      result.low <= cents <= result.high
    }
  }

  rates = accounts.map(account => earnings.job_hourly_cents(account, prices))
  highest_price = max(prices.torch_rate, prices.target) * 100
  Scale { low: min(rates.min() else 0, 0), high: max(rates.max() else 0, highest_price) }
}

// How far along the scale a rate is, from 0 to 100.
pub fn Scale.percent(self, cents: Int) -> F64 { F64(cents - @low) * 100.0 / F64(@high - @low) }

// Where a bar from one rate to another starts, and how long it is, as percentages.
pub fn Scale.bar(self, from: Int, to: Int) -> (F64, F64) {
  start = @percent(min(from, to))
  (start, @percent(max(from, to)) - start)
}
