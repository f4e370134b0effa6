// Which jobs are selected. A filter only picks among finished accounts, and never changes one.
import ./county { Customer }
import ./ledger { Account }
import ./season { Job, Kind }

// A measure is charted in bands of equal width. Distance is in miles, and size in minutes.
pub table Measure | band_width: Int | band_count: Int {
  distance        | 4               | 7
  size            | 30              | 8
}

pub fn Measure.of_job(self, job: Job) -> Int {
  match self {
    :distance => job.customer.miles_out()
    :size => job.minutes
  }
}

// The values that are over `low`, up to and including `high`.
pub data Span { low: Int, high: Int } where low <= high

pub fn Span.holds(self, value: Int) -> Bool { @low < value <= @high }

pub fn Measure.whole(self) -> Span { Span { low: 0, high: @band_width * @band_count } }

// The bands from one to another, whichever of them comes first.
pub fn Measure.bands(self, from: Int, to: Int) -> Span {
  claim every value in 1..=@band_width * @band_count {
    result.holds(value) == (min(from, to) <= (value - 1) / @band_width <= max(from, to))
  }

  Span { low: min(from, to) * @band_width, high: (max(from, to) + 1) * @band_width }
}

// With no customers chosen, any customer will do, and likewise for kinds.
pub data Filter {
  distance: Span = Measure.distance.whole(),
  size: Span = Measure.size.whole(),
  customers: List<Customer> = [],
  kinds: List<Kind> = [],
}

pub fn Filter.span(self, measure: Measure) -> Span {
  match measure {
    :distance => @distance
    :size => @size
  }
}

// Brushing one chart leaves the rest of the selection alone.
pub fn Filter.with_span(self, measure: Measure, span: Span) -> Filter {
  claim result.customers == @customers and result.kinds == @kinds
  claim every chart: Measure {
    result.span(chart) == if chart == measure { span } else { @span(chart) }
  }

  match measure {
    :distance => Filter { ..self, distance: span }
    :size => Filter { ..self, size: span }
  }
}

// Chooses the item, or lets it go if it was chosen.
pub fn toggled<T: Equal + Copy + Owned>(chosen: [T], item: T) -> List<T> {
  claim result.has(item) != chosen.has(item)
  claim every other in chosen + result { other == item or result.has(other) == chosen.has(other) }

  if chosen.has(item) { chosen.filter(other => other != item) } else { chosen + [item] }
}

pub fn Filter.admits(self, job: Job) -> Bool {
  // A job is selected just when both charts draw it inside their brushes, and no pick excludes it.
  claim result
    == ((every chart: Measure { @span(chart).low < chart.of_job(job) <= @span(chart).high })
      and (@customers.size == 0 or any who in @customers { who == job.customer })
      and (@kinds.size == 0 or any kind in @kinds { kind == job.kind }))

  @distance.holds(job.customer.miles_out())
    and @size.holds(job.minutes)
    and (@customers.is_empty() or @customers.has(job.customer))
    and (@kinds.is_empty() or @kinds.has(job.kind))
}

pub fn Filter.select(self, accounts: [Account]) -> List<Account> {
  claim every account in accounts {
    result.count_of(account) == if @admits(account.job) { accounts.count_of(account) } else { 0 }
  }

  // A selected job has just the shares that it had in the whole ledger.
  claim every account in result { accounts.has(account) }

  accounts.filter(account => @admits(account.job))
}

// No job is too far away or too large to be counted when nothing has been chosen.
pub proof fn nothing_is_off_the_charts(job: Job) { claim Filter {}.admits(job) }
