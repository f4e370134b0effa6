// Which jobs are selected. A filter only picks among finished accounts, and never changes one.
import ./ledger { Account }
import ./names as naming { Name, Names, Site }
import ./season { Job, max_minutes }

// A measure is charted in bands of equal width, which widen a step at a time to reach every job.
// Distance is in miles, and size in minutes.
pub table Measure | band_count: Int | least_width: Int | step: Int {
  distance        | 7               | 4                | 1
  size            | 8               | 30               | 30
}

pub fn Measure.of_job(self, job: Job) -> Int {
  match self {
    :distance => job.customer.miles_out()
    :size => job.minutes
  }
}

// The values that are over `low`, up to and including `high`. One that starts at 0 includes that
// too, so work at the shop is in the first band.
pub data Span { low: Int, high: Int } where low <= high

pub fn Span.holds(self, value: Int) -> Bool { (@low == 0 or @low < value) and value <= @high }

pub data Axis { measure: Measure, band_width: Int } where 1 <= band_width <= max_minutes

pub fn Measure.axis_for(self, jobs: [Job]) -> Axis {
  claim result.measure == self

  // No job is too far away or too large to be on the chart.
  claim every job in jobs { result.whole().holds(@of_job(job)) }

  most = jobs.map(job => @of_job(job)).max() else 0
  Axis { measure: self, band_width: max(most.ceil_div(@band_count * @step) * @step, @least_width) }
}

pub fn Axis.whole(self) -> Span { Span { low: 0, high: @band_width * @measure.band_count } }

// The bands from one to another, whichever of them comes first.
pub fn Axis.bands(self, from: Int, to: Int) -> Span {
  require from >= 0, to >= 0
  claim every value in 0..=@band_width * @measure.band_count {
    result.holds(value) == (min(from, to) <= max(value - 1, 0) / @band_width <= max(from, to))
  }

  Span { low: min(from, to) * @band_width, high: (max(from, to) + 1) * @band_width }
}

// A brush covers whole bands, and leaves at least one out.
pub fn Axis.is_brush(self, span: Span) -> Bool {
  span.low % @band_width == 0
    and span.high % @band_width == 0
    and span.high <= @whole().high
    and span != @whole()
}

// With no customers chosen, any customer will do, and likewise for kinds and the two brushes.
pub data Filter {
  distance: Span? = none,
  size: Span? = none,
  customers: List<Site> = [],
  kinds: List<Name> = [],
}

pub fn Filter.span(self, measure: Measure) -> Span? {
  match measure {
    :distance => @distance
    :size => @size
  }
}

// Brushing one chart leaves the rest of the selection alone.
pub fn Filter.with_span(self, measure: Measure, span: Span?) -> Filter {
  claim result.customers == @customers and result.kinds == @kinds
  claim every chart: Measure {
    result.span(chart) == if chart == measure { span } else { @span(chart) }
  }

  match measure {
    :distance => Filter { ..self, distance: span }
    :size => Filter { ..self, size: span }
  }
}

// Lets go of a brush that this axis can't show, as when a longer job has widened the bands.
pub fn Filter.fitted_to(self, axis: Axis) -> Filter {
  claim result == self or result == @with_span(axis.measure, none)

  // Whole bands stay brushed, unless they're all the bands that there are.
  claim every from in 0..axis.measure.band_count {
    every to in from..axis.measure.band_count {
      if @span(axis.measure) == axis.bands(from, to) {
        (result == self) == (to - from + 1 < axis.measure.band_count)
      }
    }
  }

  // Letting go never leaves out a job that was selected.
  claim every job: Job {
    if @admits(job) { result.admits(job) }
  }

  span = @span(axis.measure) else return self
  if axis.is_brush(span) { self } else { @with_span(axis.measure, none) }
}

// Lets go of any picks that aren't among these names.
pub fn Filter.among(self, names: Names) -> Filter {
  claim result.distance == @distance and result.size == @size
  claim every who: Site {
    result.customers.has(who) == (@customers.has(who) and names.customers.has(who))
  }

  claim every kind: Name {
    result.kinds.has(kind) == (@kinds.has(kind) and names.kinds.has(kind))
  }

  // Letting go never leaves out a job that was selected.
  claim every job: Job {
    if job.is_named_in(names) and @admits(job) { result.admits(job) }
  }

  Filter {
    ..self,
    customers: @customers.filter(it => names.customers.has(it)),
    kinds: @kinds.filter(it => names.kinds.has(it)),
  }
}

// Chooses the item, or lets it go if it was chosen.
pub fn toggled<T: Equal + Copy + Owned>(chosen: [T], item: T) -> List<T> {
  claim result.has(item) != chosen.has(item)
  claim every other in chosen + result { other == item or result.has(other) == chosen.has(other) }

  if chosen.has(item) { chosen.filter(other => other != item) } else { chosen + [item] }
}

pub fn Filter.admits(self, job: Job) -> Bool {
  // A job is selected just when both charts draw it inside their brushes, and no pick excludes it.
  claim result
    == ((every chart: Measure {
      if @span(chart) is some(span) {
        (span.low == 0 or span.low < chart.of_job(job)) and chart.of_job(job) <= span.high
      }
    })
      and (@customers.size == 0 or any who in @customers { who == job.customer })
      and (@kinds.size == 0 or any kind in @kinds { kind == job.kind }))

  (@distance?.holds(job.customer.miles_out()) else true)
    and (@size?.holds(job.minutes) else true)
    and (@customers.is_empty() or @customers.has(job.customer))
    and (@kinds.is_empty() or @kinds.has(job.kind))
}

pub fn Filter.select(self, accounts: [Account]) -> List<Account> {
  claim every account in accounts {
    result.count_of(account) == if @admits(account.job) { accounts.count_of(account) } else { 0 }
  }

  // A selected job has just the shares that it had in the whole ledger.
  claim every account in result { accounts.has(account) }

  accounts.filter(account => @admits(account.job))
}

// No job is too far away or too large to be counted when nothing has been chosen.
pub proof fn nothing_is_off_the_charts(job: Job) { claim Filter {}.admits(job) }
