// What has been brushed, the jobs that it selects, and the day that's open.
import ./books
import ./rules/breakdown
import ./rules/calendar { Day }
import ./rules/names { Name, Site }
import ./rules/trip
import ./rules/filter as filters { Axis, Filter, Measure, Span }

pub var filter = Filter {}

// The brushes that the charts go back to if a drag is called off.
pub var before_drag = Filter {}

var chosen_day = trip.showcase_day(books.accounts)

// The jobs can move away from the day that was chosen, as when they're replaced in another tab.
pub live day = if books.days.has(@chosen_day) {
  @chosen_day
} else {
  trip.showcase_day(books.accounts)
}

live distances = Measure.distance.axis_for(books.season.jobs)
live sizes = Measure.size.axis_for(books.season.jobs)

pub live accounts = @filter.select(books.accounts)
pub live is_filtered = @filter != Filter {}
pub live scale = breakdown.scale_for(books.accounts, books.prices)

// This runs before the page is drawn, wherever the jobs were changed. Nothing keeps what it lets
// go, so that can't come back.
task let_go {
  restart on books.season.names, @distances, @sizes

  @filter = @filter.among(books.season.names).fitted_to(@distances).fitted_to(@sizes)
  @before_drag = @before_drag.fitted_to(@distances).fitted_to(@sizes)
}

pub fn axis(measure: Measure) -> Axis {
  match measure {
    :distance => @distances
    :size => @sizes
  }
}

// Brushes a chart during a drag, which may yet be called off. Every band is no brush at all.
pub fn try_brush(measure: Measure, span: Span?) {
  @filter = @filter.with_span(measure, span).fitted_to(axis(measure))
}

pub fn brush(measure: Measure, span: Span?) {
  try_brush(measure, span)
  @before_drag = @before_drag.with_span(measure, @filter.span(measure))
}

pub fn leaves_out(customer: Site) -> Bool {
  not @filter.customers.is_empty() and not @filter.customers.has(customer)
}

pub fn toggle_customer(customer: Site) {
  @filter.customers = filters.toggled(@filter.customers, customer)
}

pub fn toggle_kind(kind: Name) { @filter.kinds = filters.toggled(@filter.kinds, kind) }

pub fn open_day(wanted: Day) { @chosen_day = wanted }

pub fn clear() {
  @filter = Filter {}
  @before_drag = Filter {}
}
