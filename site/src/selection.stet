// What has been brushed, the jobs that it selects, and the day that's open.
import ./books
import ./rules/breakdown
import ./rules/calendar { Day }
import ./rules/names { Name, Site }
import ./rules/trip
import ./rules/filter as filters { Axis, Filter, Measure, Span }

var chosen = Filter {}
var chosen_day = trip.showcase_day(books.accounts)

// The jobs can move away from the day that was chosen, as when they're replaced in another tab.
pub live day = if books.days.has(@chosen_day) {
  @chosen_day
} else {
  trip.showcase_day(books.accounts)
}

live distances = Measure.distance.axis_for(books.season.jobs)
live sizes = Measure.size.axis_for(books.season.jobs)

pub live filter = @chosen.among(books.season.names).fitted_to(@distances).fitted_to(@sizes)
pub live accounts = @filter.select(books.accounts)
pub live is_filtered = @filter != Filter {}
pub live scale = breakdown.scale_for(books.accounts, books.prices)

pub fn axis(measure: Measure) -> Axis {
  match measure {
    :distance => @distances
    :size => @sizes
  }
}

pub fn brush(measure: Measure, span: Span?) { @chosen = @filter.with_span(measure, span) }

pub fn leaves_out(customer: Site) -> Bool {
  not @filter.customers.is_empty() and not @filter.customers.has(customer)
}

pub fn toggle_customer(customer: Site) {
  @chosen = Filter { ..@filter, customers: filters.toggled(@filter.customers, customer) }
}

pub fn toggle_kind(kind: Name) {
  @chosen = Filter { ..@filter, kinds: filters.toggled(@filter.kinds, kind) }
}

pub fn open_day(wanted: Day) { @chosen_day = wanted }

pub fn clear() { @chosen = Filter {} }
