// What has been brushed, the jobs that it selects, and the day that's open.
import ./books
import ./rules/breakdown
import ./rules/calendar { Day }
import ./rules/county { Customer }
import ./rules/season { Kind }
import ./rules/trip
import ./rules/filter as filters { Filter, Measure, Span }

pub var filter = Filter {}
var chosen_day = trip.showcase_day(books.accounts)

// The jobs can move away from the day that was chosen, as when they're replaced in another tab.
pub live day = if books.days.has(@chosen_day) {
  @chosen_day
} else {
  trip.showcase_day(books.accounts)
}

pub live accounts = @filter.select(books.accounts)
pub live is_filtered = @filter != Filter {}
pub live scale = breakdown.scale_for(books.accounts, books.prices)

pub fn brush(measure: Measure, span: Span) { @filter = @filter.with_span(measure, span) }

pub fn toggle_customer(customer: Customer) {
  @filter.customers = filters.toggled(@filter.customers, customer)
}

pub fn toggle_kind(kind: Kind) { @filter.kinds = filters.toggled(@filter.kinds, kind) }

pub fn open_day(chosen: Day) { @chosen_day = chosen }

pub fn clear() { @filter = Filter {} }
