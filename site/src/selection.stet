// What has been brushed, and the jobs that it selects.
import ./books
import ./rules/breakdown
import ./rules/county { Customer }
import ./rules/season { Kind }
import ./rules/filter as filters { Filter, Measure, Span }

pub var filter = Filter {}

pub live accounts = @filter.select(books.accounts)
pub live is_filtered = @filter != Filter {}
pub live scale = breakdown.scale_for(books.accounts, books.prices)

pub fn brush(measure: Measure, span: Span) { @filter = @filter.with_span(measure, span) }

pub fn toggle_customer(customer: Customer) {
  @filter.customers = filters.toggled(@filter.customers, customer)
}

pub fn toggle_kind(kind: Kind) { @filter.kinds = filters.toggled(@filter.kinds, kind) }

pub fn clear() { @filter = Filter {} }
