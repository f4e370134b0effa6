// What has been brushed, and the jobs that it selects.
import ./books
import ./rules/breakdown
import ./rules/filter as filters { Filter, Measure, Span }

pub var filter = Filter {}

pub live accounts = @filter.select(books.accounts)
pub live is_filtered = @filter != Filter {}
pub live scale = breakdown.scale_for(books.accounts, books.prices)

pub fn brush(measure: Measure, span: Span) { @filter = @filter.with_span(measure, span) }

pub fn clear() { @filter = Filter {} }
