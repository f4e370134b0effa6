// How money and time are written.
import ./rules/earnings { bits_per_cent }
import ./rules/filter { Measure, Span }

pub fn dollars(amount: Int) -> Text { "${amount.with_commas()}" }

pub fn cents(amount: Int) -> Text {
  sign = if amount < 0 { "−" } else { "" }
  "{sign}{dollars(amount.abs() / 100)}.{(amount.abs() % 100).zero_pad(2)}"
}

// It's rounded down, so that a rate that's just short of the target doesn't seem to meet it.
pub fn whole_dollars(amount: Int) -> Text {
  whole = amount.floor_div(100)
  if whole < 0 { "−{dollars(-whole)}" } else { dollars(whole) }
}

// To the nearest cent.
pub fn money(bits: Int) -> Text { cents((bits + bits_per_cent / 2).floor_div(bits_per_cent)) }

// To the nearest minute.
pub fn time(seconds: Int) -> Text {
  minutes = (seconds + 30) / 60
  if minutes < 60 { return "{minutes} min" }
  if minutes % 60 == 0 { "{minutes / 60} h" } else { "{minutes / 60} h {minutes % 60} min" }
}

pub fn fee(amount: Int) -> Text {
  if amount == 0 { "No fee" } else { "+{dollars(amount)}" }
}

pub fn jobs(count: Int) -> Text { count.with_noun("job", "jobs") }

// A mark on a chart's axis. Sizes are in hours, to the half.
pub fn mark(measure: Measure, value: Int) -> Text {
  if measure == :distance { return "{value}" }
  if value % 60 == 0 { "{value / 60}" } else if value < 60 { "½" } else { "{value / 60}½" }
}

pub fn span(measure: Measure, range: Span) -> Text {
  unit = if measure == :distance { "mi" } else { "h" }
  high = "{mark(measure, range.high)} {unit}"
  if range.low == 0 { "Up to {high}" } else { "Over {mark(measure, range.low)}, up to {high}" }
}

expect cents(123_405) == "$1,234.05"
expect cents(-98) == "−$0.98"
expect whole_dollars(6999) == "$69" and whole_dollars(-98) == "−$1"
expect money(59) == "$0.00" and money(60) == "$0.01"
expect time(0) == "0 min" and time(3569) == "59 min" and time(3570) == "1 h"
expect time(5400) == "1 h 30 min"
expect span(:size, Span { low: 30, high: 150 }) == "Over ½, up to 2½ h"
