// How money and time are written.
import ./rules/earnings { bits_per_cent }

pub fn dollars(amount: Int) -> Text { "${amount.with_commas()}" }

pub fn cents(amount: Int) -> Text {
  sign = if amount < 0 { "−" } else { "" }
  "{sign}{dollars(amount.abs() / 100)}.{(amount.abs() % 100).zero_pad(2)}"
}

// To the nearest cent.
pub fn money(bits: Int) -> Text { cents((bits + bits_per_cent / 2).floor_div(bits_per_cent)) }

// To the nearest minute.
pub fn time(seconds: Int) -> Text {
  minutes = (seconds + 30) / 60
  if minutes < 60 { return "{minutes} min" }
  if minutes % 60 == 0 { "{minutes / 60} h" } else { "{minutes / 60} h {minutes % 60} min" }
}

pub fn jobs(count: Int) -> Text { count.with_noun("job", "jobs") }

expect cents(123_405) == "$1,234.05"
expect cents(-98) == "−$0.98"
expect money(59) == "$0.00" and money(60) == "$0.01"
expect time(0) == "0 min" and time(3569) == "59 min" and time(3570) == "1 h"
expect time(5400) == "1 h 30 min"
