// How money, time, days and limits are written.
import time as dates
import ./rules/calendar { Day, date_of }
import ./rules/county { max_offset }
import ./rules/filter { Measure, Span }
import ./rules/rounding { Unit }
import ./rules/season { Clash, max_bill, max_days_apart, max_minutes }
import ./rules/shares { max_stops }
import ./rules/trip { Charge }

pub fn dollars(amount: Int) -> Text { "${amount.with_commas()}" }

pub fn cents(amount: Int) -> Text {
  sign = if amount < 0 { "−" } else { "" }
  "{sign}{dollars(amount.abs() / 100)}.{(amount.abs() % 100).zero_pad(2)}"
}

// It's rounded down, so that a rate that's just short of the target doesn't seem to meet it. It has
// to fit a chart, so thousands and millions, which are past any target, are cut short.
pub fn whole_dollars(amount: Int) -> Text {
  whole = amount.floor_div(100)
  if whole < 0 { return "−{dollars(-whole)}" }
  if whole < 1000 { return dollars(whole) }
  (tenths, unit) = if whole < 1_000_000 { (whole / 100, "k") } else { (whole / 100_000, "M") }
  if tenths < 100 { "${tenths / 10}.{tenths % 10}{unit}" } else { "${tenths / 10}{unit}" }
}

// A bill or a truck cost, to the nearest cent.
pub fn money(bits: Int) -> Text { cents(Unit.cent.nearest(bits)) }

// It's rounded before it's split into hours, so that it never ends in "60 min".
pub fn time(seconds: Int) -> Text {
  whole = Unit.minute.nearest(seconds)
  if whole < 60 { return "{whole} min" }
  if whole % 60 == 0 { "{whole / 60} h" } else { "{whole / 60} h {whole % 60} min" }
}

// The same without hours, for comparing the shares of one trip.
pub fn minutes(seconds: Int) -> Text { "{Unit.minute.nearest(seconds)} min" }

// What has to be added to some rounded figures to make their total, or none if they make it
// already.
pub fn left_over(unit: Unit, parts: [Int]) -> Text? {
  left = unit.left_over(parts)
  if left == 0 { return none }
  sign = if left < 0 { "−" } else { "+" }
  match unit {
    :minute => "{sign}{time(left.abs() * 60)}"
    :cent => "{sign}{cents(left.abs())}"
  }
}

pub fn date(day: Day, with_year: Bool) -> Text {
  dates.Date { year, month, day: of_month } = date_of(day)
  short = "{dates.month_names[month - 1][..3]} {of_month}"
  if with_year { "{short}, {year}" } else { short }
}

pub fn weekday_and_date(day: Day, with_year: Bool) -> Text {
  weekdays = ["Mon", "Tue", "Wed", "Thu", "Fri", "Sat", "Sun"]
  "{weekdays[day % 7]}, {date(day, with_year)}"
}

// The limits that the help, the form and a refusal all give.
pub const minutes_range = "1 to {max_minutes}"
pub const offset_range = "{-max_offset} to {max_offset}"
pub const largest_bill = cents(max_bill)

// A count in running text, where a small one is a word.
pub fn spelled(count: Int) -> Text {
  small = ["no", "one", "two", "three", "four", "five", "six", "seven", "eight", "nine"]
  if 0 <= count < small.size { small[count] } else { "{count}" }
}

pub fn clash(problem: Clash, with_year: Bool) -> Text {
  match problem {
    :unknown_name =>
      "The jobs have been replaced since you opened this, and don't have these names."
    :day_is_full(day) =>
      "{date(day, with_year)} already has {max_stops} stops, which is all that a day holds."
    :too_far_apart(first, last) => "The stops on {date(first, true)} and {date(last, true)} would be over {max_days_apart} days apart."
  }
}

pub fn stop_name(charge: Charge) -> Text {
  if charge.stop.purpose == :supplies and charge.job.supplies is some(run) {
    return run.supplier.name
  }

  charge.job.customer.name
}

pub fn stop_reason(charge: Charge, with_year: Bool) -> Text {
  job = charge.job
  match charge.stop.purpose {
    :work => "{job.kind}, {time(job.minutes * 60)}"
    :supplies => "Supplies for {job.customer.name}"
    :return_visit => "Unpaid return, for the {date(job.day, with_year)} job"
  }
}

// A day's stops are lettered in driving order.
pub fn letter(index: Int) -> Text { "ABCDE"[index..index + 1] }

pub fn fee(amount: Int) -> Text {
  if amount == 0 { "No fee" } else { "+{dollars(amount)}" }
}

pub fn jobs(count: Int) -> Text { count.with_noun("job", "jobs") }

// A mark on a chart's axis. Sizes are in hours, to the half.
pub fn mark(measure: Measure, value: Int) -> Text {
  if measure == :distance { return "{value}" }
  if value % 60 == 0 { "{value / 60}" } else if value < 60 { "½" } else { "{value / 60}½" }
}

pub fn span(measure: Measure, range: Span) -> Text {
  unit = if measure == :distance { "mi" } else { "h" }
  high = "{mark(measure, range.high)} {unit}"
  if range.low == 0 { "Up to {high}" } else { "Over {mark(measure, range.low)}, up to {high}" }
}

expect cents(123_405) == "$1,234.05"
expect cents(-98) == "−$0.98"
expect whole_dollars(6999) == "$69" and whole_dollars(-98) == "−$1"

expect [99_999, 129_999, 99_999_999, 599_999_940].map(whole_dollars)
  == ["$999", "$1.2k", "$999k", "$5.9M"]

expect time(0) == "0 min" and time(3569) == "59 min" and time(3570) == "1 h" and time(3600) == "1 h"
expect time(3620) == "1 h" and time(3630) == "1 h 1 min" and time(7170) == "2 h"
expect minutes(80) == "1 min" and minutes(3580) == "60 min" and minutes(7200) == "120 min"
expect money(59) == "$0.00" and money(60) == "$0.01" and money(11_999_940) == "$1,000.00"
expect left_over(:minute, [320; 3]) == "+1 min" and left_over(:minute, [30; 120]) == "−1 h"
expect left_over(:cent, [80; 3]) == "−$0.01" and left_over(:cent, [40, 80]) is none
expect weekday_and_date(calendar.workday(21), false) == "Tue, Mar 31"
expect weekday_and_date(calendar.workday(22), false) == "Wed, Apr 1"
expect weekday_and_date(calendar.workday(39), true) == "Fri, Apr 24, 2026"
expect spelled(5) == "five" and spelled(10) == "10"
expect time(5400) == "1 h 30 min"
expect span(:size, Span { low: 30, high: 150 }) == "Over ½, up to 2½ h"
