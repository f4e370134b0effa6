// Reads what he types, in a file's cells and in the form alike. Nothing is rounded or guessed at.
import ./county { Offset }
import ./names { Name }
import ./season { Bill, Minutes }

pub fn read_name(text: Str) -> Name? { Name.of(text) }
pub fn read_offset(text: Str) -> Offset? { Offset.of(try text.to_int()) }
pub fn read_minutes(text: Str) -> Minutes? { Minutes.of(try text.trim().to_int()) }

// Reads a sum such as $1,250.50. Commas have to mark thousands, since 250,50 may be meant as
// 250.50.
pub fn read_bill(text: Str) -> Bill? {
  amount = text.trim()
  (whole, fraction) = (amount.strip_prefix("$") else amount).trim().cut('.')
  dollars = if whole.is_empty() and fraction is not none { 0 } else { try read_dollars(whole) }
  places = fraction else "00"
  if not 1 <= places.size <= 2 { return none }
  Bill.of(
    try (try dollars.checked_mul(100)).checked_add(try places.pad_end(2, '0').parse_digits(10))
  )
}

fn read_dollars(text: Str) -> Int? {
  dollars = try text.replace(",", "").parse_digits(10)
  if text.has(',') and text != dollars.with_commas() { none } else { dollars }
}

// A job that has no recorded bill has a blank.
pub fn bill_text(bill: Bill?) -> Text {
  cents = bill else return ""
  "{cents / 100}.{(cents % 100).zero_pad(2)}"
}

expect read_minutes("1") == 1 and read_minutes(" 720 ") == 720
expect read_minutes(each("", "0", "721", "-5", "7.5", "1h", "1e2")) is none

test read_bill {
  "0"            => 0
  "90"           => 9000
  "250.5"        => 25_050
  "$250.05"      => 25_005
  " $ 1,250.00 " => 125_000
  ".75"          => 75
  "$99,999.99"   => 9_999_999
}

expect read_bill(each("", "$", ".", "100000", "-1", "$-1", "(5)", "1.005", "1.-5", "1.5.0")) is none

expect read_bill(each("250,50", "1,2,3", ",100", "1e3", "$$5", "5$", "92233720368547758.99"))
  is none

test "a bill reads back as it was written" (bill: Bill) {
  expect read_bill(bill_text(bill)) == bill
}
