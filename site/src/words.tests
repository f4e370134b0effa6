// Reads times and sums back, to see that each is written in whole units, and is the nearest.
import ./rules/earnings { CentsPerMile }
import ./rules/ledger { Ticks }

fn number(text: Str) -> Int {
  text.parse_digits(10) else panic("{text} should be a whole number")
}

test "a share's time is written in minutes alone, to the nearest" (ticks: Ticks) {
  whole = number(minutes(ticks).replace(" min", ""))
  expect -30 <= ticks - whole * 60 < 30
}

test "a time is written in hours and minutes, to the nearest, and with neither as 0" (
  seconds: u32,
) {
  (hours, rest) = match time(seconds).words().list() {
    [count, "min"] => (0, number(count))
    [count, "h"] => (number(count), 0)
    [count, "h", more, "min"] if count != "0" and more != "0" => (number(count), number(more))
    else => panic("{time(seconds)} isn't a time")
  }

  expect rest < 60 and -30 <= seconds - (hours * 60 + rest) * 60 < 30
}

test "a share's cost is written to the nearest cent" (ticks: Ticks, price: CentsPerMile) {
  bits = ticks * price
  whole = number(money(bits).replace("$", "").replace(".", ""))
  expect -60 <= bits - whole * 120 < 60
}
