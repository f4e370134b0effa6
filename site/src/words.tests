// The day's table adds up as it's shown only if writing a share down loses nothing.
import ./rules/ledger { Ticks }
import ./rules/earnings { CentsPerMile }

fn numbers_in(text: Str) -> List<Int> {
  text
    .replace("/", " ")
    .replace(",", "")
    .replace(".", "")
    .replace("$", "")
    .words()
    .list()
    .filter_map(word => word.to_int())
}

test "a share's time can be read back to the second" (ticks: Ticks) {
  numbers = numbers_in(minutes(ticks))
  expect numbers[0] * 60 + (numbers.get(1) else 0) == ticks
}

test "a share's cost can be read back to the last part of a cent" (
  ticks: Ticks,
  price: CentsPerMile,
) {
  bits = ticks * price
  whole = numbers_in(cents(bits / bits_per_cent))[0]
  [above, below] =
    numbers_in(part_of_a_cent(bits) else "0/1") else panic("a fraction has two parts")
  expect (whole * below + above) * bits_per_cent == bits * below and above < below
}
