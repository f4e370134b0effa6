import ./earnings { Prices }
import ./ledger

test "a seed always gives the same season, and another seed a different one" {
  expect made_up(1) == made_up(1)
  expect made_up(1) != made_up(2)
}

test "he spends about half of a made-up season away from the torch" {
  totals = earnings.tally(ledger.accounts(made_up(each(1..=20))), Prices {})
  expect 40 <= totals.torch_seconds * 100 / totals.seconds <= 60
}
