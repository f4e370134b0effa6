// The season and the prices, which are saved in the browser, and the ledger that follows from them.
import storage
import ./rules/earnings { CentsPerMile, HourlyDollars, Prices }
import ./rules/ledger
import ./rules/sample

const first_seed = 3

live saved_season = storage.slot("season", sample.made_up(first_seed))
live saved_prices = storage.slot("prices", Prices {})

pub live season = @saved_season.value
pub live prices = @saved_prices.value
pub live accounts = ledger.accounts(@season)

// The class that colors an hourly rate by whether it meets the target.
pub fn tone(cents: Int) -> Literal {
  if cents >= @prices.target * 100 { "met" } else { "short" }
}

pub fn set_torch_rate(dollars: HourlyDollars) {
  @saved_prices.change(it => it.torch_rate = dollars)
}

pub fn set_truck_cost(cents: CentsPerMile) { @saved_prices.change(it => it.truck_cost = cents) }
pub fn set_target(dollars: HourlyDollars) { @saved_prices.change(it => it.target = dollars) }
