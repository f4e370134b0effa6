// The four things that the welder's time goes to, with the class that colors each.
import ../rules/earnings { Earnings }
import ../rules/trip { Charge }

pub table TimeUse | label: Str          | tone: Literal {
  torch           | "At the torch"      | "torch"
  travel          | "Driving to jobs"   | "travel"
  supplies        | "Fetching supplies" | "supplies"
  returns         | "Unpaid returns"    | "returns"
}

pub fn TimeUse.seconds_in(self, totals: Earnings) -> Int {
  match self {
    :torch => totals.torch_seconds
    :travel => totals.travel_seconds
    :supplies => totals.supply_seconds
    :returns => totals.return_seconds
  }
}

// The same for one stop.
pub fn TimeUse.seconds_at(self, charge: Charge) -> Int {
  on_site = charge.stop.minutes * 60
  match (self, charge.stop.purpose) {
    (:torch, :work) => on_site
    (:travel, :work) => charge.ticks
    (:supplies, :supplies) | (:returns, :return_visit) => on_site + charge.ticks
    else => 0
  }
}
