// The four things that the welder's time goes to, with the class that colors each.
import ../rules/earnings { Earnings }

pub table TimeUse | label: Str          | tone: Literal {
  torch           | "At the torch"      | "torch"
  travel          | "Driving to jobs"   | "travel"
  supplies        | "Fetching supplies" | "supplies"
  returns         | "Unpaid returns"    | "returns"
}

pub fn TimeUse.seconds_in(self, totals: Earnings) -> Int {
  match self {
    :torch => totals.torch_seconds
    :travel => totals.travel_seconds
    :supplies => totals.supply_seconds
    :returns => totals.return_seconds
  }
}
