// Rounds times to whole minutes and sums to whole cents. That's only for writing them down, and no
// rate or fee is worked out from a rounded figure.
import ./calendar { Day }
import ./earnings { Prices, bits_per_cent }
import ./ledger
import ./season { Season }
import ./trip

// A minute's size is in seconds, and a cent's is in bits.
pub table Unit | size: Int {
  minute       | 60
  cent         | bits_per_cent
}

// The nearest whole number of minutes or cents, with a half going up.
pub fn Unit.nearest(self, amount: Int) -> Int {
  claim if self == :minute { result * 60 - 30 <= amount < result * 60 + 30 }
  claim if self == :cent {
    -bits_per_cent <= 2 * (amount - result * bits_per_cent) < bits_per_cent
  }

  (amount + @size / 2).floor_div(@size)
}

// The minutes or cents to add to some rounded parts, so that they make their rounded total. It's
// shown by itself, since putting it on one of the parts would make equal shares unequal.
pub fn Unit.left_over(self, parts: [Int]) -> Int {
  claim parts.sum(part => @nearest(part)) + result == @nearest(parts.sum())

  // It's never more than half a unit for each part, so it can't hide a share that's gone missing.
  claim 2 * result.abs() <= parts.size

  @nearest(parts.sum()) - parts.sum(part => @nearest(part))
}

// The parts, once they're rounded, and what's left over make this total.
pub spec fn come_to(unit: Unit, parts: [Int], total: Int) -> Bool {
  if unit.left_over(parts) returns left { parts.sum(part => unit.nearest(part)) + left == total }
}

// A day's rounded shares, with what's left over, come to exactly its minutes, at two to the mile.
pub proof fn rounded_times_add_up(season: Season, day: Day) {
  claim if trip.trip_on(ledger.accounts(season), day) returns driven {
    come_to(:minute, driven.charges.map(charge => charge.ticks), driven.miles * 2)
  }
}

// Their rounded costs come to exactly its cost in the same way. They're what `cost_of` claims to
// give, and are passed in since a list that the claim worked out itself might not fit in Ints.
pub proof fn rounded_costs_add_up(season: Season, day: Day, prices: Prices, costs: List<Int>) {
  claim if trip.trip_on(ledger.accounts(season), day) returns driven {
    if costs == driven.charges.map(charge => charge.ticks * prices.truck_cost) {
      come_to(:cent, costs, driven.miles * prices.truck_cost)
    }
  }
}
