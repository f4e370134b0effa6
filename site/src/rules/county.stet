// The made-up county that the welder works in. Its roads run along the mile lines of the survey
// grid, as they do across much of the Midwest, so every distance is a whole number of miles.

pub type Offset = Int where -30 <= it <= 30

// An address, in miles from the welder's shop.
pub data Place { east: Offset, north: Offset }

pub const shop = Place { east: 0, north: 0 }

pub fn miles_between(a: Place, b: Place) -> Int {
  (a.east - b.east).abs() + (a.north - b.north).abs()
}

pub table Customer | label: Str         | east: Offset | north: Offset {
  diner            | "Main St Diner"    | 1            | 3
  brewery          | "Alder Brewing"    | -4           | -3
  roads            | "County Roads"     | 6            | -1
  school           | "St. Anne School"  | -5           | 6
  stables          | "Willow Stables"   | -13          | 1
  haulage          | "Ridge Haulage"    | 9            | -6
  dairy            | "Hollis Dairy"     | 12           | 6
  grain            | "Prairie Grain"    | 18           | 3
  quarry           | "Kessler Quarry"   | -15          | -8
  salvage          | "Dunn Salvage"     | 16           | -9
  farm             | "Bergstrom Farm"   | 17           | 9
  marina           | "Loon Lake Marina" | -17          | 10
}

pub fn Customer.place(self) -> Place { Place { east: @east, north: @north } }

pub fn Customer.miles_out(self) -> Int { miles_between(shop, @place()) }

pub table Supplier | label: Str   | east: Offset | north: Offset | counter_minutes: Int {
  steel            | "Steel yard" | 1            | -10           | 35
  gas              | "Gas depot"  | 4            | 9             | 20
}

pub fn Supplier.place(self) -> Place { Place { east: @east, north: @north } }

expect Customer.marina.miles_out() == 27
expect miles_between(Customer.dairy.place(), Supplier.steel.place()) == 27
