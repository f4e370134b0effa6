// Everyone in the made-up weeks, and the kinds of work in them. Seasons that were saved before he
// could load his own jobs refer to these too, so changing a row would change their figures.
import ./county { Offset, Place }
import ./names as naming { Name, Names, Site }
import ./season { Minutes, Supplies }

pub table Customer | label: Str         | east: Offset | north: Offset {
  diner            | "Main St Diner"    | 1            | 3
  brewery          | "Alder Brewing"    | -4           | -3
  roads            | "County Roads"     | 6            | -1
  school           | "St. Anne School"  | -5           | 6
  stables          | "Willow Stables"   | -13          | 1
  haulage          | "Ridge Haulage"    | 9            | -6
  dairy            | "Hollis Dairy"     | 12           | 6
  grain            | "Prairie Grain"    | 18           | 3
  quarry           | "Kessler Quarry"   | -15          | -8
  salvage          | "Dunn Salvage"     | 16           | -9
  farm             | "Bergstrom Farm"   | 17           | 9
  marina           | "Loon Lake Marina" | -17          | 10
}

pub fn Customer.place(self) -> Place { Place { east: @east, north: @north } }

pub table Kind | label: Str {
  gates        | "Gates and rails"
  machinery    | "Farm machinery"
  trailers     | "Trailers"
  heavy        | "Heavy equipment"
  stainless    | "Stainless"
  aluminum     | "Aluminum"
}

pub table Supplier | label: Str   | east: Offset | north: Offset | counter_minutes: Minutes {
  steel            | "Steel yard" | 1            | -10           | 35
  gas              | "Gas depot"  | 4            | 9             | 20
}

pub fn Supplier.place(self) -> Place { Place { east: @east, north: @north } }

pub const customers = Customer.all.map(it => Site { name: it.label, place: it.place() })
pub const kinds: List<Name> = Kind.all.map(it => it.label)
pub const suppliers = Supplier.all.map(it => Site { name: it.label, place: it.place() })

pub fn names() -> Names {
  Names.listing(customers, kinds, suppliers) else panic("no two are alike")
}

// These give each as a job has it.
pub fn site_of(customer: Customer) -> Site { customers[Int(customer)] }
pub fn name_of(kind: Kind) -> Name { kinds[Int(kind)] }

pub fn run_to(supplier: Supplier) -> Supplies {
  Supplies { supplier: suppliers[Int(supplier)], minutes: supplier.counter_minutes }
}

expect site_of(:marina).miles_out() == 27
expect county.miles_between(site_of(:dairy).place, run_to(:steel).supplier.place) == 27
