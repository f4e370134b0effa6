// The customers, kinds of work and suppliers that a season's jobs are picked from.
import unicode { fold_full }
import ./county { Place, miles_between, shop }

pub const max_name_length = 40
pub type Name = Text where 1 <= it.char_count() <= max_name_length and unicode.trim(it) == it

// A customer or a supplier. Several may share an address.
pub data Site { name: Name, place: Place }

pub fn Site.miles_out(self) -> Int { miles_between(shop, @place) }

// What a name is used for, and how many such names there may be.
pub table Role | most: Int {
  customer     | 60
  kind         | 12
  supplier     | 12
}

// Names that differ only in case are one, so no two here do.
fn are_allowed(role: Role, names: [Name]) -> Bool {
  names.size <= role.most and every later in 0..names.size {
    every earlier in 0..later { fold_full(names[earlier]) != fold_full(names[later]) }
  }
}

pub data Names { customers: List<Site> = [], kinds: List<Name> = [], suppliers: List<Site> = [] }
  where are_allowed(:customer, customers.map(it => it.name))
    and are_allowed(:kind, kinds)
    and are_allowed(:supplier, suppliers.map(it => it.name))
