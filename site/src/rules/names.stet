// The customers, kinds of work and suppliers that a season's jobs are picked from.
import unicode { fold_full }
import ./county { Place, miles_between, shop }

part proofs/names

pub const max_name_length = 40
pub type Name = Text where 1 <= it.char_count() <= max_name_length and unicode.trim(it) == it

// A customer or a supplier. Several may share an address.
pub data Site { name: Name, place: Place }

pub fn Site.miles_out(self) -> Int { miles_between(shop, @place) }

// What a name is used for, and how many such names there may be.
pub table Role | most: Int {
  customer     | 60
  kind         | 12
  supplier     | 12
}

// Names that differ only in case are one, so no two here do.
fn are_allowed(role: Role, names: [Name]) -> Bool {
  names.size <= role.most and every later in 0..names.size {
    every earlier in 0..later { fold_full(names[earlier]) != fold_full(names[later]) }
  }
}

pub type Names {
  pub readonly customers: List<Site> = [],
  pub readonly kinds: List<Name> = [],
  pub readonly suppliers: List<Site> = [],
}
  claim are_allowed(:customer, @customers.map(it => it.name))
  claim are_allowed(:kind, @kinds)
  claim are_allowed(:supplier, @suppliers.map(it => it.name))

pub fn Names.empty() -> Names { Names {} }

pub fn Names.listing(customers: [Site], kinds: [Name], suppliers: [Site]) -> Names? {
  is_allowed = are_allowed(:customer, customers.map(it => it.name))
    and are_allowed(:kind, kinds)
    and are_allowed(:supplier, suppliers.map(it => it.name))
  if is_allowed { Names { customers, kinds, suppliers } } else { none }
}

// `second_address` has the customer or the supplier as it was first met.
pub type Misfit = too_many(Role) | second_address(Role, Site)

pub spec fn is_same_name(a: Name, b: Name) -> Bool { fold_full(a) == fold_full(b) }

pub spec fn Site.is_spelling_of(self, other: Site) -> Bool {
  is_same_name(@name, other.name) and @place == other.place
}

pub spec fn Names.is_within(self, all: Names) -> Bool {
  (every it in @customers { all.customers.has(it) })
    and (every it in @kinds { all.kinds.has(it) })
    and every it in @suppliers { all.suppliers.has(it) }
}

// Each of these adds a name that's new, and returns it as it was first spelled.
pub fn Names.learn_kind(edit self, kind: Name) -> Name { learn(:kind, edit @kinds, kind, it => it) }

pub fn Names.learn_customer(edit self, customer: Site) -> Site {
  learn_site(:customer, edit @customers, customer)
}

pub fn Names.learn_supplier(edit self, supplier: Site) -> Site {
  learn_site(:supplier, edit @suppliers, supplier)
}

fn learn_site(role: Role, edit known: List<Site>, site: Site) -> Site {
  proved require are_allowed(role, known.map(it => it.name))

  first = learn(role, edit known, site, it => it.name)
  if first.place != site.place { fail Misfit.second_address(role, first) }
  first
}

// Returns the item that was first met with this one's name, and adds this one if there's none.
fn learn<T: Equal + Copy + Owned>(
  role: Role,
  edit known: List<T>,
  item: T,
  name_of: fn(T) -> Name,
) -> T {
  proved require are_allowed(role, known.map(name_of))
  claim are_allowed(role, known.map(name_of))

  // Names that all come from one season are never refused or respelled.
  claim every all: List<T> {
    if are_among(role, old known + [item], all, name_of) {
      succeeds and result == item and are_among(role, known, all, name_of)
    }
  }

  prove every all: List<T> {
    if are_among(role, known + [item], all, name_of) { is_welcome(role, known, item, name_of) }
  } by {
    if are_among(role, known + [item], all, name_of) { welcomed(role, known, all, item, name_of) }
  }

  key = fold_full(name_of(item))
  if known.first_where(it => fold_full(name_of(it)) == key) is some(first) { return first }
  if known.size == role.most { fail Misfit.too_many(role) }
  known.push(item)
  item
}
