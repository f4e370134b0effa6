// The customers, kinds of work and suppliers that a season's jobs are picked from.
import unicode { fold_full }
import ./county { Place, miles_between, shop }

part proofs/names

pub const max_name_length = 40
pub type Name = Text where 1 <= it.char_count() <= max_name_length and unicode.trim(it) == it

// A customer or a supplier. Several may share an address.
pub data Site { name: Name, place: Place }

pub fn Site.miles_out(self) -> Int { miles_between(shop, @place) }

// What a name is used for, and how many such names there may be.
pub table Role | most: Int {
  customer     | 60
  kind         | 12
  supplier     | 12
}

// Names that differ only in case are one, so no two here do.
fn are_allowed(role: Role, names: [Name]) -> Bool {
  names.size <= role.most and every later in 0..names.size {
    every earlier in 0..later { fold_full(names[earlier]) != fold_full(names[later]) }
  }
}

pub type Names {
  pub readonly customers: List<Site> = [],
  pub readonly kinds: List<Name> = [],
  pub readonly suppliers: List<Site> = [],
}
  claim are_allowed(:customer, @customers.map(it => it.name))
  claim are_allowed(:kind, @kinds)
  claim are_allowed(:supplier, @suppliers.map(it => it.name))

pub fn Names.empty() -> Names { Names {} }

pub fn Names.listing(customers: [Site], kinds: [Name], suppliers: [Site]) -> Names? {
  is_allowed = are_allowed(:customer, customers.map(it => it.name))
    and are_allowed(:kind, kinds)
    and are_allowed(:supplier, suppliers.map(it => it.name))
  if is_allowed { Names { customers, kinds, suppliers } } else { none }
}

// `second_address` has the customer or the supplier as it was first met.
pub type Misfit = too_many(Role) | second_address(Role, Site)

pub spec fn is_same_name(a: Name, b: Name) -> Bool { fold_full(a) == fold_full(b) }

pub spec fn Site.is_spelling_of(self, other: Site) -> Bool {
  is_same_name(@name, other.name) and @place == other.place
}

pub spec fn Names.is_within(self, all: Names) -> Bool {
  (every it in @customers { all.customers.has(it) })
    and (every it in @kinds { all.kinds.has(it) })
    and every it in @suppliers { all.suppliers.has(it) }
}

// Each of these adds a name that's new, and returns it as it was first spelled. Names that all come
// from one season are never refused or respelled.
pub fn Names.learn_kind(edit self, kind: Name) -> Name {
  claim every all: Names {
    if (old self).is_within(all) and all.kinds.has(kind) {
      succeeds and result == kind and @is_within(all)
    }
  }

  prove every all: Names {
    if @is_within(all) and all.kinds.has(kind) { is_welcome(:kind, @kinds, kind) }
  } by {
    if @is_within(all) and all.kinds.has(kind) { welcomed(:kind, @kinds, all.kinds, kind) }
  }

  key = fold_full(kind)
  if @kinds.first_where(it => fold_full(it) == key) is some(first) { return first }
  if @kinds.size == Role.kind.most { fail Misfit.too_many(:kind) }
  @kinds.push(kind)
  kind
}

pub fn Names.learn_customer(edit self, customer: Site) -> Site {
  claim every all: Names {
    if (old self).is_within(all) and all.customers.has(customer) {
      succeeds and result == customer and @is_within(all)
    }
  }

  prove every all: Names {
    if @is_within(all) and all.customers.has(customer) {
      is_site_welcome(:customer, @customers, customer)
    }
  } by {
    if @is_within(all) and all.customers.has(customer) {
      site_welcomed(:customer, @customers, all.customers, customer)
    }
  }

  if first_met(:customer, @customers, customer) is some(first) { return first }
  @customers.push(customer)
  customer
}

pub fn Names.learn_supplier(edit self, supplier: Site) -> Site {
  claim every all: Names {
    if (old self).is_within(all) and all.suppliers.has(supplier) {
      succeeds and result == supplier and @is_within(all)
    }
  }

  prove every all: Names {
    if @is_within(all) and all.suppliers.has(supplier) {
      is_site_welcome(:supplier, @suppliers, supplier)
    }
  } by {
    if @is_within(all) and all.suppliers.has(supplier) {
      site_welcomed(:supplier, @suppliers, all.suppliers, supplier)
    }
  }

  if first_met(:supplier, @suppliers, supplier) is some(first) { return first }
  @suppliers.push(supplier)
  supplier
}

// It's none if the site is new, and there's room for it.
fn first_met(role: Role, known: [Site], site: Site) -> Site? {
  key = fold_full(site.name)
  found = known.first_where(it => fold_full(it.name) == key)
  if found is some(first) and first.place != site.place { fail Misfit.second_address(role, first) }
  if found is none and known.size == role.most { fail Misfit.too_many(role) }
  found
}
