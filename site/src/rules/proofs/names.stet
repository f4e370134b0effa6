part of names

// `all` could be a season's list for this role, and has each of the items.
spec fn are_among<T: Exact>(role: Role, items: [T], all: [T], name_of: fn(T) -> Name) -> Bool {
  are_allowed(role, all.map(name_of)) and every it in items { all.has(it) }
}

// It's known by just this spelling, or else it's new and there's room for it.
spec fn is_welcome<T: Exact>(role: Role, known: [T], item: T, name_of: fn(T) -> Name) -> Bool {
  (every it in known { it == item or not is_same_name(name_of(it), name_of(item)) })
    and (known.has(item) or known.size < role.most)
}

proof fn welcomed<T: Exact>(role: Role, known: [T], all: [T], item: T, name_of: fn(T) -> Name) {
  require are_allowed(role, known.map(name_of)), are_among(role, known + [item], all, name_of)
  claim is_welcome(role, known, item, name_of)

  if not known.has(item) { pigeonhole(known + [item], it => it, all) }
}
