part of names

// It's known by just this spelling, or else it's new and there's room for it.
spec fn is_welcome(role: Role, known: [Name], name: Name) -> Bool {
  (every it in known { it == name or not is_same_name(it, name) })
    and (known.has(name) or known.size < role.most)
}

spec fn is_site_welcome(role: Role, known: [Site], site: Site) -> Bool {
  (every it in known { it == site or not is_same_name(it.name, site.name) })
    and (known.has(site) or known.size < role.most)
}

proof fn welcomed(role: Role, known: [Name], all: [Name], name: Name) {
  require are_allowed(role, known), are_allowed(role, all)
  require all.has(name), every it in known { all.has(it) }
  claim is_welcome(role, known, name)

  if not known.has(name) { pigeonhole(known + [name], it => it, all) }
}

proof fn site_welcomed(role: Role, known: [Site], all: [Site], site: Site) {
  require are_allowed(role, known.map(it => it.name)), are_allowed(role, all.map(it => it.name))
  require all.has(site), every it in known { all.has(it) }
  claim is_site_welcome(role, known, site)

  if not known.has(site) { pigeonhole(known + [site], it => it, all) }
}
