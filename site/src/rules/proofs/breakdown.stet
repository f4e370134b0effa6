part of breakdown

// Selecting for everyone and then keeping one is the same as selecting for that one.
proof fn one_customer(accounts: [Account], filter: Filter, who: Site) {
  decreases accounts.size

  spec ranked = accounts.filter(it => Filter { ..filter, customers: [] }.admits(it.job))
  claim ranked.filter(it => it.job.customer == who)
    == accounts.filter(it => Filter { ..filter, customers: [who] }.admits(it.job))

  if accounts.size > 0 { one_customer(accounts[..accounts.size - 1], filter, who) }
}

proof fn one_kind(accounts: [Account], filter: Filter, who: Name) {
  decreases accounts.size

  spec ranked = accounts.filter(it => Filter { ..filter, kinds: [] }.admits(it.job))
  claim ranked.filter(it => it.job.kind == who)
    == accounts.filter(it => Filter { ..filter, kinds: [who] }.admits(it.job))

  if accounts.size > 0 { one_kind(accounts[..accounts.size - 1], filter, who) }
}
