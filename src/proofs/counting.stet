// Proves that a shape's members are the addresses that count toward its majority.
part of compression

spec fn outcomes_in(members: Map<Shape, List<Member>>, heads: [Head], shape: Shape) -> [Outcome] {
  found = members.get(shape) else return []
  found.map(member => heads.get(member.position)?.wanted else :stay)
}

spec fn outcomes_that_fit(heads: [Head], shape: Shape) -> [Outcome] {
  heads.filter(head => shape.fits(head.address.path)).map(head => head.wanted)
}

proof fn heads_are_counted(families: Map<Address, List<Address>>, wanted: Map<Address, Outcome>) {
  require every head, _ in families {
    wanted.has(head) and not majority.only_adds_parameters(head, wanted)
  }

  require every address, _ in wanted {
    majority.only_adds_parameters(address, wanted) or families.has(address)
  }

  claim is_permutation(families.keys(), majority.counted(wanted))

  prove majority.counted(wanted).all_distinct(address => address)
  prove every address in majority.counted(wanted) { families.has(address) }
  prove every address in families.keys() { majority.counted(wanted).has(address) }
}

proof fn same_outcomes(heads: [Head], wanted: Map<Address, Outcome>, shape: Shape) {
  require is_permutation(heads.map(head => head.address), majority.counted(wanted))
  require every head in heads { wanted.get(head.address) == head.wanted }
  claim is_permutation(outcomes_that_fit(heads, shape), majority.counted_outcomes(wanted, shape))

  outcomes_follow_addresses(heads, wanted, shape)
}

proof fn outcomes_follow_addresses(heads: [Head], wanted: Map<Address, Outcome>, shape: Shape) {
  require every head in heads { wanted.get(head.address) == head.wanted }
  claim outcomes_that_fit(heads, shape)
    == heads
      .map(head => head.address)
      .filter(address => shape.fits(address.path))
      .map(address => wanted.get(address) else :stay)

  if heads.size > 0 {
    outcomes_follow_addresses(heads[..heads.size - 1], wanted, shape)
  }
}
