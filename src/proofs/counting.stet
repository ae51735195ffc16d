// Proves that a shape's members are the addresses that count toward its majority.
part of compression

spec fn outcomes_in(
  members: Map<Shape, List<Member>>,
  listed: [Listed],
  shape: Shape,
) -> [Outcome] {
  found = members.get(shape) else return []
  found.map(member => listed.get(member.position)?.wanted else :stay)
}

spec fn outcomes_that_fit(listed: [Listed], shape: Shape) -> [Outcome] {
  listed.filter(entry => shape.fits(entry.address.path)).map(entry => entry.wanted)
}

proof fn heads_are_counted(families: Map<Address, List<Address>>, wanted: Map<Address, Outcome>) {
  require every head, _ in families {
    wanted.has(head) and not majority.only_adds_parameters(head, wanted)
  }

  require every address, _ in wanted {
    majority.only_adds_parameters(address, wanted) or families.has(address)
  }

  claim is_permutation(families.keys(), majority.counted(wanted))

  prove majority.counted(wanted).all_distinct(address => address)
  prove every address in majority.counted(wanted) { families.has(address) }
  prove every address in families.keys() { majority.counted(wanted).has(address) }
}

proof fn same_outcomes(listed: [Listed], wanted: Map<Address, Outcome>, shape: Shape) {
  require is_permutation(listed.map(entry => entry.address), majority.counted(wanted))
  require every entry in listed { wanted.get(entry.address) == entry.wanted }
  claim is_permutation(outcomes_that_fit(listed, shape), majority.counted_outcomes(wanted, shape))

  outcomes_follow_addresses(listed, wanted, shape)
}

proof fn outcomes_follow_addresses(listed: [Listed], wanted: Map<Address, Outcome>, shape: Shape) {
  require every entry in listed { wanted.get(entry.address) == entry.wanted }
  claim outcomes_that_fit(listed, shape)
    == listed
      .map(entry => entry.address)
      .filter(address => shape.fits(address.path))
      .map(address => wanted.get(address) else :stay)

  if listed.size > 0 {
    outcomes_follow_addresses(listed[..listed.size - 1], wanted, shape)
  }
}
