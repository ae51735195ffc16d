// Proves that a 410 only takes the place of no redirect.
part of rules

// A page rule's 410 is only for its own address, with or without further parameters.
pub proof fn gone_has_page_rule(rules: Rules, address: Address, count: Int) {
  claim if page_outcome_within(rules.pages, address, count) is some(:gone) {
    any source, outcome in rules.pages {
      outcome is :gone
        and source.path == address.path
        and source.params.is_prefix_of(address.params)
    }
  }

  if count >= 0 { gone_has_page_rule(rules, address, count - 1) }
}

// Changing `-` to `gone`, or back, in any lines, redirects every address as before.
pub proof fn gone_changes_no_redirect(
  first: Map<Address, Outcome>,
  first_pairings: List<FolderPairing>,
  second: Map<Address, Outcome>,
  second_pairings: List<FolderPairing>,
  found: Prefixes,
  address: Address,
) {
  require are_alike(first, second), folders_are_alike(first_pairings, second_pairings)
  require folders.first_fit(first_pairings, address.path) returns _
  require folders.first_fit(second_pairings, address.path) returns _
  claim Rules(first, found, first_pairings).outcome_of(address).without_gone()
    == Rules(second, found, second_pairings).outcome_of(address).without_gone()

  (a, b) = (Rules(first, found, first_pairings), Rules(second, found, second_pairings))
  redirect_alike(a, first, b, second, address, address.params.size)
}

spec fn are_alike(first: Map<Address, Outcome>, second: Map<Address, Outcome>) -> Bool {
  every address: Address {
    first.get(address)?.without_gone() == second.get(address)?.without_gone()
  }
}

spec fn folders_are_alike(first: [FolderPairing], second: [FolderPairing]) -> Bool {
  first.size == second.size and every at, pairing in first {
    pairing.source == second[at].source and pairing.destination() == second[at].destination()
  }
}

// Whether there's a page rule for just the addresses that wider rules get wrong.
spec fn has_needed_pages(rules: Rules, wanted: Map<Address, Outcome>) -> Bool {
  every source: Address {
    given = wanted.get(source)
    rules.pages.get(source) == if given == rules.wider_outcome(source) { none } else { given }
  }
}

proof fn redirect_alike(
  a: Rules,
  first: Map<Address, Outcome>,
  b: Rules,
  second: Map<Address, Outcome>,
  address: Address,
  count: Int,
) {
  require has_needed_pages(a, first), has_needed_pages(b, second), are_alike(first, second)
  require folders_are_alike(a.folder_pairings, b.folder_pairings), identical(a.prefixes, b.prefixes)
  require folders.first_fit(a.folder_pairings, address.path) returns _
  require folders.first_fit(b.folder_pairings, address.path) returns _
  require count <= address.params.size
  claim a.outcome_within(address, count).without_gone()
    == b.outcome_within(address, count).without_gone()

  if count < 0 {
    prefixes_redirect_alike(a, b, address)
  } else {
    source = Address { path: address.path, params: address.params[..count] }
    redirect_alike(a, first, b, second, address, count - 1)
    redirect_alike(a, first, b, second, source, count - 1)
    ignores_later_parameters(a, source, address, count - 1)
  }
}

proof fn prefixes_redirect_alike(a: Rules, b: Rules, address: Address) {
  require folders_are_alike(a.folder_pairings, b.folder_pairings), identical(a.prefixes, b.prefixes)
  require folders.first_fit(a.folder_pairings, address.path) returns _
  require folders.first_fit(b.folder_pairings, address.path) returns _
  claim prefix_outcome(a.folder_pairings, a.prefixes, address).without_gone()
    == prefix_outcome(b.folder_pairings, b.prefixes, address).without_gone()
}

// Parameters that no rule looks at may change where a visitor goes, but not whether.
proof fn ignores_later_parameters(rules: Rules, source: Address, address: Address, count: Int) {
  require source.path == address.path, source.params.is_prefix_of(address.params)
  require count <= source.params.size
  claim (rules.outcome_within(source, count) is :go(_))
    == (rules.outcome_within(address, count) is :go(_))

  if count >= 0 { ignores_later_parameters(rules, source, address, count - 1) }
}
