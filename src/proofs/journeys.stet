// Proves that the rules send no visitor round in circles.
part of rules

pub proof fn journeys_end(rules: Rules, address: Address) {
  require rules.has_final_targets(), rules.only_go_deeper()
  claim if rules.outcome_of(address) is :go(next) {
    0 <= rules.steps_left(next) < rules.steps_left(address)
  }

  :go(next) = rules.outcome_of(address) else return
  if page_outcome_within(rules.pages, address, address.params.size) is not none {
    page_rule_nearly_ends(rules, address, address.params.size)
  } else if rules.wider_redirect(address.path) is some(first) {
    if first.destination is :merged(target) {
      query_adds_one_step(rules, target, address)
    } else if rules.wider_redirect(next.path) is some(second) {
      takes_no_landing(rules, address.path, first, second)

      // This is why a chain of moves ends.
      names_get_shorter(address.path, first, second)
    }
  }
}

// Whether a visitor here is redirected at most once more.
spec fn is_nearly_there(rules: Rules, address: Address) -> Bool {
  if rules.outcome_of(address) is :go(next) { rules.outcome_of(next) is :stay }
}

proof fn page_rule_nearly_ends(rules: Rules, address: Address, count: Int) {
  require rules.has_final_targets()
  claim if page_outcome_within(rules.pages, address, count) is some(:go(next)) {
    is_nearly_there(rules, next)
  }

  if count > 0 {
    page_rule_nearly_ends(rules, address, count - 1)
  } else if rules.pages.get(Address { path: address.path }) is some(:go(target)) {
    query_adds_one_step(rules, target, address)
  }
}

// A page that's left alone may still have a rule for the query that a visitor brings to it.
proof fn query_adds_one_step(rules: Rules, target: Address, visited: Address) {
  require rules.has_final_targets(), rules.outcome_of(target) is :stay
  claim is_nearly_there(rules, target.with_query_of(visited))

  if target.params.is_empty() {
    query_rule_ends(rules, target, target.with_query_of(visited), visited.params.size)
  }
}

// A rule for a query drops it, so nothing comes after that one.
proof fn query_rule_ends(rules: Rules, page: Address, address: Address, count: Int) {
  require rules.has_final_targets(), rules.outcome_of(page) is :stay
  require page.params.is_empty(), address.path == page.path, 0 <= count <= address.params.size
  claim match page_outcome_within(rules.pages, address, count) {
    some(:go(next)) => rules.outcome_of(next) is :stay
    some(:stay | :gone) => true
    none => rules.wider_redirect(page.path) is none
  }

  if count > 0 { query_rule_ends(rules, page, address, count - 1) }
}

spec fn takes_landing(second: prefixes.Redirect, first: prefixes.Redirect) -> Bool {
  first.destination is :moved(landing)
    and prefixes.moves_all(second.reading.shape, second.destination, landing)
}

// Either rule may be a folder pairing or one that was found.
proof fn takes_no_landing(
  rules: Rules,
  path: Text,
  first: prefixes.Redirect,
  second: prefixes.Redirect,
) {
  require rules.only_go_deeper()
  require rules.wider_redirect(path) == first, rules.wider_redirect(first.target.path) == second
  claim first.leads_from(path) and second.leads_from(first.target.path)
  claim not takes_landing(second, first)

  :moved(landing) = first.destination else return
  found = folders.first_fit(rules.folder_pairings, first.target.path) else return
  prove every pairing in rules.folder_pairings {
    if found.is_by(pairing, first.target.path) { not takes_landing(second, first) }
  } by {
    folders.sees_landing(pairing, first.target.path, found, landing)
  }
}

// Of two moves in a row, the second is for a deeper folder than the first one led to.
proof fn names_get_shorter(path: Text, first: prefixes.Redirect, second: prefixes.Redirect) {
  require first.leads_from(path), second.leads_from(first.target.path)
  require not takes_landing(second, first)
  claim if first.destination is :moved(_) and second.destination is :moved(_) {
    second.reading.names.size < first.reading.names.size
  }
}
