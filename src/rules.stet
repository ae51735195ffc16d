// The list of redirects, and what running it does.
part proofs/gone, proofs/journeys

import ./addresses { Address, Outcome }
import ./folders { FolderPairing }
import ./prefixes { Destination, Prefixes, Shape }

// A page rule is for one address, and comes before every prefix rule. One whose outcome is `stay`
// is an exception to a wider rule. The folder pairings are next, and then the rules that were
// found.
pub type Rules {
  pub readonly pages: Map<Address, Outcome>,
  pub readonly folder_pairings: List<FolderPairing>,
  pub readonly prefixes: Prefixes,
}

pub type Rule = page(Address, Outcome) | folder_pairing(FolderPairing) | prefix(Shape, Destination)

// Adds a page rule for each address that these wider rules don't already get right.
pub fn Rules.new(
  wanted: Map<Address, Outcome>,
  take prefixes: Prefixes,
  folder_pairings: [FolderPairing] = [],
) -> Rules {
  claim every address, outcome in wanted { result.outcome_of(address) == outcome }
  claim every source, outcome in result.pages { wanted.get(source) == outcome }
  claim identical(result.prefixes, old prefixes) and result.folder_pairings == folder_pairings
  claim every source, _ in result.pages { result.wider_outcome(source) != wanted[source] }

  var rules = Rules { pages: Map(), folder_pairings, prefixes }

  // A page rule also covers longer queries, so those are looked at after it.
  sources = wanted.keys().sorted_by(address => address.params.size)
  for at, source in sources {
    invariant every done in sources[..at] { rules.outcome_of(done) == wanted[done] }
    invariant every done, _ in rules.pages {
      sources[..at].has(done) and rules.wider_outcome(done) != wanted[done]
    }

    if rules.follow(source) != wanted[source] { rules.add(source, wanted[source]) }
  }

  rules
}

fn Rules.add(edit self, source: Address, outcome: Outcome) {
  claim @outcome_of(source) == outcome
  claim every key, given in @pages {
    (old @pages).get(key) == given or (key, given) == (source, outcome)
  }

  claim every other: Address {
    if other != source and other.params.size <= source.params.size {
      @outcome_of(other) == (old self).outcome_of(other)
    }
  } by {
    ignores_longer_query(old @pages, @pages, source, other, other.params.size)
  }

  claim every other: Address {
    if other.params.size <= source.params.size {
      @wider_outcome(other) == (old self).wider_outcome(other)
    }
  } by {
    ignores_longer_query(old @pages, @pages, source, other, other.params.size - 1)
  }

  @pages[source] = outcome
}

// What `follow` returns, in a form that a proof can apply to every address.
pub spec fn Rules.outcome_of(self, address: Address) -> Outcome {
  if page_outcome_within(@pages, address, address.params.size) is some(outcome) { return outcome }
  prefix_outcome(@folder_pairings, @prefixes, address)
}

// What would become of the address without a page rule of its own.
pub spec fn Rules.wider_outcome(self, address: Address) -> Outcome {
  @outcome_within(address, address.params.size - 1)
}

spec fn Rules.outcome_within(self, address: Address, count: Int) -> Outcome {
  page_outcome_within(@pages, address, count)
    else prefix_outcome(@folder_pairings, @prefixes, address)
}

spec fn prefix_outcome(
  folder_pairings: List<FolderPairing>,
  rules: Prefixes,
  address: Address,
) -> Outcome {
  opaque
  if folders.first_fit(folder_pairings, address.path) is some(paired) {
    return paired.outcome_for(address)
  }

  found = prefixes.redirect_for(rules, address.path) else return :stay
  :go(found.target.with_query_of(address))
}

// At most how many more redirects a visitor to this address will meet.
pub spec fn Rules.steps_left(self, address: Address) -> Int {
  :go(next) = @outcome_of(address) else return 0
  if @outcome_of(next) is :stay { return 1 }

  // A page rule or a merge can be followed by one more rule, for the query that it carried along.
  if page_outcome_within(@pages, address, address.params.size) is not none { return 2 }
  found = @wider_redirect(address.path) else return 2
  if found.destination is :merged(_) { 2 } else { 3 + found.reading.names.size }
}

// The folder pairing or other prefix rule that redirects the path, unless a page rule comes first.
spec fn Rules.wider_redirect(self, path: Text) -> prefixes.Redirect? {
  found =
    folders.first_fit(@folder_pairings, path) else return prefixes.redirect_for(@prefixes, path)
  :go(target) = found.outcome else return none
  prefixes.Redirect { reading: found.reading, destination: try found.destination, target }
}

// Whether no move, of either kind, takes in all of the addresses that another leads to.
pub spec fn Rules.only_go_deeper(self) -> Bool {
  prefixes.only_go_deeper(@prefixes)
    and folders.only_go_deeper(@folder_pairings)
    and every source, destination in @prefixes {
      every pairing in @folder_pairings { pairing.allows(source, destination) }
    }
}

// Whether each page that a rule names as its target is left alone.
pub spec fn Rules.has_final_targets(self) -> Bool {
  (every _, outcome in @pages {
    if outcome is :go(target) { @outcome_of(target) is :stay }
  })
    and (every pairing in @folder_pairings {
      if pairing.action is :redirect(:merged(target)) { @outcome_of(target) is :stay }
    })
    and every _, destination in @prefixes {
      if destination is :merged(target) { @outcome_of(target) is :stay }
    }
}

pub fn Rules.follow(self, address: Address) -> Outcome {
  claim result == @outcome_of(address)

  if page_outcome(@pages, address) is some(outcome) { return outcome }
  if folders.first_fit(@folder_pairings, address.path) is some(found) {
    return found.outcome_for(address)
  }

  if prefixes.follow(@prefixes, address) is some(target) { :go(target) } else { :stay }
}

// A page rule matches its address with any further parameters, since sites such as Facebook add
// their own to a link. The rule with the longest query decides.
fn page_outcome(pages: Map<Address, Outcome>, address: Address) -> Outcome? {
  claim result == page_outcome_within(pages, address, address.params.size)

  for count in reverse 0..address.params.size + 1 {
    if outcome_at(pages, address, count) is some(outcome) { return outcome }
  }

  none
}

// What the rule for the address's path and its first `count` parameters does, if there is one.
fn outcome_at(pages: Map<Address, Outcome>, address: Address, count: Size) -> Outcome? {
  outcome =
    try pages.get(Address { path: address.path, params: copy address.params.first_items(count) })
  if count == 0 and outcome is :go(target) { :go(target.with_query_of(address)) } else { outcome }
}

// The outcome under just the rules that have at most `count` parameters.
spec fn page_outcome_within(
  pages: Map<Address, Outcome>,
  address: Address,
  count: Int,
) -> Outcome? {
  if not 0 <= count <= address.params.size { return none }
  outcome_at(pages, address, count) else page_outcome_within(pages, address, count - 1)
}

// A page rule is only for its own path.
pub proof fn has_no_page_rule(rules: Rules, address: Address, count: Int) {
  claim if every source, _ in rules.pages { source.path != address.path } {
    page_outcome_within(rules.pages, address, count) is none
  }

  if count >= 0 { has_no_page_rule(rules, address, count - 1) }
}

proof fn ignores_longer_query(
  before: Map<Address, Outcome>,
  after: Map<Address, Outcome>,
  source: Address,
  other: Address,
  count: Int,
) {
  require other != source or count < source.params.size, other.params.size <= source.params.size
  require every key: Address { key == source or after.get(key) == before.get(key) }
  claim page_outcome_within(after, other, count) == page_outcome_within(before, other, count)

  if count >= 0 {
    ignores_longer_query(before, after, source, other, count - 1)
  }
}

// Lists the rules so that taking the first one that applies gives the same answer as `follow`.
pub fn Rules.in_order(self) -> List<Rule> {
  sources = @pages.keys().sorted().sorted_by(source => (source.path[..], -source.params.size))
  shapes = @prefixes.keys()
    .sorted_by(shape => (-shape.folder.count("/"), shape.folder[..], shape.ending[..]))
  sources.map(source => Rule.page(source, @pages[source]))
    + @folder_pairings.map(pairing => Rule.folder_pairing(pairing))
    + shapes.map(shape => Rule.prefix(shape, @prefixes[shape]))
}
