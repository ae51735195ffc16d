// The list of redirects, and what running it does.
import ./addresses { Address, Outcome }
import ./prefixes { Destination, Prefixes, Shape }

// A page rule is for one address, and comes before every prefix rule. One whose outcome is `stay`
// is an exception to a wider rule.
pub type Rules { pub readonly pages: Map<Address, Outcome>, pub readonly prefixes: Prefixes }

pub type Rule = page(Address, Outcome) | prefix(Shape, Destination)

// Adds a page rule for each address that these prefix rules don't already get right.
pub fn Rules.new(wanted: Map<Address, Outcome>, take prefixes: Prefixes) -> Rules {
  var rules = Rules { pages: Map(), prefixes }

  // A page rule also covers longer queries, so those are looked at after it.
  for address in wanted.keys().sorted_by(address => address.params.size) {
    if rules.follow(address) != wanted[address] { rules.pages[address] = wanted[address] }
  }

  rules
}

// A page rule matches its address with any further parameters, since sites such as Facebook add
// their own to a link. The rule with the longest query decides.
pub fn Rules.follow(self, address: Address) -> Outcome {
  for count in reverse 0..=address.params.size {
    outcome =
      @pages.get(Address { path: address.path, params: copy address.params[..count] }) else continue
    return if count == 0 and outcome is :go(target) {
      :go(target.with_query_of(address))
    } else {
      outcome
    }
  }

  if prefixes.follow(@prefixes, address) is some(target) { :go(target) } else { :stay }
}

// Lists the rules so that taking the first one that applies gives the same answer as `follow`.
pub fn Rules.in_order(self) -> List<Rule> {
  sources = @pages.keys().sorted().sorted_by(source => (source.path[..], -source.params.size))
  shapes = @prefixes.keys()
    .sorted_by(shape => (-shape.folder.count("/"), shape.folder[..], shape.ending[..]))
  sources.map(source => Rule.page(source, @pages[source]))
    + shapes.map(shape => Rule.prefix(shape, @prefixes[shape]))
}
