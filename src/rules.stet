// The list of redirects, and what running it does.
import ./addresses { Address, Outcome }
import ./prefixes { Prefixes }

// A page rule is for one address, and comes before every prefix rule. One whose outcome is `stay`
// is an exception to a wider rule.
pub type Rules { pub readonly pages: Map<Address, Outcome>, pub readonly prefixes: Prefixes }

// Adds a page rule for each address that these prefix rules don't already get right.
pub fn Rules.new(wanted: Map<Address, Outcome>, take prefixes: Prefixes) -> Rules {
  var rules = Rules { pages: Map(), prefixes }

  // A page rule also covers longer queries, so those are looked at after it.
  for address in wanted.keys().sorted_by(address => address.params.size) {
    if rules.follow(address) != wanted[address] { rules.pages[address] = wanted[address] }
  }

  rules
}

// A page rule matches its address with any further parameters, since sites such as Facebook add
// their own to a link. The rule with the longest query decides.
pub fn Rules.follow(self, address: Address) -> Outcome {
  for count in reverse 0..=address.params.size {
    outcome =
      @pages.get(Address { path: address.path, params: address.params[..count] }) else continue
    return if count == 0 and outcome is :go(target) {
      :go(target.with_query_of(address))
    } else {
      outcome
    }
  }

  if prefixes.follow(@prefixes, address) is some(target) { :go(target) } else { :stay }
}
