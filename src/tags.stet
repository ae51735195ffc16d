// An old address that ends in tracking tags is the same page as the one without them, unless that
// very address is on the new site or paired by hand. That takes two steps:
// - `finish_old_listing` makes each such address an alias of its page, so that only the page is
//   judged and reported. A link with tags counts as one to the page too.
// - `with_strays` adds a rule for each alias that wouldn't go where its page does.
import ./addresses { Address, Outcome }
import ./folders { FolderPairing }
import ./listings { Listing, Site }
import ./manual
import ./prefixes { Prefixes }
import ./rules { Rules }

pub fn finish_old_listing(
  take listing: Listing,
  new_site: Site,
  pairings: manual.Pairings,
) -> Site {
  listing.finish_with_aliases(
    page_for: address => page_for(address),
    stays_separate: address => new_site.pages.has(address) or pairings.pages.has(address),
  )
}

// Returns none unless the address ends in tags.
fn page_for(address: Address) -> Address? {
  if is_tag(try address.params.last()) { without_tags(address) } else { none }
}

// Drops the tracking tags that end the query.
fn without_tags(address: Address) -> Address {
  claim result.path == address.path and result.params.is_prefix_of(address.params)

  last = address.params.find_last_where(param => not is_tag(param))
    else return Address { path: address.path }

  // Without its tag, /a?&gclid=1 is /a?, which is the same as /a.
  if last == 0 and address.params[0].is_empty() { return Address { path: address.path } }
  Address { path: address.path, params: copy address.params[..=last] }
}

fn is_tag(param: Str) -> Bool {
  name = param.cut('=').0
  name.starts_with("utm_") or name is "gclid" | "fbclid" | "msclkid"
}

// A tagged address nearly always follows its page's rule. This adds those that wouldn't, because
// they begin with a tagged address that has a rule of its own, or would be sent to one.
pub fn with_strays(
  wanted: Map<Address, Outcome>,
  old_site: Site,
  found: Prefixes,
  folder_pairings: [FolderPairing],
) -> Map<Address, Outcome> {
  claim every address, outcome in wanted { result.get(address) == outcome }
  claim every address, outcome in result {
    any page, given in wanted {
      given == outcome and page.path == address.path and page.params.is_prefix_of(address.params)
    }
  }

  if old_site.aliases.is_empty() { return wanted }

  list = Rules(wanted, found, folder_pairings)
  var all = wanted
  for address, _ in old_site.aliases {
    outcome = wanted.get(without_tags(address)) else panic("a tagged address's page is listed")
    if not wanted.has(address) and not arrives(list, address, outcome) { all[address] = outcome }
  }

  all
}

// Whether the rules give a tagged address this outcome, though they may carry its tags along.
fn arrives(list: Rules, address: Address, outcome: Outcome) -> Bool {
  given = list.follow(address)
  (:go(target), :go(landing)) = (outcome, given) else return given == outcome
  (landing == target or without_tags(landing) == target) and list.follow(landing) is :stay
}
