// Decides what becomes of each old address.
import ./addresses { Address, Outcome }
import ./bare_files
import ./folders
import ./guesses { Doubt, Guess }
import ./listings { Site }
import ./manual
import ./matching

pub type Verdict =
  | stays  // The address exists on the new site.
  | by_hand(Address)
  | dismissed  // The user asked for no redirect.
  | gone       // The user asked for a 410.
  | matched(Guess)
  | index_of(Address)  // The page was the index file of a folder that still exists.
  | doubted(Guess, Doubt)
  | nothing_alike

pub type Verdicts = Map<Address, Verdict>

pub fn Verdict.outcome(self) -> Outcome {
  match self {
    :by_hand(target) | :index_of(target) => :go(target)
    :matched(guess) => :go(guess.target)
    :gone => :gone
    :stays | :dismissed | :doubted(_, _) | :nothing_alike => :stay
  }
}

pub fn Verdict.is_unmatched(self) -> Bool { @outcome() is not :go(_) and self is not :stays }

// Whether the spec allows this verdict on the address.
pub spec fn Verdict.is_justified(
  self,
  address: Address,
  new_site: Site,
  pairings: manual.Pairings,
) -> Bool {
  if new_site.pages.has(address) { return self is :stays }
  if pairings.pages.get(address) is some(choice) {
    return self is not :stays and @outcome() == choice
  }

  if folders.first_fit(pairings.folders, address.path) is some(found) {
    if found.outcome is :gone { return self is :gone }
    :go(page) = found.outcome else return self is :dismissed
    with_query = Address { path: page.path, params: address.params }
    if found.destination is some(:moved(_)) and new_site.pages.has(with_query) {
      return self == :by_hand(with_query)
    }

    if new_site.pages.has(page) { return self == :by_hand(page) }
  }

  if folder_of_index(address) is some(folder) and new_site.pages.has(folder) {
    return @outcome() == :go(folder)
  }

  match (self, @outcome()) {
    (:matched(guess), :go(target)) => {
      guess.doubt() is none
        and target == guess.target
        and bare_files.may_follow(address, target, new_site)
    }
    (:doubted(guess, _), :stay) => guess.doubt() is not none
    (:nothing_alike, :stay) => true
    else => false
  }
}

// Gives a verdict on every address that's in the old listing or paired singly, in order of address.
pub fn pair(old_site: Site, new_site: Site, pairings: manual.Pairings) -> Verdicts {
  claim every address, _ in old_site.pages { result.has(address) }
  claim every address, _ in pairings.pages { result.has(address) }
  claim every address, _ in result { old_site.pages.has(address) or pairings.pages.has(address) }
  claim every address, verdict in result { verdict.is_justified(address, new_site, pairings) }

  var settled = Map<Address, matching.Settled>()
  for address, _ in old_site.pages {
    verdict = settle(address, new_site, pairings) else continue
    settled[address] = if verdict.outcome() is :go(target) {
      :successor(target)
    } else if verdict is :stays {
      :successor(address)
    } else {
      :marked
    }
  }

  best = matching.best_guesses(old_site, new_site, settled)
  var verdicts = Verdicts()
  for address in (old_site.pages.keys() + pairings.pages.keys()).sorted() {
    verdicts[address] = settle(address, new_site, pairings) else judge(best.get(address))
  }

  verdicts
}

// Returns the verdict on an address if it doesn't depend on the page's wording.
fn settle(address: Address, new_site: Site, pairings: manual.Pairings) -> Verdict? {
  if new_site.pages.has(address) { return :stays }

  if pairings.pages.get(address) is some(choice) { return asked_for(choice) }

  if folders.first_fit(pairings.folders, address.path) is some(found) {
    for outcome in [found.outcome_for(address), found.outcome] {
      :go(target) = outcome else return asked_for(outcome)
      if new_site.pages.has(target) { return :by_hand(target) }
    }
  }

  folder = try folder_of_index(address)
  if new_site.pages.has(folder) { :index_of(folder) } else { none }
}

fn asked_for(choice: Outcome) -> Verdict {
  match choice {
    :stay => :dismissed
    :gone => :gone
    :go(target) => :by_hand(target)
  }
}

fn judge(best: Guess?) -> Verdict {
  guess = best else return :nothing_alike
  if guess.doubt() is some(doubt) { :doubted(guess, doubt) } else { :matched(guess) }
}

// A server shows the same page for /shop/index.html as for /shop/.
fn folder_of_index(address: Address) -> Address? {
  claim if result is some(folder) {
    folder.path.ends_with("/")
      and folder.params.is_empty()
      and address.params.is_empty()
      and any name in [
        "index.html", "index.htm", "index.shtml", "index.php", "index.asp", "index.aspx",
      ] {
        address.path == folder.path + name
      }
  }

  (stem, ending) = address.split_ending()
  if not address.params.is_empty() { return none }
  if ending is not ".html" | ".htm" | ".shtml" | ".php" | ".asp" | ".aspx" { return none }
  Address { path: "{try stem.strip_suffix("/index")}/" }
}
