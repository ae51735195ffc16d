// Joins the steps, from two listings to a list of redirects.
import ./addresses { Address, Outcome }
import ./bare_files
import ./compression
import ./folders
import ./listings { Site, Visits }
import ./majority
import ./manual
import ./pairing { Verdict, Verdicts }
import ./rules { Rules }
import ./tags

pub type Plan { pub readonly verdicts: Verdicts, pub readonly rules: Rules }

pub data Unmatched { address: Address, visits: Visits, verdict: Verdict }

pub fn Plan.new(old_site: Site, new_site: Site, pairings: manual.Pairings) -> Plan {
  proved require manual.are_safe(pairings, new_site)

  // Every old page gets a verdict that the spec allows, and the rules carry it out.
  claim every address, _ in old_site.pages { result.verdicts.has(address) }
  claim every address, _ in pairings.pages { result.verdicts.has(address) }
  claim every address, _ in result.verdicts {
    old_site.pages.has(address) or pairings.pages.has(address)
  }

  claim every address, verdict in result.verdicts {
    verdict.is_justified(address, new_site, pairings)
      and result.rules.outcome_of(address) == verdict.outcome()
  }

  // No rule captures an address that exists on the new site.
  claim every address, _ in new_site.pages { result.rules.outcome_of(address) is :stay }

  // Nobody who follows an old link is redirected to a missing page, or redirected twice.
  claim every address, _ in result.verdicts {
    if result.rules.outcome_of(address) is :go(target) {
      new_site.pages.has(target) and result.rules.outcome_of(target) is :stay
    }
  }

  // Nobody who asks for an old page gets a file without text, unless a manual pairing fits it.
  claim every address, _ in result.verdicts {
    if result.rules.outcome_of(address) is :go(target)
        and new_site.pages.get(target) is some(page)
        and bare_files.is_bare_file(target, page) {
      address.is_file()
        or pairings.pages.has(address)
        or folders.first_fit(pairings.folders, address.path) is not none
    }
  }

  // Manual pairings always win.
  claim every address, choice in pairings.pages { result.rules.outcome_of(address) == choice }

  // A page gets a 410 just if it's gone by hand, and no address does unless a `gone` line fits it.
  claim every address, verdict in result.verdicts {
    (result.rules.outcome_of(address) is :gone) == (verdict is :gone)
  }

  claim every address: Address {
    if result.rules.outcome_of(address) is :gone { has_gone_line(address, pairings) }
  } by {
    rules.gone_has_page_rule(result.rules, address, address.params.size)
  }

  // Each folder pairing is a rule, and the first that fits decides for a path that no file has.
  claim result.rules.folder_pairings == pairings.folders
  claim every address: Address {
    if is_in_no_file(address.path, old_site, new_site, pairings)
        and folders.first_fit(pairings.folders, address.path) is some(found) {
      result.rules.outcome_of(address) == match (found.destination, found.outcome) {
        (some(:moved(_)), :go(moved)) =>
          Outcome.go(Address { path: moved.path, params: address.params })
        (some(:merged(page)), _) => Outcome.go(page)
        (none, :gone) => Outcome.gone
        else => Outcome.stay
      }
    }
  } by {
    rules.has_no_page_rule(result.rules, address, address.params.size)
  }

  // A rule that's found only sends a folder to one page if most of its listed addresses go there.
  claim any outcomes: Map<Address, Outcome> {
    (every address: Address {
      is_listed =
        old_site.pages.has(address) or new_site.pages.has(address) or pairings.pages.has(address)
      outcome = result.rules.outcome_of(address)
      outcomes.get(address) == if is_listed { outcome.without_gone() } else { none }
    }) and majority.backs_every_merge(result.rules.prefixes, outcomes)
  }

  // No visitor goes in circles, from any address at all, since each redirect lowers a count.
  claim every address: Address {
    if result.rules.outcome_of(address) is :go(next) {
      0 <= result.rules.steps_left(next) < result.rules.steps_left(address)
    }
  } by {
    rules.journeys_end(result.rules, address)
  }

  verdicts = pairing.pair(old_site, new_site, pairings)
  wanted = wanted_outcomes(verdicts, new_site)
  prove every _, outcome in wanted {
    if outcome is :go(target) { wanted.get(target) == :stay }
  }

  // This only makes the proof quicker.
  prove every address, outcome in wanted {
    if outcome is :gone {
      pairings.pages.get(address) == :gone or has_gone_folder(address.path, pairings)
    }
  }

  // The search sees `gone` as `-`, so that it can't change where anyone is redirected.
  found = compression.find_prefixes(without_gone(wanted), pairings.folders)
  list = Rules(tags.with_strays(wanted, old_site, found, pairings.folders), found, pairings.folders)
  prove list.has_final_targets()
  Plan { verdicts, rules: list }
}

spec fn has_gone_line(address: Address, pairings: manual.Pairings) -> Bool {
  (any source, choice in pairings.pages {
    choice is :gone and source.path == address.path and source.params.is_prefix_of(address.params)
  }) or has_gone_folder(address.path, pairings)
}

spec fn has_gone_folder(path: Text, pairings: manual.Pairings) -> Bool {
  any folder in pairings.folders { folder.action is :gone and folder.fit(path) is not none }
}

spec fn is_in_no_file(
  path: Text,
  old_site: Site,
  new_site: Site,
  pairings: manual.Pairings,
) -> Bool {
  (every address, _ in old_site.pages { address.path != path })
    and (every address, _ in new_site.pages { address.path != path })
    and every address, _ in pairings.pages { address.path != path }
}

fn wanted_outcomes(verdicts: Verdicts, new_site: Site) -> Map<Address, Outcome> {
  claim every address, _ in new_site.pages { result.get(address) == :stay }
  claim every address, verdict in verdicts {
    new_site.pages.has(address) or result.get(address) == verdict.outcome()
  }

  claim every address, _ in result { verdicts.has(address) or new_site.pages.has(address) }
  claim every address, outcome in result {
    outcome is :stay or (verdicts.get(address) is some(verdict) and outcome == verdict.outcome())
  }

  var wanted = Map<Address, Outcome>()
  for address, verdict in verdicts {
    invariant every done, given in verdicts {
      _rest.has(done) or wanted.get(done) == given.outcome()
    }

    wanted[address] = verdict.outcome()
  }

  for address, _ in new_site.pages {
    invariant every done, _ in new_site.pages { _rest.has(done) or wanted.get(done) == :stay }

    wanted[address] = :stay
  }

  wanted
}

fn without_gone(wanted: Map<Address, Outcome>) -> Map<Address, Outcome> {
  claim every address: Address { result.get(address) == wanted.get(address)?.without_gone() }

  Map.of(wanted.keys(), address => (address, wanted[address].without_gone()))
}

// The most visited come first, and ties are in order of address.
pub fn Plan.unmatched(self, old_site: Site) -> List<Unmatched> {
  claim every address, verdict in @verdicts {
    if verdict.outcome() is not :go(_) and verdict is not :stays {
      any page in result { page.address == address }
    }
  }

  // It has no page that's redirected or still exists, and no page twice.
  claim every page in result {
    @verdicts.get(page.address) == page.verdict
      and page.verdict.outcome() is not :go(_)
      and page.verdict is not :stays
  }

  claim result.all_distinct(page => page.address)

  claim every page in result {
    page.visits
      == if old_site.pages.get(page.address) is some(old_page) { old_page.visits } else { 0 }
  }

  claim every at in 1..result.size { result[at - 1].visits >= result[at].visits }

  var pages = List<Unmatched>()
  for address, verdict in @verdicts {
    if verdict.is_unmatched() {
      pages.push(Unmatched { address, visits: old_site.visits(address), verdict })
    }
  }

  pages.sort_by(page => -page.visits)
  pages
}
