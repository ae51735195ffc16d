// Joins the steps, from two listings to a list of redirects.
import ./addresses { Address, Outcome }
import ./compression
import ./listings { Site, Visits }
import ./manual
import ./pairing { Verdict, Verdicts }
import ./rules { Rules }

pub type Plan { pub readonly verdicts: Verdicts, pub readonly rules: Rules }

pub data Unmatched { address: Address, visits: Visits, verdict: Verdict }

pub fn Plan.new(old_site: Site, new_site: Site, pairings: manual.Pairings) -> Plan {
  verdicts = pairing.pair(old_site, new_site, pairings)
  var wanted = Map<Address, Outcome>()
  for address, verdict in verdicts { wanted[address] = verdict.outcome() }
  for address, _ in new_site.pages { wanted[address] = :stay }

  Plan { verdicts, rules: Rules(wanted, compression.find_prefixes(wanted)) }
}

// The most visited come first, and ties are in order of address.
pub fn Plan.unmatched(self, old_site: Site) -> List<Unmatched> {
  var pages = List<Unmatched>()
  for address, verdict in @verdicts {
    if verdict.is_unmatched() {
      pages.push(Unmatched { address, visits: old_site.visits(address), verdict })
    }
  }

  pages.sort_by(page => -page.visits)
  pages
}
