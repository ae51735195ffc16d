// When enough of a folder's addresses go to one page for a rule to send the rest there too.
import ./addresses { Address, Outcome }
import ./prefixes { Prefixes, Shape }

// Whether each rule that sends a folder to one page has most of its counted addresses going there.
pub spec fn backs_every_merge(chosen: Prefixes, wanted: Map<Address, Outcome>) -> Bool {
  every source, destination in chosen {
    if destination is :merged(target) { is_most(:go(target), counted_outcomes(wanted, source)) }
  }
}

pub spec fn is_most(outcome: Outcome, outcomes: [Outcome]) -> Bool {
  2 * outcomes.count_of(outcome) > outcomes.size
}

// An address counts whatever becomes of it, and whichever rule takes it first.
pub spec fn counted_outcomes(wanted: Map<Address, Outcome>, shape: Shape) -> [Outcome] {
  counted(wanted)
    .filter(address => shape.fits(address.path))
    .map(address => wanted.get(address) else :stay)
}

pub spec fn counted(wanted: Map<Address, Outcome>) -> [Address] {
  wanted.keys().filter(address => not only_adds_parameters(address, wanted))
}

pub spec fn only_adds_parameters(address: Address, wanted: Map<Address, Outcome>) -> Bool {
  any other, _ in wanted {
    other != address and other.path == address.path and other.params.is_prefix_of(address.params)
  }
}

// Returns the outcome that more than half of these are, if there is one.
pub fn find(outcomes: [Outcome]) -> Outcome? {
  claim every outcome: Outcome { (result == outcome) == is_most(outcome, outcomes) }

  var counts = Map<Outcome, Int>()
  for at, outcome in outcomes {
    invariant every other: Outcome { (counts.get(other) else 0) == outcomes[..at].count_of(other) }

    counts.increment(outcome)
  }

  outcomes.first_where(outcome => 2 * counts[outcome] > outcomes.size)
}
