// Finds the prefix rules that make the list of redirects short. A poor choice here costs lines, but
// can't send a listed address astray, since the rules module adds an exception for each.
part proofs/counting

import ./addresses { Address, Outcome }
import ./folders { FolderPairing }
import ./majority
import ./prefixes { Destination, Prefixes, Reading, Shape }
import ./rules { Rules }

// A prefix rule is a line itself, so it has to replace two.
const min_saving = 2

// A listed address, and how the rules that have been chosen so far treat it. It heads the family of
// addresses that add parameters to it, and stands for them, since its page rule would cover them.
data Head {
  address: Address,
  wanted: Outcome,
  cost: Int,           // In lines: 1 with a page rule of its own, and usually 0 without.
  carrying_cost: Int,  // Its cost if a rule gets it right by carrying its query along.
  depth: Int,          // The size of the folder of the rule that applies, if any does.
}

// A head that has a certain shape. `position` is in `Search.heads`.
data Member { position: Int, reading: Reading }

data Change { source: Shape, destination: Destination }

// `supporters` are the positions of the addresses that this change would get right.
data Proposal { change: Change, supporters: List<Int> }

type Search {
  heads: List<Head>,
  members: Map<Shape, List<Member>>,
  chosen: Prefixes = Map(),
  landings: Map<Shape, List<Shape>> = Map(),  // The chosen rules' targets within each shape.
}
  claim prefixes.only_go_deeper(@chosen)
  claim every _, destination in @chosen {
    every shape: Shape {
      if destination is :moved(target) and shape.covers(target) {
        is_landing(@landings, shape, target)
      }
    }
  }

// Takes the changes that save the most lines first. Of equal ones it takes the deepest, which
// catches the fewest addresses that nobody listed.
pub fn find_prefixes(
  wanted: Map<Address, Outcome>,
  folder_pairings: [FolderPairing] = [],
) -> Prefixes {
  claim prefixes.only_go_deeper(result)
  claim every source, destination in result {
    every pairing in folder_pairings { pairing.allows(source, destination) }
  }

  claim every _, destination in result { is_supported(destination, wanted) }
  claim majority.backs_every_merge(result, wanted)

  var search = Search(wanted, folder_pairings)
  majorities = search.majorities()
  var ranked = propose(search.heads)
    .filter(proposal => proposal.change.is_backed_by(majorities))
    .map(proposal => (search.saving(proposal), proposal))
  ranked.sort_by(((saving, proposal)) => (-saving, -proposal.change.source.folder.size))

  // This only makes the proof quicker.
  prove every (_, proposal) in ranked { is_supported(proposal.change.destination, wanted) }
  for (_, proposal) in ranked {
    change = proposal.change
    if search.allows(change)
        and search.saving(proposal) >= min_saving
        and folder_pairings.all(pairing => pairing.allows(change.source, change.destination)) {
      search.choose(change)
    }
  }

  search.chosen
}

// A folder is only merged into a page that some listed address should go to.
pub spec fn is_supported(destination: Destination, wanted: Map<Address, Outcome>) -> Bool {
  if destination is :merged(target) {
    any _, outcome in wanted { outcome == :go(target) }
  }
}

// A merge decides for the addresses that nobody listed, so most of the listed ones have to agree.
fn Change.is_backed_by(self, majorities: Map<Shape, Outcome>) -> Bool {
  match @destination {
    :merged(target) => majorities.get(@source) == :go(target)
    :moved(_) => true
  }
}

fn propose(heads: [Head]) -> List<Proposal> {
  claim every proposal in result {
    if proposal.change.destination is :merged(target) {
      any head in heads { head.wanted == :go(target) }
    }
  }

  var supporters = Map<Change, List<Int>>()
  for position, head in heads {
    :go(target) = head.wanted else continue
    for change in changes_between(head.address, target) {
      supporters.get_or_insert(change, []).push(position)
    }
  }

  supporters.filter_map((change, positions) => {
    if positions.size >= min_saving { Proposal { change, supporters: positions } } else { none }
  })
}

// Returns each prefix rule that would send this address to the target.
fn changes_between(address: Address, target: Address) -> List<Change> {
  claim every change in result {
    if change.destination is :merged(page) { page == target }
  }

  target_readings = prefixes.readings(target)
  var changes = List<Change>()
  for level, reading in prefixes.readings(address) {
    var destinations = List<Destination>()
    if target_readings.get(level) is some(other) { destinations.push(:moved(other.shape)) }

    // Merging a whole site would turn every mistyped address into a redirect.
    if reading.shape.folder != "/" { destinations.push(:merged(target)) }

    for destination in destinations {
      if destination.apply(address, reading) == target {
        changes.push(Change { source: reading.shape, destination })
      }
    }
  }

  changes
}

fn Search.new(wanted: Map<Address, Outcome>, folder_pairings: [FolderPairing]) -> Search {
  claim result.chosen.is_empty()
  claim every head in result.heads { wanted.get(head.address) == head.wanted }
  claim every shape: Shape {
    is_permutation(
      outcomes_in(result.members, result.heads, shape),
      majority.counted_outcomes(wanted, shape),
    )
  } by {
    same_outcomes(result.heads, wanted, shape)
  }

  var families = Map<Address, List<Address>>()
  for address, _ in wanted {
    invariant every head, _ in families {
      wanted.has(head) and not majority.only_adds_parameters(head, wanted)
    }

    invariant every done, _ in wanted {
      _rest.has(done) or majority.only_adds_parameters(done, wanted) or families.has(done)
    }

    families.get_or_insert(shortest_listed(address, wanted), []).push(address)
  }

  heads = families.map((address, family) => Head {
    address,
    wanted: wanted[address],
    cost: if wanted[address] is :stay { 0 } else { 1 },
    carrying_cost: carrying_cost(address, family, wanted),

    // A folder pairing comes before the rule for any folder that the address is in.
    depth: if folders.first_fit(folder_pairings, address.path) is none {
      0
    } else {
      address.path.size
    },
  })

  // The families' heads are the addresses that count toward a majority, in another order.
  prove heads.map(head => head.address) == families.keys()
  proof heads_are_counted(families, wanted)
  Search { members: by_shape(heads), heads }
}

fn by_shape(heads: [Head]) -> Map<Shape, List<Member>> {
  claim every shape: Shape {
    outcomes_in(result, heads, shape) == outcomes_that_fit(heads, shape)
  }

  var members = Map<Shape, List<Member>>()
  for position, head in heads {
    invariant every shape: Shape {
      outcomes_in(members, heads, shape) == outcomes_that_fit(heads[..position], shape)
    }

    spec before = members
    readings = prefixes.readings(head.address)
    for at, reading in readings {
      invariant every shape: Shape {
        earlier = outcomes_in(before, heads, shape)
        is_added = any done in readings[..at] { done.shape == shape }
        outcomes_in(members, heads, shape)
          == if is_added { earlier + [head.wanted] } else { earlier }
      }

      members.get_or_insert(reading.shape, []).push(Member { position, reading })
    }
  }

  members
}

// What becomes of more than half of a shape's addresses, for each shape where that many agree.
fn Search.majorities(self) -> Map<Shape, Outcome> {
  claim every shape: Shape, outcome: Outcome {
    (result.get(shape) == outcome)
      == majority.is_most(outcome, outcomes_in(@members, @heads, shape))
  }

  var found = Map<Shape, Outcome>()
  for source, members in @members {
    invariant every shape: Shape, outcome: Outcome {
      (found.get(shape) == outcome)
        == (not _rest.has(shape)
          and majority.is_most(outcome, outcomes_in(@members, @heads, shape)))
    }

    outcomes = members.map(member => @heads[member.position].wanted)
    if majority.find(outcomes) is some(outcome) { found[source] = outcome }
  }

  found
}

// Drops as many of the address's last parameters as leaves one that's listed.
fn shortest_listed(address: Address, wanted: Map<Address, Outcome>) -> Address {
  proved require wanted.has(address)
  claim wanted.has(result) and not majority.only_adds_parameters(result, wanted)
  claim result == address or majority.only_adds_parameters(address, wanted)

  for count in 0..address.params.size {
    shorter = Address { path: address.path, params: copy address.params[..count] }
    if wanted.has(shorter) { return shorter }
  }

  address
}

// A page rule with a query drops any further parameters, and a prefix rule carries them along.
// Returns how many more of the family that gets wrong, which is negative if it suits them better.
fn carrying_cost(head: Address, family: [Address], wanted: Map<Address, Outcome>) -> Int {
  :go(target) = wanted[head] else return 0
  if head.params.is_empty() { return 0 }

  var outcomes = Map.of(family, address => (address, wanted[address]))
  when_dropped = Rules(outcomes, Map()).pages.size
  outcomes[Address { path: head.path }] = :go(Address { path: target.path })
  Rules(outcomes, Map()).pages.size - when_dropped
}

// The page rules that a proposal would replace, less the exceptions that it would need. It stops
// counting once that's too few.
fn Search.saving(self, proposal: Proposal) -> Int {
  change = proposal.change
  var saving = proposal.supporters.sum(position => {
    head = @heads[position]
    if head.depth < change.source.folder.size { head.cost - head.cost_if_right(change) } else { 0 }
  })

  for member in @members[change.source] {
    if saving < min_saving { break }
    head = @heads[member.position]
    if head.cost < 1 and head.target_under(change, member.reading) is some(target) {
      if head.wanted != :go(target) { saving -= 1 - head.cost }
    }
  }

  saving
}

fn Head.cost_if_right(self, change: Change) -> Int {
  drops_query = change.destination is :merged(target) and not target.params.is_empty()
  if drops_query { 0 } else { @carrying_cost }
}

// Returns none if the change would make no difference to this address.
fn Head.target_under(self, change: Change, reading: Reading) -> Address? {
  if @depth >= change.source.folder.size { return none }
  change.destination.apply(@address, reading)
}

// Whether the rules would still only go deeper with this one among them.
fn Search.allows(self, change: Change) -> Bool {
  claim if result {
    not @chosen.has(change.source) and is_compatible(@chosen, change)
  }

  if @chosen.has(change.source) { return false }
  :moved(target) = change.destination else return true

  if @landings.get(change.source) is some(landings)
      and landings.any(shape => prefixes.moves_all(change.source, change.destination, shape)) {
    return false
  }

  not enclosing(target).any(source => {
    @chosen.get(source) is some(destination) and prefixes.moves_all(source, destination, target)
  })
}

spec fn is_compatible(chosen: Prefixes, change: Change) -> Bool {
  every source, destination in chosen {
    if destination is :moved(target) {
      not prefixes.moves_all(change.source, change.destination, target)
    }
      and if change.destination is :moved(target) {
        not prefixes.moves_all(source, destination, target)
      }
  }
}

// Returns every shape that covers this one.
fn enclosing(shape: Shape) -> List<Shape> {
  claim every other: Shape {
    if other.covers(shape) { result.has(other) }
  }

  var found = List<Shape>()
  for at, byte in shape.folder.bytes {
    invariant every other: Shape {
      if other.covers(shape) and other.folder.size <= at { found.has(other) }
    }

    if byte == '/' {
      found.push(Shape { folder: shape.folder[..=at], ending: shape.ending })
    }
  }

  found
}

fn Search.choose(edit self, change: Change) {
  proved require is_compatible(@chosen, change)

  for member in @members[change.source] {
    edit head = @heads[member.position]
    target = head.target_under(change, member.reading) else continue
    head.cost = if head.wanted == :go(target) { head.cost_if_right(change) } else { 1 }
    head.depth = change.source.folder.size
  }

  @chosen[change.source] = change.destination
  if change.destination is :moved(target) { add_landing(edit @landings, target) }
}

spec fn is_landing(landings: Map<Shape, List<Shape>>, within: Shape, target: Shape) -> Bool {
  landings.get(within) is some(targets) and targets.has(target)
}

fn add_landing(edit landings: Map<Shape, List<Shape>>, target: Shape) {
  claim every shape: Shape {
    if shape.covers(target) { is_landing(landings, shape, target) }
  }

  claim every shape, targets in old landings {
    every earlier in targets { is_landing(landings, shape, earlier) }
  }

  shapes = enclosing(target)
  for at, shape in shapes {
    invariant every done in shapes[..at] { is_landing(landings, done, target) }
    invariant every within, targets in old landings {
      every earlier in targets { is_landing(landings, within, earlier) }
    }

    landings.get_or_insert(shape, []).push(target)
  }
}
