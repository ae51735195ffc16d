// Finds the likeliest successor of each old page, by its wording and then by its neighbors.
import ./addresses { Address }
import ./bare_files { may_follow }
import ./census { Census }
import ./guesses { Guess }
import ./indexes { Indexes }
import ./listings { Site }
import ./lookalikes
import ./neighbors
import ./shortlists { Shortlist }

const neighbor_rounds = 3  // How many links away a pair can help to make another.

// What becomes of an old page that doesn't depend on a guess.
pub type Settled =
  | successor(Address)  // A page that's on the new site is its own.
  | marked              // It's paired with `gone` or `-`.

// Has an entry for each old page that shares any distinctive wording with a new one.
pub fn best_guesses(
  old_site: Site,
  new_site: Site,
  settled: Map<Address, Settled>,
) -> Map<Address, Guess> {
  claim every address, guess in result { may_follow(address, guess.target, new_site) }

  old_rows = Census(old_site, address => settled.get(address) is some(:marked))
  new_rows = Census(new_site, _ => false)
  indexes = Indexes(old_rows, new_rows)
  var lists = shortlists.find(indexes)

  // These first guesses only give the neighbors somewhere to start, and siblings still count in
  // them.
  var found = choose(lists, indexes)
  lists.parallel_each((_, edit list) => list.drop_siblings(indexes))

  graphs = neighbors.Graphs(old_rows, new_rows)
  for _ in 0..neighbor_rounds {
    comparison = graphs.compare(old_site.pages.map((address, _) => {
      new_site.pages.position(try successor_so_far(address, settled, found))
    }))

    lists.parallel_each((_, edit list) => list.weigh_neighbors(comparison, indexes))
    found = choose(lists, indexes)
  }

  found
}

fn successor_so_far(
  address: Address,
  settled: Map<Address, Settled>,
  found: Map<Address, Guess>,
) -> Address? {
  match settled.get(address) {
    some(:successor(target)) => target
    some(:marked) => none
    none => if found.get(address) is some(guess) and guess.doubt() is none {
      guess.target
    } else {
      none
    }
  }
}

// Takes each old page's best candidate, and marks the lookalikes.
fn choose(lists: [Shortlist], indexes: Indexes) -> Map<Address, Guess> {
  claim every address, guess in result { may_follow(address, guess.target, indexes.new_site) }

  var found = Map<Address, Guess>()
  for list in lists {
    guess = list.guess(indexes) else continue
    found[indexes.old_site.pages.key_at(list.old_page)] = guess
  }

  for address in lookalikes.find(found, indexes) { found[address].is_lookalike = true }
  found
}
