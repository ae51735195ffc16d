// Finds the likeliest successor of each old page, by its wording and then by its neighbors.
import parallel
import ./addresses { Address }
import ./bare_files { may_follow }
import ./census { Census }
import ./guesses { Guess }
import ./indexes { Indexes }
import ./listings { Site }
import ./lookalikes
import ./neighbors
import ./shortlists { Shortlist, may_go_to }

const neighbor_rounds = 3  // How many links away a pair can help to make another.

// What becomes of an old page that doesn't depend on a guess.
pub type Settled =
  | successor(Address)  // A page that's on the new site is its own.
  | marked              // It's paired with `gone` or `-`.

// Has an entry for each old page that shares any distinctive wording with a new one.
pub fn best_guesses(
  old_site: Site,
  new_site: Site,
  settled: Map<Address, Settled>,
) -> Map<Address, Guess> {
  claim every address, guess in result { may_follow(address, guess.target, new_site) }

  old_rows = Census(old_site, address => settled.get(address) is some(:marked))
  new_rows = Census(new_site, _ => false)
  indexes = Indexes(old_rows, new_rows)
  var lists = shortlists.find(indexes)

  // These first guesses only give the neighbors somewhere to start, and siblings still count in
  // them.
  var found = choose(lists, indexes)
  lists.parallel_each((page, edit list) => list.drop_siblings(page, indexes))

  graphs = neighbors.Graphs(old_rows, new_rows)
  for _ in 0..neighbor_rounds {
    comparison = graphs.compare(List.filled_by(lists.size, page => {
      target = successor_so_far(settled.get(old_site.pages.key_at(page)), found[page])
      new_site.pages.position(try target)
    }))

    lists.parallel_each((page, edit list) => list.weigh_neighbors(page, comparison, indexes))
    found = choose(lists, indexes)
  }

  by_address(found, indexes)
}

fn by_address(found: [Guess?], indexes: Indexes) -> Map<Address, Guess> {
  proved require are_allowed(found, indexes)
  claim every address, guess in result { may_follow(address, guess.target, indexes.new_site) }

  var guesses = Map<Address, Guess>()
  for page, best in found {
    if best is some(guess) { guesses[indexes.old_site.pages.key_at(page)] = guess }
  }

  guesses
}

fn successor_so_far(settled: Settled?, best: Guess?) -> Address? {
  match settled {
    some(:successor(target)) => target
    some(:marked) => none
    none => if best is some(guess) and guess.doubt() is none { guess.target } else { none }
  }
}

// Returns each old page's best candidate, with the lookalikes marked.
fn choose(lists: [Shortlist], indexes: Indexes) -> List<Guess?> {
  claim are_allowed(result, indexes)

  var found = parallel.filled_by(lists.size, page => lists[page].guess(page, indexes))
  for page in lookalikes.find(found, indexes) {
    edit guess = found[page] else panic("a lookalike has a guess")
    guess.is_lookalike = true
  }

  found
}

spec fn are_allowed(found: [Guess?], indexes: Indexes) -> Bool {
  every page, best in found {
    if best is some(guess) { may_go_to(page, guess, indexes) }
  }
}
