// Finds the likeliest successor of each old page.
import parallel
import ./addresses { Address }
import ./bare_files { may_follow }
import ./census { Census }
import ./copies { Catalog }
import ./guesses { Evidence, Guess, convincing_lead, convincing_score, neighbor_points, points }
import ./indexes { Indexes }
import ./listings { Site }
import ./lookalikes
import ./names { Names }
import ./neighbors

const shortlist_size = 10  // From each of the two searches.
const neighbor_rounds = 3  // How many links away a pair can help to make another.

// What becomes of an old page that doesn't depend on a guess.
pub type Settled =
  | successor(Address)  // A page that's on the new site is its own.
  | marked              // It's paired with `gone` or `-`.

// A new page that an old one might be paired with.
data Candidate { page: Int, evidence: Evidence }

// Has an entry for each old page that shares any distinctive wording with a new one.
pub fn best_guesses(
  old_site: Site,
  new_site: Site,
  settled: Map<Address, Settled>,
) -> Map<Address, Guess> {
  claim every address, guess in result { may_follow(address, guess.target, new_site) }

  old_rows = Census(old_site, address => settled.get(address) is some(:marked))
  new_rows = Census(new_site, _ => false)
  indexes = Indexes(old_rows, new_rows)
  var shortlists = find_shortlists(indexes, old_site, new_site)
  crowded = shortlists.map(candidates => is_crowded(candidates))

  graphs = neighbors.Graphs(old_rows, new_rows)
  var found = choose(shortlists, indexes, old_site, new_site)
  for _ in 0..neighbor_rounds {
    comparison = graphs.compare(old_site.pages.map((address, _) => {
      new_site.pages.position(try successor_so_far(address, settled, found))
    }))

    shortlists.parallel_each((page, edit candidates) => {
      if crowded[page] {
        var nearby = comparison.search(page)
        for candidate in candidates { nearby.swap_remove(candidate.page) }
        for other in nearby {
          candidates.push(Candidate { page: other, evidence: indexes.evidence(page, other) })
        }
      }

      if not indexes.has_wording(page) {
        drop_siblings(edit candidates, Names.at(old_site, page), new_site)
      }

      for edit candidate in candidates {
        similarity = comparison.similarity(page, candidate.page)
        candidate.evidence.neighbors = points(similarity, neighbor_points)
      }
    })

    found = choose(shortlists, indexes, old_site, new_site)
  }

  found
}

fn successor_so_far(
  address: Address,
  settled: Map<Address, Settled>,
  found: Map<Address, Guess>,
) -> Address? {
  match settled.get(address) {
    some(:successor(target)) => target
    some(:marked) => none
    none => if found.get(address) is some(guess) and guess.doubt() is none {
      guess.target
    } else {
      none
    }
  }
}

// Where the page's last name survives, a sibling with other numbers is no rival to that candidate.
// Elsewhere siblings stay, or a withdrawn file could go to the page that lists them all.
fn drop_siblings(edit candidates: List<Candidate>, own: Names, new_site: Site) {
  survives = candidates.any(candidate => {
    other = Names.at(new_site, candidate.page)
    other.last_name == own.last_name and not own.has_other_numbers(other)
  })

  if not survives { return }
  candidates.retain(candidate => {
    candidate.evidence.is_copy or not own.has_other_numbers(Names.at(new_site, candidate.page))
  })
}

fn find_shortlists(indexes: Indexes, old_site: Site, new_site: Site) -> List<List<Candidate>> {
  catalog = Catalog(new_site, indexes.templates())
  parallel.filled_by(old_site.pages.size, old_page => {
    address = old_site.pages.key_at(old_page)
    listed = old_site.pages.value_at(old_page)
    var pages = indexes.bodies.search(old_page, shortlist_size, with_bare_files: address.is_file())
      + indexes.names.search(old_page, shortlist_size, with_bare_files: address.is_file())

    // Without these, a page that was edited or copied twice could lose to another product.
    namesakes = catalog.namesakes(address, listed)
    if namesakes.size <= shortlist_size {
      pages.extend(namesakes.filter(page => indexes.names.similarity(old_page, page) > 0.0))
    }

    only_copy = catalog.only_copy(address, listed)
    if only_copy is some(page) { pages.push(page) }
    pages.sort()
    pages.dedup()
    pages.map(page => Candidate {
      page,
      evidence: Evidence { ..indexes.evidence(old_page, page), is_copy: only_copy == page },
    })
  })
}

// Whether a search's worth of candidates are so close that neighbors could decide among them. It
// may then have left out others that are as good.
fn is_crowded(candidates: [Candidate]) -> Bool {
  scores = candidates.map(candidate => candidate.evidence.score()).sorted().reversed()
  last = scores.get(shortlist_size - 1) else return false
  last + neighbor_points + convincing_lead > max(scores[0], convincing_score)
}

// Returns the copy or else the best candidate, and the best score among the rest, or 0.
fn best_of(candidates: [Candidate]) -> (Candidate, Int)? {
  claim (result is none) == candidates.is_empty()

  // A lead is never overstated, so no page is matched while another candidate fits as well.
  claim if result is some((best, runner_up)) {
    candidates.has(best)
      and best.evidence.is_copy == candidates.any(candidate => candidate.evidence.is_copy)
      and (best.evidence.is_copy or runner_up <= best.evidence.score())
      and every other in candidates { other == best or other.evidence.score() <= runner_up }
  }

  ranked = candidates.sorted_by(candidate => -candidate.evidence.score())
  place = ranked.find_where(candidate => candidate.evidence.is_copy) else 0
  (try ranked.get(place), ranked.get(if place == 0 { 1 } else { 0 })?.evidence.score() else 0)
}

// Takes each old page's best candidate.
fn choose(
  shortlists: [List<Candidate>],
  indexes: Indexes,
  old_site: Site,
  new_site: Site,
) -> Map<Address, Guess> {
  claim every address, guess in result { may_follow(address, guess.target, new_site) }

  var found = Map<Address, Guess>()
  for page, shortlist in shortlists {
    // A page's pictures are among its neighbors, so they may have been added to its shortlist.
    address = old_site.pages.key_at(page)
    candidates = shortlist.filter(
      candidate => may_follow(address, new_site.pages.key_at(candidate.page), new_site)
    )
    (best, runner_up) = best_of(candidates) else continue
    found[address] = Guess {
      target: new_site.pages.key_at(best.page),
      evidence: best.evidence,
      runner_up,
      is_misnamed: indexes.is_misnamed(page, best.page),
    }
  }

  for address in lookalikes.find(found, indexes) { found[address].is_lookalike = true }
  found
}
