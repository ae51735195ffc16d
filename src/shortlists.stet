// Keeps the new pages that an old page might be paired with, and picks the best of them. Pages are
// named by their positions in their sites.
import parallel
import ./bare_files { may_follow }
import ./copies { Catalog }
import ./guesses { Evidence, Guess, convincing_lead, convincing_score, neighbor_points, points }
import ./indexes { Indexes }
import ./names { Names }
import ./neighbors

pub const shortlist_size = 10  // From each of the two searches.

// Each method takes the old page that the list is for.
pub type Shortlist {
  candidates: List<Candidate>,
  is_crowded: Bool,  // Whether the searches may have left out candidates that are as good.
}

data Candidate { page: Int, evidence: Evidence }

// Returns a shortlist for each old page.
pub fn find(indexes: Indexes) -> List<Shortlist> {
  catalog = Catalog(indexes.new_site, indexes.templates())
  parallel.filled_by(indexes.old_site.pages.size, old_page => {
    candidates = search(old_page, indexes, catalog)
    Shortlist { is_crowded: is_crowded(candidates), candidates }
  })
}

fn search(old_page: Int, indexes: Indexes, catalog: Catalog) -> List<Candidate> {
  address = indexes.old_site.pages.key_at(old_page)
  own = indexes.old_site.pages.value_at(old_page)
  var pages = indexes.bodies.search(old_page, shortlist_size, with_bare_files: address.is_file())
    + indexes.names.search(old_page, shortlist_size, with_bare_files: address.is_file())

  // Without these, a page that was edited or copied twice could lose to another product.
  namesakes = catalog.namesakes(address, own)
  if namesakes.size <= shortlist_size {
    pages.extend(namesakes.filter(page => indexes.names.similarity(old_page, page) > 0.0))
  }

  only_copy = catalog.only_copy(address, own)
  if only_copy is some(page) { pages.push(page) }
  pages.sort()
  pages.dedup()
  pages.map(page => Candidate {
    page,
    evidence: Evidence { ..indexes.evidence(old_page, page), is_copy: only_copy == page },
  })
}

// Whether a search's worth of candidates are so close that neighbors could decide among them.
fn is_crowded(candidates: [Candidate]) -> Bool {
  scores = candidates.map(candidate => candidate.evidence.score()).sorted().reversed()
  last = scores.get(shortlist_size - 1) else return false
  last + neighbor_points + convincing_lead > max(scores[0], convincing_score)
}

// Where a page without wording keeps its last name, a sibling with other numbers is no rival to
// that candidate. Elsewhere siblings stay, or a withdrawn file could go to the page that lists them
// all.
pub fn Shortlist.drop_siblings(edit self, old_page: Int, indexes: Indexes) {
  if indexes.has_wording(old_page) { return }

  own = Names.at(indexes.old_site, old_page)
  survives = @candidates.any(candidate => {
    other = Names.at(indexes.new_site, candidate.page)
    other.last_name == own.last_name and not own.has_other_numbers(other)
  })

  if not survives { return }
  @candidates.retain(candidate => {
    candidate.evidence.is_copy
      or not own.has_other_numbers(Names.at(indexes.new_site, candidate.page))
  })
}

// Gives each candidate its points for neighbors. A crowded list first takes in the pages that are
// next to where the old page's neighbors went.
pub fn Shortlist.weigh_neighbors(
  edit self,
  old_page: Int,
  comparison: neighbors.Comparison,
  indexes: Indexes,
) {
  if @is_crowded { @widen(old_page, comparison.search(old_page), indexes) }

  for edit candidate in @candidates {
    similarity = comparison.similarity(old_page, candidate.page)
    candidate.evidence.neighbors = points(similarity, neighbor_points)
  }
}

fn Shortlist.widen(edit self, old_page: Int, take pages: Set<Int>, indexes: Indexes) {
  for candidate in @candidates { pages.swap_remove(candidate.page) }
  if pages.is_empty() { return }

  for page in pages {
    @candidates.push(Candidate { page, evidence: indexes.evidence(old_page, page) })
  }

  // These may be siblings, or have the page's last name.
  @drop_siblings(old_page, indexes)
}

// Returns the best candidate that the old page may go to. See bare_files.stet for why it checks.
pub fn Shortlist.guess(self, old_page: Int, indexes: Indexes) -> Guess? {
  claim if result is some(guess) { may_go_to(old_page, guess, indexes) }

  address = indexes.old_site.pages.key_at(old_page)
  new_site = indexes.new_site
  allowed = @candidates.filter(
    candidate => may_follow(address, new_site.pages.key_at(candidate.page), new_site)
  )

  (best, runner_up) = try best_of(allowed)
  Guess {
    target: new_site.pages.key_at(best.page),
    evidence: best.evidence,
    runner_up,
    is_misnamed: indexes.is_misnamed(old_page, best.page),
  }
}

pub spec fn may_go_to(old_page: Int, guess: Guess, indexes: Indexes) -> Bool {
  indexes.old_site.pages.keys().get(old_page) is some(source)
    and may_follow(source, guess.target, indexes.new_site)
}

// Returns the copy or else the best candidate, and the best score among the rest, or 0.
fn best_of(candidates: [Candidate]) -> (Candidate, Int)? {
  claim (result is none) == candidates.is_empty()

  // A lead is never overstated, so no page is matched while another candidate fits as well.
  claim if result is some((best, runner_up)) {
    candidates.has(best)
      and best.evidence.is_copy == candidates.any(candidate => candidate.evidence.is_copy)
      and (best.evidence.is_copy or runner_up <= best.evidence.score())
      and every other in candidates { other == best or other.evidence.score() <= runner_up }
  }

  ranked = candidates.sorted_by(candidate => -candidate.evidence.score())
  place = ranked.find_where(candidate => candidate.evidence.is_copy) else 0
  (try ranked.get(place), ranked.get(if place == 0 { 1 } else { 0 })?.evidence.score() else 0)
}
