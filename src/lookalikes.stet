// Finds the old pages that only resemble their best candidate through another old page that chose
// it too, as a withdrawn product may. Pages are named by their positions in their sites.
import ./bare_files
import ./guesses { Guess }
import ./indexes { Indexes }

// An old page whose best candidate is a certain new one.
data Claimant { page: Int, guess: read Guess }

// Given each old page's guess, returns the lookalikes whose guesses would otherwise be convincing.
pub fn find(best: [Guess?], indexes: Indexes) -> List<Int> {
  old_site = indexes.old_site
  var groups = Map<Int, List<Claimant>>()
  for page, choice in best {
    some(guess) = choice else continue
    target = indexes.new_site.pages.position(guess.target) else panic("a target is a new page")
    groups.get_or_insert(target, []).push(Claimant { page, guess })
  }

  var found = List<Int>()
  for target, group in groups {
    if group.size < 2 { continue }

    // A file without text is no rival to a page, though a page is to such a file.
    pages = group.filter(claimant => not bare_files.is_at(old_site, claimant.page))
    files = group.filter(claimant => bare_files.is_at(old_site, claimant.page))
    found += find_among(pages, rivals: pages, target: target, indexes: indexes)
    found += find_among(files, rivals: group, target: target, indexes: indexes)
  }

  found
}

// Compares each claimant with two of the rivals: the one that scores most, and the one that's
// nearest to it. The claimants are among the rivals.
fn find_among(
  claimants: [Claimant],
  rivals: [Claimant],
  target: Int,
  indexes: Indexes,
) -> List<Int> {
  // Comparing is slow if a rival is long, so it's only done where it would decide.
  suspects = claimants
    .filter(claimant => claimant.guess.doubt() is none and not claimant.guess.evidence.is_copy)
    .map(claimant => claimant.page)
  if suspects.is_empty() { return [] }

  leader = rivals.max_by(rival => rival.guess.evidence.score()) else panic("a suspect is a rival")
  nearest = indexes.bodies.nearest_rivals(rivals.map(rival => rival.page), target)
  suspects.filter(page => {
    var others: List<Int> = [leader.page]
    if nearest.get(page) is some(other) { others.push_unique(other) }
    others.any(other => other != page and indexes.bodies.is_lookalike(page, other, target))
  })
}
