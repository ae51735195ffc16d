// Finds the likeliest successor of each old page, and judges whether it's convincing.
import parallel
import ./addresses { Address }
import ./bare_files { may_follow }
import ./census { Census }
import ./copies { Catalog, Templates }
import ./listings { Page, Site }
import ./names { Names, can_agree, last_name_of, name_of }
import ./neighbors
import ./wording

const shortlist_size = 10  // From each of the two searches.
const neighbor_rounds = 3  // How many links away a pair can help to make another.
const name_points = 30
const neighbor_points = 30
const convincing_score = 50
const convincing_wording = 10
const convincing_lead = 8

pub type Points = Int where 0 <= it <= 100

// `name` is for the title and the words in the address.
pub data Evidence { wording: Points, name: Points, neighbors: Points = 0 }

pub data Guess {
  target: Address,
  evidence: Evidence,
  runner_up: Int,  // The score of the next best candidate.
  is_copy: Bool,   // No other new page has the old one's title, text and last name.
  is_lookalike: Bool,
  is_misnamed: Bool,  // The old page has only a name to go by, and the target has another.
}

pub table Doubt | reason: Str {
  weak          | "too little in common"
  ambiguous     | "another page fits as well"
  lookalike     | "only resembles another old page"
  misnamed      | "no text, and another name"
}

// What becomes of an old page that doesn't depend on a guess.
pub type Settled =
  | successor(Address)  // A page that's on the new site is its own.
  | marked              // It's paired with `gone` or `-`.

// The parts that pages are compared by.
data Indexes {
  bodies: wording.Index,
  names: wording.Index,
  titles: wording.Index,
  last_names: wording.Index,
}

// A new page that an old one might be paired with.
data Candidate { page: Int, evidence: Evidence, is_copy: Bool = false }

// An old page whose best candidate is a certain new one.
data Claimant { page: Int, evidence: Evidence, runner_up: Int, is_copy: Bool }

pub fn Evidence.score(self) -> Int { @wording + @name + @neighbors }

// Returns none if the guess is convincing.
pub fn Guess.doubt(self) -> Doubt? {
  // These are the numbers that README.md promises.
  spec total = @evidence.wording + @evidence.name + @evidence.neighbors
  claim (result is none)
    == (@is_copy
      or (total >= 50
        and @evidence.wording >= 10
        and total - @runner_up >= 8
        and not @is_lookalike
        and not @is_misnamed))

  if @is_copy { return none }

  score = @evidence.score()
  if score < convincing_score or @evidence.wording < convincing_wording { return :weak }
  if @runner_up > score - convincing_lead { return :ambiguous }
  if @is_lookalike { return :lookalike }
  if @is_misnamed { return :misnamed }
  none
}

// Has an entry for each old page that shares any distinctive wording with a new one.
pub fn guesses(
  old_site: Site,
  new_site: Site,
  settled: Map<Address, Settled>,
) -> Map<Address, Guess> {
  claim every address, guess in result { may_follow(address, guess.target, new_site) }

  old_rows = Census(old_site, address => settled.get(address) is some(:marked))
  new_rows = Census(new_site, _ => false)
  indexes = Indexes {
    bodies: wording.Index(old_rows, new_rows, body_of),
    names: wording.Index(old_rows, new_rows, name_of),
    titles: wording.Index(old_rows, new_rows, (_, page) => page.title),
    last_names: wording.Index(old_rows, new_rows, (address, _) => last_name_of(address)),
  }

  var shortlists = indexes.shortlists(old_site, new_site)
  crowded = shortlists.map(candidates => is_crowded(candidates))

  graphs = neighbors.Graphs(old_rows, new_rows)
  var found = choose(shortlists, indexes, old_site, new_site)
  for _ in 0..neighbor_rounds {
    comparison = graphs.compare(old_site.pages.map((address, _) => {
      new_site.pages.position(try successor_so_far(address, settled, found))
    }))

    shortlists.parallel_each((page, edit candidates) => {
      if crowded[page] {
        var nearby = comparison.search(page)
        for candidate in candidates { nearby.swap_remove(candidate.page) }
        for other in nearby { candidates.push(indexes.candidate(page, other)) }
      }

      if not indexes.has_wording(old_site, page) {
        drop_siblings(edit candidates, Names.at(old_site, page), new_site)
      }

      for edit candidate in candidates {
        similarity = comparison.similarity(page, candidate.page)
        candidate.evidence.neighbors = points(similarity, neighbor_points)
      }
    })

    found = choose(shortlists, indexes, old_site, new_site)
  }

  found
}

fn successor_so_far(
  address: Address,
  settled: Map<Address, Settled>,
  found: Map<Address, Guess>,
) -> Address? {
  match settled.get(address) {
    some(:successor(target)) => target
    some(:marked) => none
    none => if found.get(address) is some(guess) and guess.doubt() is none {
      guess.target
    } else {
      none
    }
  }
}

// A file such as a PDF is often listed without its text, and then its name is all that it has.
fn body_of(address: Address, page: Page) -> Text {
  if page.text.is_blank() { name_of(address, page) } else { "{page.title} {page.text}" }
}

// Whether an old page says more than its title does.
fn Indexes.has_wording(self, old_site: Site, old_page: Int) -> Bool {
  not old_site.pages.value_at(old_page).text.is_blank()
    and @bodies.word_count(old_page) > @titles.word_count(old_page)
}

// Siblings such as report-2019.pdf and report-2024.pdf share most of their names, so a page without
// wording has to share a whole title or last name, and its numbers.
fn Indexes.is_misnamed(self, old_site: Site, old_page: Int, new_site: Site, new_page: Int) -> Bool {
  if @has_wording(old_site, old_page) { return false }

  (own, other) = (Names.at(old_site, old_page), Names.at(new_site, new_page))
  if own.has_other_numbers(other) { return true }

  not ((@titles.is_nested(old_page, new_page) and can_agree(own.title, other.title))
    or (@last_names.is_nested(old_page, new_page) and can_agree(own.last_name, other.last_name)))
}

// Where the page's last name survives, a sibling with other numbers is no rival to that candidate.
// Elsewhere siblings stay, or a withdrawn file could go to the page that lists them all.
fn drop_siblings(edit candidates: List<Candidate>, own: Names, new_site: Site) {
  survives = candidates.any(candidate => {
    other = Names.at(new_site, candidate.page)
    other.last_name == own.last_name and not own.has_other_numbers(other)
  })

  if not survives { return }
  candidates.retain(candidate => {
    candidate.is_copy or not own.has_other_numbers(Names.at(new_site, candidate.page))
  })
}

fn Indexes.shortlists(self, old_site: Site, new_site: Site) -> List<List<Candidate>> {
  templates = Templates {
    title: @titles.template,
    last_name: @last_names.template,
    text: @bodies.template,
  }

  catalog = Catalog(new_site, templates)
  parallel.filled_by(old_site.pages.size, old_page => {
    address = old_site.pages.key_at(old_page)
    listed = old_site.pages.value_at(old_page)
    var pages = @bodies.search(old_page, shortlist_size, with_bare_files: address.is_file())
      + @names.search(old_page, shortlist_size, with_bare_files: address.is_file())

    // Without these, a page that was edited or copied twice could lose to another product.
    namesakes = catalog.namesakes(address, listed)
    if namesakes.size <= shortlist_size {
      pages.extend(namesakes.filter(page => @names.similarity(old_page, page) > 0.0))
    }

    only_copy = catalog.only_copy(address, listed)
    if only_copy is some(page) { pages.push(page) }
    pages.sort()
    pages.dedup()
    pages.map(page => Candidate { ..@candidate(old_page, page), is_copy: only_copy == page })
  })
}

fn Indexes.candidate(self, old_page: Int, page: Int) -> Candidate {
  Candidate {
    page,
    evidence: Evidence {
      wording: points(@bodies.similarity(old_page, page), 100),
      name: points(@names.similarity(old_page, page), name_points),
    },
  }
}

// Whether a search's worth of candidates are so close that neighbors could decide among them. It
// may then have left out others that are as good.
fn is_crowded(candidates: [Candidate]) -> Bool {
  scores = candidates.map(candidate => candidate.evidence.score()).sorted().reversed()
  last = scores.get(shortlist_size - 1) else return false
  last + neighbor_points + convincing_lead > max(scores[0], convincing_score)
}

fn points(share: F64, most: Points) -> Points {
  (share * F64(most)).round().to_int(0, 100) else panic("a share is from 0 to 1")
}

// Returns the copy or else the best candidate, and the best score among the rest, or 0.
fn best_of(candidates: [Candidate]) -> (Candidate, Int)? {
  claim (result is none) == candidates.is_empty()

  // A lead is never overstated, so no page is matched while another candidate fits as well.
  claim if result is some((best, runner_up)) {
    candidates.has(best)
      and best.is_copy == candidates.any(candidate => candidate.is_copy)
      and (best.is_copy or runner_up <= best.evidence.score())
      and every other in candidates { other == best or other.evidence.score() <= runner_up }
  }

  ranked = candidates.sorted_by(candidate => -candidate.evidence.score())
  place = ranked.find_where(candidate => candidate.is_copy) else 0
  (try ranked.get(place), ranked.get(if place == 0 { 1 } else { 0 })?.evidence.score() else 0)
}

// Takes each old page's best candidate. Where several choose the same new page, each is compared
// with its rivals.
fn choose(
  shortlists: [List<Candidate>],
  indexes: Indexes,
  old_site: Site,
  new_site: Site,
) -> Map<Address, Guess> {
  claim every address, guess in result { may_follow(address, guess.target, new_site) }

  var claimants = Map<Int, List<Claimant>>()
  for page, shortlist in shortlists {
    // Each claimant's target has passed the filter below.
    invariant every target, group in claimants {
      every claimant in group {
        old_site.pages.keys().get(claimant.page) is some(source)
          and new_site.pages.keys().get(target) is some(successor)
          and may_follow(source, successor, new_site)
      }
    }

    // A page's pictures are among its neighbors, so they may have been added to its shortlist.
    address = old_site.pages.key_at(page)
    candidates = shortlist.filter(
      candidate => may_follow(address, new_site.pages.key_at(candidate.page), new_site)
    )
    (best, runner_up) = best_of(candidates) else continue
    claimants.get_or_insert(best.page, [])
      .push(Claimant { page, evidence: best.evidence, runner_up, is_copy: best.is_copy })
  }

  var found = Map<Address, Guess>()
  for target, group in claimants {
    var rivals = indexes.rivals(group, target)

    // A file without text is no rival to a page.
    pages = group.filter(claimant => not bare_files.is_at(old_site, claimant.page))
    if 0 < pages.size < group.size {
      for page, own in indexes.rivals(pages, target) { rivals[page] = own }
    }

    for claimant in group {
      var guess = Guess {
        target: new_site.pages.key_at(target),
        evidence: claimant.evidence,
        runner_up: claimant.runner_up,
        is_copy: claimant.is_copy,
        is_lookalike: false,
        is_misnamed: indexes.is_misnamed(old_site, claimant.page, new_site, target),
      }

      // This is slow if a rival is long, so it's only asked where it would decide.
      if guess.doubt() is none and not guess.is_copy {
        guess.is_lookalike = rivals[claimant.page].any(rival => {
          rival != claimant.page and indexes.bodies.is_lookalike(claimant.page, rival, target)
        })
      }

      found[old_site.pages.key_at(claimant.page)] = guess
    }
  }

  found
}

// A claimant's rivals are the one that scores most, and the one that's nearest to it.
fn Indexes.rivals(self, group: [Claimant], target: Int) -> Map<Int, List<Int>> {
  leader = group.max_by(claimant => claimant.evidence.score()) else panic("no group is empty")
  nearest = @bodies.nearest_rivals(group.map(claimant => claimant.page), target)
  Map.of(group, claimant => {
    var rivals: List<Int> = [leader.page]
    if nearest.get(claimant.page) is some(rival) { rivals.push_unique(rival) }
    (claimant.page, rivals)
  })
}
