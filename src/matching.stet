// Finds the likeliest successor of each old page, and judges whether it's convincing.
import parallel
import ./addresses { Address }
import ./listings { Page, Site }
import ./neighbors
import ./wording

const shortlist_size = 10  // From each of the two searches.
const neighbor_rounds = 3  // How many links away a pair can help to make another.
const name_points = 30
const neighbor_points = 30
const convincing_score = 50
const convincing_wording = 10
const convincing_lead = 8

pub type Points = Int where 0 <= it <= 100

// `name` is for the title and the words in the address.
pub data Evidence { wording: Points, name: Points, neighbors: Points = 0 }

// `runner_up` is the score of the next best page.
pub data Guess { target: Address, evidence: Evidence, runner_up: Int }

pub table Doubt | reason: Str {
  weak          | "too little in common"
  ambiguous     | "another page fits as well"
}

data Candidate { page: Int, evidence: Evidence }

pub fn Evidence.score(self) -> Int { @wording + @name + @neighbors }

// Returns none if the guess is convincing.
pub fn Guess.doubt(self) -> Doubt? {
  score = @evidence.score()
  if score < convincing_score or @evidence.wording < convincing_wording { return :weak }
  if @runner_up > score - convincing_lead { return :ambiguous }
  none
}

// Has an entry for each old page that shares any distinctive wording with a new one. `settled` has
// the old addresses whose successor, or lack of one, doesn't depend on a guess.
pub fn guesses(
  old_site: Site,
  new_site: Site,
  settled: Map<Address, Address?>,
) -> Map<Address, Guess> {
  bodies = wording.Index(old_site, new_site, body_of)
  names = wording.Index(old_site, new_site, name_of)
  var shortlists = parallel.filled_by(old_site.pages.size, page => shortlist(page, bodies, names))

  graphs = neighbors.Graphs(old_site, new_site)
  for _ in 0..neighbor_rounds {
    successors = List.filled_by(old_site.pages.size, page => {
      target =
        settled.get(old_site.pages.key_at(page)) else convincing_target(shortlists[page], new_site)
      new_site.pages.position(try target)
    })

    comparison = graphs.compare(successors)
    shortlists.parallel_each((page, edit candidates) => {
      for edit candidate in candidates {
        candidate.evidence.neighbors =
          points(comparison.similarity(page, candidate.page), neighbor_points)
      }
    })
  }

  var found = Map<Address, Guess>()
  for page, candidates in shortlists {
    found[old_site.pages.key_at(page)] = best_guess(candidates, new_site) else continue
  }

  found
}

fn convincing_target(candidates: [Candidate], new_site: Site) -> Address? {
  guess = try best_guess(candidates, new_site)
  if guess.doubt() is none { guess.target } else { none }
}

// A file such as a PDF is often listed without its text, and then its name is all that it has.
fn body_of(address: Address, page: Page) -> Text {
  if page.text.is_blank() { name_of(address, page) } else { "{page.title} {page.text}" }
}

fn name_of(address: Address, page: Page) -> Text {
  written = "{address.split_ending().0.trim_suffix("/index")} {address.params.join(" ")}"
  "{page.title} {written.percent_decode() else written}"  // An old site may not use UTF-8.
}

fn shortlist(old_page: Int, bodies: wording.Index, names: wording.Index) -> List<Candidate> {
  var pages = bodies.search(old_page, shortlist_size) + names.search(old_page, shortlist_size)
  pages.sort()
  pages.dedup()
  pages.map(page => Candidate {
    page,
    evidence: Evidence {
      wording: points(bodies.similarity(old_page, page), 100),
      name: points(names.similarity(old_page, page), name_points),
    },
  })
}

fn points(share: F64, most: Points) -> Points {
  (share * F64(most)).round().to_int(0, 100) else panic("a share is from 0 to 1")
}

fn best_guess(candidates: [Candidate], new_site: Site) -> Guess? {
  ranked = candidates.sorted_by(candidate => -candidate.evidence.score())
  best = try ranked.first()
  Guess {
    target: new_site.pages.key_at(best.page),
    evidence: best.evidence,
    runner_up: ranked.get(1)?.evidence.score() else 0,
  }
}
