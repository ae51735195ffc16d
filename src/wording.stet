// Measures how much distinctive wording an old page shares with a new one. Pages are named by their
// positions in their sites.
import parallel
import ./addresses { Address }
import ./bare_files
import ./census { Census, Spread, Tier }
import ./listings { Page }
import ./words

// A search stops before it has looked at more pages than this. Its rarest words come first, and
// the rest say little about where a page went.
const search_budget = 2000

// Holds one kind of wording, such as the titles, for every page of both sites.
pub type Index {
  pub readonly template: Set<Text>,  // The words that are ignored on a page with text.
  old_pages: List<Profile>,
  new_pages: List<Profile>,
  old_tiers: List<Tier>,

  // For each tier of rows and each word, from 0 for the template's to 1 for one page's own.
  rarity: List<List<F64>>,
  postings: List<Postings>,  // For each word, the new pages that have it.
}

// A page's distinctive words, in order. The squares of their weights add up to 1.
type Profile = List<Term>

// Bare files are kept apart, so that a search can leave them out. See bare_files.stet for why.
data Postings { pages: List<Posting> = [], bare_files: List<Posting> = [] }

data Term { word: Int, weight: F64 }
data Posting { page: Int, weight: F64 }
data Tally { word: Int, count: Int }

// `text_of` chooses the part of a page to compare.
pub fn Index.new(old_rows: Census, new_rows: Census, text_of: fn(Address, Page) -> Text) -> Index {
  old_site = old_rows.site
  new_site = new_rows.site
  var vocabulary = Map<Text, ()>()
  old_tallies =
    old_site.pages.map((address, page) => tally(text_of(address, page), edit vocabulary))
  new_tallies =
    new_site.pages.map((address, page) => tally(text_of(address, page), edit vocabulary))

  // Each site has a template of its own, so a word has to be rare on both to count.
  old_rarity = rarities(old_rows, old_tallies, vocabulary.size)
  new_rarity = rarities(new_rows, new_tallies, vocabulary.size)
  rarity = Tier.all.map(tier => lesser(old_rarity[Int(tier)], new_rarity[Int(tier)]))

  old_pages = profiles(old_rows, old_tallies, rarity)
  new_pages = profiles(new_rows, new_tallies, rarity)
  var postings = List.filled(vocabulary.size, Postings {})
  for page, terms in new_pages {
    is_bare_file = bare_files.is_at(new_site, page)
    for term in terms {
      edit both = postings[term.word]
      edit list = if is_bare_file { both.bare_files } else { both.pages }
      list.push(Posting { page, weight: term.weight })
    }
  }

  var template = Set<Text>()
  for word, share in rarity[Int(Tier.primary)] {
    if share == 0.0 { template.add(vocabulary.key_at(word)) }
  }

  Index { template, old_pages, new_pages, old_tiers: old_rows.tiers, rarity, postings }
}

fn tally(text: Str, edit vocabulary: Map<Text, ()>) -> List<Tally> {
  var ids = words.split(text).map(word => vocabulary.position_or_insert(word, ()))
  ids.sort()
  ids.chunks_by(id => id).map(run => Tally { word: run[0], count: run.size })
}

// Returns each word's rarity in each tier of rows. A word is never rarer in a later tier, so
// a template stays one.
fn rarities(census: Census, pages: [List<Tally>], word_count: Size) -> List<List<F64>> {
  var found = List<List<F64>>()
  for tier in Tier.all {
    page_count = census.size(tier)
    own = census
      .spreads(tier, word_count, page => pages[page].map(entry => entry.word))
      .map(spread => rarity_of(spread, page_count))
    found.push(if found.last() is some(earlier) { lesser(earlier, own) } else { own })
  }

  found
}

fn rarity_of(spread: Spread, page_count: Int) -> F64 {
  if spread.is_template(page_count) { return 0.0 }
  if spread.count <= 1 { 1.0 } else { 1.0 - F64(spread.count).ln() / F64(page_count + 1).ln() }
}

fn lesser(first: [F64], second: [F64]) -> List<F64> {
  List.filled_by(first.size, word => min(first[word], second[word]))
}

fn profiles(census: Census, pages: [List<Tally>], rarity: [List<F64>]) -> List<Profile> {
  parallel.filled_by(pages.size, page => profile(pages[page], rarity[Int(census.tiers[page])]))
}

fn profile(tallies: [Tally], rarity: [F64]) -> Profile {
  var terms = tallies.filter(entry => rarity[entry.word] > 0.0).map(entry => Term {
    word: entry.word,
    weight: rarity[entry.word] * (1.0 + F64(entry.count).ln()).sqrt(),
  })

  length = terms.sum(term => term.weight * term.weight).sqrt()
  for edit term in terms { term.weight /= length }
  terms
}

// Returns at most `count` new pages that share the most of this old page's rarest words.
pub fn Index.search(self, old_page: Int, count: Size, with_bare_files: Bool = false) -> List<Int> {
  var overlaps = Map<Int, F64>(), budget = search_budget
  for term in @old_pages[old_page].sorted_by(term => @postings[term.word].size(with_bare_files)) {
    postings = @postings[term.word]
    budget -= postings.size(with_bare_files)
    if budget < 0 { break }
    add_overlaps(edit overlaps, term, postings.pages)
    if with_bare_files { add_overlaps(edit overlaps, term, postings.bare_files) }
  }

  var ranked = overlaps.into_list()
  ranked.sort_by(((page, overlap)) => (-overlap, page))
  ranked.first_items(count).map(((page, _)) => page)
}

fn Postings.size(self, with_bare_files: Bool) -> Int {
  @pages.size + if with_bare_files { @bare_files.size } else { 0 }
}

fn add_overlaps(edit overlaps: Map<Int, F64>, term: Term, postings: [Posting]) {
  for posting in postings {
    overlaps.get_or_insert(posting.page, 0.0) += term.weight * (term.weight + posting.weight)
  }
}

// Returns a number from 0 to 1. Half of it is how alike the pages are as wholes. The other half is
// how much of the old page is in the new one, which stays high when several pages were merged.
pub fn Index.similarity(self, old_page: Int, new_page: Int) -> F64 {
  new_terms = @new_pages[new_page]
  rarity = @rarity[Int(@old_tiers[old_page])]
  var alike = 0.0, contained = 0.0, shared_words = 0.0, at = 0

  // Stepping through the new page is quicker than searching it, unless it's far longer.
  is_long = new_terms.size > 16 * @old_pages[old_page].size
  for term in @old_pages[old_page] {
    if is_long {
      at += new_terms[at..].partition_point(other => other.word < term.word)
    }

    while at < new_terms.size and new_terms[at].word < term.word { at += 1 }
    if at == new_terms.size or new_terms[at].word != term.word { continue }
    alike += term.weight * new_terms[at].weight
    contained += term.weight * term.weight
    shared_words += rarity[term.word] * rarity[term.word]
  }

  // A long page can contain a word or two by chance.
  (alike + contained * shared_words / (shared_words + 1.0)) / 2.0
}

pub fn Index.word_count(self, old_page: Int) -> Int { @old_pages[old_page].size }

// Whether both pages have distinctive words, and one of them has all of the other's.
pub fn Index.is_nested(self, old_page: Int, new_page: Int) -> Bool {
  terms = @old_pages[old_page]
  new_terms = @new_pages[new_page]
  shared_count = terms.count(term => has_word(new_terms, term.word))
  shared_count > 0 and shared_count == min(terms.size, new_terms.size)
}

// For each of these old pages, finds the one that best accounts for what it has in common with the
// new page, if any does. Each word is put down to the most similar page that has it.
pub fn Index.nearest_rivals(self, old_pages: [Int], new_page: Int) -> Map<Int, Int> {
  var rivals = Map<Int, Int>(), owners = Map<Int, Int>()
  if old_pages.size < 2 { return rivals }

  ranked = old_pages.map(page => (page, @similarity(page, new_page))).sorted_by(((_, fit)) => -fit)
  for (page, _) in ranked {
    var shares = Map<Int, F64>()
    for term in @old_pages[page] {
      if not has_word(@new_pages[new_page], term.word) { continue }
      owner = owners.get_or_insert(term.word, page)
      if owner != page {
        shares.get_or_insert(owner, 0.0) += term.weight * term.weight
      }
    }

    if shares.into_list().max_by(((_, share)) => share) is some((rival, _)) { rivals[page] = rival }
  }

  rivals
}

// Whether an old page resembles a new one only through what it has in common with another old page,
// the `rival`: where the two differ, the new page sides with the rival. A page that was merged
// brings wording of its own, and an identical rival gives the new page no side to take.
pub fn Index.is_lookalike(self, old_page: Int, rival: Int, new_page: Int) -> Bool {
  terms = @old_pages[old_page]
  rival_terms = @old_pages[rival]
  new_terms = @new_pages[new_page]
  all_kept = share_kept(terms, new_terms, apart_from: []) else return false
  own_kept = share_kept(terms, new_terms, apart_from: rival_terms) else return false
  rival_kept = share_kept(rival_terms, new_terms, apart_from: terms) else return false
  own_kept < min(all_kept, rival_kept) / 2.0
}

// How much of a page's wording is in the new page. Returns none if it has no words to count.
fn share_kept(terms: [Term], new_terms: [Term], apart_from: [Term]) -> F64? {
  var total = 0.0, kept = 0.0
  for term in terms {
    if has_word(apart_from, term.word) { continue }
    total += term.weight * term.weight
    if has_word(new_terms, term.word) { kept += term.weight * term.weight }
  }

  if total > 0.0 { kept / total } else { none }
}

fn has_word(terms: [Term], word: Int) -> Bool {
  terms.get(terms.partition_point(term => term.word < word))?.word == word
}
