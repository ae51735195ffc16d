// Measures whether two pages sit among the same neighbors. A page's neighbors are the pages that it
// links to and those that link to it. Pages are named by their positions in their sites.
import parallel
import ./census { Census, Tier }

// Keeps one busy neighbor, such as a list of a hundred posts, from counting as a perfect fit.
const background_weight = 0.1

// A search stops before it has found more pages than this. The busiest neighbors come last, and say
// the least.
const search_budget = 200

// Each list of neighbors is in order.
pub type Graphs { old_neighbors: List<List<Int>>, new_neighbors: List<List<Int>> }

// Where on the new site one old page's neighbors went, in order.
type Surroundings { pages: List<Int>, weight: F64 }

// Both sites' links, seen through the pairs that are known so far.
pub type Comparison {
  new_neighbors: [List<Int>],
  weights: List<F64>,  // How much it says to be the neighbor of each new page.
  old_pages: List<Surroundings>,
  new_weights: List<F64>,  // The weight of all of each new page's neighbors.
}

pub fn Graphs.new(old_rows: Census, new_rows: Census) -> Graphs {
  Graphs { old_neighbors: neighbors_in(old_rows), new_neighbors: neighbors_in(new_rows) }
}

// Links to a page in the menu are left out, since nearly every page has them.
fn neighbors_in(rows: Census) -> List<List<Int>> {
  pages = rows.site.pages
  menu = menu_of(rows)
  var neighbors = List.filled(pages.size, List<Int>())
  for source in 0..pages.size {
    for target in pages.value_at(source).links {
      if menu.has(target) { continue }
      neighbors[source].push(target)
      neighbors[target].push(source)
    }
  }

  for edit list in neighbors {
    list.sort()
    list.dedup()
  }

  neighbors
}

fn menu_of(rows: Census) -> Set<Int> {
  pages = rows.site.pages
  var menu = Set<Int>()
  for tier in Tier.all {
    page_count = rows.size(tier)
    for target, links in rows.spreads(tier, pages.size, page => pages.value_at(page).links) {
      other_count = if rows.is_counted(target, tier) { page_count - 1 } else { page_count }
      if links.is_template(other_count) { menu.add(target) }
    }
  }

  menu
}

// `successors` has the new page, if any, that each old page is paired with.
pub fn Graphs.compare(self, successors: [Int?]) -> Comparison {
  weights = @new_neighbors.map(pages => 1.0 / F64(max(pages.size, 1)))
  old_pages = parallel.map(@old_neighbors, neighbors => {
    var pages = neighbors.filter_map(neighbor => successors[neighbor])
    pages.sort()
    pages.dedup()
    Surroundings { weight: pages.sum(page => weights[page]), pages }
  })

  new_weights = @new_neighbors.map(pages => pages.sum(page => weights[page]))
  Comparison { new_neighbors: @new_neighbors, weights, old_pages, new_weights }
}

// Returns the new pages that are next to where this old page's neighbors went.
pub fn Comparison.search(self, old_page: Int) -> Set<Int> {
  var found = Set<Int>()
  for neighbor in @old_pages[old_page].pages.sorted_by(page => @new_neighbors[page].size) {
    if found.size + @new_neighbors[neighbor].size > search_budget { break }
    found.extend(@new_neighbors[neighbor])
  }

  found
}

// Returns a number from 0 to 1.
pub fn Comparison.similarity(self, old_page: Int, new_page: Int) -> F64 {
  expected = @old_pages[old_page]
  actual = @new_neighbors[new_page]
  shared = if expected.pages.size <= actual.size {
    @shared_weight(expected.pages, actual)
  } else {
    @shared_weight(actual, expected.pages)
  }

  shared / ((expected.weight * @new_weights[new_page]).sqrt() + background_weight)
}

fn Comparison.shared_weight(self, few: [Int], many: [Int]) -> F64 {
  few.sum(page => {
    is_shared = many.get(many.partition_point(other => other < page)) == page
    if is_shared { @weights[page] } else { 0.0 }
  })
}
