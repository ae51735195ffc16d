import ./samples { page, site }

test "a link that every page has makes no neighbors" {
  pages = site([
    page("/", links: "/a"),
    page("/a", links: "/"),
    page("/b", links: "/ /c"),
    page("/c", links: "/"),
  ])

  expect neighbors_in(Census(pages, _ => false)) == [[1], [0], [3], [2]]
}

test "sharing a long list of posts says less than sharing a short one" {
  (post_count, low, high) = each((2, 0.8, 0.9), (100, 0.0, 0.1))
  posts = List.filled_by(post_count, n => "/{n}")
  pages = site([page("/", links: posts.join(" "))] + posts.map(post => page(post)))
  rows = Census(pages, _ => false)
  graphs = Graphs(rows, rows)
  successors: List<Int?> = List.filled_by(post_count + 1, n => some(n))
  expect low < graphs.compare(successors).similarity(1, 2) < high
}
