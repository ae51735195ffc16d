import ./listings { Entry }
import ./sample_pairs { ann, bo, kettle, lapsang, paired }
import ./samples { page, site }

test "a link that every page has makes no neighbors" {
  pages = site([
    page("/", links: "/a"),
    page("/a", links: "/"),
    page("/b", links: "/ /c"),
    page("/c", links: "/"),
  ])

  expect neighbors_in(Census(pages, _ => false)) == [[1], [0], [3], [2]]
}

test "sharing a long list of posts says less than sharing a short one" {
  (post_count, low, high) = each((2, 0.8, 0.9), (100, 0.0, 0.1))
  posts = List.filled_by(post_count, n => "/{n}")
  pages = site([page("/", links: posts.join(" "))] + posts.map(post => page(post)))
  rows = Census(pages, _ => false)
  graphs = Graphs(rows, rows)
  successors: List<Int?> = List.filled_by(post_count + 1, n => some(n))
  expect low < graphs.compare(successors).similarity(1, 2) < high
}

test "neighbors tell identical pages apart, one link after another" {
  care = "Rinse it in warm water and never use soap."
  delivery = "Posted within two days, in a padded box."
  expect paired(
    [
      page("/1", "Lapsang", lapsang, links: "/3"),
      page("/2", "Kettle", kettle, links: "/4"),
      page("/3", "Care", care, links: "/5"),
      page("/4", "Care", care, links: "/6"),
      page("/5", "Delivery", delivery),
      page("/6", "Delivery", delivery),
    ],
    [
      page("/a", "Lapsang", lapsang, links: "/d"),
      page("/b", "Kettle", kettle, links: "/c"),
      page("/c", "Care", care, links: "/f"),
      page("/d", "Care", care, links: "/e"),
      page("/e", "Delivery", delivery),
      page("/f", "Delivery", delivery),
    ],
  ) == ["/1 /a", "/2 /b", "/3 /d", "/4 /c", "/5 /e", "/6 /f"]
}

// Each product but the last has a care page, which links to it and to the next product. Only their
// addresses and links tell the care pages apart.
fn products_with_care_pages(products: Str, care_pages: Str, count: Int) -> List<Entry> {
  List.filled_by(count + 1, n => page("{products}{n + 10}", text: "name{n} color{n} size{n}"))
    + List.filled_by(count, n => {
      page("{care_pages}{n + 10}", "Care", kettle, links: "{products}{n + 10} {products}{n + 11}")
    })
}

test "the eleventh of some identical pages isn't sent to the tenth" {
  old_pages = products_with_care_pages("/a", "/b", 12)
  new_pages = products_with_care_pages("/c", "/d", 12)
  expect paired(old_pages, new_pages)[23] == "/b20 /d20"
}

type CarePageCount = Int where 1 <= it <= 60

test "neighbors tell any number of identical pages apart" (count: CarePageCount) {
  old_pages = products_with_care_pages("/a", "/b", count)
  new_pages = products_with_care_pages("/c", "/d", count)
  expect paired(old_pages, new_pages)[count + 1..]
    == List.filled_by(count, n => "/b{n + 10} /d{n + 10}")
}

test "a rewritten page is matched only if its neighbors agree, even ones paired by hand" {
  links = each("", "/people")
  verdicts = paired(
    [page("/ann", "Founder", ann, links: "/staff"), page("/staff", "Staff", bo)],
    [
      page("/story", "Founder", "Since 1998 we have been run by Ann, who loves Calcutta.", links),
      page("/people", "People", "Meet everyone."),
    ],
    "/staff /people",
  )

  expect verdicts[0] == if links.is_empty() { "/ann -" } else { "/ann /story" }
}

test "neighbors never match pages that share no wording" {
  expect paired(
    [page("/list", links: "/offer.html"), page("/offer.html", "", kettle)],
    [page("/list", links: "/offer/"), page("/offer/", "", "Bo blends every batch.")],
  ) == ["/list stays", "/offer.html -"]
}
