import ./listings { Entry }
import ./sample_pairs { bo, kettle, lapsang, paired }
import ./samples { page }

// With so few choices, many pages are nearly alike, or have the same words in another order.
table Color | text: Str {
  plain     | ""
  red       | "red"
  red_blue  | "red blue"
  blue_red  | "blue red"
}

data Product { title: Color, text: Color, name: Color, is_mug: Bool }
type Products = List<Product> where it.size <= 12

// With eight other pages, the footer is always on four fifths of a site, and a color never is.
fn shop(folder: Str, products: [Product], site_name: Str, footer: Str) -> List<Entry> {
  List.filled_by(products.size, n => {
    product = products[n]
    page(
      "{folder}{n}/item {product.name.text}/",
      "Item {product.title.text} | {site_name}",
      "{product.text.text} {if product.is_mug { bo } else { kettle }} {footer}",
    )
  }) + List.filled_by(8, n => page("/other{n}", site_name, "other{n} {footer}"))
}

test "a page goes to its one copy, however alike the others are" (
  before: Products,
  after: Products,
) {
  verdicts = paired(
    shop("/old/", before, "Quay Tea", "Telephone Falmouth 555012."),
    shop("/new/", after, "Harbour Leaves", "Subscribe today."),
  )

  for n, product in before {
    if after.count(other => other == product) != 1 { continue }
    place = after.find(product) else panic("it was counted")
    name = "item {product.name.text}".replace(" ", "%20")
    expect verdicts.has("/old/{n}/{name}/ /new/{place}/{name}/")
  }
}

test "a live address, a manual pairing and an index file come before a page's copy" {
  expect paired(
    ["/a/tea", "/b/tea", "/c/tea", "/tea/index.html"].map(address => page(address, "Tea", lapsang))
      + List.filled_by(2, n => page("/other{n}", text: "other{n}")),
    [page("/a/tea"), page("/tea/"), page("/shop/tea/", "Tea", lapsang)],
    "/b/tea /jobs/",
  )
    == [
      "/a/tea stays",
      "/b/tea /jobs/",
      "/c/tea /shop/tea/",
      "/other0 -",
      "/other1 -",
      "/tea/index.html /tea/",
    ]
}

test "a page with two copies, or with only a template, isn't taken for copied" {
  expect paired(
    [page("/kettle", "Kettle", kettle)],
    [page("/a/kettle", "Kettle", kettle), page("/b/kettle", "Kettle", kettle)],
  ) == ["/kettle ambiguous"]

  others = List.filled_by(3, n => page("/other{n}", text: "other{n} Home Shop"))
  expect paired(others + [page("/a/view", "", "Home Shop")], [page("/b/view", "", "Home Shop")])[0]
    == "/a/view -"
}
