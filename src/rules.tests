import ./prefixes { Shape }
import ./samples { at, folder_pairing, outcomes }

test "a prefix rule gets an exception for each page that it would send astray" {
  rules = Rules(
    outcomes([
      "/blog/a /news/a", "/blog/b /news/b", "/blog/c /guides/c", "/blog/kept -", "/other -",
    ]),
    Map.of_pairs([
      (Shape { folder: "/blog/", ending: "" }, :moved(Shape { folder: "/news/", ending: "" })),
    ]),
  )

  expect rules.pages == outcomes(["/blog/c /guides/c", "/blog/kept -"])
}

fn destination(address: Str) -> Text? {
  wanted = outcomes([
    "/item?id=1&tab=2 /reviews",
    "/item?id=1 /tea",
    "/item?id=2 -",
    "/item /shop",
    "/find /search?all",
  ])

  if Rules(wanted, Map()).follow(at(address)) is :go(target) { target.text() } else { none }
}

test destination {
  "/item"               => "/shop"
  "/item?id=1"          => "/tea"
  "/item?id=1&fbclid=x" => "/tea"
  "/item?id=1&tab=2"    => "/reviews"
  "/item?id=2"          => none
  "/item?id=12"         => "/shop?id=12"
  "/find?from=mail"     => "/search?all"
  "/item/"              => none
}

test "a folder pairing comes after its exceptions, and before a deeper rule that was found" {
  tags = folder_pairing("/tag/* /journal")
  deeper = Shape { folder: "/tag/old/", ending: "" }
  rules = Rules(
    outcomes(["/tag/a /journal", "/tag/a?p=2 /journal", "/tag/b /shop", "/tag/kept -"]),
    Map.of_pairs([(deeper, :merged(at("/archive")))]),
    [tags],
  )

  expect rules.follow(at("/tag/old/a?p=1")) == :go(at("/journal"))
  expect rules.in_order() == [
    :page(at("/tag/b"), :go(at("/shop"))),
    :page(at("/tag/kept"), :stay),
    :folder_pairing(tags),
    :prefix(deeper, :merged(at("/archive"))),
  ]
}

test "a 410 fits queries as a redirect does, and needs no second rule for them" {
  rules = Rules(outcomes(["/a gone", "/a?p=1 gone", "/a?p=2 -", "/b?p=1 gone"]), Map())
  expect rules.pages == outcomes(["/a gone", "/a?p=2 -", "/b?p=1 gone"])
  expect rules.follow(at(each("/a?p=1", "/a?utm", "/b?p=1&utm"))) == :gone
  expect rules.follow(at(each("/a?p=2&utm", "/a/", "/b", "/b?p=12", "/b?utm&p=1"))) == :stay
}
