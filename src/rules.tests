import ./prefixes { Shape }
import ./samples { at, outcomes }

test "a prefix rule gets an exception for each page that it would send astray" {
  rules = Rules(
    outcomes([
      "/blog/a /news/a", "/blog/b /news/b", "/blog/c /guides/c", "/blog/kept -", "/other -",
    ]),
    Map.of_pairs([
      (Shape { folder: "/blog/", ending: "" }, :moved(Shape { folder: "/news/", ending: "" })),
    ]),
  )

  expect rules.pages == outcomes(["/blog/c /guides/c", "/blog/kept -"])
}

fn destination(address: Str) -> Text? {
  wanted = outcomes([
    "/item?id=1&tab=2 /reviews",
    "/item?id=1 /tea",
    "/item?id=2 -",
    "/item /shop",
    "/find /search?all",
  ])

  if Rules(wanted, Map()).follow(at(address)) is :go(target) { target.text() } else { none }
}

test destination {
  "/item"               => "/shop"
  "/item?id=1"          => "/tea"
  "/item?id=1&fbclid=x" => "/tea"
  "/item?id=1&tab=2"    => "/reviews"
  "/item?id=2"          => none
  "/item?id=12"         => "/shop?id=12"
  "/find?from=mail"     => "/search?all"
  "/item/"              => none
}
