import ./samples { at, page, site }

fn new_site() -> Site { site([page("/about/"), page("https://example.com/shop/")]) }

test "several pages may be paired with one, or with none" {
  pairings = read(
    "# Checked with Ann\n/team.html\t/about/\n\nhttps://example.com/story  http://example.com/about/\n/sale -\n/sale -\n/shop/ /shop/\n",
    new_site(),
  )

  expect pairings.into_list() == [
    (at("/team.html"), :go(at("/about/"))),
    (at("/story"), :go(at("/about/"))),
    (at("/sale"), :stay),
    (at("/shop/"), :stay),
  ]
}

test "a byte order mark doesn't hide the first line" {
  expect read("\u{feff}/sale -", new_site()).into_list() == [(at("/sale"), :stay)]
}

fn refusal(second_line: Str) -> Text {
  _ = read("/team.html /about/\n{second_line}", new_site()) catch e {
    return "{e.line}: {e.message}"
  }

  "accepted"
}

test refusal {
  "/a https://other.example/shop/" => "2: other.example isn't the host in the new site's listing"
  "/a /abuot/"                     => "2: /abuot/ isn't in the new site's listing"
  "/a /a"                          => "2: /a isn't in the new site's listing"
  "/shop/ /about/"                 => "2: /shop/ exists on the new site, so it can't be redirected"
  "/team.html -"                   => "2: an earlier line pairs /team.html differently"
  "/a"                             => "2: expected an old address, and then a new address or -"
  "# Sale\r/sale -\r"              => "2: a line has to end with LF or CR LF"
  "# Sale\r\n/sale -\r\n"          => "accepted"
  "/a b /about/"                   => "2: expected an old address, and then a new address or -"
  "a /about/"                      => `2: "a" isn't an address that begins with one /, http:// or https://`
}
