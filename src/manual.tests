import ./samples { at, page, site }

fn old_site() -> Site { site([page("https://example.com/story")]) }
fn new_site() -> Site { site([page("/about/"), page("https://example.com/shop/")]) }

test "several pages may be paired with one, or with none" {
  pairings = read(
    "# Checked with Ann\n/team.html\t/about/\n\nhttps://example.com/story  http://example.com/about/\n/sale -\n/sale -\n/shop/ /shop/\n",
    old_site(),
    new_site(),
  )

  expect pairings.pages.into_list() == [
    (at("/team.html"), :go(at("/about/"))),
    (at("/story"), :go(at("/about/"))),
    (at("/sale"), :stay),
    (at("/shop/"), :stay),
  ]
}

test "a byte order mark doesn't hide the first line" {
  expect read("\u{feff}/sale -", old_site(), new_site()).pages.into_list() == [(at("/sale"), :stay)]
}

fn refusal(second_line: Str) -> Text {
  _ = read("/team.html /about/\n{second_line}", old_site(), new_site()) catch e {
    return "{e.line}: {e.message}"
  }

  "accepted"
}

test refusal {
  "https://example.com@other.example/a -" => "2: other.example isn't the host in the old site's listing"
  "/a https://other.example/shop/"        => "2: other.example isn't the host in the new site's listing"
  "/a /abuot/"                            => "2: /abuot/ isn't in the new site's listing"
  "/a /a"                                 => "2: /a isn't in the new site's listing"
  "/shop/ /about/"                        => "2: /shop/ exists on the new site, so it can't be redirected"
  "/team.html -"                          => "2: an earlier line pairs /team.html differently"
  "/a"                                    => "2: expected an old address, and then a new address or -"
  "# Sale\r/sale -\r"                     => "2: a line has to end with LF or CR LF"
  "# Sale\r\n/sale -\r\n"                 => "accepted"
  "/a b /about/"                          => "2: expected an old address, and then a new address or -"
  "a /about/"                             => `2: "a" isn't an address that begins with one /, http:// or https://`
}

test "a line is refused just if its old address couldn't be in the old listing" {
  origins = [
    "", "https://example.com", "HTTP://WWW.Example.COM:8080", "https://shop.example.com",
    "https://staging.example.com", "https://example.com.other.example",
  ]

  listed = page("{origins[each(0..origins.size)]}/story")
  source = "{origins[each(0..origins.size)]}/sale"
  var builder = listings.Builder.new()
  builder.add(listed, 1)
  is_same_site = {
    builder.add(page(source), 2)
    true
  } catch _ {
    false
  }

  staging = site([page("https://staging.example.com/shop/")])
  line = each("{source} /shop/", "{source} -", "{source.trim_suffix("/sale")}/shop/ /shop/")
  if is_same_site {
    expect read("\n{line}", site([listed]), staging).pages.size == 1
  } else {
    expect read("\n{line}", site([listed]), staging) fails BadLine { line: 2, .. }
  }
}
