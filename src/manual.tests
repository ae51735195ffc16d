import ./samples { at, folder_pairing, page, site }

const old_host: Text = "example.com"

fn new_site() -> Site { site([page("/about/"), page("https://example.com/shop/")]) }

test "several pages may be paired with one, or with none" {
  pairings = read(
    "# Checked with Ann\n/team.html\t/about/\n\nhttps://example.com/story  http://example.com/about/\n/sale -\n/sale -\n/shop/ /shop/\n",
    old_host,
    new_site(),
  )

  expect pairings.pages.into_list() == [
    (at("/team.html"), :go(at("/about/"))),
    (at("/story"), :go(at("/about/"))),
    (at("/sale"), :stay),
    (at("/shop/"), :stay),
  ]
}

test "a byte order mark doesn't hide the first line" {
  expect read("\u{feff}/sale -", old_host, new_site()).pages.into_list() == [(at("/sale"), :stay)]
}

fn refusal(second_line: Str) -> Text {
  _ = read("/team.html /about/\n{second_line}", old_host, new_site()) catch e {
    return "{e.line}: {e.message}"
  }

  "accepted"
}

test refusal {
  "https://example.com@other.example/a -" => "2: other.example isn't the host in the old site's listing"
  "/a https://other.example/shop/"        => "2: other.example isn't the host in the new site's listing"
  "/a /abuot/"                            => "2: /abuot/ isn't in the new site's listing"
  "/a /a"                                 => "2: /a isn't in the new site's listing"
  "/shop/ /about/"                        => "2: /shop/ exists on the new site, so it can't be redirected"
  "/team.html -"                          => "2: an earlier line pairs /team.html differently"
  "/team.html gone"                       => "2: an earlier line pairs /team.html differently"
  "/a gone\n/a -"                         => "3: an earlier line pairs /a differently"
  "/a gone\n/a gone"                      => "accepted"
  "/shop/ gone"                           => "2: /shop/ exists on the new site, so it can't be gone"
  "/shop/?p=1 gone"                       => "accepted"
  "/a /gone"                              => "2: /gone isn't in the new site's listing"
  "/a Gone"                               => `2: "Gone" isn't an address that begins with one /, http:// or https://`
  "https://other.example/a gone"          => "2: other.example isn't the host in the old site's listing"
  "/a"                                    => "2: expected an old address, and then a new address, - or gone"
  "# Sale\r/sale -\r"                     => "2: a line has to end with LF or CR LF"
  "# Sale\r\n/sale -\r\n"                 => "accepted"
  "/a b /about/"                          => "2: expected an old address, and then a new address, - or gone"
  "a /about/"                             => `2: "a" isn't an address that begins with one /, http:// or https://`
}

test "a line is refused just if its old address couldn't be in the old listing" {
  origins = [
    "", "https://example.com", "HTTP://WWW.Example.COM:8080", "https://shop.example.com",
    "https://staging.example.com", "https://example.com.other.example",
  ]

  entry = page("{origins[each(0..origins.size)]}/story")
  source = "{origins[each(0..origins.size)]}/sale"
  var listing = listings.Listing.new()
  listing.add(entry, 1)
  is_same_site = {
    listing.add(page(source), 2)
    true
  } catch _ {
    false
  }

  staging = site([page("https://staging.example.com/shop/")])
  line = each("{source} /shop/", "{source} -", "{source.trim_suffix("/sale")}/shop/ /shop/")
  if is_same_site {
    expect read("\n{line}", site([entry]).host, staging).pages.size == 1
  } else {
    expect read("\n{line}", site([entry]).host, staging) fails BadLine { line: 2, .. }
  }
}

fn read_folders(text: Str) -> Pairings {
  new_addresses = [
    "https://example.com/news/", "/news/a/", "/news/old/a/", "/2020/a/", "/a*b.html?p=1",
  ]
  read(text, old_host, site(new_addresses.map(address => page(address))))
}

test "each distinct folder pairing is kept once, in the order that it applies" {
  lines = [
    "\u{feff}/*.php -",
    "/tag/*/ /news/",
    "/print/*/ /print/*/",
    "/print/*/ -",
    "# /old/* /gone/",
    `/{n}/{n}/*/ https://example.com/news/*/`,
    "http://www.example.com/t%61g/*/ /news/#top",
    "/%2A/%7Bn} /a%2Ab.html?p=1",
  ]

  expect read_folders(lines.join("\n")) == Pairings {
    pages: Map.of_pairs([(at(`/*/{n}`), :go(at("/a*b.html?p=1")))]),
    folders: [`/{n}/{n}/*/ /news/*/`, "/print/*/ -", "/tag/*/ /news/", "/*.php -"].map(
      line => folder_pairing(line)
    ),
  }
}

// `lines` is separated by commas.
fn folder_refusal(lines: Str) -> Text {
  _ = read_folders(lines.replace(",", "\n")) catch e {
    return "{e.line}: {e.message.cut(',').0.cut_text(". ").0}"
  }

  "accepted"
}

test folder_refusal {
  "/a-*/ /news/"                             => "1: * has to be the whole last name before the ending"
  "/a/*/ /news/a-*/"                         => "1: * has to be the whole last name before the ending"
  "/a/*/?p=1 -"                              => "1: * has to be the whole last name before the ending"
  "/a/*.php /*.html?p=1"                     => "1: * has to be the whole last name before the ending"
  `/v{n}/*/ -`                               => "1: * has to be the whole last name before the ending"
  "/a/ /news/*/"                             => "1: only the new address has *"
  "/a/ /a*b.html?p=1"                        => "1: only the new address has *"
  `/{n}/a/ -`                                => `1: {n} can only be in an old address that has *`
  `/a/ /news/#{n}`                           => `1: {n} can only be in an old address that has *`
  `/{n}/*/ /{n}/*/`                          => `1: {n} can only be in an old address that has *`
  "/a/*/ /nwes/"                             => "1: /nwes/ isn't in the new site's listing"
  "/a/*/ /news/*"                            => "1: /news/* fits nothing in the new site's listing"
  "/a/*/ /news/a/*/"                         => "1: /news/a/*/ fits nothing in the new site's listing"
  "/a/*.php /*.html"                         => "accepted"
  "/a/*.php /a%2Ab.html?p=1"                 => "accepted"
  "/*.php /news/"                            => "1: /*.php spans the whole site"
  `/{n}/*.php /news/`                        => "accepted"
  "https://other.example/a/*/ -"             => "1: other.example isn't the host in the old site's listing"
  "/a/*/ https://other.example/news/"        => "1: other.example isn't the host in the new site's listing"
  "/a/*/ https://other.example/a/*/"         => "1: other.example isn't the host in the new site's listing"
  "/a/*/ /news/,,/a/*/ -"                    => "3: an earlier line pairs /a/*/ differently"
  "/a/*/ gone,/a/*/ -"                       => "2: an earlier line pairs /a/*/ differently"
  "/a/*/ /a/*/,/a/*/ gone"                   => "2: an earlier line pairs /a/*/ differently"
  "/a/*/ gone,/a/*/ /news/"                  => "2: an earlier line pairs /a/*/ differently"
  "/a/*/ gone,/a/*/ gone"                    => "accepted"
  "/*/ gone"                                 => "accepted"
  "/a/*/ /news/*/,/news/*/ gone"             => "accepted"
  "/a/*/?p=1 gone"                           => "1: * has to be the whole last name before the ending"
  "https://other.example/a/*/ gone"          => "1: other.example isn't the host in the old site's listing"
  "/a/*/ /news/,/a/*.html -"                 => "accepted"
  "/a/*/ /news/*/,/news/*/ /2020/*/"         => "2: /news/*/ takes in all that /a/*/ is moved to"
  "/news/*/ /2020/*/,/a/*/ /news/old/*/"     => "2: /news/*/ takes in all that /a/*/ is moved to"
  `/a/*/ /2020/*/,/{n}/*/ /news/*/`          => `2: /{n}/*/ takes in all that /a/*/ is moved to`
  "/a/*/ /news/*/,/news/*/ /news/old/*/"     => "2: /news/*/ takes in all that /a/*/ is moved to"
  "/a/*/ /news/old/*/,/news/*/ /news/old/*/" => "accepted"
  `/a/*/ /2020/*/,/{n}/*/ /2020/*/`          => "accepted"
  "/a/*/ /news/*/,/news/old/*/ /2020/*/"     => "accepted"
  "/a/*/ /news/*/,/news/*.html /2020/*/"     => "accepted"
  "/a/*/ /news/*/,/news/*/ /news/"           => "accepted"
  "/a/*/ /news/*/,/news/*/ /news/*/"         => "accepted"
}
