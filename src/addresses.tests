fn spelling(text: Str) -> Text? { read(text)?.address.text() }

test spelling {
  "/about.html"                              => "/about.html"
  " https://example.com "                    => "/"
  "http://example.com:8080/a/b/?x=1&y=2#top" => "/a/b/?x=1&y=2"
  "/a?"                                      => "/a"
  "/café menu"                               => "/caf%C3%A9%20menu"
  "/caf%c3%a9%20menu"                        => "/caf%C3%A9%20menu"
  "/%7Eann/%28old%29"                        => "/~ann/(old)"
  "/a%2fb?q=a%26b+c%2B"                      => "/a%2Fb?q=a%26b+c%2B"
  `/get.asp?file=docs\a.pdf`                 => "/get.asp?file=docs%5Ca.pdf"
  "/100%"                                    => "/100%25"
  "/$5*\""                                   => "/%245%2A%22"
  "/a/./b/%2e%2e/c"                          => "/a/c"
  "https://example.com//other.example"       => "/.//other.example"
  ""                                         => none
  "about.html"                               => none
  "example.com/about"                        => none
  "ftp://example.com/a"                      => none
  "/a\nb"                                    => none
}

test "a query may hold any printable character, plain or escaped" {
  byte = u8(each(0x20..0x7f))

  // These mean something else when they're plain.
  if byte is '#' | '&' | '+' | ';' | '=' { return }
  expect spelling("/a?x{Char(byte)}y") is some(plain) and spelling("/a?x{escape(byte)}y") == plain
}

test "a host is the same with or without www, in any case" {
  expect read("https://WWW.Example.com/a")?.host == "example.com"
  expect read("/a") is some(location) and location.host is none
}

fn link_target(link: Str) -> Text? {
  Address { path: "/shop/tea.php", params: ["id=1"] }.resolve(link)?.address.text()
}

test link_target {
  "pots.html"              => "/shop/pots.html"
  "../about/"              => "/about/"
  "../../../about/"        => "/about/"
  "/contact"               => "/contact"
  "?id=2"                  => "/shop/tea.php?id=2"
  "#top"                   => "/shop/tea.php?id=1"
  "mailto:ann@example.com" => none
}

test "an address that was written out reads back as itself" (text: Text) {
  location = read("/a{text}") else return
  expect read(location.address.text()) == location
}

test "a path that's accepted means what it does after a host" {
  var path = "/"
  for _ in 0..3 { path += each("/", "a", ".", ":", "@", "?") }
  location = read(path) else return
  expect location.host is none and read("https://example.com{path}")?.address == location.address
}

fn ending(text: Str) -> Text? { copy (try read(text)).address.split_ending().1 }

test ending {
  "/"                => "/"
  "/v1.2/"           => "/"
  "/v1.2/notes"      => ""
  "/v1.2.html?a=b.c" => ".html"
}

fn is_a_file(text: Str) -> Bool? { read(text)?.address.is_file() }

test is_a_file {
  "/a.jpg"             => true
  "/a.PDF?page=2"      => true
  "/a.tar.gz"          => true
  "/a.7z"              => true
  "/a.woff2"           => true
  "/a"                 => false
  "/a."                => false
  "/a.jpg/"            => false
  "/a.HTML"            => false
  "/a.Aspx"            => false
  "/get.php?f=a.pdf"   => false
  "/notes/v1.2"        => false
  "/st.ives-lifeboats" => false
}
