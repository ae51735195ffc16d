test "pages come in order of address, with their links to each other" {
  site = read("""
    \{"address": "https://example.com/b/", "title": "B", "text": "Bee", "visits": 7, "status": 200}

    \{"address": "/a", "links": ["b/", "/b/#top", "#top", "/gone", "https://other.example/c"]}
    \{"address": "/c", "title": null, "links": ["http://www.example.com/a"]}
    """)
    .finish()

  expect site.pages.keys().map(address => address.text()) == ["/a", "/b/", "/c"]
  expect site.pages.values().map(page => page.links) == [[1], [], [0]]
  expect site.pages.value_at(1) == Page { title: "B", text: "Bee", links: [], visits: 7 }
}

test "a page that's listed twice is combined, in either order" {
  first = `{"address": "http://example.com/a", "title": "Tea", "text": "Green tea", "visits": 2}`
  second = `{"address": "https://example.com/%61", "title": "Teas", "visits": 3}`
  site = read(each("{first}\n{second}", "\u{feff}{second}\r\n{first}\r\n")).finish()
  expect site.pages.values() == [Page { title: "Teas", text: "Green tea", links: [], visits: 5 }]
}

test "a page that's listed twice keeps all of its links, and a tie doesn't depend on the order" {
  first = `{"address": "/a", "title": "Tea", "links": ["/b"]}`
  second = `{"address": "/a", "title": "Pot", "links": ["/c"]}`
  others = `{"address": "/b"}` + "\n" + `{"address": "/c"}`
  site = read(each("{first}\n{second}\n{others}", "{second}\n{first}\n{others}")).finish()
  expect site.pages.value_at(0) == Page { title: "Tea", text: "", links: [1, 2], visits: 0 }
}

test "a mistake is reported with its line" {
  mistake = each(
    `{"address": "/b"`,
    `{"title": "No address"}`,
    `{"address": "b.html"}`,
    `{"address": "/b", "visits": -1}`,
    `{"address": "/a", "visits": 9223372036854775807}`,
    `{"address": "https://shop.example.com/b"}`,
  )

  first = `{"address": "https://example.com/a", "visits": 1}`
  expect read("{first}\n\n{mistake}") fails BadLine { line: 3, .. }
}

test "an address that begins with two slashes is refused, since its first name may be a host" {
  expect read(`{"address": "//blog/post.html"}`) fails BadLine { line: 1, .. }
}
