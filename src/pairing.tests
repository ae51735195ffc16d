import ./listings { Entry }
import ./sample_pairs { ann, bo, kettle, lapsang, paired }
import ./samples { at, folder_pairing, page, site }

test "pages are paired by wording, whatever their addresses" {
  expect paired(
    [page("/item.php?id=1", "Lapsang", lapsang), page("/item.php?id=2", "Kettle", kettle)],
    [
      page("/shop/1/", "Iron kettle", kettle),
      page(
        "/shop/2/",
        "Lapsang souchong",
        "Dried over pinewood, this Fujian black tea tastes of smoke.",
      ),
    ],
  ) == ["/item.php?id=1 /shop/2/", "/item.php?id=2 /shop/1/"]
}

test "a page with a query is judged apart from the one without" {
  expect paired(
    [page("/item", "Ann", ann), page("/item?id=1", "Kettle", kettle), page("/item?id=2", "Bo", bo)],
    [page("/a", "Ann", ann), page("/b", "Kettle", kettle)],
  ) == ["/item /a", "/item?id=1 /b", "/item?id=2 -"]
}

test "several old pages merge into one" {
  expect paired(
    [page("/ann", "Ann", ann), page("/bo", "Bo", bo), page("/kettle", "Kettle", kettle)],
    [page("/about/", "About us", "{ann} {bo}")],
  ) == ["/ann /about/", "/bo /about/", "/kettle -"]
}

test "a page that fits two successors equally stays unmatched" {
  expect paired(
    [page("/a", "Kettle", kettle)],
    [page("/b", "Kettle", kettle), page("/c", "Kettle", kettle)],
  ) == ["/a ambiguous"]
}

test "a reused title or address isn't convincing by itself" {
  expect paired([page("/offer.html", "Offer", kettle)], [page("/offer/", "Offer", lapsang)])
    == ["/offer.html -"]
}

test "an address that still exists stays, even if its wording moved" {
  expect paired(
    [page("/a", "Kettle", kettle)],
    [page("/a", "Ann", ann), page("/b", "Kettle", kettle)],
  ) == ["/a stays"]
}

test "manual pairings beat a perfect match, and needn't be in the old listing" {
  expect paired(
    [page("/a", "Kettle", kettle), page("/b", "Ann", ann)],
    [page("/kettle", "Kettle", kettle), page("/ann", "Ann", ann)],
    "/a /jobs/\n/b -\n/flyer /ann",
  ) == ["/a /jobs/", "/b -", "/flyer /ann"]
}

test "an index file goes to its folder" {
  expect paired([page("/index.html", "Ann", ann), page("/index.php?id=2", "Bo", bo)], [page("/")])
    == ["/index.html /", "/index.php?id=2 -"]
}

test "an index file whose folder is gone is paired by its wording" {
  expect paired(
    [page("/ann/index.html", "Ann", ann), page("/bo/index.html", "Bo", bo)],
    [page("/founder/", "Ann", ann)],
  ) == ["/ann/index.html /founder/", "/bo/index.html -"]
}

test "each kind of index file goes to its folder, but no other file does" {
  ending = each(".html", ".htm", ".shtml", ".php", ".asp", ".aspx")
  expect paired(
    [page("/a/index{ending}"), page("/a/index.pdf"), page("/a/reindex{ending}")],
    [page("/a/")],
  ).sorted() == ["/a/index{ending} /a/", "/a/index.pdf -", "/a/reindex{ending} -"].sorted()
}

test "a withdrawn product isn't sent to the one that it resembles" {
  terms = "Hand thrown stoneware, glazed twice, safe in a dishwasher, boxed and posted for free."
  teapot = page("/teapot", "Teapot", "Six cups, with a cane handle. {terms}")
  mug = page("/mug", "Mug", "Tall, speckled oatmeal finish. {terms}")
  expect paired(
    [teapot, mug, page("/ann", "Ann", ann), page("/bo", "Bo", bo)],
    [Entry { ..teapot, address: "/p/1" }],
  ) == ["/ann -", "/bo -", "/mug -", "/teapot /p/1"]
}

test "a page and its printable version have the same successor" {
  expect paired(
    [page("/kettle", "Kettle", kettle), page("/kettle?print=1", "Kettle", "Print. {kettle}")],
    [page("/p/1", "Kettle", kettle)],
  ) == ["/kettle /p/1", "/kettle?print=1 /p/1"]
}

// The page has the wording of /guides/lapsang/.
fn verdict_under_folders(address: Str) -> Text {
  new_addresses = [
    "/journal/", "/journal/tea/", "/journal/tea/?page=2", "/journal/cups/?page=2", "/any/gone/",
    "/any/2019/gone/", "/tag/news/", "/files/a/", "/shop/a/", "/shop/kept.html",
  ]

  new_site = site(new_addresses.map(text => page(text)) + [page("/guides/lapsang/", "", lapsang)])
  pairings = manual.Pairings {
    pages: Map.of_pairs([(at("/tag/spam/"), :stay), (at("/print/a/"), :go(at("/journal/")))]),
    folders: [
      "/files/*.html /pages/*/",
      "/print/*/ -",
      "/shop/*.html gone",
      "/tag/*/ /journal/",
      `/{n}/*/ /journal/*/`,
      "/*/ /any/*/",
    ].map(line => folder_pairing(line)),
  }

  match pair(site([page(address, "", lapsang)]), new_site, pairings)[at(address)] {
    :by_hand(target) => "by hand {target.text()}"
    :matched(guess) => "matched {guess.target.text()}"
    :index_of(folder) => "index of {folder.text()}"
    :dismissed => "dismissed"
    :gone => "gone"
    :stays => "stays"
    :doubted(_, _) | :nothing_alike => "unmatched"
  }
}

test verdict_under_folders {
  "/tag/news/"          => "stays"
  "/tag/spam/"          => "dismissed"
  "/print/a/"           => "by hand /journal/"
  "/print/b/"           => "dismissed"
  "/tag/tea/?page=2"    => "by hand /journal/"
  "/2019/tea/"          => "by hand /journal/tea/"
  "/2019/tea/?page=2"   => "by hand /journal/tea/?page=2"
  "/2019/tea/?page=3"   => "by hand /journal/tea/"
  "/2019/cups/?page=2"  => "by hand /journal/cups/?page=2"
  "/2019/cups/"         => "matched /guides/lapsang/"
  "/2019/gone/"         => "matched /guides/lapsang/"
  "/shop/b.html?p=1"    => "gone"
  "/shop/a/index.html"  => "gone"
  "/shop/kept.html"     => "stays"
  "/files/a/index.html" => "index of /files/a/"
}
