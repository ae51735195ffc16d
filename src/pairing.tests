import ./listings { Entry }
import ./samples { at, folder_pairing, page, site }

const lapsang = "A black tea from Fujian that is dried over pinewood fires, and tastes of smoke."
const kettle = "Cast in iron at Morioka, this kettle keeps water hot for an hour."
const ann = "Ann founded the business in 1998 after ten years as a buyer in Calcutta."
const bo = "Bo blends every batch by hand, and runs our Saturday tastings."

// Returns a line for each old address. The new site also has two pages that nothing should match.
fn paired(old_pages: [Entry], new_pages: [Entry], pairings: Str = "") -> List<Text> {
  new_site = site(
    new_pages + [
      page("/privacy/", "Privacy", "We keep your name for as long as the law requires."),
      page("/jobs/", "Jobs", "There are no vacancies at the moment."),
    ]
  )

  old_site = site(old_pages)
  pair(old_site, new_site, manual.read(pairings, old_site.host, new_site))
    .map((address, verdict) => {
      if verdict.outcome() is :go(target) { return "{address.text()} {target.text()}" }
      if verdict is :doubted(_, :ambiguous) { return "{address.text()} ambiguous" }
      "{address.text()} {if verdict is :stays { "stays" } else { "-" }}"
    })
}

test "pages are paired by wording, whatever their addresses" {
  expect paired(
    [page("/item.php?id=1", "Lapsang", lapsang), page("/item.php?id=2", "Kettle", kettle)],
    [
      page("/shop/1/", "Iron kettle", kettle),
      page(
        "/shop/2/",
        "Lapsang souchong",
        "Dried over pinewood, this Fujian black tea tastes of smoke.",
      ),
    ],
  ) == ["/item.php?id=1 /shop/2/", "/item.php?id=2 /shop/1/"]
}

test "a page with a query is judged apart from the one without" {
  expect paired(
    [page("/item", "Ann", ann), page("/item?id=1", "Kettle", kettle), page("/item?id=2", "Bo", bo)],
    [page("/a", "Ann", ann), page("/b", "Kettle", kettle)],
  ) == ["/item /a", "/item?id=1 /b", "/item?id=2 -"]
}

test "several old pages merge into one" {
  expect paired(
    [page("/ann", "Ann", ann), page("/bo", "Bo", bo), page("/kettle", "Kettle", kettle)],
    [page("/about/", "About us", "{ann} {bo}")],
  ) == ["/ann /about/", "/bo /about/", "/kettle -"]
}

test "a page that fits two successors equally stays unmatched" {
  expect paired(
    [page("/a", "Kettle", kettle)],
    [page("/b", "Kettle", kettle), page("/c", "Kettle", kettle)],
  ) == ["/a ambiguous"]
}

test "a reused title or address isn't convincing by itself" {
  expect paired([page("/offer.html", "Offer", kettle)], [page("/offer/", "Offer", lapsang)])
    == ["/offer.html -"]
}

test "an address that still exists stays, even if its wording moved" {
  expect paired(
    [page("/a", "Kettle", kettle)],
    [page("/a", "Ann", ann), page("/b", "Kettle", kettle)],
  ) == ["/a stays"]
}

test "manual pairings beat a perfect match, and needn't be in the old listing" {
  expect paired(
    [page("/a", "Kettle", kettle), page("/b", "Ann", ann)],
    [page("/kettle", "Kettle", kettle), page("/ann", "Ann", ann)],
    "/a /jobs/\n/b -\n/flyer /ann",
  ) == ["/a /jobs/", "/b -", "/flyer /ann"]
}

test "an index file goes to its folder" {
  expect paired([page("/index.html", "Ann", ann), page("/index.php?id=2", "Bo", bo)], [page("/")])
    == ["/index.html /", "/index.php?id=2 -"]
}

test "an index file whose folder is gone is paired by its wording" {
  expect paired(
    [page("/ann/index.html", "Ann", ann), page("/bo/index.html", "Bo", bo)],
    [page("/founder/", "Ann", ann)],
  ) == ["/ann/index.html /founder/", "/bo/index.html -"]
}

test "each kind of index file goes to its folder, but no other file does" {
  ending = each(".html", ".htm", ".shtml", ".php", ".asp", ".aspx")
  expect paired(
    [page("/a/index{ending}"), page("/a/index.pdf"), page("/a/reindex{ending}")],
    [page("/a/")],
  ).sorted() == ["/a/index{ending} /a/", "/a/index.pdf -", "/a/reindex{ending} -"].sorted()
}

test "a file without text is paired by its name" {
  expect paired(
    [page("/files/price-list.pdf"), page("/files/map.pdf")],
    [page("/media/price_list.pdf")],
  ) == ["/files/map.pdf -", "/files/price-list.pdf /media/price_list.pdf"]
}

test "a page without text isn't sent to its sibling or its folder" {
  expect paired(
    [page("/blog/gone.html"), page("/files/annual-report-2019.pdf"), page("/item.php?id=3")],
    [page("/blog/"), page("/files/annual-report-2024.pdf"), page("/item.php?id=9")],
  ) == ["/blog/gone.html -", "/files/annual-report-2019.pdf -", "/item.php?id=3 -"]
}

test "a page with no wording of its own is matched just if its name survives" {
  (before, after, title) = each(
    ("/files/green-tea-price-list-#.pdf", "/media/green-tea-price-list-#.pdf", ""),
    ("/shop/tea/loose/#.html", "/shop/tea/loose/#/", ""),
    ("/shop/tea/loose/#/index.html", "/shop/tea/loose/#", ""),
    ("/shop/item.php?id=#", "/shop/item?id=#", ""),
    ("/a", "/b", "Hand thrown stoneware mug in #"),
  )

  // A crawler finds only the template on a page that's a picture, or is filled in by a script.
  text = each("", "Home Shop Contact")
  others = List.filled_by(9, n => page("/other{n}", text: text))
  name = each("red", "blue")
  (source, target) = (before.replace("#", "red"), after.replace("#", name))

  // An address only stands in for text that's missing, and a match needs some wording.
  is_matched = name == "red" and (text.is_empty() or not title.is_empty())
  expect paired(others + [page(source, title.replace("#", "red"), text)], [
    page(target, title.replace("#", name), text),
  ]).has("{source} {if is_matched { target } else { "-" }}")
}

test "neighbors tell identical pages apart, one link after another" {
  care = "Rinse it in warm water and never use soap."
  delivery = "Posted within two days, in a padded box."
  expect paired(
    [
      page("/1", "Lapsang", lapsang, links: "/3"),
      page("/2", "Kettle", kettle, links: "/4"),
      page("/3", "Care", care, links: "/5"),
      page("/4", "Care", care, links: "/6"),
      page("/5", "Delivery", delivery),
      page("/6", "Delivery", delivery),
    ],
    [
      page("/a", "Lapsang", lapsang, links: "/d"),
      page("/b", "Kettle", kettle, links: "/c"),
      page("/c", "Care", care, links: "/f"),
      page("/d", "Care", care, links: "/e"),
      page("/e", "Delivery", delivery),
      page("/f", "Delivery", delivery),
    ],
  ) == ["/1 /a", "/2 /b", "/3 /d", "/4 /c", "/5 /e", "/6 /f"]
}

// Each product but the last has its own copy of one page, which links to it and to the next
// product.
fn catalog(products: Str, copies: Str, count: Int) -> List<Entry> {
  List.filled_by(count + 1, n => page("{products}{n + 10}", text: "name{n} color{n} size{n}"))
    + List.filled_by(count, n => {
      page("{copies}{n + 10}", "Care", kettle, links: "{products}{n + 10} {products}{n + 11}")
    })
}

test "the eleventh copy of a page isn't sent to the tenth" {
  expect paired(catalog("/a", "/b", 12), catalog("/c", "/d", 12))[23] == "/b20 /d20"
}

type CopyCount = Int where 1 <= it <= 60

test "neighbors tell any number of copies apart" (count: CopyCount) {
  expect paired(catalog("/a", "/b", count), catalog("/c", "/d", count))[count + 1..]
    == List.filled_by(count, n => "/b{n + 10} /d{n + 10}")
}

test "a rewritten page is matched only if its neighbors agree, even ones paired by hand" {
  links = each("", "/people")
  verdicts = paired(
    [page("/ann", "Founder", ann, links: "/staff"), page("/staff", "Staff", bo)],
    [
      page("/story", "Founder", "Since 1998 we have been run by Ann, who loves Calcutta.", links),
      page("/people", "People", "Meet everyone."),
    ],
    "/staff /people",
  )

  expect verdicts[0] == if links.is_empty() { "/ann -" } else { "/ann /story" }
}

test "neighbors never match pages that share no wording" {
  expect paired(
    [page("/list", links: "/offer.html"), page("/offer.html", "", kettle)],
    [page("/list", links: "/offer/"), page("/offer/", "", "Bo blends every batch.")],
  ) == ["/list stays", "/offer.html -"]
}

test "a withdrawn product isn't sent to the one that it resembles" {
  terms = "Hand thrown stoneware, glazed twice, safe in a dishwasher, boxed and posted for free."
  teapot = page("/teapot", "Teapot", "Six cups, with a cane handle. {terms}")
  mug = page("/mug", "Mug", "Tall, speckled oatmeal finish. {terms}")
  expect paired(
    [teapot, mug, page("/ann", "Ann", ann), page("/bo", "Bo", bo)],
    [Entry { ..teapot, address: "/p/1" }],
  ) == ["/ann -", "/bo -", "/mug -", "/teapot /p/1"]
}

test "a page and its printable copy have the same successor" {
  expect paired(
    [page("/kettle", "Kettle", kettle), page("/kettle?print=1", "Kettle", "Print. {kettle}")],
    [page("/p/1", "Kettle", kettle)],
  ) == ["/kettle /p/1", "/kettle?print=1 /p/1"]
}

// The page has the wording of /guides/lapsang/.
fn verdict_under_folders(address: Str) -> Text {
  new_addresses = [
    "/journal/", "/journal/tea/", "/journal/tea/?page=2", "/journal/cups/?page=2", "/any/gone/",
    "/any/2019/gone/", "/tag/news/", "/files/a/", "/shop/a/", "/shop/kept.html",
  ]

  new_site = site(new_addresses.map(text => page(text)) + [page("/guides/lapsang/", "", lapsang)])
  pairings = manual.Pairings {
    pages: Map.of_pairs([(at("/tag/spam/"), :stay), (at("/print/a/"), :go(at("/journal/")))]),
    folders: [
      "/files/*.html /pages/*/",
      "/print/*/ -",
      "/shop/*.html gone",
      "/tag/*/ /journal/",
      `/{n}/*/ /journal/*/`,
      "/*/ /any/*/",
    ].map(line => folder_pairing(line)),
  }

  match pair(site([page(address, "", lapsang)]), new_site, pairings)[at(address)] {
    :by_hand(target) => "by hand {target.text()}"
    :matched(guess) => "matched {guess.target.text()}"
    :index_of(folder) => "index of {folder.text()}"
    :dismissed => "dismissed"
    :gone => "gone"
    :stays => "stays"
    :doubted(_, _) | :nothing_alike => "unmatched"
  }
}

test verdict_under_folders {
  "/tag/news/"          => "stays"
  "/tag/spam/"          => "dismissed"
  "/print/a/"           => "by hand /journal/"
  "/print/b/"           => "dismissed"
  "/tag/tea/?page=2"    => "by hand /journal/"
  "/2019/tea/"          => "by hand /journal/tea/"
  "/2019/tea/?page=2"   => "by hand /journal/tea/?page=2"
  "/2019/tea/?page=3"   => "by hand /journal/tea/"
  "/2019/cups/?page=2"  => "by hand /journal/cups/?page=2"
  "/2019/cups/"         => "matched /guides/lapsang/"
  "/2019/gone/"         => "matched /guides/lapsang/"
  "/shop/b.html?p=1"    => "gone"
  "/shop/a/index.html"  => "gone"
  "/shop/kept.html"     => "stays"
  "/files/a/index.html" => "index of /files/a/"
}

table Ending | text: Str {
  slash      | "/"
  bare       | ""
  html       | ".HTML"
  php        | ".php"
}

table FileEnding | text: Str {
  jpg            | ".jpg"
  png            | ".PNG"
  pdf            | ".pdf"
  webp           | ".webp"
}

type Detail = address_only | title | title_and_text

fn Detail.of(self, address: Str, title: Str, text: Str) -> Entry {
  page(
    address,
    if self is :address_only { "" } else { title },
    if self is :title_and_text { text } else { "" },
  )
}

type FileCount = Int where 1 <= it <= 30

test "a page goes to its successor or to nothing, however well files fit it" (
  before: Ending,
  after: Ending,
  file_ending: FileEnding,
  detail: Detail,
  file_count: FileCount,
  has_titled_files: Bool,
  survives: Bool,
) {
  title = "Cast iron kettle"
  (source, target) = ("/cast-iron-kettle{before.text}", "/p/cast-iron-kettle{after.text}")
  files = List.filled_by(file_count, n => {
    page("/{n}/cast-iron-kettle{file_ending.text}", if has_titled_files { title } else { "" })
  })

  others = List.filled_by(10, n => page("/other{n}", text: "other{n}"))
  successors: List<Entry> = if survives { [page(target, title, kettle)] } else { [] }
  expect paired([detail.of(source, title, kettle)], others + files + successors)
    == ["{source} {if survives { target[..] } else { "-" }}"]
}

test "a page may go to a file that's listed with its text" {
  expect paired([page("/kettle.html", "Kettle", kettle)], [page("/care.pdf", "", kettle)])
    == ["/kettle.html /care.pdf"]
}

// What becomes of a page of the tea shop.
type Fate = copied | rewritten | removed
type Fates = List<Fate> where 3 <= it.size <= 8

// Rows that say nothing of a site's template.
type Clutter = picture | titled_picture | bare_page | gone_spam | dismissed_spam
data Heap { clutter: Clutter, count: u8, is_on_new_site: Bool } where count <= 60
type Heaps = List<Heap> where it.size <= 3

// Each old page has the site's name, footer and menu, and every other one has a sidebar.
fn tea_shop(fates: [Fate], detail: Detail, heaps: [Heap]) -> Verdicts {
  footer = "Harbour Road, Falmouth. Open until five."
  var old_pages = List<Entry>()
  var new_pages: List<Entry> = [detail.of("/contact/", "Quay Tea", footer)]
  for n, fate in fates {
    text = "blend{n} leaf{n} taste{n} {if n % 2 == 0 { "seasonal offers" } else { "" }}"
    entry = detail.of("/quay/tea{n}.html", "Tea{n} | Quay Tea", "{text} {footer}")
    old_pages.push(Entry { ..entry, links: ["tea0.html", "tea{n + 1}.html"] })
    if fate is :removed { continue }
    successor =
      detail.of("/shop/tea{n}/", "Tea{n}", if fate is :copied { text } else { "leaf{n} fresh{n}" })
    new_pages.push(Entry { ..successor, links: ["/shop/tea0/", "/shop/tea{n + 1}/"] })
  }

  var lines = "/pills/*/ gone\n"
  for number, heap in heaps {
    edit pages = if heap.is_on_new_site { new_pages } else { old_pages }
    for n in 0..heap.count {
      name = "x{number}y{n}"
      match heap.clutter {
        :picture => pages.push(page("/img/{name}/tea1.jpg"))
        :titled_picture => pages.push(page("/img/{name}.JPG", "Seasonal blend2"))

        // Where no page has a title or text, a bare row is a page like the rest.
        :bare_page => if detail is not :address_only { pages.push(page("/feed/{name}/")) }

        // Only an old address can be marked.
        :gone_spam => if not heap.is_on_new_site {
          pages.push(page("/pills/{name}/", "Pills", "Cheap seasonal tablets {name}"))
        }
        :dismissed_spam => if not heap.is_on_new_site {
          pages.push(page("/{name}.html", "Casino offers"))
          lines += "/{name}.html -\n"
        }
      }
    }
  }

  (old_site, new_site) = (site(old_pages), site(new_pages))
  var verdicts = pair(old_site, new_site, manual.read(lines, old_site.host, new_site))
  verdicts.retain((address, _) => address.path.starts_with("/quay/"))
  verdicts
}

test "pictures, bare rows and marked spam change no page's successor, nor its points" (
  fates: Fates,
  detail: Detail,
  heaps: Heaps,
) {
  expect tea_shop(fates, detail, heaps) == tea_shop(fates, detail, [])
}

test "a footer stays a template when most of the pages that have it are marked" {
  footer = "Quay Tea Limited, Harbour Road, Falmouth, Cornwall. Open Monday to Saturday."
  old_pages = List.filled_by(5, n => page("/{n}", text: "job{n} {footer}"))
  lines = List.filled_by(each(0..5), n => "/{n} {if n % 2 == 0 { "gone" } else { "-" }}").join("\n")
  expect paired(old_pages, [page("/contact/", "Contact", footer)], lines)[4] == "/4 -"
}

test "files are still told apart by what's rare among files" {
  pages = [lapsang, kettle, ann, bo, "Large images of our products"].map(
    text => page("/{text.size}", text: text)
  )
  names = List.filled_by(30, n => "teapot{n.zero_pad(2)}.jpg")
  expect paired(
    pages + names.map(name => page("/images/products/large/{name}")),
    pages + names.map(name => page("/wp-content/uploads/{name}")),
  )[5..] == names.map(name => "/images/products/large/{name} /wp-content/uploads/{name}")
}

// With so few choices, many pages are nearly alike, or have the same words in another order.
table Color | text: Str {
  plain     | ""
  red       | "red"
  red_blue  | "red blue"
  blue_red  | "blue red"
}

data Product { title: Color, text: Color, name: Color, is_mug: Bool }
type Products = List<Product> where it.size <= 12

// With eight other pages, the footer is always on four fifths of a site, and a color never is.
fn shop(folder: Str, products: [Product], site_name: Str, footer: Str) -> List<Entry> {
  List.filled_by(products.size, n => {
    product = products[n]
    page(
      "{folder}{n}/item {product.name.text}/",
      "Item {product.title.text} | {site_name}",
      "{product.text.text} {if product.is_mug { bo } else { kettle }} {footer}",
    )
  }) + List.filled_by(8, n => page("/other{n}", site_name, "other{n} {footer}"))
}

test "a page goes to its one copy, however alike the others are" (
  before: Products,
  after: Products,
) {
  verdicts = paired(
    shop("/old/", before, "Quay Tea", "Telephone Falmouth 555012."),
    shop("/new/", after, "Harbour Leaves", "Subscribe today."),
  )

  for n, product in before {
    if after.count(other => other == product) != 1 { continue }
    place = after.find(product) else panic("it was counted")
    name = "item {product.name.text}".replace(" ", "%20")
    expect verdicts.has("/old/{n}/{name}/ /new/{place}/{name}/")
  }
}

test "a live address, a manual pairing and an index file come before a page's copy" {
  expect paired(
    ["/a/tea", "/b/tea", "/c/tea", "/tea/index.html"].map(address => page(address, "Tea", lapsang))
      + List.filled_by(2, n => page("/other{n}", text: "other{n}")),
    [page("/a/tea"), page("/tea/"), page("/shop/tea/", "Tea", lapsang)],
    "/b/tea /jobs/",
  )
    == [
      "/a/tea stays",
      "/b/tea /jobs/",
      "/c/tea /shop/tea/",
      "/other0 -",
      "/other1 -",
      "/tea/index.html /tea/",
    ]
}

test "a page with two copies, or with only a template, isn't taken for copied" {
  expect paired(
    [page("/kettle", "Kettle", kettle)],
    [page("/a/kettle", "Kettle", kettle), page("/b/kettle", "Kettle", kettle)],
  ) == ["/kettle ambiguous"]

  others = List.filled_by(3, n => page("/other{n}", text: "other{n} Home Shop"))
  expect paired(others + [page("/a/view", "", "Home Shop")], [page("/b/view", "", "Home Shop")])[0]
    == "/a/view -"
}

// A date or a version. With so few numbers, one often has another's, or has them in another order.
type Number = Int where 1 <= it <= 3
type Numbers = List<Number> where it.size <= 3

// How a series of pages is named, with # for the numbers of one.
table Series  | address: Str            | title: Str {
  dated_file  | "council-minutes-#.pdf" | ""
  same_title  | "council-minutes-#.pdf" | "Parish council minutes"
  dated_title | "minutes.html"          | "Parish council minutes #"
  version     | "kettle-firmware-#"     | ""
  id          | "minutes.php?id=#"      | ""
}

test "a page without text goes to the one with its numbers, and never to one with others" (
  series: Series,
  before: Numbers,
  after: Numbers,
) {
  [first, second] = [before, after].map(numbers => {
    text = numbers.map(number => "{number}").join(".")
    page("/files/{series.address.replace("#", text)}", series.title.replace("#", text))
  }) else panic("there are two")

  // Where only one has numbers, the points decide.
  if before.is_empty() != after.is_empty() { return }

  target = second.address.replace("/files/", "/media/files/")
  expect paired([first], [Entry { ..second, address: target }])
    == ["{first.address} {if before == after { target[..] } else { "-" }}"]
}

// Each page is an address, and then any title.
fn is_matched_by_name(before: Str, after: Str) -> Bool {
  [first, second] = [before, after].map(line => page(line.cut(' ').0, line.cut(' ').1 else ""))
    else panic("there are two")
  others = List.filled_by(9, n => page("/shop/other{n}", "Other{n}"))
  paired(others + [first], [second]).has("{first.address} {second.address}")
}

test is_matched_by_name {
  "/shop/7/", "/shop/tea/7/"                                     => true
  "/shop/2019/", "/shop/best-2019/"                              => false
  "/shop/item.php?id=2", "/shop/2/"                              => false
  "/shop/a 2019", "/shop/b Best 2019"                            => false
  "/shop/17 Cast iron kettle", "/shop/kettle Cast iron kettle"   => true
  "/shop/17 Cast iron kettle", "/shop/18 Cast iron kettle"       => false
  "/shop/iron-kettle Kettle", "/shop/iron-kettle-2/ Kettle 2"    => true
  "/shop/03.pdf Spring tea fair", "/shop/3.pdf Spring tea fair"  => true
  "/shop/v1.2.html Firmware notes", "/shop/v1.2 Firmware notes"  => true
  "/shop/caf%E9-2 Harbour cafe menu", "/shop/cafe-2 Harbour cafe menu" => true
  "/shop/a Cast iron kettle ١ ٢", "/shop/b Cast iron kettle ٢ ١" => false
}

test "numbers may differ where a page has text to go by" {
  expect paired([page("/tea-2019", "Tea 2019", lapsang)], [page("/tea-2020", "Tea 2020", lapsang)])
    == ["/tea-2019 /tea-2020"]
}

test "files that all survive go to their own names, whatever order their numbers are in" {
  names = [1, 2, 3, 4].flat_map(a => [1, 2, 3, 4].map(b => "minutes-2023-0{a}-0{b}.pdf"))
  expect paired(names.map(name => page("/files/{name}")), names.map(name => page("/media/{name}")))
    == names.map(name => "/files/{name} /media/{name}")
}

test "an old picture doesn't make its page a lookalike" {
  post = page("/2019/smoked-lapsang-souchong/", "Smoked lapsang souchong")
  pictures = List.filled(each(0, 1), page("/smoked-lapsang-souchong-fujian-pinewood.jpg"))
  expect paired([post] + pictures, [page("/tea/", "Smoked lapsang souchong", "Fujian pinewood")])[0]
    == "/2019/smoked-lapsang-souchong/ /tea/"
}
