import ./listings { Entry }
import ./sample_pairs { lapsang, paired }
import ./samples { page }

test "a file without text is paired by its name" {
  expect paired(
    [page("/files/price-list.pdf"), page("/files/map.pdf")],
    [page("/media/price_list.pdf")],
  ) == ["/files/map.pdf -", "/files/price-list.pdf /media/price_list.pdf"]
}

test "a page without text isn't sent to its sibling or its folder" {
  expect paired(
    [page("/blog/gone.html"), page("/files/annual-report-2019.pdf"), page("/item.php?id=3")],
    [page("/blog/"), page("/files/annual-report-2024.pdf"), page("/item.php?id=9")],
  ) == ["/blog/gone.html -", "/files/annual-report-2019.pdf -", "/item.php?id=3 -"]
}

test "a page with no wording of its own is matched just if its name survives" {
  (before, after, title) = each(
    ("/files/green-tea-price-list-#.pdf", "/media/green-tea-price-list-#.pdf", ""),
    ("/shop/tea/loose/#.html", "/shop/tea/loose/#/", ""),
    ("/shop/tea/loose/#/index.html", "/shop/tea/loose/#", ""),
    ("/shop/item.php?id=#", "/shop/item?id=#", ""),
    ("/a", "/b", "Hand thrown stoneware mug in #"),
  )

  // A crawler finds only the template on a page that's a picture, or is filled in by a script.
  text = each("", "Home Shop Contact")
  others = List.filled_by(9, n => page("/other{n}", text: text))
  name = each("red", "blue")
  (source, target) = (before.replace("#", "red"), after.replace("#", name))

  // An address only stands in for text that's missing, and a match needs some wording.
  is_matched = name == "red" and (text.is_empty() or not title.is_empty())
  expect paired(others + [page(source, title.replace("#", "red"), text)], [
    page(target, title.replace("#", name), text),
  ]).has("{source} {if is_matched { target } else { "-" }}")
}

// A date or a version. With so few numbers, one often has another's, or has them in another order.
type Number = Int where 1 <= it <= 3
type Numbers = List<Number> where it.size <= 3

// How a series of pages is named, with # for the numbers of one.
table Series  | address: Str            | title: Str {
  dated_file  | "council-minutes-#.pdf" | ""
  same_title  | "council-minutes-#.pdf" | "Parish council minutes"
  dated_title | "minutes.html"          | "Parish council minutes #"
  version     | "kettle-firmware-#"     | ""
  id          | "minutes.php?id=#"      | ""
}

test "a page without text goes to the one with its numbers, and never to one with others" (
  series: Series,
  before: Numbers,
  after: Numbers,
) {
  [first, second] = [before, after].map(numbers => {
    text = numbers.map(number => "{number}").join(".")
    page("/files/{series.address.replace("#", text)}", series.title.replace("#", text))
  }) else panic("there are two")

  // Where only one has numbers, the points decide.
  if before.is_empty() != after.is_empty() { return }

  target = second.address.replace("/files/", "/media/files/")
  expect paired([first], [Entry { ..second, address: target }])
    == ["{first.address} {if before == after { target[..] } else { "-" }}"]
}

// Each page is an address, and then any title.
fn is_matched_by_name(before: Str, after: Str) -> Bool {
  [first, second] = [before, after].map(line => page(line.cut(' ').0, line.cut(' ').1 else ""))
    else panic("there are two")
  others = List.filled_by(9, n => page("/shop/other{n}", "Other{n}"))
  paired(others + [first], [second]).has("{first.address} {second.address}")
}

test is_matched_by_name {
  "/shop/7/", "/shop/tea/7/"                                     => true
  "/shop/2019/", "/shop/best-2019/"                              => false
  "/shop/item.php?id=2", "/shop/2/"                              => false
  "/shop/a 2019", "/shop/b Best 2019"                            => false
  "/shop/17 Cast iron kettle", "/shop/kettle Cast iron kettle"   => true
  "/shop/17 Cast iron kettle", "/shop/18 Cast iron kettle"       => false
  "/shop/iron-kettle Kettle", "/shop/iron-kettle-2/ Kettle 2"    => true
  "/shop/03.pdf Spring tea fair", "/shop/3.pdf Spring tea fair"  => true
  "/shop/v1.2.html Firmware notes", "/shop/v1.2 Firmware notes"  => true
  "/shop/caf%E9-2 Harbour cafe menu", "/shop/cafe-2 Harbour cafe menu" => true
  "/shop/a Cast iron kettle ١ ٢", "/shop/b Cast iron kettle ٢ ١" => false
}

test "numbers may differ where a page has text to go by" {
  expect paired([page("/tea-2019", "Tea 2019", lapsang)], [page("/tea-2020", "Tea 2020", lapsang)])
    == ["/tea-2019 /tea-2020"]
}

test "files that all survive go to their own names, whatever order their numbers are in" {
  names = [1, 2, 3, 4].flat_map(a => [1, 2, 3, 4].map(b => "minutes-2023-0{a}-0{b}.pdf"))
  expect paired(names.map(name => page("/files/{name}")), names.map(name => page("/media/{name}")))
    == names.map(name => "/files/{name} /media/{name}")
}
