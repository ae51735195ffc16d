import ./listings { Entry }
import ./pairing { Verdicts, pair }
import ./sample_pairs { Detail, ann, bo, kettle, lapsang, paired }
import ./samples { inputs, page }

fn is_template(count: Int, marked_count: Int, page_count: Int) -> Bool {
  Spread { count, marked_count }.is_template(page_count)
}

test is_template {
  4, 0, 5      => true
  79, 0, 100   => false
  3, 0, 3      => true
  2, 0, 2      => false
  2, 1, 2      => true
  79, 900, 100 => false
  0, 3, 0      => false
}

// What becomes of a page of the tea shop.
type Fate = copied | rewritten | removed
type Fates = List<Fate> where 3 <= it.size <= 8

// Rows that say nothing of a site's template.
type Clutter = picture | titled_picture | bare_page | gone_spam | dismissed_spam
data Heap { clutter: Clutter, count: u8, is_on_new_site: Bool } where count <= 60
type Heaps = List<Heap> where it.size <= 3

// Each old page has the site's name, footer and menu, and every other one has a sidebar.
fn tea_shop(fates: [Fate], detail: Detail, heaps: [Heap]) -> Verdicts {
  footer = "Harbour Road, Falmouth. Open until five."
  var old_pages = List<Entry>()
  var new_pages: List<Entry> = [detail.of("/contact/", "Quay Tea", footer)]
  for n, fate in fates {
    text = "blend{n} leaf{n} taste{n} {if n % 2 == 0 { "seasonal offers" } else { "" }}"
    entry = detail.of("/quay/tea{n}.html", "Tea{n} | Quay Tea", "{text} {footer}")
    old_pages.push(Entry { ..entry, links: ["tea0.html", "tea{n + 1}.html"] })
    if fate is :removed { continue }
    successor =
      detail.of("/shop/tea{n}/", "Tea{n}", if fate is :copied { text } else { "leaf{n} fresh{n}" })
    new_pages.push(Entry { ..successor, links: ["/shop/tea0/", "/shop/tea{n + 1}/"] })
  }

  var lines = "/pills/*/ gone\n"
  for number, heap in heaps {
    edit pages = if heap.is_on_new_site { new_pages } else { old_pages }
    for n in 0..heap.count {
      name = "x{number}y{n}"
      match heap.clutter {
        :picture => pages.push(page("/img/{name}/tea1.jpg"))
        :titled_picture => pages.push(page("/img/{name}.JPG", "Seasonal blend2"))

        // Where no page has a title or text, a bare row is a page like the rest.
        :bare_page => if detail is not :address_only { pages.push(page("/feed/{name}/")) }

        // Only an old address can be marked.
        :gone_spam => if not heap.is_on_new_site {
          pages.push(page("/pills/{name}/", "Pills", "Cheap seasonal tablets {name}"))
        }
        :dismissed_spam => if not heap.is_on_new_site {
          pages.push(page("/{name}.html", "Casino offers"))
          lines += "/{name}.html -\n"
        }
      }
    }
  }

  (old_site, new_site, pairings) = inputs(old_pages, new_pages, lines)
  var verdicts = pair(old_site, new_site, pairings)
  verdicts.retain((address, _) => address.path.starts_with("/quay/"))
  verdicts
}

test "pictures, bare rows and marked spam change no page's successor, nor its points" (
  fates: Fates,
  detail: Detail,
  heaps: Heaps,
) {
  expect tea_shop(fates, detail, heaps) == tea_shop(fates, detail, [])
}

test "a footer stays a template when most of the pages that have it are marked" {
  footer = "Quay Tea Limited, Harbour Road, Falmouth, Cornwall. Open Monday to Saturday."
  old_pages = List.filled_by(5, n => page("/{n}", text: "job{n} {footer}"))
  lines = List.filled_by(each(0..5), n => "/{n} {if n % 2 == 0 { "gone" } else { "-" }}").join("\n")
  expect paired(old_pages, [page("/contact/", "Contact", footer)], lines)[4] == "/4 -"
}

test "files are still told apart by what's rare among files" {
  pages = [lapsang, kettle, ann, bo, "Large images of our products"].map(
    text => page("/{text.size}", text: text)
  )
  names = List.filled_by(30, n => "teapot{n.zero_pad(2)}.jpg")
  expect paired(
    pages + names.map(name => page("/images/products/large/{name}")),
    pages + names.map(name => page("/wp-content/uploads/{name}")),
  )[5..] == names.map(name => "/images/products/large/{name} /wp-content/uploads/{name}")
}
