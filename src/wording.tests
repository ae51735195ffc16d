import ./listings { Site }
import ./samples { page, site }

// Compares sites whose pages have these texts, and are in this order.
fn index_of(old_texts: [Str], new_texts: [Str]) -> Index {
  (old_site, new_site) = (site_of(old_texts), site_of(new_texts))
  Index(Census(old_site, _ => false), Census(new_site, _ => false), (_, page) => page.text)
}

fn site_of(texts: [Str]) -> Site {
  site(List.filled_by(texts.size, n => page("/{n.zero_pad(3)}", text: texts[n])))
}

test "a page is most like the one that has its rare words" {
  index = index_of(
    ["our smoky lapsang from fujian", "our iron kettle", "our opening hours"],
    ["our cast iron kettle", "our smoky fujian lapsang", "visit the shop"],
  )

  expect index.search(0, 5) == [1] and index.search(1, 5) == [0] and index.search(2, 5) == []
  expect index.similarity(0, 1) > 0.6 and index.similarity(0, 0) == 0.0
}

test "the old footer's words don't make a page like the new contact page" {
  footer = "12 quay street bristol"
  index = index_of(["tea {footer}", "pots {footer}", footer], ["tea", "pots", "contact {footer}"])
  expect index.similarity(each(0..3), 2) == 0.0
}

test "a merged page is like each of its parts" {
  parts = ["ann founded the shop", "bo roasts every batch", "cy packs all parcels"]
  index = index_of(parts, [parts.join(" "), "prices"])
  expect index.similarity(each(0..3), 0) > 0.6
}

test "one word in a long page counts for little" {
  index =
    index_of(["news"], ["the good news is that we now deliver to every town along this coast"])
  expect index.similarity(0, 0) < 0.4
}

test "similarity is from 0 to 1" (first: Text, second: Text, third: Text) {
  index = index_of([first, second], [third, first])
  expect 0.0 <= index.similarity(each(0, 1), each(0, 1)) <= 1.0
}
