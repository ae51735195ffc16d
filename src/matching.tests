import ./listings { Entry }
import ./samples { at, page, site }
import ./shortlists { shortlist_size }

const terms =
  "Hand thrown stoneware, glazed twice, safe in a dishwasher, boxed and posted for free."

// With other pages around it, a word that two pages share is still rare.
fn padded(entries: [Entry]) -> Site {
  site(entries + List.filled_by(20, n => page("/other{n}", text: "other{n}")))
}

fn filler(stem: Str, count: Int) -> Text { List.filled_by(count, n => "{stem}{n}").join(" ") }

fn guess_for(address: Str, old_pages: [Entry], new_pages: [Entry]) -> Guess? {
  best_guesses(padded(old_pages), padded(new_pages), Map()).get(at(address))
}

test "a withdrawn product that scores well is still only a lookalike of the one that survived" {
  teapot = page("/teapot", "Teapot", "Six cups, cane handle. {terms}")
  mug = page("/mug", "Mug", "Tall, speckled finish. {terms}")

  // One of the mug's own words may turn up on the new page by chance.
  moved = [page("/p/1", "Teapot", "Six cups, {each("", "tall ")}cane handle. {terms}")]
  expect guess_for("/mug", [teapot, mug], moved) is some(guess) and guess.doubt() == :lookalike
  expect guess_for("/teapot", [teapot, mug], moved) is some(guess) and guess.doubt() is none
}

test "a withdrawn product is a lookalike even if its sibling was merged with a longer page" {
  story = filler("story", 25)
  teapot = page("/teapot", "Teapot", "Six cups. {terms}")
  old_pages = [teapot, page("/mug", "Mug", terms), page("/potter", "Potter", story)]
  merged = page("/p/1", "Potter", "{story} {teapot.text else ""}")
  expect guess_for("/mug", old_pages, [merged]) is some(guess) and guess.doubt() == :lookalike
}

test "of two siblings, just the one whose own words survive is matched, whatever else scores" {
  common = filler("common", each(40, 400))
  own_count = each(1, 5)
  (kept, gone) = each(("/1", "/2"), ("/2", "/1"))
  others = List.filled_by(each(0, 1, 2), n => page("/x{n}", "Range", filler("x{n}y", 50)))
  survivors = others + [page(kept, "", "{filler("kept", own_count)} {common}")]
  old_pages = survivors + [page(gone, "", "{filler("gone", own_count)} {common}")]

  // The new address may happen to be like the withdrawn page's.
  text = survivors.map(entry => entry.text else "").join(" ")
  new_pages = [page(each("/p", "{gone}/"), "Range", text)]
  expect guess_for(kept, old_pages, new_pages) is some(guess) and guess.doubt() is none
  expect guess_for(gone, old_pages, new_pages) is some(guess) and guess.doubt() == :lookalike
}

test "a product that was merged with its sibling isn't a lookalike" {
  teapot = page("/teapot", "Teapot", "Six cups, cane handle. {terms}")
  mug = page("/mug", "Mug", "Tall, speckled finish. {terms}")
  merged = page("/p/1", "Teapot and mug", "Six cups, cane handle. Tall, speckled finish. {terms}")
  expect guess_for(each("/mug", "/teapot"), [teapot, mug], [merged]) is some(guess)
    and guess.doubt() is none
}

test "the same long title, or the same neighbors, come close to their 30 points" {
  pages = [page("/teapot", title: terms, links: "/other1 /other2 /other3")]
  expect guess_for("/teapot", pages, pages) is some(guess)
    and (guess.evidence.name, guess.evidence.neighbors) == (29, 29)
}

test "a page is found by its name among more pages with its text than a shortlist holds" {
  same_text = List.filled_by(2 * shortlist_size, n => page("/copy{n}", text: terms))
  others = List.filled_by(20, n => page("/more{n}"))
  found = guess_for(
    "/teapot.html",
    [page("/teapot.html", text: terms)],
    same_text + others + [page("/teapot/", text: terms)],
  )

  expect found?.target == at("/teapot/")
}
