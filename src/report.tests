import ./guesses { Evidence, Guess }
import ./listings { Entry }
import ./samples { at, folder_pairing, inputs, page, site }

type Fate = kept | paired | dismissed | gone | lost

// Each row of the report's last table, as its visits and its address.
fn unmatched_rows(report: Str) -> List<Text> {
  rows = report.cut_text("Unmatched pages, by past visits:\n").1 else ""
  rows.lines().map(row => row.words().list().first_items(2).join(" "))
}

test "the report shows each unmatched page once, by visits, and counts every page" (
  pages: List<(Fate, u32)>,
) {
  var old_pages: List<Entry> = [page("/")], new_pages: List<Entry> = [page("/")], lines = ""
  var expected = List<(Int, Text)>()
  for index, (fate, visits) in pages {
    address = "/{index}"
    old_pages.push(page(address, visits: visits))
    match fate {
      :kept => new_pages.push(page(address))
      :paired => lines += "{address} /\n"
      :dismissed => lines += "{address} -\n"
      :gone => lines += "{address} gone\n"
      :lost => {}
    }

    if fate is :dismissed | :gone | :lost { expected.push((-Int(visits), address)) }
  }

  (old_site, new_site, pairings) = inputs(old_pages, new_pages, lines)
  report = full(old_site, Plan(old_site, new_site, pairings))
  expect unmatched_rows(report)
    == expected.sorted().map(((visits, address)) => "{(-visits).with_commas()} {address}")

  paired = pages.count(((fate, _)) => fate is :paired)
  expect report.contains(": {new_pages.size} at the same address, {paired} redirected by ")
  expect report.contains(", {expected.size} unmatched.\n")
}

test "a dismissed address is shown even if the old listing lacks it" {
  (old_site, new_site, pairings) = inputs([page("/")], [page("/")], "/flyer -")
  expect full(old_site, Plan(old_site, new_site, pairings))
    .ends_with("by past visits:\n  0  /flyer    left unmatched by hand\n")
}

test "the pairs show each kind of points in its own column" {
  guess = Guess {
    target: at("/b"),
    evidence: Evidence { wording: 40, name: 20, neighbors: 10 },
    runner_up: 65,
  }

  verdicts: Verdicts = Map.of_pairs([(at("/a"), :doubted(guess, :ambiguous))])
  expect pairs(site([page("/a", visits: 7)]), verdicts) == """
    old,new,verdict,visits,closest,wording,name,neighbors,runner_up
    "/a","","another page fits as well","7","/b","40","20","10","65"

    """
}

test "an unmatched page that came close names its closest page" {
  text = "Cast in iron at Morioka."
  (old_site, new_site, pairings) =
    inputs([page("/a", text: text)], [page("/b", text: text), page("/c", text: text)])
  expect full(old_site, Plan(old_site, new_site, pairings))
    .ends_with("  /a    another page fits as well (closest: /b)\n")
}

fn row_for(line: Str) -> Text {
  rule_row(:folder_pairing(folder_pairing(line)), site([]), Map()).join(" ")
}

test row_for {
  `/tag/*/ /journal/`    => `/tag/*/ -> /journal/ (by hand)`
  `/pills/*/ gone`       => `/pills/*/ gone (by hand)`
  `/print/*.html -`      => `/print/*.html no redirect (by hand)`
  `/{n}/*/ /journal/*/`  => `/{n}/*/ -> /journal/*/ (by hand)`
  `/{n}/*/ /2020/old/*/` => `/{n}/*/ -> /2020/old/*/, except /2020/old/*/ (by hand)`
}
