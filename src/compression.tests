import ./rules
import ./samples { folder_pairing, outcomes }

// Every target is a page of the new site, so it has to stay.
fn with_targets(take wanted: Map<Address, Outcome>) -> Map<Address, Outcome> {
  for outcome in wanted.values() {
    if outcome is :go(target) { wanted[target] = :stay }
  }

  wanted
}

// Each line stands for three, with a, b and c in place of its #.
fn found(lines: [Str], folder_pairings: [Str] = []) -> List<Text> {
  expanded = lines.flat_map(line => ["a", "b", "c"].map(name => line.replace("#", name)))
  find_prefixes(
    with_targets(outcomes(expanded.map(line => line[..]))),
    folder_pairings.map(line => folder_pairing(line)),
  ).map((source, destination) => "{source.text()} {destination.text()}")
}

test "a shared change of folder or ending becomes one rule" {
  expect found(["/blog/#.html /news/#/"]) == ["/blog/*.html /news/*/"]
  expect found(["/#.html /#", "/shop/#.html /shop/#"]) == ["/*.html /*"]
  expect found(["/blog/2019/# /news/2019/#", "/blog/2020/# /news/2020/#"]) == ["/blog/* /news/*"]
  expect found(["/docs/# /docs/v1/#"]) == ["/docs/* /docs/v1/*"]
}

test "a rule is no wider than its pages need" {
  expect found(["/blog/2019/# /news/2019/#"]) == ["/blog/2019/* /news/2019/*"]
}

test "a folder may be merged into a page, but a whole site may not" {
  expect found(["/team/# /about/"]) == ["/team/* /about/"]
  expect found(["/team/#?tab=1 /?page=team"]) == ["/team/* /?page=team"]
  expect found(["/# /about/"]) == []
}

test "a subfolder that went elsewhere gets its own rule" {
  expect found(["/#/ /en/#/", "/shop/#/ /en/shop/#/", "/blog/#/ /en/news/#/"])
    == ["/*/ /en/*/", "/blog/*/ /en/news/*/"]
}

test "a rule is only made if it saves more lines than its exceptions take" {
  expect found(["/blog/# /news/#", "/blog/gone -"]) == ["/blog/* /news/*"]
  expect found(["/blog/# /news/#", "/blog/gone -", "/blog/kept -"]) == []
}

test "a page's queries don't pay for a rule, since one line already covers them" {
  expect found([
    "/blog/x /news/x",
    "/blog/x?p=# /news/x?p=#",
    "/blog/x?q=# /news/x?q=#",
    "/blog/# -",
  ]) == []
}

// The first rule pays for the exceptions of the swapped pages, so a pair of rules would save lines.
test "two folders that swapped names don't get rules that undo each other" {
  expect found(["/1# /c/1#", "/2# /c/2#", "/3# /c/3#", "/a/4# /b/4#", "/b/5# /a/5#"]) == ["/* /c/*"]
}

test "what a folder pairing takes first neither pays for a rule nor needs an exception to it" {
  expect found(["/blog/# /news/#"], ["/blog/* /news/*"]) == []
  expect found(["/blog/old/# /news/old/#"], ["/blog/* /journal"]) == []
  expect found(["/blog/# /news/#", "/blog/print/# -"], ["/blog/print/* -"]) == ["/blog/* /news/*"]
  expect found(["/docs/v1/old/# /archive/#"], ["/docs/* /docs/v1/*"])
    == ["/docs/v1/old/* /archive/*"]
}

test "what a folder pairing takes first still counts in a majority" {
  expect found(["/team/# /about/", "/team/old/# -"], ["/team/old/* -"]) == []
}

test "no rule is found that could make a loop with a folder pairing" {
  expect found(["/b/# /c/#"], ["/a/* /b/*"]) == []
  expect found(["/b/# /2020/#"], [`/{n}/* /c/*`]) == []
  expect found(["/b/old/# /c/#"], ["/a/* /b/*"]) == ["/b/old/* /c/*"]
  expect found(["/b/# /c/#"], ["/a/* /b/all", "/c/* -"]) == ["/b/* /c/*"]
}

// With so few folders and endings, generated moves often overlap.
table Folder | path: Str {
  root       | "/"
  a          | "/a/"
  b          | "/b/"
  a_a        | "/a/a/"
  a_b        | "/a/b/"
  b_a        | "/b/a/"
}

table Ending | text: Str {
  bare       | ""
  slash      | "/"
  html       | ".html"
}

data Move { from: (Folder, Ending), to: (Folder, Ending), is_merge: Bool }
type Moves = List<Move> where it.size <= 6

fn address_in(place: (Folder, Ending), name: Str) -> Address {
  Address { path: "{place.0.path}{name}{place.1.text}" }
}

// Each move has fewer pages than the one before, so that it can be worth a rule of its own.
fn wanted_for(moves: [Move]) -> Map<Address, Outcome> {
  var wanted = Map<Address, Outcome>()
  for index, move in moves {
    for page in 0..2 * (moves.size - index) {
      name = "{index}-{page}"
      wanted[address_in(move.from, name)] =
        :go(address_in(move.to, if move.is_merge { "all" } else { name }))
    }
  }

  with_targets(wanted)
}

test "prefix rules never lengthen the list" (moves: Moves) {
  wanted = wanted_for(moves)
  list = rules.Rules(wanted, find_prefixes(wanted))
  expect list.pages.size + list.prefixes.size <= wanted.count((_, outcome) => outcome is :go(_))
}

type Fate = unlisted | kept | carried | dropped | first_kept

test "a prefix rule shortens the list, whatever becomes of each query" {
  var lines = List<Text>()
  for query in ["", "?p", "?p&q", "?p&r"] {
    target = match each(Fate.all) {
      :unlisted => continue
      :kept => "-"
      :carried => "/b/#{query}"
      :dropped => "/b/#"
      :first_kept => "/b/#?p"
    }

    for name in ["x", "y"] { lines.push("/a/#{query} {target}".replace("#", name)) }
  }

  if each(false, true) { lines.push("/a/gone -") }
  wanted = with_targets(outcomes(lines.map(line => line[..])))
  move: Prefixes = Map.of_pairs([(shape_of((:a, :bare)), :moved(shape_of((:b, :bare))))])
  chosen = find_prefixes(wanted)
  expect if chosen.is_empty() { not shortens(move, wanted) } else { shortens(chosen, wanted) }
}

// An address in or near /team/, and how it counts toward sending /team/* to /about/.
table Bystander       | line: Str                   | votes: Int {
  merged              | "/team/# /about/"           | 1
  merged_below        | "/team/old/# /about/"       | 1
  merged_by_page_rule | "/team/#?id=1 /about/"      | 1
  renamed             | "/team/# /jobs-#"           | -1
  moved_below         | "/team/old/# /alumni/#"     | -1
  left_alone          | "/team/# -"                 | -1
  sent_to_a_query     | "/team/#?id=1 /about/?id=#" | -1
  tagged              | "/team/ann?# /about/"       | 0
  tagged_and_renamed  | "/team/ann?# /jobs-#"       | 0
  other_ending        | "/team/#.html /jobs-#"      | 0
  other_folder        | "/teams/# /about/"          | 0
  empty_name          | "/team//# /jobs-#"          | 0
}

test "a folder is merged just if most of it goes to the page, and that shortens the list" {
  var lines: List<Text> = ["/team/ann /about/", "/team/bo /about/"], lead = 2
  for group in ["a", "b"] {
    bystander = each(Bystander.all)
    for number in 0..each(1..=3) {
      lines.push(bystander.line.replace("#", "{group}{number}"))
      lead += bystander.votes
    }
  }

  wanted = with_targets(outcomes(lines.map(line => line[..])))
  team = Shape { folder: "/team/", ending: "" }
  merge = Destination.merged(Address { path: "/about/" })
  chosen = find_prefixes(wanted)
  without = chosen.filter((source, _) => source != team)
  var with_merge = copy without
  with_merge[team] = merge
  is_shorter = line_count(with_merge, wanted) < line_count(without, wanted)
  expect (chosen.get(team) == merge) == (lead > 0 and is_shorter)
}

fn shortens(chosen: Prefixes, wanted: Map<Address, Outcome>) -> Bool {
  line_count(chosen, wanted) < line_count(Map(), wanted)
}

fn line_count(chosen: Prefixes, wanted: Map<Address, Outcome>) -> Int {
  rules.Rules(wanted, chosen).pages.size + chosen.size
}

fn shape_of(place: (Folder, Ending)) -> Shape {
  Shape { folder: place.0.path, ending: place.1.text }
}

// Chooses each move that's allowed, whether or not it would save anything.
fn allowed_rules(moves: [(Shape, Shape)]) -> Prefixes {
  var search = Search { heads: [], members: Map() }
  for (source, target) in moves {
    change = Change { source, destination: :moved(target) }
    search.members[source] = []
    if search.allows(change) { search.choose(change) }
  }

  search.chosen
}

test "no address goes in circles" (moves: List<((Folder, Ending), (Folder, Ending))>) {
  chosen = allowed_rules(moves.map(((from, to)) => (shape_of(from), shape_of(to))))
  for folder in Folder.all {
    for ending in Ending.all {
      for name in ["x", "a/x", "b/a/x", "x.html"] {
        var address = address_in((folder, ending), name), steps = 0
        while prefixes.follow(chosen, address) is some(next) {
          address = next
          steps += 1
          expect steps < 10
        }
      }
    }
  }
}
