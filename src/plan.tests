import ./prefixes { Destination, Shape }
import ./rules { Rule }
import ./samples { at, inputs, page, site }

// With so few choices, generated sections often share a folder and get in each other's way.
table Folder | path: Str {
  root       | "/"
  a          | "/a/"
  b          | "/b/"
  a_b        | "/a/b/"
}

table Tail     | text: Str {
  bare         | ""
  slash        | "/"
  html         | ".html"
  query        | "?p=1"
  longer_query | "?p=1&q"
}

data Place { folder: Folder, tail: Tail }
type Fate = moved(Place) | merged(Place) | kept | deleted
data Section { place: Place, fate: Fate, last_page: u8 } where last_page <= 5
type Sections = List<Section> where it.size <= 8

// A folder pairing, whose OLD has `{n}` below the place's folder if it's numbered.
data FolderLine { place: Place, is_numbered: Bool, fate: Fate }
type FolderLines = List<FolderLine> where it.size <= 6

fn FolderLine.text(self) -> Text {
  source = @place.address(if @is_numbered { `{n}/*` } else { "*" })
  match @fate {
    :moved(place) => "{source} {place.address("*")}"
    :merged(place) => "{source} {place.address("all")}"
    :kept => "{source} {source}"
    :deleted => "{source} -"
  }
}

fn Place.address(self, name: Str) -> Text { "{@folder.path}{name}{@tail.text}" }

// Runs the printed list as README.md describes it, calling nothing of the rules module's.
fn first_match(printed: [Rule], address: Address) -> Outcome {
  for rule in printed {
    match rule {
      :page(source, outcome) => {
        if source.path != address.path
            or address.params.first_items(source.params.size) != source.params {
          continue
        }

        :go(target) = outcome else return outcome
        return :go(if source.params.is_empty() { carried(target, address) } else { target })
      }
      :folder_pairing(pairing) => {
        source = with_own_digits(pairing.source, address.path)
        if star(source, address.path) is none { continue }
        if pairing.action is :gone { return :gone }
        :redirect(destination) = pairing.action else return :stay
        if destination is :merged(target) { return :go(target) }
        return :go(redirected(source, destination, address) else continue)
      }
      :prefix(source, destination) =>
        return :go(redirected(source, destination, address) else continue)
    }
  }

  :stay
}

fn redirected(source: Shape, destination: Destination, address: Address) -> Address? {
  names = try star(source, address.path)
  match destination {
    :merged(target) => carried(target, address)
    :moved(target) => {
      is_subfolder = target.folder.starts_with(source.folder) and target.ending == source.ending
      if is_subfolder and star(target, address.path) is not none { return none }
      Address { path: target.folder + names + target.ending, params: address.params }
    }
  }
}

// Fills in each `{n}` where the path has a number in its place.
fn with_own_digits(pattern: folders.Pattern, path: Str) -> Shape {
  written = pattern.text()
  (folder, some(ending)) = written.cut('*') else panic("a pattern has a *")
  var names = folder.split('/').map(name => copy name)
  for index, own in path.split('/').list() {
    if index < names.size and names[index] == `{n}` and own.to_u64() is not none {
      names[index] = own
    }
  }

  Shape { folder: names.join("/"), ending }
}

// No generated name has a dot of its own.
fn star(shape: Shape, path: Str) -> Text? {
  names = try (try path.strip_prefix(shape.folder)).strip_suffix(shape.ending)
  if names.has('.') or names.split('/').has("") { none } else { names }
}

fn carried(target: Address, visited: Address) -> Address {
  Address {
    path: target.path,
    params: if target.params.is_empty() { visited.params } else { target.params },
  }
}

// `fates` has each old address that's gone, and its successor if it has one.
data Redesign { fates: Map<Text, Text?>, new_addresses: Set<Text> }

fn Redesign.new(sections: [Section]) -> Redesign {
  var fates = Map<Text, Text?>(), new_addresses = Set.of(["/"].map(text => copy text))
  for section in sections {
    for number in 0..=section.last_page {
      source = section.place.address("{number}")
      target: Text? = match section.fate {
        :moved(place) => place.address("{number}")
        :merged(place) => place.address("all")
        :kept => source
        :deleted => none
      }

      if target is some(address) { new_addresses.add(address) }
      fates[source] = target
    }
  }

  fates.retain((source, _) => not new_addresses.has(source))
  Redesign { fates, new_addresses }
}

// A folder line that's a mistake is left out.
fn Redesign.plan(self, folder_lines: [FolderLine]) -> Plan {
  old_pages = @fates.keys().map(address => page(address))
  new_pages = @new_addresses.keys().map(address => page(address))
  live_site = site(new_pages)
  var lines = ""
  for line in folder_lines {
    longer = "{lines}{line.text()}\n"
    _ = manual.read(longer, none, live_site) catch _ { continue }
    lines = longer
  }

  lines += @fates.map((source, target) => "{source} {target else "-"}").join("\n")
  (old_site, new_site, pairings) = inputs(old_pages, new_pages, lines)
  Plan(old_site, new_site, pairings)
}

test "the printed list takes each page where it belongs, and leaves the rest alone" (
  sections: Sections,
  folder_lines: FolderLines,
) {
  redesign = Redesign(sections)
  printed = redesign.plan(folder_lines).rules.in_order()
  for address in redesign.new_addresses { expect first_match(printed, at(address)) == :stay }
  for source, target in redesign.fates {
    expect first_match(printed, at(source))
      == if target is some(address) { Outcome.go(at(address)) } else { :stay }
  }
}

test "the printed list does what the rules do for any visitor, whose journey ends" (
  sections: Sections,
  folder_lines: FolderLines,
) {
  rules = Redesign(sections).plan(folder_lines).rules
  printed = rules.in_order()
  for folder in Folder.all {
    for tail in Tail.all {
      for name in ["0", "all", "x", "b/0", "a/b/x", "7/x"] {
        start = Place { folder, tail }.address(name)
        for visited in [start, start + if start.has('?') { "&utm" } else { "?p=1&utm" }] {
          var address = at(visited)
          for steps in 0..=10 {
            expect steps < 10
            outcome = rules.follow(address)
            expect first_match(printed, address) == outcome
            :go(next) = outcome else break
            address = next
          }
        }
      }
    }
  }
}

test "unmatched pages come by visits, and then by address" {
  old_pages = [
    page("/c", visits: 5),
    page("/b", visits: 5),
    page("/a"),
    page("/d", visits: 9),
    page("/kept", visits: 99),
    page("/paired", visits: 99),
  ]

  (old_site, new_site, pairings) = inputs(old_pages, [page("/kept")], "/paired /kept\n/d -")
  plan = Plan(old_site, new_site, pairings)
  expect plan.unmatched(old_site).map(page => page.address.text()) == ["/d", "/b", "/c", "/a"]
}

// With a row of its own either way, a page that's gone would make the rule look cheaper.
test "a gone page counts against a prefix rule as one with - does" {
  word = each("-", "gone")
  pages = ["/b/1", "/b/2", "/b/3"].map(address => page(address))
  lines = "/a/1 /b/1\n/a/2 /b/2\n/a/3 /b/3\n/a/x {word}\n"
  for (more, count) in [("", 1), ("/a/y {word}", 0)] {
    (old_site, new_site, pairings) = inputs(pages, pages, lines + more)
    plan = Plan(old_site, new_site, pairings)
    expect plan.rules.prefixes.size == count
  }
}
