// Reads the pairings that the user made by hand.
import ./addresses { Address, Location, Outcome, any_number }
import ./folders { FolderPairing, Pattern }
import ./listings { BadLine, Site }

// `pages` are the pairings for single addresses. Of `folders`, the first that fits applies.
pub data Pairings { pages: Map<Address, Outcome> = Map(), folders: List<FolderPairing> = [] }

// What one line asks for.
type Pairing = page(Address, Outcome) | folder(FolderPairing)

spec fn Pairings.has(self, pairing: Pairing) -> Bool {
  match pairing {
    :page(source, choice) => @pages.get(source) == choice
    :folder(folder) => @folders.has(folder)
  }
}

// Whether each single address on the new site stays, each page that an address or a folder is sent
// to exists, and no two folder pairings could make a loop.
pub spec fn are_safe(pairings: Pairings, new_site: Site) -> Bool {
  (every source, choice in pairings.pages { Pairing.page(source, choice).leads_into(new_site) })
    and (every folder in pairings.folders {
      if folder.action is :redirect(:merged(target)) { new_site.pages.has(target) }
    })
    and folders.only_go_deeper(pairings.folders)
}

// What `are_safe` asks of each pairing by itself.
spec fn Pairing.leads_into(self, new_site: Site) -> Bool {
  match self {
    :page(_, :stay) => true
    :page(source, :gone) => not new_site.pages.has(source)
    :page(source, :go(target)) => new_site.pages.has(target) and not new_site.pages.has(source)
    :folder(folder) => if folder.action is :redirect(:merged(target)) { new_site.pages.has(target) }
  }
}

spec fn is_skipped(row: Str) -> Bool { row.is_blank() or row.trim().starts_with("#") }

// What a line asks for, by README.md. An address or a folder that's paired with itself stays.
spec fn stated(row: Str) -> Pairing? {
  opaque
  if is_skipped(row) { return none }
  [first, second] = row.words().list() else return none
  if first.has('*') { return :folder(try stated_folder(first, second)) }
  source = (try addresses.read(first)).address
  if second == "-" { return :page(source, :stay) }
  if second == "gone" { return :page(source, :gone) }
  target = (try addresses.read(second)).address
  :page(source, if target == source { :stay } else { :go(target) })
}

spec fn stated_folder(first: Str, second: Str) -> FolderPairing? {
  source = try folders.read_pattern(first)
  if second == "-" { return FolderPairing { source, action: :stay } }
  if second == "gone" { return FolderPairing { source, action: :gone } }
  if not second.has('*') {
    page = (try addresses.read(second)).address
    return FolderPairing { source, action: :redirect(:merged(page)) }
  }

  target = try folders.read_pattern(second)
  shape = try target.only_shape()
  FolderPairing { source, action: if target == source { :stay } else { :redirect(:moved(shape)) } }
}

// Whether README.md and NOTES.md allow this line, taken by itself.
spec fn is_allowed(row: Str, old_host: Text?, new_site: Site) -> Bool {
  opaque
  if row.trim().has('\r') { return false }
  if is_skipped(row) { return true }
  [first, second] = row.words().list() else return false
  source = addresses.read(first) else return false
  if source.host is some(host) and old_host is some(own) and host != own { return false }
  if second.contains(any_number) { return false }
  if first.has('*') { return is_allowed_folder(first, second, new_site) }
  if first.contains(any_number) or second.has('*') { return false }
  if second == "-" { return true }
  if second == "gone" { return not new_site.pages.has(source.address) }
  target = addresses.read(second) else return false
  (target.host is none or target.host == new_site.host)
    and new_site.pages.has(target.address)
    and (source.address == target.address or not new_site.pages.has(source.address))
}

spec fn is_allowed_folder(first: Str, second: Str, new_site: Site) -> Bool {
  folder = stated_folder(first, second) else return false
  if second is "-" | "gone" { return true }
  target = addresses.read(second) else return false
  (target.host is none or target.host == new_site.host) and match folder.action {
    :redirect(:merged(page)) => new_site.pages.has(page) and not folder.source.names.is_empty()
    :redirect(:moved(shape)) => any address, _ in new_site.pages { shape.fits(address.path) }
    :stay | :gone => true
  }
}

// Whether the line begins with an address that may be on this host.
spec fn may_be_for(row: Str, host: Text) -> Bool {
  row.words().list().first() is some(first)
    and addresses.read(first) is some(location)
    and (location.host is none or location.host == host)
}

spec fn contradict(row: Str, other_row: Str) -> Bool {
  stated(row) is some(pairing) and stated(other_row) is some(other) and clash(pairing, other)
}

spec fn clash(first: Pairing, second: Pairing) -> Bool {
  match (first, second) {
    (:page(source, choice), :page(other_source, other_choice)) => {
      source == other_source and choice != other_choice
    }
    (:folder(folder), :folder(other)) => {
      (folder.source == other.source and folder.action != other.action)
        or folder.moves_on(other.destination())
        or other.moves_on(folder.destination())
    }
    else => false
  }
}

// Whether no two folder pairings have the same OLD, or could make a loop.
spec fn Pairings.agree(self) -> Bool {
  @folders.all_distinct(folder => folder.source) and folders.only_go_deeper(@folders)
}

// Each line is `OLD NEW`, `OLD -` for what mustn't be redirected, or `OLD gone` for a 410. A
// pairing that no safe rule could carry out is refused here, since it can't be overruled later.
pub fn read(text: Str, old_host: Text?, new_site: Site) -> Pairings {
  spec rows = text.lines()
  claim if succeeds { are_safe(result, new_site) }

  // No line is dropped or overruled by another, and no pairing is made up.
  claim if succeeds {
    every row in rows {
      is_skipped(row) or (stated(row) is some(pairing) and result.has(pairing))
    }
  }

  claim if succeeds {
    every pairing: Pairing {
      if result.has(pairing) {
        any row in rows { stated(row) == pairing }
      }
    }
  }

  // Each OLD is one rule, and the deepest folder comes first.
  claim if succeeds { result.folders.all_distinct(folder => folder.source) }
  claim if succeeds {
    every at in 1..result.folders.size {
      result.folders[at - 1].rank() <= result.folders[at].rank()
    }
  }

  // No page of this site is redirected or held back by a line for another one.
  claim if succeeds and old_host is some(host) {
    every pairing: Pairing {
      if result.has(pairing) {
        any row in rows { stated(row) == pairing and may_be_for(row, host) }
      }
    }
  }

  // A file is refused just if it has a mistake, and the line that's named has one.
  claim if succeeds {
    every row in rows { is_allowed(row, old_host, new_site) }
  }

  claim if fails BadLine { line, .. } {
    1 <= line <= rows.size
      and (not is_allowed(rows[line - 1], old_host, new_site)
        or any earlier in rows[..line - 1] { contradict(earlier, rows[line - 1]) })
  }

  var pairings = Pairings {}
  for index, row in text.lines() {
    invariant every pairing: Pairing {
      if pairings.has(pairing) {
        any earlier in rows[..index] { stated(earlier) == pairing }
      }
    }

    // Each line has been checked against those before it.
    invariant pairings.agree()
    invariant every pairing: Pairing {
      if pairings.has(pairing) { pairing.leads_into(new_site) }
    }

    invariant every earlier in rows[..index] {
      is_skipped(earlier) or (stated(earlier) is some(pairing) and pairings.has(pairing))
    }

    line = index + 1
    pairings.add(read_line(row, line, old_host, new_site) else continue, line)
  }

  pairings.sort()
  prove every folder in pairings.folders { pairings.has(:folder(folder)) }
  pairings
}

fn Pairings.add(edit self, pairing: Pairing, line: Int) {
  claim if fails BadLine { line: named, .. } {
    named == line and any earlier: Pairing { (old self).has(earlier) and clash(earlier, pairing) }
  }

  claim if succeeds {
    every other: Pairing { @has(other) == (other == pairing or (old self).has(other)) }
  }

  claim if succeeds and (old self).agree() { @agree() }

  match pairing {
    :page(source, choice) => {
      if @pages.get(source) is some(earlier) and earlier != choice {
        prove @has(:page(source, earlier))
        fail BadLine { line, message: "an earlier line pairs {source.text()} differently" }
      }

      @pages[source] = choice
    }
    :folder(folder) => {
      for earlier in @folders { refuse_clash(earlier, folder, line) }
      @folders.push_unique(folder)
    }
  }
}

fn Pairings.sort(edit self) {
  claim every pairing: Pairing { @has(pairing) == (old self).has(pairing) }
  claim if (old self).agree() { @agree() }
  claim every at in 1..@folders.size { @folders[at - 1].rank() <= @folders[at].rank() }

  @folders.sort_by(folder => folder.rank())
}

fn refuse_clash(earlier: FolderPairing, folder: FolderPairing, line: Int) {
  claim fails == clash(:folder(earlier), :folder(folder))
  claim if fails BadLine { line: named, .. } { named == line }

  if earlier.source == folder.source and earlier.action != folder.action {
    fail BadLine { line, message: "an earlier line pairs {folder.source.text()} differently" }
  }

  if earlier.moves_on(folder.destination()) { fail loop_between(folder, earlier, line) }
  if folder.moves_on(earlier.destination()) { fail loop_between(earlier, folder, line) }
}

fn loop_between(first: FolderPairing, second: FolderPairing, line: Int) -> BadLine {
  BadLine {
    line,
    message: "{second.source.text()} takes in all that {first.source.text()} is moved to, which could make a loop",
  }
}

// The characters that the pairings escape without need. A comment may be about any site.
pub fn needless_escapes(text: Str) -> Set<u8> {
  addresses.needless_escapes(text.lines().filter(row => not is_comment(row)).join("\n"))
}

fn is_comment(row: Str) -> Bool { row.trim().starts_with("#") }

// Returns none for a blank line or a comment.
fn read_line(row: Str, line: Int, old_host: Text?, new_site: Site) -> Pairing? {
  claim succeeds == is_allowed(row, old_host, new_site)
  claim if fails BadLine { line: named, .. } { named == line }
  claim if succeeds {
    result == stated(row) and (result is none) == is_skipped(row)
  }

  claim if succeeds and result is some(pairing) { pairing.leads_into(new_site) }

  // If CR alone ended the lines, a comment would hide all of the pairings after it.
  if row.trim().has('\r') {
    fail BadLine { line, message: "a line has to end with LF or CR LF" }
  }

  if row.is_blank() or is_comment(row) { return none }

  [first, second] = row.words().list() else fail BadLine {
    line,
    message: "expected an old address, and then a new address, - or gone",
  }

  // Otherwise a line for another site would decide what becomes of our page with the same path.
  origin = listings.read_location(first, line)
  if origin.host is some(host) and old_host is some(own) and host != own {
    fail BadLine { line, message: "{host} isn't the host in the old site's listing" }
  }

  if second.contains(any_number) or (first.contains(any_number) and not first.has('*')) {
    fail BadLine {
      line,
      message: `{n} can only be in an old address that has *. Write %7B for a real {`,
    }
  }

  if first.has('*') { return :folder(read_folder(first, second, line, new_site)) }
  if second.has('*') {
    fail BadLine { line, message: "only the new address has *. Write %2A for a real one" }
  }

  source = origin.address
  if second == "-" { return :page(source, :stay) }

  choice: Outcome = if second == "gone" {
    :gone
  } else {
    :go(read_new_page(second, line, new_site))
  }

  if choice == :go(source) { return :page(source, :stay) }
  if new_site.pages.has(source) {
    fate = if choice is :gone { "gone" } else { "redirected" }
    fail BadLine { line, message: "{source.text()} exists on the new site, so it can't be {fate}" }
  }

  :page(source, choice)
}

fn read_folder(first: Str, second: Str, line: Int, new_site: Site) -> FolderPairing {
  claim succeeds == is_allowed_folder(first, second, new_site)
  claim if fails BadLine { line: named, .. } { named == line }
  claim if succeeds { result == stated_folder(first, second) }

  source = read_pattern(first, line)
  if second == "-" { return FolderPairing { source, action: :stay } }
  if second == "gone" { return FolderPairing { source, action: :gone } }

  if not second.has('*') {
    // That would turn every mistyped address into a redirect.
    if source.names.is_empty() {
      fail BadLine {
        line,
        message: "{source.text()} spans the whole site, so it can't go to one page",
      }
    }

    page = read_new_page(second, line, new_site)
    return FolderPairing { source, action: :redirect(:merged(page)) }
  }

  // A pattern keeps no host, so NEW's is checked by reading it as an address first.
  refuse_other_host(listings.read_location(second, line), line, new_site)
  target = read_pattern(second, line)
  shape = target.only_shape() else panic("a new address with \{n} was refused")
  if target == source { return FolderPairing { source, action: :stay } }
  if not new_site.pages.any((address, _) => shape.reading_of(address.path) is not none) {
    fail BadLine { line, message: "{shape.text()} fits nothing in the new site's listing" }
  }

  FolderPairing { source, action: :redirect(:moved(shape)) }
}

fn read_pattern(text: Str, line: Int) -> Pattern {
  folders.read_pattern(text) else fail BadLine {
    line,
    message: `* has to be the whole last name before the ending, with no query, and {n} a whole name `
      + `before that, as in /{n}/*.html. Write %2A or %7B for the real characters`,
  }
}

fn read_new_page(text: Str, line: Int, new_site: Site) -> Address {
  location = listings.read_location(text, line)
  refuse_other_host(location, line, new_site)
  target = location.address
  if not new_site.pages.has(target) {
    fail BadLine { line, message: "{target.text()} isn't in the new site's listing" }
  }

  target
}

// Otherwise a pairing with another site's home page would be taken for one with ours.
fn refuse_other_host(target: Location, line: Int, new_site: Site) {
  if target.host is some(host) and new_site.host != host {
    fail BadLine { line, message: "{host} isn't the host in the new site's listing" }
  }
}
