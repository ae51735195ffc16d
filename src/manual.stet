// Reads the pairings that the user made by hand.
import ./addresses { Address, Outcome }
import ./folders { FolderPairing }
import ./listings { BadLine, Site }

// `pages` are the pairings for single addresses. Of `folders`, the first that fits applies.
pub data Pairings { pages: Map<Address, Outcome> = Map(), folders: List<FolderPairing> = [] }

// Whether each redirect leads from an address that's gone to one that exists.
pub spec fn are_safe(pairings: Pairings, new_site: Site) -> Bool {
  every source, choice in pairings.pages {
    if choice is :go(target) {
      new_site.pages.has(target) and not new_site.pages.has(source)
    }
  }
}

spec fn is_skipped(row: Str) -> Bool { row.is_blank() or row.trim().starts_with("#") }

// What a line asks for, by README.md. An address that's paired with itself stays.
spec fn stated(row: Str) -> (Address, Outcome)? {
  opaque
  if is_skipped(row) { return none }
  [first, second] = row.words().list() else return none
  source = (try addresses.read(first)).address
  if second == "-" { return (source, :stay) }
  target = (try addresses.read(second)).address
  (source, if target == source { :stay } else { :go(target) })
}

// Whether README.md and NOTES.md allow this line, taken by itself.
spec fn is_allowed(row: Str, old_site: Site, new_site: Site) -> Bool {
  opaque
  if row.trim().has('\r') { return false }
  if is_skipped(row) { return true }
  [first, second] = row.words().list() else return false
  source = addresses.read(first) else return false
  if source.host is some(host) and old_site.host is some(own) and host != own { return false }
  if second == "-" { return true }
  target = addresses.read(second) else return false
  (target.host is none or target.host == new_site.host)
    and new_site.pages.has(target.address)
    and (source.address == target.address or not new_site.pages.has(source.address))
}

// Whether the line begins with an address that may be on this host.
spec fn may_be_for(row: Str, host: Text) -> Bool {
  row.words().list().first() is some(first)
    and addresses.read(first) is some(location)
    and (location.host is none or location.host == host)
}

spec fn contradict(row: Str, other_row: Str) -> Bool {
  stated(row) is some((source, choice))
    and stated(other_row) is some((other_source, other_choice))
    and source == other_source
    and choice != other_choice
}

// Each line is `OLD NEW`, or `OLD -` for a page that mustn't be redirected. A pairing that no safe
// rule could carry out is refused here, since it can't be overruled later.
pub fn read(text: Str, old_site: Site, new_site: Site) -> Pairings {
  spec rows = text.lines()
  claim if succeeds { are_safe(result, new_site) }

  // No line is dropped or overruled by another, and no pairing is made up.
  claim if succeeds {
    every row in rows {
      is_skipped(row)
        or (stated(row) is some((source, choice)) and result.pages.get(source) == choice)
    }
  }

  claim if succeeds {
    every source, choice in result.pages {
      any row in rows { stated(row) == (source, choice) }
    }
  }

  // No page of this site is redirected or held back by a line for another one.
  claim if succeeds and old_site.host is some(host) {
    every source, choice in result.pages {
      any row in rows { stated(row) == (source, choice) and may_be_for(row, host) }
    }
  }

  // A file is refused just if it has a mistake, and the line that's named has one.
  claim if succeeds {
    every row in rows { is_allowed(row, old_site, new_site) }
  }

  claim if fails BadLine { line, .. } {
    1 <= line <= rows.size
      and (not is_allowed(rows[line - 1], old_site, new_site)
        or any earlier in rows[..line - 1] { contradict(earlier, rows[line - 1]) })
  }

  var pairings = Pairings {}
  for index, row in text.lines() {
    invariant every source, choice in pairings.pages {
      any earlier in rows[..index] { stated(earlier) == (source, choice) }
    }

    line = index + 1
    (source, choice) = read_line(row, line, old_site, new_site) else continue
    if pairings.pages.get(source) is some(earlier) and earlier != choice {
      fail BadLine { line, message: "an earlier line pairs {source.text()} differently" }
    }

    pairings.pages[source] = choice
  }

  pairings
}

// The characters that the pairings escape without need. A comment may be about any site.
pub fn needless_escapes(text: Str) -> Set<u8> {
  addresses.needless_escapes(text.lines().filter(row => not is_comment(row)).join("\n"))
}

fn is_comment(row: Str) -> Bool { row.trim().starts_with("#") }

// Returns none for a blank line or a comment.
fn read_line(row: Str, line: Int, old_site: Site, new_site: Site) -> (Address, Outcome)? {
  claim succeeds == is_allowed(row, old_site, new_site)
  claim if fails BadLine { line: named, .. } { named == line }
  claim if succeeds {
    result == stated(row) and (result is none) == is_skipped(row)
  }

  claim if succeeds and result is some((source, :go(target))) {
    new_site.pages.has(target) and not new_site.pages.has(source)
  }

  // If CR alone ended the lines, a comment would hide all of the pairings after it.
  if row.trim().has('\r') {
    fail BadLine { line, message: "a line has to end with LF or CR LF" }
  }

  if row.is_blank() or is_comment(row) { return none }

  [first, second] = row.words().list()
    else fail BadLine { line, message: "expected an old address, and then a new address or -" }

  // Otherwise a line for another site would decide what becomes of our page with the same path.
  origin = listings.read_location(first, line)
  if origin.host is some(host) and old_site.host is some(own) and host != own {
    fail BadLine { line, message: "{host} isn't the host in the old site's listing" }
  }

  source = origin.address
  if second == "-" { return (source, :stay) }

  // Otherwise a pairing with another site's home page would be taken for one with ours.
  location = listings.read_location(second, line)
  if location.host is some(host) and new_site.host != host {
    fail BadLine { line, message: "{host} isn't the host in the new site's listing" }
  }

  target = location.address
  if not new_site.pages.has(target) {
    fail BadLine { line, message: "{target.text()} isn't in the new site's listing" }
  }

  if target == source { return (source, :stay) }
  if new_site.pages.has(source) {
    fail BadLine {
      line,
      message: "{source.text()} exists on the new site, so it can't be redirected",
    }
  }

  (source, :go(target))
}
