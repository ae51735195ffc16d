// Reads the pairings that the user made by hand.
import ./addresses { Address, Outcome }
import ./listings { BadLine, Site }

pub type Pairings = Map<Address, Outcome>

// Whether each redirect leads from an address that's gone to one that exists.
pub spec fn are_safe(pairings: Pairings, new_site: Site) -> Bool {
  every source, choice in pairings {
    if choice is :go(target) {
      new_site.pages.has(target) and not new_site.pages.has(source)
    }
  }
}

// Each line is `OLD NEW`, or `OLD -` for a page that mustn't be redirected. A pairing that no safe
// rule could carry out is refused here, since it can't be overruled later.
pub fn read(text: Str, new_site: Site) -> Pairings {
  claim if succeeds { are_safe(result, new_site) }

  var pairings = Pairings()
  for index, row in text.trim_prefix("\u{feff}").lines() {
    line = index + 1

    // If CR alone ended the lines, a comment would hide all of the pairings after it.
    if row.trim().has('\r') {
      fail BadLine { line, message: "a line has to end with LF or CR LF" }
    }

    if row.is_blank() or row.trim().starts_with("#") { continue }
    (source, outcome) = read_pairing(row, line, new_site)
    if outcome is :go(target) and not new_site.pages.has(target) {
      fail BadLine { line, message: "{target.text()} isn't in the new site's listing" }
    }

    if outcome is :go(_) and new_site.pages.has(source) and outcome != :go(source) {
      fail BadLine {
        line,
        message: "{source.text()} exists on the new site, so it can't be redirected",
      }
    }

    choice: Outcome = if outcome == :go(source) { :stay } else { outcome }
    if pairings.get(source) is some(earlier) and earlier != choice {
      fail BadLine { line, message: "an earlier line pairs {source.text()} differently" }
    }

    pairings[source] = choice
  }

  pairings
}

fn read_pairing(row: Str, line: Int, new_site: Site) -> (Address, Outcome) {
  [first, second] = row.words().list()
    else fail BadLine { line, message: "expected an old address, and then a new address or -" }

  source = listings.read_location(first, line).address
  if second == "-" { return (source, :stay) }

  // Otherwise a pairing with another site's home page would be taken for one with ours.
  target = listings.read_location(second, line)
  if target.host is some(host) and new_site.host != host {
    fail BadLine { line, message: "{host} isn't the host in the new site's listing" }
  }

  (source, :go(target.address))
}
