// Builds the addresses and sites that tests use.
import ./addresses { Address, Outcome }
import ./folders { FolderPairing }
import ./listings { Entry, Listing, Site }
import ./manual
import ./tags

pub fn at(text: Str) -> Address {
  location = addresses.read(text) else panic("a test's address is valid")
  location.address
}

// `links` is separated by spaces.
pub fn page(
  address: Str,
  title: Str = "",
  text: Str = "",
  links: Str = "",
  visits: Int = 0,
) -> Entry {
  Entry { address, title, text, links: links.words().map(link => copy link), visits }
}

fn listing_of(entries: [Entry]) -> Listing {
  var listing = Listing.new()
  for index, entry in entries {
    listing.add(entry, index + 1) catch _ { panic("a test's listing is valid") }
  }

  listing
}

// Reads a listing as the new site's is read.
pub fn site(entries: [Entry]) -> Site { listing_of(entries).finish() }

// Reads both listings and the manual pairings as main does, and returns them in that order.
pub fn inputs(
  old_pages: [Entry],
  new_pages: [Entry],
  manual_lines: Str = "",
) -> (Site, Site, manual.Pairings) {
  old_listing = listing_of(old_pages)
  new_site = site(new_pages)
  pairings = manual.read(manual_lines, old_listing.host, new_site)
  (tags.finish_old_listing(old_listing, new_site, pairings), new_site, pairings)
}

// Each line is `OLD NEW`, `OLD gone`, or `OLD -` for an address that has to stay.
pub fn outcomes(lines: [Str]) -> Map<Address, Outcome> {
  Map.of(lines, line => {
    (source, some(target)) = line.cut(' ') else panic("a line has two words")
    (
      at(source),
      match target {
        "-" => Outcome.stay
        "gone" => Outcome.gone
        else => Outcome.go(at(target))
      },
    )
  })
}

// The line is `OLD NEW`, `OLD -` or `OLD gone`, and isn't checked against any listing.
pub fn folder_pairing(line: Str) -> FolderPairing {
  (first, some(second)) = line.cut(' ') else panic("a line has two words")
  FolderPairing {
    source: folders.read_pattern(first) else panic("a test's pattern is valid"),
    action: if folders.read_pattern(second)?.only_shape() is some(target) {
      :redirect(:moved(target))
    } else if second == "-" {
      :stay
    } else if second == "gone" {
      :gone
    } else {
      :redirect(:merged(at(second)))
    },
  }
}
