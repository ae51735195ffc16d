// Reads the saved listing of a site.
import json { Json }
import ./addresses { Address }

pub type Visits = Int where it >= 0, "can't be negative"

// `links` holds the positions in the site of the other pages that this one links to, in order.
pub data Page { title: Text, text: Text, links: List<Int>, visits: Visits }

// The pages are in order of address, so that no result depends on the order of a listing's lines.
pub data Site {
  host: Text?,  // This is none if the listing only has paths.
  pages: Map<Address, Page>,
  needless_escapes: Set<u8>,       // Those in the listing's own spelling of its addresses.
  aliases: Map<Address, Address>,  // Listed addresses that count as other pages, and those pages.
}

// A mistake in one of the user's files.
pub data BadLine { line: Int, message: Text }

// A page as a listing gives it.
pub data Entry is Json {
  address: Text,
  title: Text? = none,
  text: Text? = none,
  links: List<Text> = [],
  visits: Visits? = none,
}

// Collects entries, whose links can't be looked up until all of them are known.
pub type Listing {
  pub readonly host: Text? = none,
  drafts: Map<Address, Draft> = Map(),
  needless_escapes: Set<u8> = Set(),
}

data Draft { title: Text, text: Text, links: List<Text>, visits: Visits, line: Int }

// An address that isn't listed has no recorded visits.
pub fn Site.visits(self, address: Address) -> Visits { @pages.get(address)?.visits else 0 }

// Reads JSON Lines, with an object for each page.
pub fn read(text: Str) -> Listing {
  var listing = Listing.new()
  for index, row in text.trim_prefix("\u{feff}").lines() {
    if row.is_blank() { continue }
    line = index + 1
    entry = json.decode<Entry>(row) catch e { fail BadLine { line, message: "{e}" } }
    listing.add(entry, line)
  }

  listing
}

pub fn read_location(text: Str, line: Int) -> addresses.Location {
  addresses.read(text) else fail BadLine {
    line,
    message: "{json.quote(text)} isn't an address that begins with one /, http:// or https://",
  }
}

pub fn Listing.new() -> Listing { Listing {} }

pub fn Listing.is_empty(self) -> Bool { @drafts.is_empty() }

// Crawlers often list a page twice, as under http and https, so such entries are combined.
pub fn Listing.add(edit self, entry: Entry, line: Int) {
  location = read_location(entry.address, line)
  if location.host is some(host) {
    if @host is some(earlier) and earlier != host {
      fail BadLine { line, message: "this page is on {host}, but an earlier one is on {earlier}" }
    }

    @host = host
  }

  @needless_escapes.add_all(addresses.needless_escapes(entry.address))
  @combine(location.address, Draft {
    title: entry.title else "",
    text: entry.text else "",
    links: entry.links,
    visits: entry.visits else 0,
    line,
  })
}

fn Listing.combine(edit self, address: Address, take more: Draft) {
  edit draft = @drafts.get(address) else {
    @drafts[address] = more
    return
  }

  draft.visits = draft.visits.checked_add(more.visits)
    else fail BadLine { line: more.line, message: "this page has too many visits to count" }
  keep_longer(edit draft.title, more.title)
  keep_longer(edit draft.text, more.text)
  draft.links.extend(more.links)
}

fn keep_longer(edit kept: Text, other: Str) {
  if (other.size, other) > (kept.size, kept[..]) { kept = other }
}

// Takes each address and link as it's written.
pub fn Listing.finish(take self) -> Site { @into_site(Map(), _ => none) }

// Combines each address with the page that `page_for` gives, if any, unless it stays separate. A
// link that isn't to a page of the site counts as one to its `page_for`.
pub fn Listing.finish_with_aliases(
  take self,
  page_for: fn(Address) -> Address?,
  stays_separate: fn(Address) -> Bool,
) -> Site {
  var aliases = Map<Address, Address>()
  drafts = replace(edit @drafts, Map()).into_list()
  for (address, draft) in take drafts {
    if page_for(address) is some(page) and not stays_separate(address) {
      @combine(page, draft)
      aliases[address] = page
    } else {
      @combine(address, draft)
    }
  }

  @into_site(aliases, page_for)
}

fn Listing.into_site(
  take self,
  take aliases: Map<Address, Address>,
  page_for: fn(Address) -> Address?,
) -> Site {
  var pages = Map<Address, Page>()
  for address in @drafts.keys().sorted() {
    pages[address] = Page { title: "", text: "", links: [], visits: 0 }
  }

  host = @host
  for (address, draft) in take @drafts.into_list() {
    var links = draft.links.filter_map(link => {
      target = try address.resolve(link)
      if target.host is not none and target.host != host { return none }
      position =
        pages.position(target.address) else try pages.position(try page_for(target.address))
      if pages.key_at(position) != address { position } else { none }
    })

    links.sort()
    links.dedup()
    pages[address] = Page { title: draft.title, text: draft.text, links, visits: draft.visits }
  }

  Site { host, pages, needless_escapes: @needless_escapes, aliases }
}
