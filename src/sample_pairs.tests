// Pairs two small sites, for the tests of each part of matching, and has wording for their pages.
import ./listings { Entry }
import ./pairing
import ./samples { inputs, page }

pub const lapsang =
  "A black tea from Fujian that is dried over pinewood fires, and tastes of smoke."

pub const kettle = "Cast in iron at Morioka, this kettle keeps water hot for an hour."
pub const ann = "Ann founded the business in 1998 after ten years as a buyer in Calcutta."
pub const bo = "Bo blends every batch by hand, and runs our Saturday tastings."

// How much a listing says of a page.
pub type Detail = address_only | title | title_and_text

pub fn Detail.of(self, address: Str, title: Str, text: Str) -> Entry {
  page(
    address,
    if self is :address_only { "" } else { title },
    if self is :title_and_text { text } else { "" },
  )
}

// Returns a line for each old address. The new site also has two pages that nothing should match.
pub fn paired(old_pages: [Entry], new_pages: [Entry], manual_lines: Str = "") -> List<Text> {
  others = [
    page("/privacy/", "Privacy", "We keep your name for as long as the law requires."),
    page("/jobs/", "Jobs", "There are no vacancies at the moment."),
  ]

  (old_site, new_site, pairings) = inputs(old_pages, new_pages + others, manual_lines)
  pairing.pair(old_site, new_site, pairings).map((address, verdict) => {
    if verdict.outcome() is :go(target) { return "{address.text()} {target.text()}" }
    if verdict is :doubted(_, :ambiguous) { return "{address.text()} ambiguous" }
    "{address.text()} {if verdict is :stays { "stays" } else { "-" }}"
  })
}
