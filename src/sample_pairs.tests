// Pairs two small sites, for the tests of each part of matching, and has wording for their pages.
import ./listings { Entry }
import ./manual
import ./pairing
import ./samples { page, site }

pub const lapsang =
  "A black tea from Fujian that is dried over pinewood fires, and tastes of smoke."

pub const kettle = "Cast in iron at Morioka, this kettle keeps water hot for an hour."
pub const ann = "Ann founded the business in 1998 after ten years as a buyer in Calcutta."
pub const bo = "Bo blends every batch by hand, and runs our Saturday tastings."

// How much a listing says of a page.
pub type Detail = address_only | title | title_and_text

pub fn Detail.of(self, address: Str, title: Str, text: Str) -> Entry {
  page(
    address,
    if self is :address_only { "" } else { title },
    if self is :title_and_text { text } else { "" },
  )
}

// Returns a line for each old address. The new site also has two pages that nothing should match.
pub fn paired(old_pages: [Entry], new_pages: [Entry], pairings: Str = "") -> List<Text> {
  new_site = site(
    new_pages + [
      page("/privacy/", "Privacy", "We keep your name for as long as the law requires."),
      page("/jobs/", "Jobs", "There are no vacancies at the moment."),
    ]
  )

  old_site = site(old_pages)
  pairing.pair(old_site, new_site, manual.read(pairings, old_site.host, new_site))
    .map((address, verdict) => {
      if verdict.outcome() is :go(target) { return "{address.text()} {target.text()}" }
      if verdict is :doubted(_, :ambiguous) { return "{address.text()} ambiguous" }
      "{address.text()} {if verdict is :stays { "stays" } else { "-" }}"
    })
}
