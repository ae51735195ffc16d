// A bare file is one that's listed without text, such as a picture. It's often named after a page,
// and then fits that page better than the page's successor does. So only an old file may go to one.
//
// Keeping a page from bare files takes three steps, since each guards against something else:
// - The searches in wording.stet leave them out. A search has a budget and only a few places, so
//   pictures that were dropped afterward would already have crowded out the successor.
// - The catalog in copies.stet leaves them out. A page's namesakes are only tried if they're few,
//   and its pictures could make them too many.
// - The guess in shortlists.stet asks `may_follow`. A page's neighbors bring in candidates that
//   neither of those saw, and its pictures are among them. The proof relies on this step alone.
import ./addresses { Address }
import ./listings { Page, Site }

pub fn is_bare_file(address: Address, page: Page) -> Bool {
  page.text.is_blank() and address.is_file()
}

pub fn is_at(site: Site, position: Int) -> Bool {
  is_bare_file(site.pages.key_at(position), site.pages.value_at(position))
}

// Whether a guess may send the address there.
pub fn may_follow(address: Address, target: Address, new_site: Site) -> Bool {
  new_site.pages.get(target) is some(page) and (not is_bare_file(target, page) or address.is_file())
}
