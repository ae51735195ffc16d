// What a page is called, by its title and its address.
import ./addresses { Address }
import ./listings { Page }

pub fn name_of(address: Address, page: Page) -> Text {
  "{page.title} {readable(stem_of(address), address.params)}"
}

// The part of an address that tells it from the others in its folder.
pub fn last_name_of(address: Address) -> Text {
  readable(stem_of(address).cut_last('/').1 else "", address.params)
}

fn stem_of(address: Address) -> Str { address.split_ending().0.trim_suffix("/index") }

fn readable(path: Str, params: [Text]) -> Text {
  written = "{path} {params.join(" ")}"
  written.percent_decode() else written  // An old site may not use UTF-8.
}
