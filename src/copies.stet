// Looks up the new pages that are the same as an old one, templates aside. A search by rare words
// can miss these on a large site, where no word may be rare.
import parallel
import ./addresses { Address }
import ./bare_files
import ./listings { Page, Site }
import ./names { Names }
import ./words

// The words that belong to either site's template, in each part of a page.
pub data Templates { title: Set<Text>, last_name: Set<Text>, text: Set<Text> }

// Holds the positions of the new pages, without bare files. See bare_files.stet for why.
pub type Catalog { templates: Templates, groups: Map<Names, Group> }

// The pages with the same names. `by_text` has none for a text that several of them have.
data Group { pages: List<Int> = [], by_text: Map<Text, Int?> = Map() }

pub fn Catalog.new(new_site: Site, take templates: Templates) -> Catalog {
  pages = new_site.pages
  keys = parallel.filled_by(pages.size, at => {
    page = pages.value_at(at)
    (templates.names_of(pages.key_at(at), page), own_words(page.text, templates.text))
  })

  var groups = Map<Names, Group>()
  for at, (key, text) in take keys {
    if bare_files.is_at(new_site, at) { continue }
    edit group = groups.get_or_insert(key, Group {})
    group.pages.push(at)
    group.by_text[text] = if group.by_text.has(text) { none } else { at }
  }

  Catalog { templates, groups }
}

// Returns the new pages that have an old page's title and last name.
pub fn Catalog.namesakes(self, address: Address, page: Page) -> [Int] {
  group = @groups.get(@templates.names_of(address, page)) else return []
  group.pages
}

// Returns the namesake that has its text too, if just one does and it has text of its own.
pub fn Catalog.only_copy(self, address: Address, page: Page) -> Int? {
  group = try @groups.get(@templates.names_of(address, page))
  text = own_words(page.text, @templates.text)
  if text.is_empty() { none } else { try group.by_text.get(text) }
}

fn Templates.names_of(self, address: Address, page: Page) -> Names {
  Names {
    title: own_words(page.title, @title),
    last_name: own_words(names.last_name_of(address), @last_name),
  }
}

// The order counts, since London to Paris isn't Paris to London.
fn own_words(text: Str, template: Set<Text>) -> Text {
  var found = words.split(text)
  found.retain(word => not template.has(word))
  found.join(" ")
}
