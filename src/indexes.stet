// Compares an old page with a new one by each of their parts. Pages are named by their positions in
// their sites.
import ./addresses { Address }
import ./census { Census }
import ./copies { Templates }
import ./guesses { Evidence, name_points, points, wording_points }
import ./listings { Page, Site }
import ./names { Names, can_agree, last_name_of, name_of }
import ./wording

pub type Indexes {
  pub readonly old_site: read Site,
  pub readonly new_site: read Site,
  pub readonly bodies: wording.Index,
  pub readonly names: wording.Index,
  titles: wording.Index,
  last_names: wording.Index,
}

pub fn Indexes.new(old_rows: Census, new_rows: Census) -> Indexes {
  Indexes {
    old_site: old_rows.site,
    new_site: new_rows.site,
    bodies: wording.Index(old_rows, new_rows, body_of),
    names: wording.Index(old_rows, new_rows, name_of),
    titles: wording.Index(old_rows, new_rows, (_, page) => page.title),
    last_names: wording.Index(old_rows, new_rows, (address, _) => last_name_of(address)),
  }
}

// A file such as a PDF is often listed without its text, and then its name is all that it has.
fn body_of(address: Address, page: Page) -> Text {
  if page.text.is_blank() { name_of(address, page) } else { "{page.title} {page.text}" }
}

pub fn Indexes.templates(self) -> Templates {
  Templates { title: @titles.template, last_name: @last_names.template, text: @bodies.template }
}

// Returns the points for wording and for names.
pub fn Indexes.evidence(self, old_page: Int, new_page: Int) -> Evidence {
  Evidence {
    wording: points(@bodies.similarity(old_page, new_page), wording_points),
    name: points(@names.similarity(old_page, new_page), name_points),
  }
}

// Whether an old page says more than its title does.
pub fn Indexes.has_wording(self, old_page: Int) -> Bool {
  not @old_site.pages.value_at(old_page).text.is_blank()
    and @bodies.word_count(old_page) > @titles.word_count(old_page)
}

// Siblings such as report-2019.pdf and report-2024.pdf share most of their names, so a page without
// wording has to share a whole title or last name, and its numbers.
pub fn Indexes.is_misnamed(self, old_page: Int, new_page: Int) -> Bool {
  if @has_wording(old_page) { return false }

  (own, other) = (Names.at(@old_site, old_page), Names.at(@new_site, new_page))
  if own.has_other_numbers(other) { return true }

  not ((@titles.is_nested(old_page, new_page) and can_agree(own.title, other.title))
    or (@last_names.is_nested(old_page, new_page) and can_agree(own.last_name, other.last_name)))
}
