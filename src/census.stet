// Says which of a listing's rows show what's usual on its site, so that pictures and spam can't
// make a footer or a menu look rare. Pages are named by their positions in their sites.
import ./addresses { Address }
import ./bare_files
import ./listings { Page, Site }

// What the listing gives of a row, from the most to the least.
type Kind =
  | worded     // It has text, or is a page with a title.
  | bare_page  // It has neither.
  | bare_file

// A row is only counted in its own tier and those after it. So a picture says nothing about the
// words of a page with text, but does about the names of other pictures.
pub type Tier = primary | secondary | tertiary

pub type Census {
  pub readonly site: read Site,
  pub readonly tiers: List<Tier>,
  marks: List<Bool>,  // Whether each row is paired with `gone` or `-`.
}

// How many rows have something, such as a word. Marked rows aren't in `count`.
pub data Spread { count: Int = 0, marked_count: Int = 0 }

pub fn Census.new(site: Site, is_marked: fn(Address) -> Bool) -> Census {
  marks = site.pages.map((address, _) => is_marked(address))
  kinds = site.pages.map((address, page) => kind_of(address, page))
  fullest = Kind.all.first_where(kind => has_unmarked(kind, kinds, marks))
  Census { site, tiers: kinds.map(kind => tier_of(kind, fullest == kind)), marks }
}

// The fullest kind of unmarked row is always primary, since a listing of bare addresses has nothing
// better to go by.
table tier_of(kind: Kind, is_fullest: Bool) -> Tier {
  :worded    | _     => :primary
  _          | true  => :primary
  :bare_page | false => :secondary
  :bare_file | false => :tertiary
}

fn kind_of(address: Address, page: Page) -> Kind {
  if bare_files.is_bare_file(address, page) { return :bare_file }
  if page.title.is_blank() and page.text.is_blank() { :bare_page } else { :worded }
}

fn has_unmarked(kind: Kind, kinds: [Kind], marks: [Bool]) -> Bool {
  for page, own in kinds {
    if own == kind and not marks[page] { return true }
  }

  false
}

pub fn Census.is_counted(self, page: Int, among: Tier) -> Bool {
  Int(@tiers[page]) <= Int(among) and not @marks[page]
}

pub fn Census.size(self, among: Tier) -> Int {
  var count = 0
  for page in 0..@tiers.size {
    if @is_counted(page, among) { count += 1 }
  }

  count
}

// Returns the spread of each thing, given the numbers of those that each row has.
pub fn Census.spreads(
  self,
  among: Tier,
  thing_count: Size,
  things_of: fn(Int) -> List<Int>,
) -> List<Spread> {
  var spreads = List.filled(thing_count, Spread {})
  for page, tier in @tiers {
    if Int(tier) > Int(among) { continue }
    for thing in things_of(page) {
      if @marks[page] { spreads[thing].marked_count += 1 } else { spreads[thing].count += 1 }
    }
  }

  spreads
}

// Whether something is part of a site's header, menu or footer. Marked rows help to make up the
// three, or a small site would lose its template as its removed pages were marked.
pub fn Spread.is_template(self, page_count: Int) -> Bool {
  @count > 0 and @count + @marked_count >= 3 and @count * 5 >= page_count * 4
}
