// What a page is called, by its title and its address.
import unicode
import ./addresses { Address }
import ./listings { Page, Site }
import ./words

pub data Names { title: Text, last_name: Text }

pub fn Names.at(site: Site, position: Int) -> Names {
  Names {
    title: site.pages.value_at(position).title,
    last_name: last_name_of(site.pages.key_at(position)),
  }
}

pub fn name_of(address: Address, page: Page) -> Text {
  "{page.title} {readable(stem_of(address), address.params)}"
}

// The part of an address that tells it from the others in its folder.
pub fn last_name_of(address: Address) -> Text {
  readable(stem_of(address).cut_last('/').1 else "", address.params)
}

// The .2 of /v1.2 is part of its name.
fn stem_of(address: Address) -> Str {
  (stem, ending) = address.split_ending()
  is_part_of_name = ending != "/" and address.extension() is none
  (if is_part_of_name { address.path[..] } else { stem }).trim_suffix("/index")
}

fn readable(path: Str, params: [Text]) -> Text {
  written = "{path} {params.join(" ")}"
  written.percent_decode() else written  // An old site may not use UTF-8.
}

// Whether both titles or both last names have numbers, but not the same ones in the same order. The
// template's count too, since most of a site's files may be from one year.
pub fn Names.has_other_numbers(self, other: Names) -> Bool {
  numbers_differ(@title, other.title) or numbers_differ(@last_name, other.last_name)
}

fn numbers_differ(first: Str, second: Str) -> Bool {
  (own, other) = (numbers_in(first), numbers_in(second))
  not own.is_empty() and not other.is_empty() and own != other
}

// A name that's only numbers agrees only with the very same name.
pub fn can_agree(first: Str, second: Str) -> Bool {
  (own, other) = (words.split(first), words.split(second))
  own == other or not (own.all(word => is_number(word)) or other.all(word => is_number(word)))
}

fn is_number(word: Str) -> Bool { word.chars.all(c => unicode.is_digit(c)) }

// Returns each run of digits, without its leading zeros.
fn numbers_in(name: Str) -> List<Text> {
  // A name that isn't UTF-8 still has its escapes, whose digits are no numbers.
  text = name.bytes.percent_decode()?.utf8_lossy() else copy name
  var digits = ""
  for c in text.chars {
    digits.push_char(if unicode.is_digit(c) { c } else { ' ' })
  }

  digits.words().map(number => copy number[number.skip(0, "0")..])
}
