// Addresses within a site. Each is kept in one spelling, so that `==` says whether two of them name
// the same page.
import url

// `path` begins with a slash, and `params` is the query, split at each `&`. Both are ASCII.
pub data Address { path: Text, params: List<Text> = [] }

pub Address is Ordered

// An address as it was found in a file. `host` is none if the text didn't name one.
pub data Location { host: Text? = none, address: Address }

// What happens to a visitor who asks for an address. `gone` is the answer 410 Gone.
pub type Outcome = stay | gone | go(Address)

// What would happen with `-` in place of `gone`.
pub fn Outcome.without_gone(self) -> Outcome {
  if self is :gone { :stay } else { self }
}

// The two parts of an address differ in which characters have a meaning of their own. A delimiter
// is never the same as its escape: `a%2Fb` is one name, and `a/b` is two.
pub table Part | delimiters: Str | punctuation: Str {
  path         | "/"             | "!&'()+,:;=@"
  query        | "&+;="          | "!'(),/:?@"
}

pub fn Address.text(self) -> Text {
  path = path_text(@path)
  if @params.is_empty() { path } else { "{path}?{@params.join("&")}" }
}

// Writes a path, or the start of one, for a browser to follow. Without the dot, it would take the
// first name of //a/b for a host.
pub fn path_text(path: Str) -> Text {
  if path.starts_with("//") { "/.{path}" } else { path }
}

// Carries a visitor's query, such as a campaign's tags, to this address unless it has its own.
pub fn Address.with_query_of(self, visited: Address) -> Address {
  if @params.is_empty() { Address { path: @path, params: visited.params } } else { self }
}

// A path's ending is a slash, an extension such as `.html`, or nothing.
pub spec fn ending_of(path: [u8]) -> [u8] {
  opaque
  if path.ends_with("/") { return "/" }
  at = path.find_last_where(byte => byte is '/' | '.') else return []
  if path[at] == '.' { path[at..] } else { [] }
}

// Splits the path before its ending.
pub fn Address.split_ending(self) -> (Str, Str) {
  claim result.0 + result.1 == @path and result.1 == ending_of(@path)

  if @path.strip_suffix("/") is some(stem) { return (stem, "/") }

  name = @path.cut_last('/').1 else @path
  at = @path.size - name.size + (name.find_last('.') else name.size)
  (@path[..at], @path[at..])
}

// An ending of letters and digits, in lower case and without its dot. That of /v1.2 has no letter,
// and is only part of a name.
pub fn Address.extension(self) -> Text? {
  claim if @path.ends_with("/") { result is none }

  name = try @split_ending().1.strip_prefix(".")
  is_extension = name.bytes.any(byte => byte.is_letter())
    and name.bytes.all(byte => byte.is_letter() or byte.is_digit())
  if is_extension { name.lower_ascii() } else { none }
}

// Tells a picture, a PDF or the like from a page. Files have too many extensions to list.
pub fn Address.is_file(self) -> Bool {
  @extension() is some(name) and not page_extensions.has(name)
}

const page_extensions: List<Text> = [
  "html", "htm", "shtml", "shtm", "xhtml", "phtml", "php", "php3", "php4", "php5", "asp", "aspx",
  "jsp", "jspx", "jsf", "cfm", "cfml", "cgi", "pl", "do", "action",
]

// Reads a whole http or https address, or a path that begins with one slash. After two, the first
// name could be meant as a host or as a folder.
pub fn read(text: Str) -> Location? {
  escaped = escape_for_parser(text)
  parts = try Url.raw_parts(escaped)
  is_path = parts.host is none and parts.path.starts_with("/")
  if parts.scheme is none and not is_path { return none }
  Address { path: "/" }.resolve(text)
}

// Stands for a name made of digits, in a folder pairing.
pub const any_number = `{n}`

// Returns the path of an address as `read` does, but with each plain `*` and `{n}` left as it is.
// No other path has those characters, since they're always escaped.
pub fn path_with_wildcards(text: Str) -> Text? {
  escaped = escape_for_parser(text)
  pieces = (try Url.raw_parts(escaped)).path.split('*')
    .map(piece => piece.split_text(any_number).map(part => respell(part, :path)).join(any_number))
  url.remove_dot_segments(pieces.join("*"))
}

// Works out where a link on this page leads. Returns none if it isn't to a web page.
pub fn Address.resolve(self, link: Str) -> Location? {
  escaped = escape_for_parser(link)
  parts = try Url.raw_parts(escaped)
  if parts.scheme is some(scheme) and scheme.lower_ascii() is not "http" | "https" { return none }

  if parts.host is none and parts.path.is_empty() and parts.query is none {
    return Location { address: self }
  }

  path = if parts.path.starts_with("/") {
    copy parts.path
  } else if parts.host is not none {
    "/"
  } else if parts.path.is_empty() {
    @path
  } else {
    "{@path.cut_last('/').0}/{parts.path}"
  }

  query = respell(parts.query else "", :query)
  Location {
    host: parts.host.map(host => copy host.lower_ascii().trim_prefix("www.")),
    address: Address {
      path: url.remove_dot_segments(respell(path, :path)),
      params: if query.is_empty() { [] } else { query.split('&').map(param => copy param) },
    },
  }
}

// The parser refuses spaces and backslashes, but only a backslash in a path is ambiguous.
fn escape_for_parser(text: Str) -> Text {
  escaped = text.trim().replace(" ", "%20")
  (path, some(query)) = escaped.cut('?') else return escaped
  "{path}?{query.replace("\\", "%5C")}"
}

// Writes letters, digits and the part's punctuation plainly, and all else as an upper-case escape.
fn respell(text: Str, part: Part) -> Text {
  var spelled = "", at = 0
  while at < text.size {
    escaped = escape_at(text, at)
    byte = escaped else text.bytes[at]
    is_plain = if part.delimiters.bytes.has(byte) {
      escaped is none
    } else {
      needs_no_escape(byte) or byte == '~' or part.punctuation.bytes.has(byte)
    }

    if is_plain { spelled.push_char(Char(byte)) } else { spelled.add(escape(byte)) }
    at += if escaped is none { 1 } else { 3 }
  }

  spelled
}

// The byte that an escape such as `%2f` stands for, if one begins at this position.
pub fn escape_at(text: [u8], at: Int) -> u8? {
  ['%', high, low] = try text.slice(at, at + 3) else return none
  u8((try high.to_digit(16)) * 16 + (try low.to_digit(16)))
}

pub fn escape(byte: u8) -> Text { "%{Int(byte).hex(2).upper_ascii()}" }

// A browser never escapes these itself, though it keeps an escape that a link already has.
pub fn needs_no_escape(byte: u8) -> Bool {
  byte.is_letter() or byte.is_digit() or byte is '-' | '.' | '_'
}

// The characters that the text escapes without need, as some old sites write %2D for a hyphen.
pub fn needless_escapes(text: Str) -> Set<u8> {
  var found = Set<u8>()
  for at in 0..text.size {
    if escape_at(text, at) is some(byte) and needs_no_escape(byte) { found.add(byte) }
  }

  found
}
