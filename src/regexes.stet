// Writes the regular expression that picks out a rule's requests. It's matched against the path and
// query as the visitor sent them, so a server's own rewriting, such as from / to /index.html, can't
// set a rule off.
import ./addresses { Address, Part }
import ./folders { FolderPairing }
import ./prefixes { Destination, Shape }

const any_query = `(?:\?\S*)?`
const name = `[^/?\s\x5c]+`  // Browsers read a backslash, \x5c, as a slash.
const undotted = `[^./?\s\x5c]`
const percent_sign = `%(?:25|(?![0-9A-Fa-f]{2}))`  // It's sent bare if it begins no escape.

// To accept every needless escape would make a regex unreadable, so it only accepts these.
pub data Writer { needless_escapes: Set<u8> }

pub fn Writer.for_page(self, source: Address) -> Text {
  path = @literal(source.path, :path)
  if source.params.is_empty() { return path + any_query }
  path + `\?` + @literal(source.params.join("&"), :query) + `(?:&\S*)?`
}

pub fn Writer.for_prefix(self, source: Shape, destination: Destination) -> Text {
  @outside(prefixes.spared(source, destination))
    + @literal(source.folder, :path)
    + @after_folder(source.ending, destination)
}

pub fn Writer.for_pairing(self, pairing: FolderPairing) -> Text {
  var regex = @outside(pairing.spared()) + "/"
  for part in pairing.source.names {
    regex += match part {
      :exact(text) => "{@literal(text, :path)}/"
      :number => "{@digit()}+/"
    }
  }

  regex + @after_folder(pairing.source.ending, pairing.destination())
}

fn Writer.outside(self, spared: Shape?) -> Text {
  spared.map(shape => "(?!{@literal(shape.folder, :path)})") else ""
}

// The first group is what `*` stands for.
fn Writer.after_folder(self, ending: Str, destination: Destination?) -> Text {
  is_bare = ending.is_empty() or (destination is some(:moved(target)) and target.ending.is_empty())
  names = "((?:{name}/)*{if is_bare { @name_without_dot() } else { name }})"
  "{names}{@literal(ending, :path)}{any_query}"
}

fn Writer.digit(self) -> Text {
  escaped = @needless_escapes.keys().filter(byte => byte.is_digit()).sorted()
  if escaped.is_empty() { return "[0-9]" }
  "(?:[0-9]|{escaped.map(byte => addresses.escape(byte)).join("|")})"
}

fn Writer.name_without_dot(self) -> Text {
  if @needless_escapes.has('.') { "(?:(?!%2[Ee]){undotted})+" } else { "{undotted}+" }
}

// Matches each way that a browser may spell this part of an address.
fn Writer.literal(self, text: Str, part: Part) -> Text {
  var regex = "", at = 0
  while at < text.size {
    escaped = addresses.escape_at(text, at)
    byte = escaped else text.bytes[at]
    regex += if escaped is none { @plain(byte, part) } else { escape(byte, part) }
    at += if escaped is none { 1 } else { 3 }
  }

  regex
}

fn Writer.plain(self, byte: u8, part: Part) -> Text {
  // A letter's case counts, though its escape's doesn't.
  if @needless_escapes.has(byte) { return "(?:{quote(byte)}|(?i:{addresses.escape(byte)}))" }

  has_one_spelling = addresses.needs_no_escape(byte) or part.delimiters.has(byte)
  if has_one_spelling { quote(byte) } else { either_way(byte) }
}

fn escape(byte: u8, part: Part) -> Text {
  if byte == '%' { return percent_sign }

  may_be_plain = byte is '!'..='~' and byte is not '#' | '?' and not part.delimiters.has(byte)
  if may_be_plain { either_way(byte) } else { "(?i:{addresses.escape(byte)})" }
}

fn either_way(byte: u8) -> Text { "(?i:{quote(byte)}|{addresses.escape(byte)})" }

fn quote(byte: u8) -> Text {
  match byte {
    '"' | '\'' | '\\' => "\\x{Int(byte).hex(2)}"  // These mean something to a configuration file.
    '$' | '(' | ')' | '*' | '+' | '.' | '?' | '[' | ']' | '^' | '{' | '|' | '}' => "\\{Char(byte)}"
    else => "{Char(byte)}"
  }
}
