// What a folder pairing does. It's a prefix rule that the user wrote, whose folder may have `{n}`.
part proofs/instances

import ./addresses { Address, Outcome, any_number }
import ./prefixes { Destination, Reading, Shape }

pub type Name = exact(Text) | number

// A folder pairing's OLD, as in /{n}/drafts/*.html. `names` are those of the folder. It stands for
// each shape that has digits in place of `{n}`.
pub data Pattern { names: List<Name>, ending: Text }

// A folder pairing's NEW, which is `-`, `gone` or where its pages go.
pub type Action = stay | gone | redirect(Destination)

pub data FolderPairing { source: Pattern, action: Action }

pub fn FolderPairing.destination(self) -> Destination? {
  if @action is :redirect(destination) { destination } else { none }
}

// Returns none unless the text is an address whose one `*` is the whole last name before the
// ending, with no query, and with `{n}` only as whole names of the folder.
pub fn read_pattern(text: Str) -> Pattern? {
  if not (try addresses.read(text)).address.params.is_empty() { return none }

  written = Address { path: try addresses.path_with_wildcards(text) }
  (stem, ending) = written.split_ending()
  names = (try stem.strip_suffix("/*")).split('/')
    .map(name => if name == any_number { Name.number } else { Name.exact(name) })

  // These count in the whole text, since a host, a fragment or `..` could hide one from the path.
  if text.count("*") != 1 { return none }
  if text.count(any_number) != names.count(name => name is :number) { return none }
  Pattern { names: copy names[1..], ending }
}

pub fn Pattern.text(self) -> Text { @as_written().text() }

// Returns none if the pattern has `{n}`, and so stands for many shapes.
pub fn Pattern.only_shape(self) -> Shape? {
  if @names.has(:number) { none } else { @as_written() }
}

fn Pattern.as_written(self) -> Shape {
  var folder = "/"
  for name in @names {
    folder += "{if name is :exact(text) { text[..] } else { any_number }}/"
  }

  Shape { folder, ending: @ending }
}

// Of the shapes that the pattern stands for, the one whose folder the path starts with.
fn Pattern.shape_at(self, path: Str) -> Shape? {
  claim result?.folder.size == folder_size(@names, path)
  claim if result is some(shape) { path.starts_with(shape.folder) and shape.ending == @ending }

  if not path.starts_with("/") { return none }

  var start = 1
  for at, name in @names {
    invariant folder_size(@names[..at], path) == start

    end = start + (try path.bytes[start..].find('/'))
    if not name.fits(path.bytes[start..end]) { return none }
    start = end + 1
  }

  Shape { folder: path[..start], ending: @ending }
}

fn Name.fits(self, name: [u8]) -> Bool {
  match self {
    :exact(text) => name == text.bytes
    :number => not name.is_empty() and name.all(byte => byte.is_digit())
  }
}

// The subfolder that the pairing moves pages into, and so leaves alone.
pub fn FolderPairing.spared(self) -> Shape? {
  :redirect(:moved(target)) = @action else return none
  prefixes.spared(try @source.shape_at(target.folder), :moved(target))
}

// The deepest folder comes first, and then OLD's ASCII order decides.
pub fn FolderPairing.rank(self) -> (Int, Text) { (-@source.names.size, @source.text()) }

// A pairing that applies to a path, and what it does to a visitor who has no query.
pub data Fit { reading: Reading, destination: Destination?, outcome: Outcome }

// Returns none if the pairing passes the path by.
pub fn FolderPairing.fit(self, path: Str) -> Fit? {
  claim if result is some(found) { found.is_by(self, path) }

  reading = try (try @source.shape_at(path)).reading_of(path)
  outcome: Outcome = match @action {
    :stay => :stay
    :gone => :gone
    :redirect(destination) => :go(try destination.apply(Address { path }, reading))
  }

  Fit { reading, destination: @destination(), outcome }
}

pub spec fn Fit.is_by(self, pairing: FolderPairing, path: Text) -> Bool {
  @destination == pairing.destination()
    and pairing.source.shape_at(path) == @reading.shape
    and match (pairing.action, @outcome) {
      (:redirect(destination), :go(target)) =>
        prefixes.Redirect { reading: @reading, destination, target }.leads_from(path)
      (:stay, :stay) | (:gone, :gone) => true
      else => false
    }
}

pub fn first_fit(pairings: [FolderPairing], path: Str) -> Fit? {
  claim if result is none {
    every pairing in pairings { pairing.fit(path) is none }
  }

  claim if result is some(found) {
    any at, pairing in pairings {
      pairing.fit(path) == found and every earlier in pairings[..at] { earlier.fit(path) is none }
    }
  }

  for pairing in pairings {
    if pairing.fit(path) is some(found) { return found }
  }

  none
}

// A pairing that keeps names carries the visitor's query along, and one to a single page drops it.
pub fn Fit.outcome_for(self, visited: Address) -> Outcome {
  if @destination is some(:moved(_)) and @outcome is :go(target) {
    :go(target.with_query_of(visited))
  } else {
    @outcome
  }
}

// Whether the pairing keeps names, and takes in all that another rule which does so leads to. Those
// two could make a loop.
pub fn FolderPairing.moves_on(self, landing: Destination?) -> Bool {
  (:redirect(destination), some(:moved(target))) = (@action, landing) else return false
  @source.shape_at(target.folder) is some(source)
    and prefixes.moves_all(source, destination, target)
}

// Whether an address can only be passed on to a pairing for a deeper folder, as with `Prefixes`.
pub spec fn only_go_deeper(pairings: [FolderPairing]) -> Bool {
  every first in pairings {
    every second in pairings { not second.moves_on(first.destination()) }
  }
}

// Whether a rule that the program found can't make a loop with the pairing.
pub fn FolderPairing.allows(self, source: Shape, destination: Destination) -> Bool {
  if @moves_on(destination) { return false }
  not (@action is :redirect(:moved(target)) and prefixes.moves_all(source, destination, target))
}
