// What a prefix rule does.
import ./addresses { Address }

// The paths below a folder that have one ending, as in /blog/*.html. `*` stands for one or more
// names. The ending is always explicit, so a rule for pages leaves a folder's pictures alone.
pub data Shape { folder: Text, ending: Text } where folder.ends_with("/")

pub type Destination =
  | moved(Shape)  // Each page keeps the names that `*` stood for.
  | merged(Address)

pub type Prefixes = Map<Shape, Destination>

pub fn Shape.text(self) -> Text { "{addresses.path_text(@folder)}*{@ending}" }

pub fn Destination.text(self) -> Text {
  match self {
    :moved(shape) => shape.text()
    :merged(address) => address.text()
  }
}

// Whether every path of the other shape has this one too.
pub fn Shape.covers(self, other: Shape) -> Bool {
  @ending == other.ending and other.folder.starts_with(@folder)
}

// Whether `*` can stand for the rest of the path: one or more names, none of them empty.
pub spec fn Shape.fits(self, path: Text) -> Bool {
  opaque
  end = path.size - @ending.size
  path.starts_with(@folder)
    and @ending == addresses.ending_of(path)
    and @folder.size < end
    and every at in @folder.size - 1..end {
      if path[at] == '/' { at + 1 < end and path[at + 1] != '/' }
    }
}

// One way to see a path: as a shape, and the names that its `*` stands for.
pub data Reading { shape: Shape, names: Text }

pub spec fn Reading.spells(self, path: Text) -> Bool {
  path == @shape.folder + @names + @shape.ending and @shape.ending == addresses.ending_of(path)
}

// Returns every shape that the address has, from the deepest folder up.
pub fn readings(address: Address) -> List<Reading> {
  claim every reading in result { reading.spells(address.path) }
  claim result.all_distinct(reading => reading.shape)
  claim every shape: Shape {
    shape.fits(address.path) == any reading in result { reading.shape == shape }
  }

  (stem, ending) = address.split_ending()
  var found = List<Reading>()
  for at in reverse 0..stem.size {
    invariant every reading in found { reading.shape.folder.size > at }
    invariant every shape: Shape {
      if shape.fits(address.path) and shape.folder.size > at {
        any reading in found { reading.shape == shape }
      }
    }

    if stem[at] != '/' { continue }

    // A name can't be empty, or /blog//other.example could be sent to //other.example.
    if at + 1 == stem.size or stem[at + 1] == '/' { break }
    found.push(Reading { shape: Shape { folder: stem[..at + 1], ending }, names: stem[at + 1..] })
  }

  found
}

// Returns none if the path doesn't have this shape.
pub fn Shape.reading_of(self, path: Str) -> Reading? {
  claim (result is not none) == @fits(path)
  claim if result is some(reading) { reading.shape == self and reading.spells(path) }

  // This is only for speed, since most paths are in another folder.
  if not path.starts_with(@folder) { return none }
  readings(Address { path }).first_where(reading => reading.shape == self)
}

// A rule that moves pages into a subfolder of their own folder leaves that subfolder alone.
pub fn spared(source: Shape, destination: Destination) -> Shape? {
  if destination is :moved(target) and source.covers(target) { target } else { none }
}

// Whether a rule passes on every address of this shape with its names.
pub fn moves_all(source: Shape, destination: Destination, shape: Shape) -> Bool {
  is_spared = spared(source, destination) is some(left_alone) and left_alone.covers(shape)
  destination is :moved(_) and source.covers(shape) and not is_spared
}

// Whether no move takes in all of the addresses that another leads to. An address can then only be
// passed on to a move for a deeper folder, whose `*` stands for less, so it can't go in circles.
pub spec fn only_go_deeper(prefixes: Prefixes) -> Bool {
  every _, first in prefixes {
    every source, second in prefixes {
      if first is :moved(target) { not moves_all(source, second, target) }
    }
  }
}

// Where the rule for `reading.shape` sends the address. Returns none if it passes the address by.
pub fn Destination.apply(self, address: Address, reading: Reading) -> Address? {
  if spared(reading.shape, self) is some(shape) and address.path.starts_with(shape.folder) {
    return none
  }

  match self {
    :merged(target) => target.with_query_of(address)
    :moved(target) => {
      moved = Address {
        path: "{target.folder}{reading.names}{target.ending}",
        params: address.params,
      }

      // Without its .html, v1.2.html would have an ending that the rule doesn't show.
      if moved.split_ending().1 == target.ending { moved } else { none }
    }
  }
}

// The rule that applies to a path, and where it sends a visitor who has no query.
pub data Redirect { reading: Reading, destination: Destination, target: Address }

// The rule for the deepest folder decides.
pub fn redirect_for(prefixes: Prefixes, path: Str) -> Redirect? {
  claim if result is some(found) { found.is_for(prefixes, path) }

  address = Address { path }
  for reading in readings(address) {
    destination = prefixes.get(reading.shape) else continue
    target = destination.apply(address, reading) else continue
    return Redirect { reading, destination, target }
  }

  none
}

pub spec fn Redirect.is_for(self, prefixes: Prefixes, path: Text) -> Bool {
  prefixes.get(@reading.shape) == @destination and @leads_from(path)
}

pub spec fn Redirect.leads_from(self, path: Text) -> Bool {
  source = @reading.shape
  @reading.spells(path) and match @destination {
    :merged(target) => @target == target
    :moved(target) => {
      Reading { shape: target, names: @reading.names }.spells(@target.path)
        and not (source.covers(target) and path.starts_with(target.folder))
    }
  }
}

pub fn follow(prefixes: Prefixes, address: Address) -> Address? {
  (try redirect_for(prefixes, address.path)).target.with_query_of(address)
}
