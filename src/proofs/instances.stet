// Proves that a pattern stands for the same shape in every path that starts with that shape's
// folder.
part of folders

// The size of the folder at the start of the path that has these names.
spec fn folder_size(names: [Name], path: [u8]) -> Int? {
  claim if result is some(size) { 1 <= size <= path.size and path[size - 1] == '/' }

  last = names.last() else return if path.starts_with("/") { 1 } else { none }
  start = try folder_size(names[..names.size - 1], path)
  end = start + (try path[start..].find('/'))
  if last.fits(path[start..end]) { end + 1 } else { none }
}

proof fn same_folder(names: [Name], path: Text, other: Text) {
  claim if folder_size(names, path) is some(size) and other.bytes.starts_with(path.bytes[..size]) {
    folder_size(names, other) == size
  }

  if names.size > 0 { same_folder(names[..names.size - 1], path, other) }
}

// So `moves_on` sees each landing that the pairing takes in, whichever digits it has.
pub proof fn sees_landing(pairing: FolderPairing, path: Text, found: Fit, landing: Shape) {
  require found.is_by(pairing, path)
  claim if found.destination is some(destination)
      and prefixes.moves_all(found.reading.shape, destination, landing) {
    pairing.moves_on(:moved(landing))
  }

  same_folder(pairing.source.names, path, landing.folder)
}
