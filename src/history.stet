// The versions that are kept, besides the one that's in force.
import bytes
import server/store
import ./release { Release, Version }
import ./rulebook { Rulebook }

// That counts the current version.
pub const max_versions = 100

// For the earlier versions together. The newest of them is kept whatever its size.
pub const max_packed_bytes = 32 << 20

pub type History {
  // Each is a packed Rulebook. Unpacked, one can take many times the memory.
  books: store.Table<Version, List<u8>> = store.Table(),
}

pub History is store.Tables

pub fn History.new() -> History { History {} }

pub fn History.book(self, version: Version) -> Rulebook? {
  @books.read(version, packed => {
    bytes.try_decode<Rulebook>(packed) else panic("a kept version can't be read")
  })
}

// Keeps the release that a publish has just replaced, and drops those that no longer fit.
pub fn History.retire(edit self, replaced: Release, max_bytes: Size = max_packed_bytes) {
  if replaced.version == 0 { return }
  @books.put(replaced.version, bytes.encode(replaced.book))

  var total = 0
  for version in @books.all().reversed().keys() {
    total += @books.read(version, packed => packed.size) else panic("its key was just listed")
    place = replaced.version - version + 2  // The current version comes first.
    if place > max_versions or (place > 2 and total > max_bytes) { @books.remove(version) }
  }
}
