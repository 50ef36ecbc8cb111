// The versions that are kept: how each was published, and the rules of those no longer in force.
import bytes
import server/store
import ./release { Release, Timing, Version }
import ./rulebook { Rulebook }
import ./words { Name }

// That counts the current version.
pub const max_versions = 100

// For the earlier versions together. The newest of them is kept whatever its size.
pub const max_packed_bytes = 32 << 20

pub data Publish {
  designer: Text,
  at: Moment,
  timing: Timing,
  touched: Set<Name>,
  restores: Version? = none,
}

pub type History {
  // A version has none if a broker that kept no history published it.
  publishes: store.Table<Version, Publish> = store.Table(),
  // Each is a packed Rulebook. Unpacked, one can take many times the memory.
  books: store.Table<Version, List<u8>> = store.Table(),
}

pub History is store.Tables

pub fn History.new() -> History { History {} }

// The versions whose rules are here, newest first.
pub fn History.earlier_versions(self) -> List<Version> { @books.all().reversed().keys() }

pub fn History.publish_of(self, version: Version) -> Publish? { @publishes.get(version) }

pub fn History.book(self, version: Version) -> Rulebook? {
  @books.read(version, packed => unpack(packed) else panic("a kept version can't be read"))
}

fn pack(book: Rulebook) -> List<u8> { bytes.encode(book) }

fn unpack(packed: [u8]) -> Rulebook? { bytes.try_decode<Rulebook>(packed) }

// That includes the order of its rules, and of each experiment's arms and buckets.
pub proof fn packing_loses_nothing(book: Rulebook) { claim bytes.is_copy(unpack(pack(book)), book) }

// Records a publish, keeps the release that it replaced, and drops the versions that no longer fit.
pub fn History.add(
  edit self,
  publish: Publish,
  replaced: Release,
  max_bytes: Size = max_packed_bytes,
) {
  // The latest two versions are always kept.
  claim @publishes.row(replaced.version + 1) is some(saved) and identical(saved, publish)
  claim replaced.version == 0 or @books.row(replaced.version) is not none

  // Any other version stays just as it was, or else goes altogether.
  claim every version: Version {
    if version < replaced.version {
      (@books.row(version) is none and @publishes.row(version) is none)
        or (identical(@books.row(version), (old @books).row(version))
          and identical(@publishes.row(version), (old @publishes).row(version)))
    }
  }

  claim identical(@publishes.row(replaced.version), (old @publishes).row(replaced.version))

  @publishes.put(replaced.version + 1, publish)
  if replaced.version == 0 { return }
  @books.put(replaced.version, pack(replaced.book))

  var total = 0
  for version in @earlier_versions() {
    total += @books.read(version, packed => packed.size) else panic("its key was just listed")
    place = replaced.version - version + 2  // The current version comes first.
    if place > max_versions or (place > 2 and total > max_bytes) {
      @books.remove(version)
      @publishes.remove(version)
    }
  }
}

// Whether the change that led here from `before` only added and dropped versions.
pub fn History.rewrites_nothing(self, before: History) -> Bool {
  @publishes.all_changes(before.publishes, (_, was, now) => was is none or now is none)
    and @books.all_changes(before.books, (_, was, now) => was is none or now is none)
}
