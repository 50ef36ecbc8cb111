// What's saved, which is the published rules and their history. Connections only ever see what's on
// disk.
import server/saved_state
import server/store
import ./draft { Draft }
import ./history { History, Publish }
import ./refusal { Refusal }
import ./release { Release, Timing, Version }
import ./rulebook { Rulebook }
import ./touched { touched_settings }

const only_row = "current"

pub type State {
  // A publish replaces the whole release, and every game reads all of it, so it's one shared row.
  // It mustn't be a plain field, because then each game's `database.watch` would keep a copy.
  releases: store.Table<Text, Frozen<Release>> = store.Table(max_rows: 1),
  history: History = History(),
}

pub State is store.Tables

pub fn State.new() -> State { State {} }

pub const database = saved_state.Database<State>.new()

// A publish writes the new rules and those that they replace, so it needs twice the usual limit.
pub const options = saved_state.Options { max_change_bytes: 128 << 20 }

pub State is saved_state.Stored {
  fn rules(before: State, after: State, edit tx: saved_state.Tx) {
    tx.guard_rule(
      "the version never goes back",
      after.release().version >= before.release().version,
    )

    // A draft names the rules that it was made from by their version.
    tx.guard_rule(
      "the rules change only with the version",
      after.release().version != before.release().version or after.release() == before.release(),
    )

    tx.guard_rule(
      "every publish is in the history",
      after.release().version == before.release().version
        or after.history.publish_of(after.release().version) is not none,
    )

    tx.guard_rule("a kept version never changes", after.history.rewrites_nothing(before.history))
  }
}

// Until the first publish, that's the empty version 0.
pub fn State.release(self) -> Frozen<Release> { @releases.get(only_row) else Frozen.of(Release()) }

// The versions that are kept, newest first, and how each was published if that's known.
pub fn State.versions(self) -> List<(Version, Publish?)> {
  current = @release().version
  if current == 0 { return [] }
  var versions = @history.earlier_versions()
  versions.insert(0, current)
  versions.map(version => (version, @history.publish_of(version)))
}

// The rules of a version that's kept.
pub fn State.book(self, version: Version) -> Rulebook {
  current = @release()
  if version == current.version and version > 0 { return current.book }
  @history.book(version) else fail Refusal.not_kept
}

pub fn State.restore(self, version: Version) -> Draft {
  Draft.restore(@release(), version, @book(version))
}

pub fn State.publish(
  edit self,
  draft: Draft,
  chosen: Timing?,
  designer: Str,
  at: Moment,
) -> Version {
  replaced = @release()
  timing = replaced.timing_for(draft, chosen)
  var next = @release().into_owned()
  next.publish(draft, timing)
  version = next.version
  touched = touched_settings(replaced.book, next.book)
  @history.add(Publish { designer, at, timing, touched, restores: draft.restores }, replaced)
  @releases.put(only_row, Frozen.of(next))
  version
}

pub fn current_release() -> Frozen<Release> { database.state().release() }
