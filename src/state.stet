// What's saved, which is just the published rules. Connections only ever see what's on disk.
import server/saved_state
import server/store
import ./draft { Draft }
import ./release { Release, Timing, Version }

const only_row = "current"

// A publish replaces the whole release, and every game reads all of it, so it's one shared row. It
// mustn't be a plain field, because then each game's `database.watch` would keep a copy.
pub type State { releases: store.Table<Text, Frozen<Release>> = store.Table(max_rows: 1) }

pub State is store.Tables

pub const database = saved_state.Database<State>.new()

pub State is saved_state.Stored {
  fn rules(before: State, after: State, edit tx: saved_state.Tx) {
    tx.guard_rule(
      "the version never goes back",
      after.release().version >= before.release().version,
    )

    // A draft names the rules that it was made from by their version.
    tx.guard_rule(
      "the rules change only with the version",
      after.release().version != before.release().version or after.release() == before.release(),
    )
  }
}

// Until the first publish, that's the empty version 0.
pub fn State.release(self) -> Frozen<Release> { @releases.get(only_row) else Frozen.of(Release()) }

pub fn State.publish(edit self, draft: Draft, timing: Timing) -> Version {
  var next = @release().into_owned()
  next.publish(draft, timing)
  version = next.version
  @releases.put(only_row, Frozen.of(next))
  version
}

pub fn current_release() -> Frozen<Release> { database.state().release() }
