// What's saved, which is just the published rules. Connections only ever see what's on disk.
import server/saved_state
import server/store
import ./release { Release }

// A publish replaces the whole release, and every game reads all of it, so it's one value and not
// a table.
pub type State { pub release: Release = Release() }

pub State is store.Tables

pub const database = saved_state.Database<State>.new()

pub State is saved_state.Stored {
  fn rules(before: State, after: State, edit tx: saved_state.Tx) {
    tx.guard_rule("the version never goes back", after.release.version >= before.release.version)
  }
}
