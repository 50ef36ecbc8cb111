// Proves what holds for a game during a level. The broker never runs this code.
import ./changes { Changes }
import ./draft { Draft }
import ./release { Release }
import ./session { Session }
import ./words { Name }

// What a game that's up to date is sent for a disruptive publish, and then for finishing its level.
pub fn disrupt(take current: Release, take game: Session, draft: Draft) -> (Changes, Session) {
  require game.level_began is some(began) and began <= current.version
  require draft.base == current.version

  // It gets nothing in the level, and afterward it has the new values.
  claim succeeds and every setting: Name { not result.0.has(setting) }
  claim succeeds and every setting: Name {
    result.1.values.get(setting) == draft.book.value_of((old game).player, setting)
  }

  _ = game.sync(current)
  current.publish(draft, :disruptive)
  pushed = game.sync(current)
  game.finish_level()
  _ = game.sync(current)
  (pushed, game)
}
