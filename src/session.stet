// What one connected game has been told, and what it should be told next.
import ./changes { Changes, is_difference }
import ./player { Player }
import ./release { Release, Version }
import ./words { Values }

pub type Session {
  pub readonly player: Player,
  pub readonly values: Values = Map(),  // what the game has been sent
}

pub fn Session.new(player: Player) -> Session { Session { player } }

pub fn Session.set_traits(edit self, traits: Values) { @player.traits = traits }

// Brings the session up to date, and returns what to send the game.
pub fn Session.sync(edit self, current: Release) -> Changes {
  claim is_difference(result, old @values, @values)

  due = current.book.values_for(@player)
  changed = changes.between(@values, due)
  @values = due
  changed
}
