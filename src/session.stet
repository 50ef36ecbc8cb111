// What one connected game has been told, and what it should be told next.
import ./changes { Changes, is_difference }
import ./player { Player }
import ./refusal { Refusal }
import ./release { Release, Version }
import ./words { Name, Values }

pub type Session {
  pub readonly player: Player,
  pub readonly values: Values = Map(),        // what the game has been sent
  pub readonly level_began: Version? = none,  // none between levels
}

pub fn Session.new(player: Player) -> Session { Session { player } }

// Carries on a level that began on an earlier connection. The game says what it has, so the broker
// needn't remember players who have gone, and a restart loses nothing.
pub fn Session.resume(player: Player, values: Values, began: Version, current: Release) -> Session {
  claim succeeds == (began <= current.version)
  claim if succeeds {
    identical(result.player, player)
      and result.level_began == began
      and identical(result.values, values)
  }

  if began > current.version { fail Refusal.unknown_version }
  Session { player, values, level_began: began }
}

pub fn Session.set_traits(edit self, traits: Values) {
  claim @player.number == old @player.number and identical(@player.traits, traits)
  claim @level_began == old @level_began and identical(@values, old @values)

  @player.traits = traits
}

pub fn Session.start_level(edit self, current: Release) {
  // A level starts with nothing held back, and a second start can't release what is.
  claim succeeds == (old @level_began is none)
  claim if succeeds {
    every name: Name { not @is_holding(name, current) }
  }

  claim @level_began == (old @level_began else current.version)

  if @level_began is not none { fail Refusal.in_level }
  @level_began = current.version
}

pub fn Session.finish_level(edit self) {
  claim @level_began is none

  @level_began = none
}

spec fn Session.is_holding(self, name: Name, current: Release) -> Bool {
  @level_began is some(began) and current.holds(name, began)
}

// Brings the session up to date, and returns what to send the game.
pub fn Session.sync(edit self, current: Release) -> Changes {
  claim is_difference(result, old @values, @values)
  claim @level_began == old @level_began and identical(@player, old @player)

  // A held setting stays as it was, and every other is what the rules say.
  claim every name: Name {
    if @is_holding(name, current) {
      @values.get(name) == (old @values).get(name)
    } else {
      @values.get(name) == current.book.values_for(@player).get(name)
    }
  }

  // Between levels, nothing that happened earlier matters, so reconnecting changes no value.
  claim if @level_began is none { identical(@values, current.book.values_for(@player)) }

  var due = current.book.values_for(@player)
  if @level_began is some(began) { hold_back(edit due, @values, current.held_before, began) }
  changed = changes.between(@values, due)
  @values = due
  changed
}

// Puts back what the game already has, for each setting that's held in a level from `began`.
fn hold_back(edit due: Values, sent: Values, held_before: Map<Name, Version>, began: Version) {
  for name, version in held_before {
    invariant every key: Name {
      if not _rest.has(key) and held_before.get(key) is some(mark) and began < mark {
        due.get(key) == sent.get(key)
      } else {
        due.get(key) == (old due).get(key)
      }
    }

    if began >= version { continue }
    if sent.get(name) is some(value) { due[name] = value } else { due.swap_remove(name) }
  }
}
