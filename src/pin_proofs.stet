// Proves what a pin gives its player, and that it's nothing to any other. The broker never runs
// this code.
import ./player { Player, PlayerNumber }
import ./rulebook { Rulebook }
import ./words { Name }

// Whatever their bucket and traits, a pinned player has each of their arm's values, unless they
// have a later rule's.
pub proof fn pinned_players_get_their_arm(
  book: Rulebook,
  name: Name,
  player: Player,
  setting: Name,
) {
  claim if book.rules.get(name) is some(rule)
      and rule.kind is :experiment(experiment)
      and experiment.pins.get(player.number) is some(arm)
      and experiment.arms[arm].get(setting) is some(value) {
    book.values_for(player).get(setting) == value
      or (book.winner(player, setting) is some(later)
        and book.comes_before(name, later)
        and book.values_for(player).get(setting) == book.offer(later, player, setting))
  }

  prove if book.pin(name, player.number) is not none { book.includes(name, player) }
}

// Adding or removing a pin never changes what the rules give any other player. `Rulebook.apply`
// claims that those edits meet the first condition.
pub proof fn pins_spare_other_players(
  before: Rulebook,
  after: Rulebook,
  pinned: PlayerNumber,
  player: Player,
  setting: Name,
) {
  require after.only_repins(before, pinned), player.number != pinned

  claim after.values_for(player).get(setting) == before.values_for(player).get(setting)

  prove every name: Name {
    before.offer(name, player, setting) == after.offer(name, player, setting)
  } by {
    prove before.is_pinned_away(name, player.number) == after.is_pinned_away(name, player.number)
    prove before.includes(name, player) == after.includes(name, player)
  }

  // The rules are in the same order, so the same one wins.
  if before.winner(player, setting) is some(was) and after.winner(player, setting) is some(now) {
    prove before.rules.position(was) == after.rules.position(was)
    prove before.rules.position(now) == after.rules.position(now)
    prove was == now
  }
}
