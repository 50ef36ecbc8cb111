// Proves what the rules give a player. The broker never runs this code.
part of rulebook

// A player never gets a value from a rule that they aren't in.
pub proof fn values_come_from_own_rules(book: Rulebook, player: Player, setting: Name) {
  claim book.values_for(player).get(setting) == book.defaults.get(setting)
    or any name, _ in book.rules {
      book.includes(name, player)
        and book.values_for(player).get(setting) == book.offer(name, player, setting)
    }

  if book.winner(player, setting) is some(name) {
    prove book.includes(name, player)
    prove book.values_for(player).get(setting) == book.offer(name, player, setting)
  }
}

// A game that reconnects may list the same traits in another order.
pub proof fn same_traits_get_same_values(
  book: Rulebook,
  player: Player,
  again: Player,
  setting: Name,
) {
  require player.number == again.number, player.traits == again.traits

  claim book.values_for(player).get(setting) == book.values_for(again).get(setting)

  prove every _, segment in book.segments {
    segment.matches(player.traits) == segment.matches(again.traits)
  } by {
    same_conditions_match_alike(segment, segment, player.traits, again.traits)
  }

  prove every name, _ in book.rules { book.includes(name, player) == book.includes(name, again) }
}

// No player is in two experiments from the same exclusive group, even if their traits change.
pub proof fn groups_are_exclusive(
  book: Rulebook,
  first: Name,
  second: Name,
  player: Player,
  later: Player,
) {
  require first != second, player.number == later.number
  require book.rules.has(first), book.rules.has(second)
  require book.rules[first].group() is some(group) and book.rules[second].group() == group

  claim not (book.includes(first, player) and book.includes(second, later))
}
