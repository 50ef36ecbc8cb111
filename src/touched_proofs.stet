// Proves that a publish touches every setting that it changes, and none that it leaves alone.
part of touched

// A setting that isn't touched has the same value for every player.
pub proof fn every_change_is_touched(before: Rulebook, after: Rulebook) {
  claim every setting: Name {
    if not touches(before, after, setting) { is_same_for_all(before, after, setting) }
  } by {
    prove every player: Player {
      before.value_of(player, setting) == after.value_of(player, setting)
    } by {
      untouched_values_stay(before, after, player, setting)
    }
  }
}

proof fn untouched_values_stay(before: Rulebook, after: Rulebook, player: Player, setting: Name) {
  require not touches(before, after, setting)

  claim before.value_of(player, setting) == after.value_of(player, setting)

  prove every name: Name {
    before.offer(name, player, setting) == after.offer(name, player, setting)
  } by {
    untouched_offers_stay(before, after, name, player, setting)
  }

  if before.winner(player, setting) is some(was) and after.winner(player, setting) is some(now) {
    prove not rule_touches(before, after, now, setting)
    prove not has_moved_later(before, after, now)
    prove was == now
  }
}

proof fn untouched_offers_stay(
  before: Rulebook,
  after: Rulebook,
  name: Name,
  player: Player,
  setting: Name,
) {
  require not rule_touches(before, after, name, setting)

  claim before.offer(name, player, setting) == after.offer(name, player, setting)

  if has_same_audience_spec(before, after, name) and not has_moved_later(before, after, name) {
    was = before.rules[name]
    now = after.rules[name]
    if before.segments.get(was.segment) is some(first)
        and after.segments.get(now.segment) is some(second) {
      segment.same_conditions_match_alike(first, second, player.traits, player.traits)
    }

    // The player is in both rules or neither, and their arm gives the same value.
    prove before.is_in_segment(was.segment, player) == after.is_in_segment(now.segment, player)
    prove was.covers(name, player.number) == now.covers(name, player.number)
    prove was.pin_place(player.number) == now.pin_place(player.number)
    prove was.has_pin(player.number) == now.has_pin(player.number)
    prove before.admits(name, player.number) == after.admits(name, player.number)
    prove was.values_for(name, player.number).get(setting)
      == now.values_for(name, player.number).get(setting)
  }
}

// A setting isn't touched if its default is the same, and so is each rule that gives it a value.
pub proof fn nothing_is_touched_needlessly(before: Rulebook, after: Rulebook, setting: Name) {
  require before.defaults.get(setting) == after.defaults.get(setting)
  require every name, was in before.rules {
    if was.gives(setting) { is_left_alone(before, after, name) }
  }

  require every name, now in after.rules {
    if now.gives(setting) { is_left_alone(before, after, name) }
  }

  claim not touches(before, after, setting)

  prove every name: Name { not rule_touches(before, after, name, setting) }
}

// Whether the rule and its segment are as they were, the same players of its buckets are pinned in
// its group, and it still loses to the rules that it did.
spec fn is_left_alone(before: Rulebook, after: Rulebook, name: Name) -> Bool {
  before.rules.get(name) is some(was)
    and after.rules.get(name) is some(now)
    and identical(was, now)
    and identical(before.segments.get(was.segment), after.segments.get(was.segment))
    and (every number: PlayerNumber {
      if was.group() is some(group) and was.covers(name, number) {
        before.is_pinned_in(group, number) == after.is_pinned_in(group, number)
      }
    })
    and every other, _ in after.rules {
      if before.comes_before(name, other) { after.comes_before(name, other) }
    }
}
