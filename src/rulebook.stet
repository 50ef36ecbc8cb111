// Everything that designers have written, and the values that it gives a player. The code that
// changes it is in the parts.
part rulebook_buckets, rulebook_edits, rulebook_pins, rulebook_proofs

import bytes { Bytes }
import ./buckets { Bucket, bucket_count, Share }
import ./player { Player, PlayerNumber }
import ./refusal { Refusal }
import ./rule { Experiment, max_pins, Pins, Rule, same_pins_stay_apart }
import ./segment { same_conditions_match_alike, Segment }
import ./words { Name, Value, Values }

pub const max_settings = 256
const max_segments = 256
const max_rules = 256

// The one segment that needs no definition.
const everyone = "everyone"

pub type Rulebook {
  pub readonly defaults: Values = Map(),
  pub readonly segments: Map<Name, Segment> = Map(),
  pub readonly rules: Map<Name, Rule> = Map(),  // oldest first, and a later one wins
}
  // No bucket of a group belongs to two experiments.
  // allow(slow-guard): it's only read from our own store, and has at most `max_rules` rules.
  claim every name, rule in @rules {
    every other_name, other in @rules { name == other_name or rule.is_apart_from(other) }
  }
  // No player is pinned in two experiments of a group.
  // allow(slow-guard): as above.
  claim every name, rule in @rules {
    every other_name, other in @rules { name == other_name or not rule.shares_a_pin(other) }
  }
  // No rule names a segment that doesn't exist.
  claim every _, rule in @rules { rule.segment == everyone or @segments.has(rule.segment) }
  claim not @segments.has(everyone)

pub Rulebook is Bytes

pub fn Rulebook.new() -> Rulebook { Rulebook {} }

pub fn Rulebook.values_for(self, player: Player) -> Values {
  claim every setting: Name { result.get(setting) == @value_of(player, setting) }

  pinned_groups = @pinned_groups(player.number)
  var values = @defaults
  for name, rule in @rules {
    invariant every key: Name {
      values.get(key)
        == @value_from(@winner_among(@rules.size - _rest.size(), player, key), player, key)
    }

    if not @applies(name, rule, player, pinned_groups) { continue }
    spec earlier = values
    given = rule.values_for(name, player.number)
    for setting, value in given {
      invariant every key: Name {
        values.get(key)
          == if given.has(key) and not _rest.has(key) { given.get(key) } else { earlier.get(key) }
      }

      values[setting] = value
    }
  }

  values
}

// A player's value is from the rule that wins, or else it's the default.
pub spec fn Rulebook.value_of(self, player: Player, setting: Name) -> Value? {
  @value_from(@winner(player, setting), player, setting)
}

spec fn Rulebook.value_from(self, source: Name?, player: Player, setting: Name) -> Value? {
  if source is some(name) { @offer(name, player, setting) } else { @defaults.get(setting) }
}

// The latest rule that includes the player and gives them a value for the setting.
pub spec fn Rulebook.winner(self, player: Player, setting: Name) -> Name? {
  claim if result is some(name) { @offer(name, player, setting) is not none }
  claim every name, _ in @rules {
    if @offer(name, player, setting) is not none {
      result is some(best) and (best == name or @comes_before(name, best))
    }
  }

  @winner_among(@rules.size, player, setting)
}

// The same, of the first `count` rules.
spec fn Rulebook.winner_among(self, count: Int, player: Player, setting: Name) -> Name? {
  claim if result is some(name) { @offer(name, player, setting) is not none }
  claim every name, _ in @rules {
    if @rules.position(name) is some(at)
        and at < count <= @rules.size
        and @offer(name, player, setting) is not none {
      result is some(best) and (best == name or @comes_before(name, best))
    }
  }

  if not (0 < count <= @rules.size) { return none }
  name = @rules.entry_list()[count - 1].key
  if @offer(name, player, setting) is none {
    @winner_among(count - 1, player, setting)
  } else {
    name
  }
}

// What the rule of this name gives the player for a setting.
pub spec fn Rulebook.offer(self, name: Name, player: Player, setting: Name) -> Value? {
  claim if result is not none { @rules.get(name) is some(rule) and rule.gives(setting) }

  if not @includes(name, player) { return none }
  @rules[name].values_for(name, player.number).get(setting)
}

pub fn Rulebook.comes_before(self, first: Name, second: Name) -> Bool {
  @rules.position(first) is some(a) and @rules.position(second) is some(b) and a < b
}

// Whether the rule of this name applies to the player.
pub fn Rulebook.includes(self, name: Name, player: Player) -> Bool {
  @rules.get(name) is some(rule)
    and @admits(name, player.number)
    and (rule.has_pin(player.number) or @is_in_segment(rule.segment, player))
}

// The same, leaving the player's traits aside. A pin stands in for their bucket in its whole group.
pub fn Rulebook.admits(self, name: Name, number: PlayerNumber) -> Bool {
  rule = @rules.get(name) else return false
  rule.has_pin(number) or (rule.covers(name, number) and not @is_pinned_away(name, number))
}

// The player's arm, if the experiment of this name is in the group and admits them.
pub spec fn Rulebook.arm_in(self, name: Name, group: Name, number: PlayerNumber) -> Name? {
  :experiment(experiment) = (try @rules.get(name)).kind else return none
  if experiment.group != group or not @admits(name, number) { return none }
  experiment.arm_of(name, number)
}

// Like `includes`, but it doesn't search every other rule for pins.
fn Rulebook.applies(
  self,
  name: Name,
  rule: Rule,
  player: Player,
  pinned_groups: Set<Name>,
) -> Bool {
  proved require @rules.get(name) is some(own) and identical(own, rule)
  proved require every group: Name {
    pinned_groups.has(group) == @is_pinned_in(group, player.number)
  }

  claim result == @includes(name, player)

  if rule.kind is :experiment(experiment) and pinned_groups.has(experiment.group) {
    return experiment.pins.has(player.number)
  }

  rule.covers(name, player.number) and @is_in_segment(rule.segment, player)
}

pub fn Rulebook.is_in_segment(self, name: Name, player: Player) -> Bool {
  name == everyone or (@segments.get(name) is some(found) and found.matches(player.traits))
}
