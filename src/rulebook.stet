// Everything that designers have written. An edit that's refused leaves it as it was.
part rulebook_pins, rulebook_proofs

import bytes { Bytes }
import ./buckets { Bucket, bucket_count, Share }
import ./player { Player, PlayerNumber }
import ./refusal { Refusal }
import ./rule { Experiment, max_pins, Pins, Rule, same_pins_stay_apart }
import ./segment { same_conditions_match_alike, Segment }
import ./words { Name, Value, Values }

pub const max_settings = 256
const max_segments = 256
const max_rules = 256

// The one segment that needs no definition.
const everyone = "everyone"

pub type Rulebook {
  pub readonly defaults: Values = Map(),
  pub readonly segments: Map<Name, Segment> = Map(),
  pub readonly rules: Map<Name, Rule> = Map(),  // oldest first, and a later one wins
}
  // No bucket of a group belongs to two experiments.
  // allow(slow-guard): it's only read from our own store, and has at most `max_rules` rules.
  claim every name, rule in @rules {
    every other_name, other in @rules { name == other_name or rule.is_apart_from(other) }
  }
  // No player is pinned in two experiments of a group.
  // allow(slow-guard): as above.
  claim every name, rule in @rules {
    every other_name, other in @rules { name == other_name or not rule.shares_a_pin(other) }
  }
  // No rule names a segment that doesn't exist.
  claim every _, rule in @rules { rule.segment == everyone or @segments.has(rule.segment) }
  claim not @segments.has(everyone)

pub Rulebook is Bytes

pub fn Rulebook.new() -> Rulebook { Rulebook {} }

pub spec fn are_apart(rules: Map<Name, Rule>) -> Bool {
  every name, rule in rules {
    every other_name, other in rules { name == other_name or rule.is_apart_from(other) }
  }
}

// Whether each experiment has those of its published buckets that fit in it, and has them first.
pub spec fn Rulebook.carries_on(self, published: Map<Name, Rule>) -> Bool {
  every name, rule in @rules {
    if published.get(name) is some(was) { rule.carries_on(was) }
  }
}

// ## What a player gets

pub fn Rulebook.values_for(self, player: Player) -> Values {
  claim every setting: Name { result.get(setting) == @value_of(player, setting) }

  pinned_groups = @pinned_groups(player.number)
  var values = @defaults
  for name, rule in @rules {
    invariant every key: Name {
      values.get(key)
        == @value_from(@winner_among(@rules.size - _rest.size(), player, key), player, key)
    }

    if not @applies(name, rule, player, pinned_groups) { continue }
    spec earlier = values
    given = rule.values_for(name, player.number)
    for setting, value in given {
      invariant every key: Name {
        values.get(key)
          == if given.has(key) and not _rest.has(key) { given.get(key) } else { earlier.get(key) }
      }

      values[setting] = value
    }
  }

  values
}

// A player's value is from the rule that wins, or else it's the default.
pub spec fn Rulebook.value_of(self, player: Player, setting: Name) -> Value? {
  @value_from(@winner(player, setting), player, setting)
}

spec fn Rulebook.value_from(self, source: Name?, player: Player, setting: Name) -> Value? {
  if source is some(name) { @offer(name, player, setting) } else { @defaults.get(setting) }
}

// The latest rule that includes the player and gives them a value for the setting.
pub spec fn Rulebook.winner(self, player: Player, setting: Name) -> Name? {
  claim if result is some(name) { @offer(name, player, setting) is not none }
  claim every name, _ in @rules {
    if @offer(name, player, setting) is not none {
      result is some(best) and (best == name or @comes_before(name, best))
    }
  }

  @winner_among(@rules.size, player, setting)
}

// The same, of the first `count` rules.
spec fn Rulebook.winner_among(self, count: Int, player: Player, setting: Name) -> Name? {
  claim if result is some(name) { @offer(name, player, setting) is not none }
  claim every name, _ in @rules {
    if @rules.position(name) is some(at)
        and at < count <= @rules.size
        and @offer(name, player, setting) is not none {
      result is some(best) and (best == name or @comes_before(name, best))
    }
  }

  if not (0 < count <= @rules.size) { return none }
  name = @rules.entry_list()[count - 1].key
  if @offer(name, player, setting) is none {
    @winner_among(count - 1, player, setting)
  } else {
    name
  }
}

// What the rule of this name gives the player for a setting.
pub spec fn Rulebook.offer(self, name: Name, player: Player, setting: Name) -> Value? {
  claim if result is not none { @rules.get(name) is some(rule) and rule.gives(setting) }

  if not @includes(name, player) { return none }
  @rules[name].values_for(name, player.number).get(setting)
}

pub fn Rulebook.comes_before(self, first: Name, second: Name) -> Bool {
  @rules.position(first) is some(a) and @rules.position(second) is some(b) and a < b
}

// Whether the rule of this name applies to the player.
pub fn Rulebook.includes(self, name: Name, player: Player) -> Bool {
  @rules.get(name) is some(rule)
    and @admits(name, player.number)
    and (rule.has_pin(player.number) or @is_in_segment(rule.segment, player))
}

// The same, leaving the player's traits aside. A pin stands in for their bucket in its whole group.
pub fn Rulebook.admits(self, name: Name, number: PlayerNumber) -> Bool {
  rule = @rules.get(name) else return false
  rule.has_pin(number) or (rule.covers(name, number) and not @is_pinned_away(name, number))
}

// The player's arm, if the experiment of this name is in the group and admits them.
pub spec fn Rulebook.arm_in(self, name: Name, group: Name, number: PlayerNumber) -> Name? {
  :experiment(experiment) = (try @rules.get(name)).kind else return none
  if experiment.group != group or not @admits(name, number) { return none }
  experiment.arm_of(name, number)
}

// Like `includes`, but it doesn't search every other rule for pins.
fn Rulebook.applies(
  self,
  name: Name,
  rule: Rule,
  player: Player,
  pinned_groups: Set<Name>,
) -> Bool {
  proved require @rules.get(name) is some(own) and identical(own, rule)
  proved require every group: Name {
    pinned_groups.has(group) == @is_pinned_in(group, player.number)
  }

  claim result == @includes(name, player)

  if rule.kind is :experiment(experiment) and pinned_groups.has(experiment.group) {
    return experiment.pins.has(player.number)
  }

  rule.covers(name, player.number) and @is_in_segment(rule.segment, player)
}

pub fn Rulebook.is_in_segment(self, name: Name, player: Player) -> Bool {
  name == everyone or (@segments.get(name) is some(found) and found.matches(player.traits))
}

// Whether one experiment gives both settings, in any of its arms and at any percentage.
pub spec fn Rulebook.ties(self, first: Name, second: Name) -> Bool {
  any _, rule in @rules { rule.tests(first) and rule.tests(second) }
}

// Whether a chain of ties, perhaps an empty one, leads from one setting to the other. Then no set
// of whole experiments has the first without the last.
pub spec fn Rulebook.links(self, first: Name, last: Name) -> Bool {
  opaque
  every settings: Set<Name> {
    if settings.has(first) and @splits_no_experiment(settings) { settings.has(last) }
  }
}

spec fn Rulebook.splits_no_experiment(self, settings: Set<Name>) -> Bool {
  every inside in settings {
    every other: Name {
      if @ties(inside, other) { settings.has(other) }
    }
  }
}

pub proof fn ties_make_links(book: Rulebook) {
  claim every setting: Name { book.links(setting, setting) }
  claim every first: Name {
    every middle: Name {
      every last: Name {
        if book.links(first, middle) and book.ties(middle, last) { book.links(first, last) }
      }
    }
  }
}

// ## Edits

pub type Edit =
  | put_setting(name: Name, value: Value)
  | remove_setting(name: Name)
  | put_segment(name: Name, segment: Segment)
  | remove_segment(name: Name)
  | put_rule(name: Name, rule: Rule, share: Share)
  | ramp(name: Name, share: Share)
  | remove_rule(name: Name)
  | put_pin(name: Name, number: PlayerNumber, arm: Name)
  | remove_pin(name: Name, number: PlayerNumber)

// Whether the edit writes or removes the rule of this name. A `ramp` or a pin does neither.
pub spec fn Edit.replaces_rule(self, name: Name) -> Bool {
  self is :put_rule(other, _, _) | :remove_rule(other) and other == name
}

pub spec fn Edit.replaces_segment(self, name: Name) -> Bool {
  self is :put_segment(other, _) | :remove_segment(other) and other == name
}

// Whether the edit, which led here from `before`, changed no rule or segment that it doesn't name,
// apart from buckets and pins.
pub spec fn Rulebook.spares_the_rest(self, before: Rulebook, change: Edit) -> Bool {
  (every name, was in before.rules {
    change.replaces_rule(name) or (@rules.get(name) is some(now) and now.is_resized(was))
  })
    and every name: Name {
      change.replaces_segment(name) or identical(@segments.get(name), before.segments.get(name))
    }
}

// The arm that a player is pinned to in an experiment, once the edit has been made to `before`.
spec fn Edit.pin_after(self, before: Rulebook, name: Name, number: PlayerNumber) -> Name? {
  match self {
    :put_pin(named, player, arm) if named == name and player == number => arm
    :remove_pin(named, player) if named == name and player == number => none
    :remove_rule(named) if named == name => none
    :put_rule(named, rule, _) if named == name => {
      arm = try before.pin(name, number)
      if rule.kind is :experiment(experiment) and experiment.arms.has(arm) { arm } else { none }
    }
    else => before.pin(name, number)
  }
}

// `published` has the rules whose buckets an experiment of the same name may take back.
pub fn Rulebook.apply(edit self, change: Edit, published: Map<Name, Rule>) {
  claim if are_apart(published) and (old self).carries_on(published) { @carries_on(published) }
  claim if fails { identical(self, old self) }
  claim every name, _ in old @rules {
    @rules.has(name) or (change is :remove_rule(removed) and removed == name)
  }

  claim @spares_the_rest(old self, change)
  claim if succeeds and change is :put_rule(name, rule, share) {
    @rules.get(name) is some(now) and now.is_resized(rule) and now.share() == share
  }

  claim if succeeds and change is :ramp(name, share) {
    @rules.get(name) is some(now) and now.share() == share
  }

  claim if succeeds {
    every name: Name {
      every number: PlayerNumber {
        @pin(name, number) == change.pin_after(old self, name, number)
      }
    }
  }

  claim if change is :put_pin(_, number, _) | :remove_pin(_, number) {
    @only_repins(old self, number)
  }

  match change {
    :put_setting(name, value) => @put_setting(name, value)
    :remove_setting(name) => @remove_setting(name)
    :put_segment(name, segment) => @put_segment(name, segment)
    :remove_segment(name) => @remove_segment(name)
    :put_rule(name, rule, share) => @put_rule(name, rule, share, published)
    :ramp(name, share) => @ramp(name, share, published)
    :remove_rule(name) => @remove_rule(name)
    :put_pin(name, number, arm) => @put_pin(name, number, arm)
    :remove_pin(name, number) => @remove_pin(name, number)
  }
}

fn Rulebook.put_setting(edit self, name: Name, value: Value) {
  if @defaults.size >= max_settings and not @defaults.has(name) {
    fail Refusal.too_many("settings", max_settings)
  }

  @defaults[name] = value
}

fn Rulebook.remove_setting(edit self, name: Name) {
  if not @defaults.has(name) { fail Refusal.missing("setting", name) }
  @check_unused(rule => rule.settings().has(name))
  @defaults.retain((other, _) => other != name)
}

fn Rulebook.put_segment(edit self, name: Name, segment: Segment) {
  if name == everyone { fail Refusal.built_in }
  if @segments.size >= max_segments and not @segments.has(name) {
    fail Refusal.too_many("segments", max_segments)
  }

  @segments[name] = segment
}

fn Rulebook.remove_segment(edit self, name: Name) {
  if name == everyone { fail Refusal.built_in }
  if not @segments.has(name) { fail Refusal.missing("segment", name) }
  @check_unused(rule => rule.segment == name)
  @segments.retain((other, _) => other != name)
}

// A rule that replaces another of the same name takes its place in the order, and the pins to any
// arms that it still has.
fn Rulebook.put_rule(
  edit self,
  name: Name,
  take rule: Rule,
  share: Share,
  published: Map<Name, Rule>,
) {
  // Writing a rule again with a higher percentage keeps its players, just as `ramp` does, apart
  // from any whose pin goes with its arm.
  claim if (old @rules).get(name) is some(was)
      and share >= was.share()
      and was.segment == (old rule).segment
      and was.group() == (old rule).group() {
    every player: Player {
      if (old self).includes(name, player)
          and @pin(name, player.number) == (old self).pin(name, player.number) {
        @includes(name, player)
      }
    }
  }

  if rule.segment != everyone and not @segments.has(rule.segment) {
    fail Refusal.missing("segment", rule.segment)
  }

  for setting in rule.settings() {
    if not @defaults.has(setting) { fail Refusal.missing("setting", setting) }
  }

  if @rules.size >= max_rules and not @rules.has(name) { fail Refusal.too_many("rules", max_rules) }
  if edit rule.kind is :experiment(experiment) { experiment.pins = @kept_pins(name, experiment) }
  @place(name, rule, share, published)
}

fn Rulebook.ramp(edit self, name: Name, share: Share, published: Map<Name, Rule>) {
  // Raising a percentage never removes a player who was already included.
  claim if (old @rules).get(name) is some(was) and share >= was.share() {
    every player: Player {
      if (old self).includes(name, player) { @includes(name, player) }
    }
  }

  claim if (old @rules).get(name) is some(was) and was.kind is :rollout(_) { succeeds }
  claim if succeeds { @rules.get(name) is some(now) and now.share() == share }

  rule = @rules.get(name) else fail Refusal.missing("rule", name)
  @place(name, rule, share, published)
}

// Stores a rule, with enough buckets to make up `share`.
fn Rulebook.place(
  edit self,
  name: Name,
  take rule: Rule,
  share: Share,
  published: Map<Name, Rule>,
) {
  proved require rule.segment == everyone or @segments.has(rule.segment)
  proved require every other, rival in @rules { other == name or not rule.shares_a_pin(rival) }

  // The rule gets its whole percentage, and every other keeps its own.
  claim if succeeds {
    @rules.get(name) is some(now) and now.share() == share and now.is_resized(old rule)
  }

  claim every other, was in old @rules {
    other == name
      or (@rules.get(other) is some(now) and now.share() == was.share() and now.is_resized(was))
  }

  claim if succeeds {
    every other, now in @rules {
      if other == name {
        now.has_same_pins(old rule)
      } else {
        (old @rules).get(other) is some(was) and now.has_same_pins(was)
      }
    }
  }

  match edit rule.kind {
    :rollout(rollout) => rollout.share = share
    :experiment(experiment) => experiment.buckets = @allot(name, experiment.group, share, published)
  }

  // Moving buckets changes no pins.
  prove every other, rival in @rules {
    if other != name {
      not rule.shares_a_pin(rival) and not rival.shares_a_pin(rule)
    }
  } by {
    same_pins_stay_apart(old rule, (old @rules)[other], rule, rival)
  }

  @rules[name] = rule
}

// Chooses an experiment's buckets. It shrinks by giving up its newest. It grows first into those
// that it was published with, even if another has been given them since, and then into free ones.
fn Rulebook.allot(
  edit self,
  name: Name,
  group: Name,
  share: Share,
  published: Map<Name, Rule>,
) -> List<Bucket> {
  claim if fails { identical(self, old self) }
  claim every other, rule in @rules {
    (old @rules).get(other) is some(was) and rule.has_same_pins(was)
  }

  claim if are_apart(published) and (old self).carries_on(published) {
    every other, rule in @rules {
      if other != name and published.get(other) is some(was) { rule.carries_on(was) }
    }
  }

  claim if succeeds and (old self).carries_on(published) {
    buckets.begin_alike(result, buckets_of(published, name, group))
  }

  claim if succeeds {
    every bucket in result {
      every other, rule in @rules { other == name or not rule.has_bucket(group, bucket) }
    }
  }

  kept = copy buckets_of(@rules, name, group).first_items(share)
  var free = @free_buckets(group)
  if kept.size + free.size < share { fail Refusal.group_full(kept.size + free.size) }

  // What it has and what it was published with begin the same way, so only the rest is missing.
  owed = buckets_of(published, name, group).first_items(share)
  regained = owed[min(kept.size, owed.size)..]
  free.retain(bucket => not regained.has(bucket))
  @vacate(group, regained, edit free)
  kept + regained + free[..share - kept.size - regained.size]
}

fn buckets_of(rules: Map<Name, Rule>, name: Name, group: Name) -> [Bucket] {
  if rules.get(name) is some(rule)
      and rule.kind is :experiment(experiment)
      and experiment.group == group {
    experiment.buckets
  } else {
    []
  }
}

// Moves the group's experiments out of the `wanted` buckets, and into as many from `free`.
fn Rulebook.vacate(edit self, group: Name, wanted: [Bucket], edit free: List<Bucket>) {
  proved require every bucket in free { @is_free(group, bucket) and not wanted.has(bucket) }
  claim every bucket in free { @is_free(group, bucket) and (old free).has(bucket) }
  claim every bucket in wanted { @is_free(group, bucket) }
  claim @rules.keys() == (old @rules).keys()
  claim every name, rule in @rules {
    (old @rules).get(name) is some(was) and rule.is_moved_from(was, group, wanted, old free)
  }

  names = @rules.keys()
  for at, name in names {
    invariant are_apart(@rules)
    invariant every bucket in free { @is_free(group, bucket) and (old free).has(bucket) }
    invariant every other, rule in @rules {
      (old @rules).get(other) is some(was) and rule.is_moved_from(was, group, wanted, old free)
    }

    invariant @rules.keys() == names
    invariant every other, rule in @rules {
      if names[..at].has(other) {
        every bucket in wanted { not rule.has_bucket(group, bucket) }
      }
    }

    spec before = @rules
    spec spare = free
    @rules[name].vacate(group, wanted, edit free)

    // Each of its buckets was either its own or free, so it still shares none.
    prove every other, rule in before { other == name or before[name].is_apart_from(rule) }
    prove every _, rule in before {
      every bucket in spare { not rule.has_bucket(group, bucket) }
    }

    prove every other, rule in before { other == name or @rules[name].is_apart_from(rule) }
    prove every other, rule in before { other == name or rule.is_apart_from(@rules[name]) }
  }
}

spec fn Rulebook.is_free(self, group: Name, bucket: Bucket) -> Bool {
  every _, rule in @rules { not rule.has_bucket(group, bucket) }
}

fn Rulebook.free_buckets(self, group: Name) -> List<Bucket> {
  claim every bucket in result { @is_free(group, bucket) }

  var free = List<Bucket>()
  for bucket in 0..bucket_count {
    if not @rules.any((_, rule) => rule.has_bucket(group, bucket)) { free.push(bucket) }
  }

  free
}

fn Rulebook.remove_rule(edit self, name: Name) {
  if not @rules.has(name) { fail Refusal.missing("rule", name) }
  @rules.retain((other, _) => other != name)
}

fn Rulebook.check_unused(self, is_user: fn(Rule) -> Bool) {
  for name, rule in @rules {
    if is_user(rule) { fail Refusal.in_use(name) }
  }
}
