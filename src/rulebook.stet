// Everything that designers have written. An edit that's refused leaves it as it was.
import server/store
import ./buckets { Bucket, bucket_count, Share }
import ./player { Player }
import ./refusal { Refusal }
import ./rule { Rule }
import ./segment { Segment }
import ./words { Name, Value, Values }

pub const max_settings = 256
const max_segments = 256
const max_rules = 256

// The one segment that needs no definition.
const everyone = "everyone"

pub type Rulebook {
  pub readonly defaults: Values = Map(),
  pub readonly segments: Map<Name, Segment> = Map(),
  pub readonly rules: Map<Name, Rule> = Map(),  // oldest first, and a later one wins
}
  // No bucket of a group belongs to two experiments.
  // allow(slow-guard): it's only read from our own store, and has at most `max_rules` rules.
  claim every name, rule in @rules {
    every other_name, other in @rules { name == other_name or rule.is_apart_from(other) }
  }

pub Rulebook is store.Row

pub fn Rulebook.new() -> Rulebook { Rulebook {} }

pub spec fn are_apart(rules: Map<Name, Rule>) -> Bool {
  every name, rule in rules {
    every other_name, other in rules { name == other_name or rule.is_apart_from(other) }
  }
}

pub spec fn Rulebook.carries_on(self, published: Map<Name, Rule>) -> Bool {
  every name, rule in @rules {
    if published.get(name) is some(was) { rule.carries_on(was) }
  }
}

// ## What a player gets

pub fn Rulebook.values_for(self, player: Player) -> Values {
  var values = @defaults
  for name, rule in @rules {
    if not @includes(name, player) { continue }
    for setting, value in rule.values_for(name, player.number) { values[setting] = value }
  }

  values
}

// Whether the rule of this name applies to the player.
pub fn Rulebook.includes(self, name: Name, player: Player) -> Bool {
  @rules.get(name) is some(rule)
    and rule.covers(name, player.number)
    and @is_in_segment(rule.segment, player)
}

// No player is in two experiments from the same exclusive group, even if their traits change.
pub proof fn groups_are_exclusive(
  book: Rulebook,
  first: Name,
  second: Name,
  player: Player,
  later: Player,
) {
  require first != second, player.number == later.number
  require book.rules.has(first), book.rules.has(second)
  require book.rules[first].group() is some(group) and book.rules[second].group() == group

  claim not (book.includes(first, player) and book.includes(second, later))
}

fn Rulebook.is_in_segment(self, name: Name, player: Player) -> Bool {
  name == everyone or (@segments.get(name) is some(found) and found.matches(player.traits))
}

// ## Edits

pub type Edit =
  | put_setting(name: Name, value: Value)
  | remove_setting(name: Name)
  | put_segment(name: Name, segment: Segment)
  | remove_segment(name: Name)
  | put_rule(name: Name, rule: Rule, share: Share)
  | ramp(name: Name, share: Share)
  | remove_rule(name: Name)

pub fn Rulebook.apply(edit self, change: Edit) {
  claim if fails { identical(self, old self) }

  match change {
    :put_setting(name, value) => @put_setting(name, value)
    :remove_setting(name) => @remove_setting(name)
    :put_segment(name, segment) => @put_segment(name, segment)
    :remove_segment(name) => @remove_segment(name)
    :put_rule(name, rule, share) => @put_rule(name, rule, share)
    :ramp(name, share) => @ramp(name, share)
    :remove_rule(name) => @remove_rule(name)
  }
}

fn Rulebook.put_setting(edit self, name: Name, value: Value) {
  if @defaults.size >= max_settings and not @defaults.has(name) {
    fail Refusal.too_many("settings", max_settings)
  }

  @defaults[name] = value
}

fn Rulebook.remove_setting(edit self, name: Name) {
  if not @defaults.has(name) { fail Refusal.missing("setting", name) }
  @check_unused(rule => rule.settings().has(name))
  @defaults.retain((other, _) => other != name)
}

fn Rulebook.put_segment(edit self, name: Name, segment: Segment) {
  if name == everyone { fail Refusal.built_in }
  if @segments.size >= max_segments and not @segments.has(name) {
    fail Refusal.too_many("segments", max_segments)
  }

  @segments[name] = segment
}

fn Rulebook.remove_segment(edit self, name: Name) {
  if name == everyone { fail Refusal.built_in }
  if not @segments.has(name) { fail Refusal.missing("segment", name) }
  @check_unused(rule => rule.segment == name)
  @segments.retain((other, _) => other != name)
}

// A rule that replaces another of the same name takes its place in the order.
fn Rulebook.put_rule(edit self, name: Name, rule: Rule, share: Share) {
  // Writing a rule again with a higher percentage keeps its players, just as `ramp` does.
  claim if (old @rules).get(name) is some(was)
      and share >= was.share()
      and was.segment == rule.segment
      and was.group() == rule.group() {
    every player: Player {
      if (old self).includes(name, player) { @includes(name, player) }
    }
  }

  if rule.segment != everyone and not @segments.has(rule.segment) {
    fail Refusal.missing("segment", rule.segment)
  }

  for setting in rule.settings() {
    if not @defaults.has(setting) { fail Refusal.missing("setting", setting) }
  }

  if @rules.size >= max_rules and not @rules.has(name) { fail Refusal.too_many("rules", max_rules) }
  @place(name, rule, share)
}

fn Rulebook.ramp(edit self, name: Name, share: Share) {
  // Raising a percentage never removes a player who was already included.
  claim if (old @rules).get(name) is some(was) and share >= was.share() {
    every player: Player {
      if (old self).includes(name, player) { @includes(name, player) }
    }
  }

  claim if (old @rules).get(name) is some(was) and was.kind is :rollout(_) { succeeds }
  claim if succeeds { @rules.get(name) is some(now) and now.share() == share }

  rule = @rules.get(name) else fail Refusal.missing("rule", name)
  @place(name, rule, share)
}

// Stores a rule, with enough buckets to make up `share`.
fn Rulebook.place(edit self, name: Name, take rule: Rule, share: Share) {
  match edit rule.kind {
    :rollout(rollout) => rollout.share = share
    :experiment(experiment) => experiment.buckets = @allot(name, experiment.group, share)
  }

  @rules[name] = rule
}

// Chooses an experiment's buckets. It grows into the group's free ones and shrinks by giving up
// its newest, so no other experiment's players are disturbed.
fn Rulebook.allot(self, name: Name, group: Name, share: Share) -> List<Bucket> {
  var allotted = List<Bucket>()
  if @rules.get(name) is some(was) and was.kind is :experiment(earlier) and earlier.group == group {
    allotted = copy earlier.buckets.first_items(share)
  }

  free = @free_buckets(group)
  if allotted.size + free.size < share { fail Refusal.group_full(allotted.size + free.size) }
  allotted + free[..share - allotted.size]
}

fn Rulebook.free_buckets(self, group: Name) -> List<Bucket> {
  claim every bucket in result {
    every _, rule in @rules { not rule.has_bucket(group, bucket) }
  }

  var free = List<Bucket>()
  for bucket in 0..bucket_count {
    if not @rules.any((_, rule) => rule.has_bucket(group, bucket)) { free.push(bucket) }
  }

  free
}

fn Rulebook.remove_rule(edit self, name: Name) {
  if not @rules.has(name) { fail Refusal.missing("rule", name) }
  @rules.retain((other, _) => other != name)
}

fn Rulebook.check_unused(self, is_user: fn(Rule) -> Bool) {
  for name, rule in @rules {
    if is_user(rule) { fail Refusal.in_use(name) }
  }
}
