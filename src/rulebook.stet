// Everything that designers have written. An edit that's refused leaves it as it was.
import server/store
import ./buckets { Share }
import ./player { Player }
import ./refusal { Refusal }
import ./rule { Rule }
import ./segment { Segment }
import ./words { Name, Value, Values }

pub const max_settings = 256
const max_segments = 256
const max_rules = 256

// The one segment that needs no definition.
const everyone = "everyone"

pub type Rulebook {
  pub readonly defaults: Values = Map(),
  pub readonly segments: Map<Name, Segment> = Map(),
  pub readonly rules: Map<Name, Rule> = Map(),  // oldest first, and a later one wins
}

pub Rulebook is store.Row

pub fn Rulebook.new() -> Rulebook { Rulebook {} }

// ## What a player gets

pub fn Rulebook.values_for(self, player: Player) -> Values {
  var values = @defaults
  for name, rule in @rules {
    if not @includes(name, player) { continue }
    for setting, value in rule.values { values[setting] = value }
  }

  values
}

// Whether the rule of this name applies to the player.
pub fn Rulebook.includes(self, name: Name, player: Player) -> Bool {
  @rules.get(name) is some(rule)
    and rule.covers(name, player.number)
    and @is_in_segment(rule.segment, player)
}

fn Rulebook.is_in_segment(self, name: Name, player: Player) -> Bool {
  name == everyone or (@segments.get(name) is some(found) and found.matches(player.traits))
}

// ## Edits

pub type Edit =
  | put_setting(name: Name, value: Value)
  | remove_setting(name: Name)
  | put_segment(name: Name, segment: Segment)
  | remove_segment(name: Name)
  | put_rule(name: Name, rule: Rule)
  | ramp(name: Name, share: Share)
  | remove_rule(name: Name)

pub fn Rulebook.apply(edit self, change: Edit) {
  claim if fails { identical(self, old self) }

  match change {
    :put_setting(name, value) => @put_setting(name, value)
    :remove_setting(name) => @remove_setting(name)
    :put_segment(name, segment) => @put_segment(name, segment)
    :remove_segment(name) => @remove_segment(name)
    :put_rule(name, rule) => @put_rule(name, rule)
    :ramp(name, share) => @ramp(name, share)
    :remove_rule(name) => @remove_rule(name)
  }
}

fn Rulebook.put_setting(edit self, name: Name, value: Value) {
  if @defaults.size >= max_settings and not @defaults.has(name) {
    fail Refusal.too_many("settings", max_settings)
  }

  @defaults[name] = value
}

fn Rulebook.remove_setting(edit self, name: Name) {
  if not @defaults.has(name) { fail Refusal.missing("setting", name) }
  @check_unused(rule => rule.settings().has(name))
  @defaults.retain((other, _) => other != name)
}

fn Rulebook.put_segment(edit self, name: Name, segment: Segment) {
  if name == everyone { fail Refusal.built_in }
  if @segments.size >= max_segments and not @segments.has(name) {
    fail Refusal.too_many("segments", max_segments)
  }

  @segments[name] = segment
}

fn Rulebook.remove_segment(edit self, name: Name) {
  if name == everyone { fail Refusal.built_in }
  if not @segments.has(name) { fail Refusal.missing("segment", name) }
  @check_unused(rule => rule.segment == name)
  @segments.retain((other, _) => other != name)
}

// A rule that replaces another of the same name takes its place in the order.
fn Rulebook.put_rule(edit self, name: Name, rule: Rule) {
  if rule.segment != everyone and not @segments.has(rule.segment) {
    fail Refusal.missing("segment", rule.segment)
  }

  for setting in rule.settings() {
    if not @defaults.has(setting) { fail Refusal.missing("setting", setting) }
  }

  if @rules.size >= max_rules and not @rules.has(name) { fail Refusal.too_many("rules", max_rules) }
  @rules[name] = rule
}

fn Rulebook.ramp(edit self, name: Name, share: Share) {
  claim succeeds == (old @rules).has(name)
  claim if succeeds { @rules.get(name)?.share == share }

  // Raising a percentage never removes a player who was already included.
  claim if (old @rules).get(name) is some(was) and share >= was.share {
    every player: Player {
      if (old self).includes(name, player) { @includes(name, player) }
    }
  }

  edit rule = @rules.get(name) else fail Refusal.missing("rule", name)
  rule.share = share
}

fn Rulebook.remove_rule(edit self, name: Name) {
  if not @rules.has(name) { fail Refusal.missing("rule", name) }
  @rules.retain((other, _) => other != name)
}

fn Rulebook.check_unused(self, is_user: fn(Rule) -> Bool) {
  for name, rule in @rules {
    if is_user(rule) { fail Refusal.in_use(name) }
  }
}
